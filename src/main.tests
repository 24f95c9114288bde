// These tests run the real main on a simulated machine.
import sim
import server/scenarios {
  CommandResult, check_all_or_nothing, check_concurrent, read_file, read_file_bytes, run_command,
  write_file,
}
import ./price_files { with_crew_pay }
import ./whole_note { expect_run }

const trip = "Calm sea.\nfuel = 40 L * pump price =>\npump price = 990 F/L\n"

const filled_trip =
  "Calm sea.\nfuel = 40 L * pump price => \{39 600 francs}\npump price = 990 F/L\n"

pub fn with_tool(scene: fn()) {
  scenarios.run(main, autostart: false, files: [("trip", trip)], scene)
}

test "the note is filled in place, and follows a changed figure" with scenarios {
  with_tool(() => {
    expect run_command("trip") == CommandResult {}
    expect read_file("trip") == filled_trip

    write_file("trip", filled_trip.replace("990", "1000"))
    expect run_command("trip") == CommandResult {}
    expect read_file("trip") == filled_trip.replace("990", "1000").replace("39 600", "40 000")
  })
}

test "the price file is read, and never written" with scenarios {
  with_tool(() => {
    write_file("prices", "ice price = 100 F/kg =>")
    write_file("trip", "20 kg * ice price =>")
    expect run_command("trip --prices prices") == CommandResult {}
    expect read_file("trip") == `20 kg * ice price => {2 000 francs}`
    expect read_file("prices") == "ice price = 100 F/kg =>"
  })
}

test "nothing is written if the price file can't be read" with scenarios {
  text = each(trip, "fuel = 40 L × pump price => \{39 600 francs}\n")
  command = each("trip -p prices", "trip --prices prices --print")
  with_tool(() => {
    write_file("trip", text)
    expect run_command(command)
      == CommandResult { exit_code: 2, stderr: "catchnotes: \"prices\": no such file or folder\n" }
    expect read_file("trip") == text
  })
}

test "a note keeps its byte order mark, its line endings and its own braces" with scenarios {
  (first, last) = ("\u{feff}\{Friday} Calm sea.\r\n", "Home by dark.")
  typed = "{first}fuel = 40 L × pump price =>\t \{36 000 francs} \{paid by Awa}\r\n"
    + "\tfuel / 8 => 5 000 F by hand\r\n{last}"
  filled = "{first}fuel = 40 L × pump price => \{39 600 francs} \{paid by Awa}\r\n"
    + "\tfuel / 8 => \{4 950 francs} 5 000 F by hand\r\n{last}"
  with_tool(() => {
    write_file("prices", "pump price = 990 F/L\n")
    write_file("trip", typed)
    expect run_command("trip --prices prices --print") == CommandResult { stdout: filled }
    expect run_command("trip --prices prices") == CommandResult {}
    expect read_file("trip") == filled
  })
}

test "--print leaves the file alone" with scenarios {
  with_tool(() => {
    expect run_command("trip --print") == CommandResult { stdout: filled_trip }
    expect read_file("trip") == trip
  })
}

test "an error replaces the old answer, and is reported" with scenarios {
  with_tool(() => {
    write_file("trip", `1 kg + 1 L => {2 kg}`)
    error = "error: incompatible units: kg and liters"
    expect run_command("trip") == CommandResult { exit_code: 1, stderr: "trip:1: {error}\n" }
    expect read_file("trip") == "1 kg + 1 L => \{{error}}"
  })
}

test "a note that's missing or isn't UTF-8 is left as it is" with scenarios {
  with_tool(() => {
    expect run_command("other")
      == CommandResult { exit_code: 2, stderr: "catchnotes: \"other\": no such file or folder\n" }
    expect read_file("other") is none

    latin1: List<u8> = ['t', 'h', 0xe9, '=', '1', '=', '>']
    write_file("trip", latin1)
    expect run_command("trip").exit_code == 2
    expect read_file_bytes("trip") == latin1
  })
}

test "whatever fails, the note is the old one or the new one" with scenarios {
  with_tool(() => check_all_or_nothing("trip"))
}

test "two runs at once act as if one ran after the other" with scenarios {
  second = each("trip", "trip --print")
  with_tool(() => check_concurrent("trip", second))
}

// An editor doesn't take turns. What it saves between the run's last look at the note and the
// rename that follows is lost, and `io.update` can't prevent that.
test "an edit during a run is kept, but for one instant" with scenarios {
  with_tool(() => {
    var endings = List<Text?>()
    for operation in 1..=40 {
      write_file("trip", trip)
      (_, edit_made) = sim.pause_at_file_operation(
        operation,
        1m,
        () => run_command("trip"),
        _ => write_file("trip", trip + "More."),
      )
      if operation == 40 { expect edit_made is none }  // So no operation was left out.
      if edit_made is not none { endings.push(read_file("trip")) }
    }

    // Before the last look, the run starts again. After the rename, the edit simply stands.
    expect endings.count(ending => ending == filled_trip) <= 5
    endings.dedup()
    expect endings == [some(filled_trip + "More."), some(filled_trip), some(trip + "More.")]
  })
}

test "a numbered line is read" with scenarios {
  expect_run(`
    1) ice price = 2 000 F per crate
    2) ice = 6 crates at ice price => {12 000 francs}
    10) divide 112 001 F - ice by agreed shares => {100 001 francs: 60 001 for crew, 25 000 for boat, 15 000 for engine}
    `)
}

test "a list that's pasted from a word processor keeps its signs" with scenarios {
  expect_run("""
    -\t500 F + 200 F => \{700 francs}
    -\u{a0}500 F + 200 F => \{700 francs}
    \u{a0}- 500 F + 200 F => \{700 francs}
    - – 500 F + 200 F => \{-300 francs}
    1)\tice price = 2 000 F per crate
    •\tice = 6 crates at ice price => \{12 000 francs}
    """)
}

test "a soft hyphen or a direction mark in pasted text changes no answer" with scenarios {
  expect_run("""
    pump pri\u{ad}ce = 1 050 F/L
    fuel = 40 L × pump price => \{42 000 francs}
    \u{200e}- 500 F + 200 F => \{700 francs}
    """)
}

test "a calculation with a remark gets its answer" with scenarios {
  expect_run(`
    40 L × pump price => {39 600 francs} paid by Awa
    12 crates of sardinella at 9 000 F per crate => {108 000 francs} 100 000 F paid so far
    Kayar => Dakar
    Kayar - Dakar => by truck
    12 crates of sardinella => Dakar
    `)
}

test "a fraction before a percent sign, a scale or a unit is refused" with scenarios {
  expect_run(
    `
      sales = 400 000 F
      dues = 1/2% of sales => {error: can't read 1/2: write a number like 1 500 000 or 12.5}
      proceeds = sales - dues => {error: depends on line 2: can't read 1/2: write a number like 1 500 000 or 12.5}
      loan = 3/4 million => {error: can't read 3/4: write a number like 1 500 000 or 12.5}
      bait = 9 000 F × 1/2 crate => {error: can't read 1/2: write a number like 1 500 000 or 12.5}
      half = 1/2 of sales => {200 000 francs}
      box price = 108 000 F/12 crates => {9 000 francs per crate}
      fee = 0.5% of sales => {2 000 francs}
      `,
    exit_code: 1,
  )
}

test "a number with a full stop is a bullet" with scenarios {
  expect_run(
    `
      1. proceeds = 100 001 F
      2. divide proceeds by agreed shares => {100 001 francs: 60 001 for crew, 25 000 for boat, 15 000 for engine} paid
      3. crew pay - 1 F => {60 000 francs}
      10. 500 F + 200 F => {700 francs} for bait
      `,
    prices: with_crew_pay,
  )
}

test "a division may follow a label" with scenarios {
  expect_run(
    `
      proceeds = 100 000 F
      We landed at 5. Today: divide the proceeds by the agreed shares => {100 000 francs: 60 000 for crew, 25 000 for boat, 15 000 for engine}
      All agreed. Divide crew pay by 2 for Moussa and 1 for Ibou => {60 000 francs: 40 000 for Moussa, 20 000 for Ibou} paid
      Moussa pay => {40 000 francs}
      `,
    prices: with_crew_pay,
  )
}

test "an arrow after a date, or in a remark, is story" with scenarios {
  expect_run(`
    8/1/2027 => Dakar
    2027-01-08 => Dakar
    - 5-6 => at sea
    12 - 7 => {5} left ashore
    12/4 => {3}
    ice = 9 000 F # Kayar => Dakar
    bait = 500 F # checked => {500 francs}
    ice + bait => {9 500 francs}
    `)
}

test "a marker on a line that's all remark is told so" with scenarios {
  expect_run(`# bait = 500 F => {error: this line is a remark: remove its marker}`, exit_code: 1)
}

test "a receipt's number doesn't hide its line" with scenarios {
  expect_run(`
    Trip #12: pump price = 1 050 F/L
    fuel = 40 L × pump price => {42 000 francs} # Awa owes nothing for it
    Sale #2: divide 90 000 F - fuel equally among Ibou and Awa => {48 000 francs: 24 000 for Ibou, 24 000 for Awa} paid
    Receipt #12: Ibou owes 5 000 F => {5 000 francs} for rice
    #13: Awa owes 700 F => cancelled
    ice = 9 000 F => {9 000 francs} bill #7 #Awa owes nothing
    Settle up => {43 000 francs in cash: 19 000 for Ibou (earned 24 000, still owes 0), 24 000 for Awa}
    `)
}

test "a long dash is a bullet" with scenarios {
  expect_run(
    """
      — 40 L × pump price => \{39 600 francs} paid by Awa
      — Divide 100 000 F by agreed shares => \{100 000 francs: 60 000 for crew, 25 000 for boat, 15 000 for engine} paid
      \u{2010} each = crew pay / 5 => \{12 000 francs}
      \u{2011} ice = 9 000 F
      \u{2012} boat owes ice => \{9 000 francs}
      \u{2015} Settle up => \{91 000 francs in cash: 60 000 for crew, 16 000 for boat (earned 25 000, still owes 0), 15 000 for engine} on the beach
      """,
    prices: with_crew_pay,
  )
}

test "three digits after a comma or a full stop are refused in a long figure too" with scenarios {
  expect_run(
    `
      sales = 1500,000 F => {error: write 1 500 000 if you mean thousands, or 1 500.0000 if you mean decimals}
      sales / 2 => {error: depends on line 1: write 1 500 000 if you mean thousands, or 1 500.0000 if you mean decimals}
      1 500.000 F => {error: write 1 500 000 if you mean thousands, or 1 500.0000 if you mean decimals}
      12345.678 kg => {error: write 12 345 678 if you mean thousands, or 12 345.6780 if you mean decimals}
      1 500 000 F + 1 500.0000 F => {1 501 500 francs}
      1500,25 F => {1 500.25 francs}
      0,125 kg × 8 => {1 kg}
      `,
    exit_code: 1,
  )
}

test "no old answer outlives a circle, a clash of units or a name that's defined twice"
    with scenarios {
  expect_run(
    `
      tax = 5% of profit => {error: circular definition: "profit" needs itself}
      profit = 9 000 F - tax => {error: circular definition: "tax" needs itself}
      catch = 3 crates + 20 kg => {error: incompatible units: crates and kg}
      sales = catch × 400 F/kg => {error: depends on line 3: incompatible units: crates and kg}
      ice = 500 F
      Ice = 600 F
      ice × 2 => {error: "ice" is defined twice, on line 5 and line 6}
      Fuel equals forty-five liters times the pump price => {44 550 francs}
      fuel / 7 => {about 6 364.29 francs}
      `,
    exit_code: 1,
    old_answer: ` {99 francs}`,
  )
}

test "a line that reads two ways is a formula only if its names are defined" with scenarios {
  expect_run(
    `
      hands = 3
      custom = hands for crew and 1 for boat => {75% for crew, 25% for boat}
      food for crew = 500 F
      tea for crew and boat = 200 F
      tea for crew and boat + food for crew => {700 francs}
      Divide 1 001 F by custom => {1 001 francs: 751 for crew, 250 for boat}
      Awa owes = 700 F
      Awa owes - 500 F => {200 francs} after today
      Ibou owes - 500 F => {error: a debt has to be whole francs, and not below 0}
      Ibou owes food for crew => {500 francs}
      `,
    exit_code: 1,
  )
}

test "arrows, remarks and numbers with a # may share a line" with scenarios {
  expect_run(
    `
      Kayar => Dakar: divide 901 F equally among Ibou and Awa # cash => bank => {901 francs: 451 for Ibou, 450 for Awa}
      — #4 Kayar => Dakar => {error: this line is a remark: remove its marker}
      Ibou pay + 1 F => {452 francs} and Awa pay => {error: a line can have only one calculation}
      Awa pay => #12
      Bill #7: Awa owes 50 F => {50 francs} #8
      Settle up => {851 francs in cash: 451 for Ibou, 400 for Awa (earned 450, still owes 0)}
      `,
    exit_code: 1,
  )
}
