// Files, exit codes, crashes and runs at the same time, with the real main on a simulated machine.
import sim
import server/scenarios {
  CommandResult, check_all_or_nothing, check_concurrent, read_file, read_file_bytes, run_command,
  write_file,
}

const trip = "Calm sea.\nfuel = 40 L * pump price =>\npump price = 990 F/L\n"

const filled_trip =
  "Calm sea.\nfuel = 40 L * pump price => \{39 600 francs}\npump price = 990 F/L\n"

pub fn with_tool(scene: fn()) {
  scenarios.run(main, autostart: false, files: [("trip", trip)], scene)
}

test "the note is filled in place, and follows a changed figure" with scenarios {
  with_tool(() => {
    expect run_command("trip") == CommandResult {}
    expect read_file("trip") == filled_trip

    write_file("trip", filled_trip.replace("990", "1000"))
    expect run_command("trip") == CommandResult {}
    expect read_file("trip") == filled_trip.replace("990", "1000").replace("39 600", "40 000")
  })
}

test "the price file is read, and never written" with scenarios {
  with_tool(() => {
    write_file("prices", "ice price = 100 F/kg =>")
    write_file("trip", "20 kg * ice price =>")
    expect run_command("trip --prices prices") == CommandResult {}
    expect read_file("trip") == `20 kg * ice price => {2 000 francs}`
    expect read_file("prices") == "ice price = 100 F/kg =>"
  })
}

test "nothing is written if the price file can't be read" with scenarios {
  text = each(trip, "fuel = 40 L × pump price => \{39 600 francs}\n")
  command = each("trip -p prices", "trip --prices prices --print")
  with_tool(() => {
    write_file("trip", text)
    expect run_command(command)
      == CommandResult { exit_code: 2, stderr: "catchnotes: \"prices\": no such file or folder\n" }
    expect read_file("trip") == text
  })
}

test "a note keeps its byte order mark, its line endings and its own braces" with scenarios {
  (first, last) = ("\u{feff}\{Friday} Calm sea.\r\n", "Home by dark.")
  typed = "{first}fuel = 40 L × pump price =>\t \{36 000 francs} \{paid by Awa}\r\n"
    + "\tfuel / 8 => 5 000 F by hand\r\n{last}"
  filled = "{first}fuel = 40 L × pump price => \{39 600 francs} \{paid by Awa}\r\n"
    + "\tfuel / 8 => \{4 950 francs} 5 000 F by hand\r\n{last}"
  with_tool(() => {
    write_file("prices", "pump price = 990 F/L\n")
    write_file("trip", typed)
    expect run_command("trip --prices prices --print") == CommandResult { stdout: filled }
    expect run_command("trip --prices prices") == CommandResult {}
    expect read_file("trip") == filled
  })
}

test "--print leaves the file alone" with scenarios {
  with_tool(() => {
    expect run_command("trip --print") == CommandResult { stdout: filled_trip }
    expect read_file("trip") == trip
  })
}

test "an error replaces the old answer, and is reported" with scenarios {
  with_tool(() => {
    write_file("trip", `1 kg + 1 L => {2 kg}`)
    error = "error: incompatible units: kg and liters"
    expect run_command("trip") == CommandResult { exit_code: 1, stderr: "trip:1: {error}\n" }
    expect read_file("trip") == "1 kg + 1 L => \{{error}}"
  })
}

test "a note that's missing or isn't UTF-8 is left as it is" with scenarios {
  with_tool(() => {
    expect run_command("other")
      == CommandResult { exit_code: 2, stderr: "catchnotes: \"other\": no such file or folder\n" }
    expect read_file("other") is none

    latin1: List<u8> = ['t', 'h', 0xe9, '=', '1', '=', '>']
    write_file("trip", latin1)
    expect run_command("trip").exit_code == 2
    expect read_file_bytes("trip") == latin1
  })
}

test "whatever fails, the note is the old one or the new one" with scenarios {
  with_tool(() => check_all_or_nothing("trip"))
}

test "two runs at once act as if one ran after the other" with scenarios {
  second = each("trip", "trip --print")
  with_tool(() => check_concurrent("trip", second))
}

// An editor doesn't take turns. What it saves between the run's last look at the note and the
// rename that follows is lost, and `io.update` can't prevent that.
test "an edit during a run is kept, but for one instant" with scenarios {
  with_tool(() => {
    var endings = List<Text?>()
    for operation in 1..=40 {
      write_file("trip", trip)
      (_, edit_made) = sim.pause_at_file_operation(
        operation,
        1m,
        () => run_command("trip"),
        _ => write_file("trip", trip + "More."),
      )
      if operation == 40 { expect edit_made is none }  // So no operation was left out.
      if edit_made is not none { endings.push(read_file("trip")) }
    }

    // Before the last look, the run starts again. After the rename, the edit simply stands.
    expect endings.count(ending => ending == filled_trip) <= 5
    endings.dedup()
    expect endings == [some(filled_trip + "More."), some(filled_trip), some(trip + "More.")]
  })
}
