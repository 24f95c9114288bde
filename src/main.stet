// catchnotes NOTE [--prices FILE] [--print]
import cli
import io
import system
import ./sheet { Filled }

// The note is only ever replaced whole, while other runs wait their turn.
claim never uses files except [files.read, io.update]

// Fills in the answer after each => in a trip note.
data Options {
  note: cli.File,
  prices: cli.File?,  // the shared price file, which is only read
  print: Bool,        // print the filled note, and leave the file as it is
}

Options is cli.Cli {
  note as "NOTE", prices as "-p --prices FILE", print as "--print"
}

fn fill_in_place(path: Path, prices: Str) -> Filled {
  claim if succeeds { io.update returned _ }
  claim before io.update(saved, _, _, _) { saved == path }
  claim if sheet.fill called and succeeds { last sheet.fill returned filling and filling == result }

  var filled = Filled { text: "", problems: [] }
  io.update(path, contents => {
    // What's saved is the filling of what was read, and has the problems that will be reported.
    claim if succeeds {
      contents is some(bytes)
        and bytes.utf8() is some(text)
        and filled == sheet.fill(text, prices)
        and result == filled.text.bytes
    }

    bytes = contents else fail io.error(path, :missing)
    filled = sheet.fill(bytes.utf8() else fail io.error(path, :not_utf8), prices)
    copy filled.text.bytes
  })

  filled
}

fn fill_and_print(path: Path, prices: Str) -> Filled {
  claim if succeeds {
    io.printed() == result.text.bytes and any io.read_text(from, _) returned text {
      from == path and result == sheet.fill(text, prices)
    }
  }

  filled = sheet.fill(io.read_text(path), prices)
  io.write_stdout(filled.text)
  filled
}

fn read_prices(named: cli.File?) -> Text {
  claim if succeeds {
    if named is some(file) {
      any io.read_text(from, _) returned text { from == file.path() and result == text }
    } else {
      result == ""
    }
  }

  if named is some(file) { io.read_text(file.path()) } else { "" }
}

fn run(options: Options) -> Filled {
  claim if options.print { io.update never called }
  claim every fill_and_print returned filled { succeeds and result == filled }
  claim every fill_in_place returned filled { succeeds and result == filled }
  claim if succeeds {
    if options.print { fill_and_print returned _ } else { fill_in_place returned _ }
  }

  // The note that was named is only filled from the price file that was named, once that's read.
  claim before fill_and_print(path, prices) {
    path == options.note.path()
      and any read_prices(named) returned text { named == options.prices and text == prices }
  }

  claim before fill_in_place(path, prices) {
    path == options.note.path()
      and any read_prices(named) returned text { named == options.prices and text == prices }
  }

  prices = read_prices(options.prices)
  if options.print {
    fill_and_print(options.note.path(), prices)
  } else {
    fill_in_place(options.note.path(), prices)
  }
}

fn main() -> u8 {
  claim cli.read<Options> called
  claim after cli.read<Options>(_, _, _, _, _) returned _ { run called }
  claim if run failed _ { result == 2 }
  claim every run returned filled {
    result == (if filled.problems.is_empty() { 0 } else { 1 })
      and io.print_error.calls.size == filled.problems.size
  }

  options = cli.read<Options>("catchnotes") catch e { return cli.report(e) }
  filled = run(options) catch e { return io.report(2, "catchnotes: {e}") }
  for count, problem in filled.problems {
    invariant io.print_error.calls.size == count

    io.print_error("{options.note.text()}:{problem.line}: {problem.message}")
  }

  if filled.problems.is_empty() { 0 } else { 1 }
}
