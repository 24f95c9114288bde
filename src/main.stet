// catchnotes NOTE [--print]
import cli
import io
import system
import ./sheet { Filled }

// The note is only ever replaced whole, while other runs wait their turn.
claim never uses files except [files.read, io.update]

// Fills in the answer after each => in a trip note.
data Options {
  note: cli.File,
  print: Bool,  // print the filled note, and leave the file as it is
}

Options is cli.Cli { note as "NOTE", print as "--print" }

fn fill_in_place(path: Path) -> Filled {
  var filled = Filled { text: "", problems: [] }
  io.update(path, contents => {
    bytes = contents else fail io.error(path, :missing)
    filled = sheet.fill(bytes.utf8() else fail io.error(path, :not_utf8))
    copy filled.text.bytes
  })

  filled
}

fn fill_and_print(path: Path) -> Filled {
  filled = sheet.fill(io.read_text(path))
  io.write_stdout(filled.text)
  filled
}

fn run(options: Options) -> Filled {
  claim if options.print { io.update never called }

  if options.print {
    fill_and_print(options.note.path())
  } else {
    fill_in_place(options.note.path())
  }
}

fn main() -> u8 {
  options = cli.read<Options>("catchnotes") catch e { return cli.report(e) }
  filled = run(options) catch e { return io.report(2, "catchnotes: {e}") }
  for problem in filled.problems {
    io.print_error("{options.note.text()}:{problem.line}: {problem.message}")
  }

  if filled.problems.is_empty() { 0 } else { 1 }
}
