// catchnotes NOTE [--prices FILE] [--print]
import cli
import io
import system
import ./sheet { Filled }

// The note is only ever replaced whole, while other runs wait their turn.
claim never uses files except [files.read, io.update]

// Fills in the answer after each => in a trip note.
data Options {
  note: cli.File,
  prices: cli.File?,  // the shared price file, which is only read
  print: Bool,        // print the filled note, and leave the file as it is
}

Options is cli.Cli {
  note as "NOTE", prices as "-p --prices FILE", print as "--print"
}

fn fill_in_place(path: Path, prices: Str) -> Filled {
  var filled = Filled { text: "", problems: [] }
  io.update(path, contents => {
    bytes = contents else fail io.error(path, :missing)
    filled = sheet.fill(bytes.utf8() else fail io.error(path, :not_utf8), prices)
    copy filled.text.bytes
  })

  filled
}

fn fill_and_print(path: Path, prices: Str) -> Filled {
  filled = sheet.fill(io.read_text(path), prices)
  io.write_stdout(filled.text)
  filled
}

fn run(options: Options) -> Filled {
  claim if options.print { io.update never called }

  prices = if options.prices is some(file) { io.read_text(file.path()) } else { "" }
  if options.print {
    fill_and_print(options.note.path(), prices)
  } else {
    fill_in_place(options.note.path(), prices)
  }
}

fn main() -> u8 {
  options = cli.read<Options>("catchnotes") catch e { return cli.report(e) }
  filled = run(options) catch e { return io.report(2, "catchnotes: {e}") }
  for problem in filled.problems {
    io.print_error("{options.note.text()}:{problem.line}: {problem.message}")
  }

  if filled.problems.is_empty() { 0 } else { 1 }
}
