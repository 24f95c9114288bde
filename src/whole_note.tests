// Runs the real main on a whole note, for the tests of any subject.
import server/scenarios { CommandResult, read_file, run_command, write_file }
import ./main { with_tool }
import ./note
import ./price_files { usual_prices }

// Starts from `filled` with `old_answer` in place of each of its answers, and checks the printed
// note, the saved note and a second run. Each error in the note has to be listed on the terminal.
pub fn expect_run(
  filled: Str,
  exit_code: u8 = 0,
  prices: Str = usual_prices,
  old_answer: Str = "",
) {
  typed = note.cut(filled)
    .map(passage => passage.text + if passage.old_answer.is_empty() { "" } else { old_answer })
    .join("")
  var stderr = ""
  for index, line in filled.lines() {
    if line.cut_text("\{error: ").1 is some(rest) {
      stderr.add("trip:{index + 1}: error: {rest.cut('}').0}\n")
    }
  }

  with_tool(() => {
    write_file("prices", prices)
    write_file("trip", typed)
    expect run_command("trip --prices prices --print")
      == CommandResult { exit_code, stdout: filled, stderr }
    for _ in 0..2 {
      expect run_command("trip --prices prices") == CommandResult { exit_code, stderr }
      expect read_file("trip") == filled
    }
  })
}
