// Finds the words of a line that are read: all but its bullet, its remark and what can't be seen.
import unicode
import ./note
import ./token { Token }

const bullets: List<Text> = [
  "-",
  "*",
  "•",
  "\u{2010}",
  "\u{2011}",
  "\u{2012}",
  "\u{2013}",
  "\u{2014}",
  "\u{2015}",
]

const digits = ascii_set("0123456789")

// Stands in for each "=>" among a whole line's tokens, so that its "=" isn't an equals sign.
pub const arrow = "⇒"

// `has_remark` says that a remark begins after `text`. It runs on past any arrow, to the line's
// end.
pub data Words { text: Text, has_remark: Bool }

pub fn Words.tokens(self) -> List<Token> { token.tokenize(@text) }

// The words of a line up to its first arrow, or of all of it.
pub fn at_line_start(text: Str) -> Words {
  seen = visible(text)
  before_remark(without_bullet(seen), begins_line: true)
}

pub fn after_arrow(text: Str) -> Words { before_remark(visible(text), begins_line: false) }

// A line is read in two ways. Its calculation ends at a marker, and most arrows could be one, so
// that's looked for a passage at a time, with the two functions above. But an equals sign or a
// stray word counts wherever it stands, even after the marker, so those are looked for in the whole
// line.
pub fn whole_line_tokens(line: Str) -> List<Token> {
  at_line_start(line.replace(note.marker, arrow)).tokens()
}

// A remark begins at the first # that isn't directly before a digit, as it is in "Receipt #12". A #
// that begins the line, after any bullet, begins a remark even before a digit.
fn remark_start(text: Str, begins_line: Bool) -> Int? {
  first = try text.find('#')
  if begins_line and unicode.trim(text[..first]).is_empty() { return first }
  for at in first..text.size {
    if text[at] == '#' and not (text.get(at + 1) is some(next) and next.is_digit()) { return at }
  }

  none
}

fn before_remark(text: Str, begins_line: Bool) -> Words {
  start = remark_start(text, begins_line)
  Words { text: text[..start else text.size], has_remark: start is not none }
}

// Leaves out what the clerk can't see, such as a soft hyphen or a byte order mark.
fn visible(line: Str) -> Text {
  if line.is_ascii() { return line }  // No ASCII character is left out.

  var text = ""
  text.reserve(line.size)
  for c in line.chars {
    if not unicode.is_default_ignorable(c) { text.push_char(c) }
  }

  text
}

// Only a line's first word can be a bullet, so a dash after it is a minus sign.
fn without_bullet(line: Str) -> Str {
  (_, unindented) = unicode.split_prefix_where(line, c => c.is_space())
  (first_word, rest) = unicode.split_prefix_where(unindented, c => not c.is_space())
  if is_bullet(first_word, rest) { rest } else { line }
}

// A line's number, as in "1)" or "1.", is a bullet too. With nothing after it, "1." is a sentence.
fn is_bullet(word: Str, rest: Str) -> Bool {
  number_end = word.skip(0, digits)
  mark = word[number_end..]
  bullets.has(word) or (number_end > 0 and (mark == ")" or (mark == "." and not rest.is_empty())))
}
