// Tells the clerk's own text from the answers of an earlier run, and writes new answers in.

pub const marker = "=>"

const blanks = ascii_set(" \t")
const answer_enders = ascii_set("\{}\n")

// With a brace or a line break in it, the next run would take an answer for the clerk's text.
pub type Answer = Text where it.find_in(answer_enders) is none

// The clerk's text as far as the next marker or line break, and the answer that follows it, if any.
pub data Passage { text: Str, old_answer: Str }

// Some blanks, and then one pair of braces that closes on the same line.
spec fn is_in_braces(text: [u8]) -> Bool {
  any open in 0..text.size - 1 {
    text[open] == '{'
      and text[text.size - 1] == '}'
      and (every i in 0..open { text[i] == ' ' or text[i] == '\t' })
      and every i in open + 1..text.size - 1 { text[i] != '}' and text[i] != '\n' }
  }
}

// All that may be overwritten is in braces, directly after a marker.
spec fn spares_own_text(passage: Passage) -> Bool {
  passage.old_answer.is_empty()
    or (passage.text.ends_with("=>") and is_in_braces(passage.old_answer.bytes))
}

// Returns the answer that `text` begins with, or "" if there's none.
fn leading_answer(text: Str) -> Str {
  claim result.size <= text.size and result.bytes == text.bytes[..result.size]
  claim result.is_empty() or is_in_braces(result.bytes)

  open = text.skip(0, blanks)
  if text.get(open) != '{' { return "" }
  length = text[open + 1..].find_in(answer_enders) else return ""
  close = open + 1 + length
  if text[close] == '}' { text[..close + 1] } else { "" }
}

fn first_passage(text: Str) -> Passage {
  claim result.text.size + result.old_answer.size <= text.size
  claim result.text.bytes + result.old_answer.bytes
    == text.bytes[..result.text.size + result.old_answer.size]
  claim spares_own_text(result)

  for end in 1..=text.size {
    if text[end - 1] == '\n' { return Passage { text: text[..end], old_answer: "" } }
    if text.bytes[..end].ends_with(marker) {
      return Passage { text: text[..end], old_answer: leading_answer(text[end..]) }
    }
  }

  Passage { text, old_answer: "" }
}

pub fn cut(note: Str) -> List<Passage> {
  claim result.flat_map(passage => passage.text.bytes + passage.old_answer.bytes) == note.bytes
  claim every passage in result { spares_own_text(passage) }

  var passages = List<Passage>(), at = 0
  while at < note.size {
    passage = first_passage(note[at..])
    at += passage.text.size + passage.old_answer.size
    passages.push(passage)
  }

  passages
}

// All that the clerk typed, without the old answers.
pub fn own_text(passages: [Passage]) -> Text { passages.map(passage => passage.text).join("") }

spec fn answered(passages: [Passage], answers: [Answer?], count: Int) -> [u8] {
  if not (0 < count <= min(passages.size, answers.size)) { return [] }
  own = answered(passages, answers, count - 1) + passages[count - 1].text.bytes
  if answers[count - 1] is some(answer) {
    own + " \{".bytes + answer.bytes + "}".bytes
  } else {
    own
  }
}

// Writes each passage's own text, followed by its new answer. No old answer is carried over.
pub fn join(passages: [Passage], answers: [Answer?]) -> Text {
  require answers.size == passages.size
  claim result.bytes == answered(passages, answers, passages.size)

  var note = ""
  for at, passage in passages {
    note.add(passage.text)
    if answers[at] is some(answer) { note.add(" \{{answer}}") }
  }

  note
}
