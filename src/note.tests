// Answers every marker with the same text.
fn answer_all(note: Str, answer: Answer) -> Text {
  passages = cut(note)
  join(passages, passages.map(p => if p.text.ends_with(marker) { some(answer) } else { none }))
}

test answer_all {
  "", "7"                         => ""
  "We left at dawn.", "7"         => "We left at dawn."
  "a =>", "7"                     => `a => {7}`
  "a =>\r\nb =>\n", "7"           => "a => \{7}\r\nb => \{7}\n"
  `a =>   {old} paid`, "7"        => `a => {7} paid`
  `a => 30 000 [by hand]`, "7"    => `a => {7} 30 000 [by hand]`
  `{mine} a => {old} {mine}`, "7" => `{mine} a => {7} {mine}`
  `a => {1} b => {2}`, "7"        => `a => {7} b => {7}`
  "a => \{open\nshut}", "7"       => "a => \{7} \{open\nshut}"
  "a =>\n\{mine}", "7"            => "a => \{7}\n\{mine}"
  "\u{feff}é =>é", "7"            => "\u{feff}é => \{7}é"
}

table Piece  | text: Str {
  arrow      | "=>"
  equals     | "="
  greater    | ">"
  open       | "\{"
  close      | "}"
  space      | " "
  line_break | "\n"
  figure     | "é5"
}

test "the next run finds the same text of the clerk's" (pieces: List<Piece>, answer: Answer) {
  note = pieces.map(piece => piece.text).join("")
  filled = answer_all(note, answer)
  expect cut(filled).map(passage => passage.text) == cut(note).map(passage => passage.text)
  expect answer_all(filled, "7") == answer_all(note, "7")
}
