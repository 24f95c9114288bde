// What several files of tests share. These use the program's own code to find its answers, so a
// slow model, and `without_answers` in own_text.tests, may only use the ones that pick from a list.
import ./amount { Amount }
import ./note { Answer }
import ./sheet
import ./syntax
import ./token

// The item that a drawn number stands for.
pub fn picked<T>(items: [T], number: Int) -> read T { items[number % items.size] }

// The texts that drawn numbers stand for, joined together.
pub fn picked_text(texts: [Text], numbers: [u8], separator: Str = "") -> Text {
  numbers.map(number => picked(texts, number)).join(separator)
}

// The amount of a formula that has no names.
pub fn worked_out(text: Str) -> Amount { syntax.read_formula(token.tokenize(text)).work_out(Map()) }

// Fills in a note, and returns its answers in order, without their braces.
pub fn answers(text: Str, prices: Str) -> List<Text> {
  note.cut(sheet.fill(text, prices).text)
    .filter(passage => not passage.old_answer.is_empty())
    .map(passage => passage.old_answer.trim_prefix(" \{").trim_suffix("}"))
}

pub fn last_answer(text: Str, prices: Str) -> Text {
  answers(text, prices).last() else panic("the note has an answer")
}

// Checks that each answer in `expected` is written afresh, and over a stale one.
pub fn expect_filled(expected: Str, prices: Str = "") {
  passages = note.cut(expected)
  for before in [none, some(Answer("999 francs"))] {
    before_run = passages.map(passage => if passage.old_answer.is_empty() { none } else { before })
    expect sheet.fill(note.join(passages, before_run), prices).text == expected
  }
}
