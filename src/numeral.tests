import server/scenarios
import ./whole_note { expect_run }

fn figure(text: Str) -> Text {
  read_figure(text).written() catch mistake { mistake.message() }
}

test figure {
  "40"        => "40"
  "1500000"   => "1 500 000"
  "1 500 000" => "1 500 000"
  "12.5"      => "12.5"
  "1 012,25"  => "1 012.25"
  "0,250"     => "0.25"
  "1.2500"    => "1.25"
  "1,500"     => "write 1 500 if you mean thousands, or 1.5000 if you mean decimals"
  "12.250"    => "write 12 250 if you mean thousands, or 12.2500 if you mean decimals"
  "1,500,000" => "can't read 1,500,000: write a number like 1 500 000 or 12.5"
  "10 20"     => "can't read 10 20: write a number like 1 500 000 or 12.5"
  "1000 200"  => "can't read 1000 200: write a number like 1 500 000 or 12.5"
  "1.5 200"   => "can't read 1.5 200: write a number like 1 500 000 or 12.5"
}

expect read_figure("9".repeat(6000)) fails :too_many_digits

fn without_spaces(text: Str) -> Text { text.replace(" ", "") }

// A figure that could be meant in thousands is never read, and the clerk can type either advice.
fn expect_both_offered(whole: Str, mark: Str, last: Str) {
  digits = without_spaces(whole)
  advice = figure("{whole}{mark}{last}").trim_prefix("write ").trim_suffix(" if you mean decimals")
  (thousands, decimals) = advice.cut_text(" if you mean thousands, or ")
  expect decimals is not none
  expect read_figure(thousands) == Fraction.from_digits(digits + last, "")
  expect read_figure(decimals else "") == Fraction.from_digits(digits, last)
}

test "only three digits after a mark are refused, unless the figure begins with 0" (
  number: u64,
  after: u16,
) {
  for size in 1..="{number}".size {
    digits = copy "{number}"[..size]
    for whole in [copy digits, digits.with_commas().replace(",", " "), "0{digits}"] {
      for mark in [",", "."] {
        for count in 1..=5 {
          last = copy Int(after).zero_pad(5)[5 - count..]
          if count == 3 and not whole.starts_with("0") {
            expect_both_offered(whole, mark, last)
          } else {
            expect read_figure("{whole}{mark}{last}")
              == Fraction.from_digits(without_spaces(whole), last)
          }
        }
      }
    }
  }
}

test "no form is offered that's too long to read" {
  expect_both_offered("9".repeat(4996), ",", "500")
  expect read_figure("9".repeat(4997) + ",500") fails :too_many_digits
}

// The number, and then the count of tokens that it took.
fn leading(text: Str) -> Text? {
  leading_number(token.tokenize(text)).map(((number, size)) => "{number.written()}; {size}")
}

test leading {
  "forty liters"          => "40; 1"
  "Forty-five"            => "45; 1"
  "ninety nine"           => "99; 2"
  "twenty ten"            => "20; 1"
  "fifteen hundred"       => "1 500; 2"
  "two hundred and fifty" => "250; 4"
  "two hundred and ice"   => "200; 2"
  "one thousand and six"  => "1 006; 4"
  "two million forty thousand five hundred and six" => "2 040 506; 8"
  "three million francs"  => "3 000 000; 2"
  "1.5 million francs"    => "1 500 000; 2"
  "forty-ten"             => none
  "fuel"                  => none
  ""                      => none
}

test "each word has its value" {
  ones = "zero one two three four five six seven eight nine"
  teens = "ten eleven twelve thirteen fourteen fifteen sixteen seventeen eighteen nineteen"
  expect "{ones} {teens}".words().filter_map(word_value) == List.filled_by(20, n => n)
  expect "twenty thirty forty fifty sixty seventy eighty ninety".words().filter_map(word_value)
    == [20, 30, 40, 50, 60, 70, 80, 90]
}

test "three digits after a comma or a full stop are refused in a long figure too" with scenarios {
  expect_run(
    `
      sales = 1500,000 F => {error: write 1 500 000 if you mean thousands, or 1 500.0000 if you mean decimals}
      sales / 2 => {error: depends on line 1: write 1 500 000 if you mean thousands, or 1 500.0000 if you mean decimals}
      1 500.000 F => {error: write 1 500 000 if you mean thousands, or 1 500.0000 if you mean decimals}
      12345.678 kg => {error: write 12 345 678 if you mean thousands, or 12 345.6780 if you mean decimals}
      1 500 000 F + 1 500.0000 F => {1 501 500 francs}
      1500,25 F => {1 500.25 francs}
      0,125 kg × 8 => {1 kg}
      `,
    exit_code: 1,
  )
}
