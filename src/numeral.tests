fn figure(text: Str) -> Text {
  read_figure(text).written() catch mistake { mistake.message() }
}

test figure {
  "40"        => "40"
  "1500000"   => "1 500 000"
  "1 500 000" => "1 500 000"
  "12.5"      => "12.5"
  "1 012,25"  => "1 012.25"
  "0,250"     => "0.25"
  "1.2500"    => "1.25"
  "1,500"     => "write 1 500 if you mean thousands, or 1.5000 if you mean decimals"
  "12.250"    => "write 12 250 if you mean thousands, or 12.2500 if you mean decimals"
  "1,500,000" => "can't read 1,500,000: write a number like 1 500 000 or 12.5"
  "10 20"     => "can't read 10 20: write a number like 1 500 000 or 12.5"
  "1000 200"  => "can't read 1000 200: write a number like 1 500 000 or 12.5"
  "1.5 200"   => "can't read 1.5 200: write a number like 1 500 000 or 12.5"
}

expect read_figure("9".repeat(6000)) fails :too_many_digits
