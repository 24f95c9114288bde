// The keys of a line's tokens, and then a # if it has a remark.
fn keys(line: Str) -> Text {
  found = at_line_start(line)
  found.tokens().map(token => token.key).join("|") + if found.has_remark { " #" } else { "" }
}

test keys {
  "\u{feff}PÊCHE pe\u{302}che" => "pêche|pêche"
  "ice # bought in Kayar"      => "ice #"
  "bill #7 #\u{ad}8 ##9"       => "bill|#|7|#|8 #"
  "bill #7"                    => "bill|#|7"
  "#7: ice"                    => " #"
  " 2)\u{a0}#7: ice"           => " #"
  "-#7"                        => "-|#|7"
  "-# ice"                     => "- #"
}

test "after an arrow, there's no bullet, and a number with a # is no remark" {
  expect after_arrow(" - paid") == Words { text: " - paid", has_remark: false }
  expect after_arrow(" #7 # paid") == Words { text: " #7 ", has_remark: true }
}
