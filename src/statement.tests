// For each statement: its line, its name, ? if it gets an answer, and why it can't be read.
fn found(text: Str) -> Text {
  read_all(note.cut(text), [])
    .map(statement => {
      mark = if statement.answer_at is none { "" } else { "?" }
      why = if statement.body is :unreadable(mistake) { " {mistake.message()}" } else { "" }
      "{statement.line} {statement.name?.key else "-"}{mark}{why}"
    })
    .join("; ")
}

test found {
  "We left at 5, with 8 men."                      => ""
  "Kayar => Dakar, 2 + 2 => 5"                     => ""
  "fuel + ice = 5"                                 => ""
  "# fuel = 5"                                     => ""
  "Story\r\nfuel = 5 =>\r\nice = 6 # a guess\r\n2 + 2 =>" => "2 fuel?; 3 ice; 4 -?"
  "The fuel equals forty liters."                  => "1 fuel"
  "\u{feff}- 2 + 2 =>\n  • ice = 6\n3. tea = 7\nAt 5:30: oil = 8" => "1 -?; 2 ice; 3 tea; 4 oil"
  "\u{feff}1) ice = 6\n  10) 2 + 2 =>"             => "1 ice; 2 -?"
  "1)ice = 6\n) ice = 6\na) ice = 6\n1.5) ice = 6" => ""
  "fuel = 5 => paid by Awa"                        => "1 fuel?"
  "2 + 2 => # to check\n3 + 3 =>\u{a0}"            => "1 -?; 2 -?"
  `2 + 2 => {4} or so`                             => "1 -?"
  "Weather = rough, then calm"                     => `1 weather expected an operator such as + or × before ","`
  "fuel + ice = 5 =>"                              => "1 -? expected just a name before the equals sign"
  `# fuel = 5 => {5}`                              => "1 -? this line is a remark: remove its marker"
  `a = 1 => {1} b = 2 => {2}`                      => "1 a?; 1 -? a line can have only one calculation"
}
