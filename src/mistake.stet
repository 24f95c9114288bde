// All that can be wrong with a calculation, in the words that the clerk sees.

pub type Mistake =
  | bad_figure(Text)
  | ambiguous_figure(before: Text, after: Text)
  | mixed_units(left: Text, right: Text)
  | senseless_units(Text)
  | divided_by_zero
  | too_many_digits

pub fn Mistake.message(self) -> Text {
  match self {
    :bad_figure(text) => "can't read {text}: write a number like 1 500 000 or 12.5"
    :ambiguous_figure(before, after) =>
      "write {before} {after} if you mean thousands, or {before}.{after}0 if you mean decimals"
    :mixed_units(left, right) => "incompatible units: {left} and {right}"
    :senseless_units(units) => "incompatible units: this comes out in \"{units}\""
    :divided_by_zero => "division by zero"
    :too_many_digits => "the numbers are too long to work out exactly"
  }
}
