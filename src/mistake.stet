// All that can be wrong with a calculation, in the words that the clerk sees.

pub type Mistake =
  | mixed_units(left: Text, right: Text)
  | senseless_units(Text)
  | divided_by_zero
  | too_many_digits

pub fn Mistake.message(self) -> Text {
  match self {
    :mixed_units(left, right) => "incompatible units: {left} and {right}"
    :senseless_units(units) => "incompatible units: this comes out in \"{units}\""
    :divided_by_zero => "division by zero"
    :too_many_digits => "the numbers are too long to work out exactly"
  }
}
