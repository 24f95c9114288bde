// Reads numbers as the clerk writes them.
import ./fraction { Fraction }
import ./mistake { Mistake }

const decimal_marks = ascii_set(".,")

// Thousands may be set apart by spaces, and decimals by a point or a comma.
pub fn read_figure(text: Str) -> Fraction {
  (whole, after_mark) = text.cut_in(decimal_marks)
  decimals = after_mark else ""
  groups = whole.split(' ').list()
  is_well_grouped =
    groups.size == 1 or (groups[0].size <= 3 and groups[1..].all(group => group.size == 3))
  if not is_well_grouped or not decimals.bytes.all(c => c.is_digit()) {
    fail Mistake.bad_figure(text)
  }

  // A guess between 1 500 and 1.5 could be wrong by a thousand times.
  if decimals.size == 3 and whole.size <= 3 and not whole.starts_with("0") {
    fail Mistake.ambiguous_figure(whole, decimals)
  }

  Fraction.from_digits(groups.join(""), decimals) else fail Mistake.too_many_digits
}
