// All that can be wrong with a calculation, in the words that the clerk sees.

pub type Mistake =
  | unexpected(wanted: Text, found: Text?)
  | bad_name
  | bad_division
  | bad_list
  | bad_parties
  | second_marker
  | marked_remark
  | too_deep
  | bad_figure(Text)
  | ambiguous_figure(before: Text, after: Text)
  | unknown_name(Text)
  | defined_twice(name: Text, first_place: Text, second_place: Text)
  | in_doubt(name: Text, Doubt)
  | not_an_amount(name: Text)
  | not_shares(name: Text)
  | mixed_units(left: Text, right: Text)
  | senseless_units(Text)
  | divided_by_zero
  | too_many_digits
  | party_twice(Text)
  | bad_share(party: Text)
  | no_shares
  | shares_not_whole(total: Text)
  | not_francs(kind: Text)
  | not_whole_francs(amount: Text)
  | bad_debt
  | bad_limit
  | bad_coin
  | debtor_without_share(line: Int, debtor: Text)
  | may_be_debt(line: Int)
  | may_be_division(line: Int)
  | two_payers(line: Int)
  | subtracts_pay(line: Int)
  | pay_exceeded(party: Text)

// The line that may be setting a name that it doesn't define.
pub data Doubt { place: Text, cause: Cause }

pub type Cause =
  | first_sign             // The name is among the words before the line's first equals sign.
  | later_sign             // It's only among those before a later one.
  | division(fault: Text)  // It's a pay name, and the line's parties can't be found.

fn Cause.advice(self) -> Str {
  match self {
    :first_sign => "put just that name before its equals sign"
    :later_sign => "put that on a line of its own"
    :division(fault) => fault
  }
}

pub fn Mistake.message(self) -> Text {
  match self {
    :unexpected(wanted, some(found)) => "expected {wanted} before {quoted(found)}"
    :unexpected(wanted, none) => "expected {wanted} at the end"
    :bad_name => "expected just a name before the equals sign"
    :bad_division => "expected a line like: divide proceeds by agreed shares"
    :bad_list => "expected shares like: 3 for crew, 1 for boat and 1 for engine"
    :bad_parties => "expected names like: Ibou, Cheikh and Lamine"
    :second_marker => "a line can have only one calculation"
    :marked_remark => "this line is a remark: remove its marker"
    :too_deep => "too many brackets inside each other"
    :bad_figure(text) => "can't read {text}: write a number like 1 500 000 or 12.5"
    :ambiguous_figure(before, after) =>
      "write {before} {after} if you mean thousands, or {before}.{after}0 if you mean decimals"
    :unknown_name(name) => "{quoted(name)} isn't defined"
    :defined_twice(name, first, second) =>
      "{quoted(name)} is defined twice, on {first} and {second}"
    :in_doubt(name, why) => "{why.place} may be setting {quoted(name)}: {why.cause.advice()}"
    :not_an_amount(name) => "{quoted(name)} is a list of shares, and not an amount"
    :not_shares(name) => "{quoted(name)} isn't a list of shares, like: 3 for crew, 1 for boat"
    :mixed_units(left, right) => "incompatible units: {left} and {right}"
    :senseless_units(units) => "incompatible units: this comes out in \"{units}\""
    :divided_by_zero => "division by zero"
    :too_many_digits => "the numbers are too long to work out exactly"
    :party_twice(party) => "{quoted(party)} has two shares in the list"
    :bad_share(party) =>
      "the share for {quoted(party)} has to be a plain number or a percentage, and not below 0"
    :no_shares => "all the shares are 0"
    :shares_not_whole(total) => "the shares add up to {total}, and not to 100%"
    :not_francs(kind) => "only francs can be divided, and not {kind}"
    :not_whole_francs(amount) =>
      "{amount} can't be divided into whole francs: put round( ) around it"
    :bad_debt => "a debt has to be whole francs, and not below 0"
    :bad_limit => `"repayment limit" has to be from 0% to 100%`
    :bad_coin => `"smallest coin" has to be whole francs, and above 0`
    :debtor_without_share(line, debtor) =>
      "line {line} has a debt for {quoted(debtor)}, who has no share"
    :may_be_debt(line) => "line {line} may be a debt: give it a line and a marker of its own"
    :may_be_division(line) =>
      "line {line} may be a division: give it a line and a marker of its own"
    :two_payers(line) => "line {line} divides the pay of two parties: divide each on its own line"
    :subtracts_pay(line) => "line {line} subtracts a pay: write its amount without that pay"
    :pay_exceeded(party) => "more than {quoted("{party} pay")} is divided"
  }
}

// Whether a sentence that was never meant as a calculation could have this mistake.
pub fn Mistake.may_be_story(self) -> Bool {
  self is :unexpected(_, _)
    | :bad_list
    | :bad_figure(_)
    | :unknown_name(_)
    | :defined_twice(_, _, _)
}

// A message goes between braces in the note, and may be printed on a terminal.
fn quoted(text: Str) -> Text {
  if text is "\{" | "}" { return "a brace" }
  if text.chars.any(c => c.is_unsafe_to_print()) { return "an invisible character" }
  "\"{text}\""
}
