import ./helpers { worked_out }

// Gives the sizes, which have ; between them, to the parties a, b, c and d.
fn agreement(sizes: Str) -> Agreement {
  var shares = List<Share>()
  for at, size in sizes.split(';').list() {
    letter = "abcd"[at..at + 1]
    shares.push(Share { party: Name { text: letter, key: letter }, size: worked_out(size) })
  }

  Agreement(shares)
}

fn divided(amount: Str, sizes: Str) -> Text {
  agreement(sizes).divide(worked_out(amount)).written() catch mistake { mistake.message() }
}

test divided {
  "100 000 F", "3; 1; 1"             => "100 000 francs: 60 000 for a, 20 000 for b, 20 000 for c"
  "100 F", "1; 1; 1"                 => "100 francs: 34 for a, 33 for b, 33 for c"
  "-100 F", "1; 1; 1"                => "-100 francs: -34 for a, -33 for b, -33 for c"
  "101 F", "20%; 30%; 50%"           => "101 francs: 20 for a, 30 for b, 51 for c"
  "60 F", "1/2; 1/3; 1/6"            => "60 francs: 30 for a, 20 for b, 10 for c"
  "10 F", "1.5; 0.5; 0"              => "10 francs: 8 for a, 2 for b, 0 for c"
  "1 F", "0; 1; 1"                   => "1 franc: 0 for a, 1 for b, 0 for c"
  "0 F", "1; 1"                      => "0 francs: 0 for a, 0 for b"
  "10.5 F", "1; 1"                   => "10.5 francs can't be divided into whole francs: put round( ) around it"
  "10 kg", "1; 1"                    => "only francs can be divided, and not kg"
  "10 F", "60%; 25%; 10%"            => "the shares add up to 95%, and not to 100%"
  "10 F", "1/2; 1/4"                 => "the shares add up to 75%, and not to 100%"
  "10 F", "10%; 3; 1"                => "the shares add up to 410%, and not to 100%"
  "10 F", "0; 0"                     => "all the shares are 0"
  "10 F", "2; -1"                    => `the share for "b" has to be a plain number or a percentage, and not below 0`
  "10 F", "2 kg; 1"                  => `the share for "a" has to be a plain number or a percentage, and not below 0`
  "10 F", "1; 9223372036854775808"   => "the numbers are too long to work out exactly"
  "10 F", "1; 1/9223372036854775808" => "the numbers are too long to work out exactly"
  "9223372036854775808 F", "1; 1"    => "the numbers are too long to work out exactly"
}

expect agreement("4; 1; 1").written()
  == "about 66.67% for a, about 16.67% for b, about 16.67% for c"

type Small = Int where 1 <= it <= 50

test "fractions of a share keep their proportions" (a: Small, b: Small, c: Small, d: Small) {
  weights = agreement("1; {a}/{b}; {c}/{d}").weights
  expect weights[0] > 0 and weights[1] * b == weights[0] * a and weights[2] * d == weights[0] * c
}

test "any whole number of francs can be divided" (total: Int, a: Small, b: u32) {
  francs = agreement("{a}; {b}; 0").divide(in_francs(total)).francs
  expect i128(francs[0]) + i128(francs[1]) == i128(total) and francs[2] == 0
}
