import decimal

test split {
  100, [1, 1, 1]                                      => [34, 33, 33]
  -101, [1, 1, 1]                                     => [-34, -34, -33]
  1, [0, 1, 1]                                        => [0, 1, 0]
  10, [1, 2, 4]                                       => [1, 3, 6]
  Int.min_value(), [0, 7]                             => [0, Int.min_value()]
  Int.max_value(), [Int.max_value(), Int.max_value()] => [0x4000_0000_0000_0000, 0x3fff_ffff_ffff_ffff]
}

type Weight = Int where it >= 0

test "it agrees with the library" (total: Int, weights: List<Weight>) {
  for some_weights in [weights.map(weight => Int(weight)), weights.map(weight => weight % 4)] {
    if decimal.split_by_weights(total, some_weights) is some(francs) {
      expect split(total, some_weights) == francs
    }
  }
}
