expect by_weight(100, [3, 1]) == [75, 25]
expect by_weight(0, [0, 0]) == [0, 0]

test "odd units go to the largest remainders, and a tie to the earlier" {
  expect by_weight(10, [1, 2, 4]) == [1, 3, 6]
  expect by_weight(100, [1, 1, 1]) == [34, 33, 33]
  expect by_weight(1, [0, 1, 1]) == [0, 1, 0]
}

test "what one can't take goes to the others" {
  expect by_weight_up_to(90, [1, 1, 2], [6, 100, 100]) == [6, 28, 56]
  expect by_weight_up_to(90, [1, 1, 2], [0, 0, 100]) == [0, 0, 90]
  expect by_weight_up_to(90, [1, 1], [10, 20]) == [10, 20]
}

test "a position may reach its limit only after a later one has" {
  expect by_weight_up_to(90, [1, 1, 1], [35, 100, 10]) == [35, 45, 10]
}

test "the largest volumes are divided exactly" {
  half = 500_000_000_000_000_000
  expect by_weight_up_to(2 * half, [half, half], [half - 1, 2 * half]) == [half - 1, half + 1]
}

test "the limits may add up to more than an Int holds" {
  most = Int.max_value()
  expect by_weight_up_to(90, [1, 1, 2], [6, most, most]) == [6, 28, 56]
}

data Claimant { weight: Int where 1 <= it <= 9, limit: Int where 0 <= it <= 40 }

test "nobody with room gets less for their weight than another, but for rounding" (
  total: u8,
  claimants: List<Claimant>,
) {
  given =
    by_weight_up_to(total, claimants.map(c => Int(c.weight)), claimants.map(c => Int(c.limit)))
  for i, one in claimants {
    if given[i] == one.limit { continue }
    for j, other in claimants {
      expect (given[j] - 1) * one.weight < (given[i] + 1) * other.weight
    }
  }
}
