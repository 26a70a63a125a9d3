// Why `by_weight_up_to` is fair. The *level* is `left / open_weight`, which is what an open
// position would get for each unit of its weight.
part of shares

// A position keeps its weight until it drops out, and then its limit is at or below the level.
spec fn dropped_out_fairly(
  weights: [Int],
  limits: [Int],
  open_weights: [Int],
  left: Int,
  open_weight: Int,
) -> Bool {
  weights.size == limits.size and open_weights.size == limits.size and every i in 0..limits.size {
    weights[i] > 0
      and limits[i] >= 0
      and if open_weights[i] == 0 {
        is_below_level(limits[i], weights[i], left, open_weight)
      } else {
        open_weights[i] == weights[i]
      }
  }
}

spec fn is_below_level(limit: Int, weight: Int, left: Int, open_weight: Int) -> Bool {
  limit * open_weight <= left * weight
}

proof fn dropping_out_is_fair(
  weights: [Int],
  limits: [Int],
  open_weights: [Int],
  left: Int,
  open_weight: Int,
  at: Int,
) {
  require dropped_out_fairly(weights, limits, open_weights, left, open_weight)
  require 0 <= at < limits.size, weights[at] <= open_weight
  require is_below_level(limits[at], weights[at], left, open_weight)

  claim dropped_out_fairly(
    weights,
    limits,
    open_weights.with_item_at(at, 0),
    left - limits[at],
    open_weight - weights[at],
  )

  prove every i in 0..limits.size {
    if open_weights[i] == 0 or i == at {
      is_below_level(limits[i], weights[i], left - limits[at], open_weight - weights[at])
    }
  } by {
    level_never_falls(limits[i], weights[i], limits[at], weights[at], left, open_weight)
  }
}

proof fn level_never_falls(
  limit: Int,
  weight: Int,
  taken: Int,
  taken_weight: Int,
  left: Int,
  open_weight: Int,
) {
  require weight > 0, 0 < taken_weight <= open_weight
  require is_below_level(limit, weight, left, open_weight)
  require is_below_level(taken, taken_weight, left, open_weight)

  claim is_below_level(limit, weight, left - taken, open_weight - taken_weight)

  mul_monotonic(limit * open_weight, left * weight, open_weight - taken_weight)
  mul_monotonic(taken * open_weight, left * taken_weight, weight)
}

// Those that are still open get the level, and those that dropped out got no more.
proof fn ends_fairly(
  amounts: [Int],
  weights: [Int],
  limits: [Int],
  open_weights: [Int],
  left: Int,
  open_weight: Int,
) {
  require dropped_out_fairly(weights, limits, open_weights, left, open_weight)
  require open_weight > 0, amounts.size == limits.size
  require every i in 0..limits.size {
    if open_weights[i] == 0 {
      amounts[i] == limits[i]
    } else {
      is_proportional(amounts[i], left, open_weights[i], open_weight)
    }
  }

  claim is_fair_up_to(amounts, weights, limits)

  prove every j in 0..limits.size { (amounts[j] - 1) * open_weight < left * weights[j] }
  prove every i in 0..limits.size {
    every j in 0..limits.size {
      if open_weights[i] != 0 { keeps_up(amounts[i], weights[i], amounts[j], weights[j]) }
    }
  } by {
    level_is_between(amounts[i], weights[i], amounts[j], weights[j], left, open_weight)
  }
}

proof fn level_is_between(
  share: Int,
  weight: Int,
  other: Int,
  other_weight: Int,
  left: Int,
  open_weight: Int,
) {
  require weight > 0, other_weight > 0, open_weight > 0
  require left * weight < (share + 1) * open_weight, (other - 1) * open_weight < left * other_weight

  claim keeps_up(share, weight, other, other_weight)
}
