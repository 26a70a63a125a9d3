// Why `by_weight_up_to` is fair. The *level* is `left / open_weight`, which is what an open
// position would get for each unit of its weight.
part of shares

// A position keeps its weight until it drops out, and then its limit is at or below the level.
spec fn dropped_out_fairly(
  weights: [Int],
  limits: [Int],
  open_weights: [Int],
  left: Int,
  open_weight: Int,
) -> Bool {
  weights.size == limits.size and open_weights.size == limits.size and every i in 0..limits.size {
    weights[i] > 0
      and limits[i] >= 0
      and if open_weights[i] == 0 {
        is_below_level(limits[i], weights[i], left, open_weight)
      } else {
        open_weights[i] == weights[i]
      }
  }
}

spec fn is_below_level(limit: Int, weight: Int, left: Int, open_weight: Int) -> Bool {
  limit * open_weight <= left * weight
}

proof fn dropping_out_is_fair(
  weights: [Int],
  limits: [Int],
  open_weights: [Int],
  left: Int,
  open_weight: Int,
  at: Int,
) {
  require dropped_out_fairly(weights, limits, open_weights, left, open_weight)
  require 0 <= at < limits.size, weights[at] <= open_weight
  require is_below_level(limits[at], weights[at], left, open_weight)

  claim dropped_out_fairly(
    weights,
    limits,
    open_weights.with_item_at(at, 0),
    left - limits[at],
    open_weight - weights[at],
  )

  // One that drops out takes no more than the level, so the level never falls.
  prove every i in 0..limits.size {
    if open_weights[i] == 0 or i == at {
      is_below_level(limits[i], weights[i], left - limits[at], open_weight - weights[at])
    }
  }
}

// Those that are still open get the level, and those that dropped out got no more.
proof fn ends_fairly(
  amounts: [Int],
  weights: [Int],
  limits: [Int],
  open_weights: [Int],
  left: Int,
  open_weight: Int,
) {
  require dropped_out_fairly(weights, limits, open_weights, left, open_weight)
  require open_weight > 0, amounts.size == limits.size
  require every i in 0..limits.size {
    if open_weights[i] == 0 {
      amounts[i] == limits[i]
    } else {
      is_proportional(amounts[i], left, open_weights[i], open_weight)
    }
  }

  claim is_fair_up_to(amounts, weights, limits)
}
