// Divides whole units of water so that none is lost to rounding.
part proofs/shares

import decimal

pub spec fn none_negative(amounts: [Int]) -> Bool {
  every amount in amounts { amount >= 0 }
}

pub spec fn can_add_up(amounts: [Int]) -> Bool { amounts.sum() <= Int.max_value() }

// Each amount is between zero and the limit at the same position.
pub spec fn are_within(amounts: [Int], limits: [Int]) -> Bool {
  amounts.size == limits.size and every i in 0..limits.size { 0 <= amounts[i] <= limits[i] }
}

// The share is less than one unit away from `total * weight / whole`.
pub spec fn is_proportional(share: Int, total: Int, weight: Int, whole: Int) -> Bool {
  (share - 1) * whole < total * weight < (share + 1) * whole
}

// Nobody who's below their limit falls behind another.
pub spec fn is_fair_up_to(amounts: [Int], weights: [Int], limits: [Int]) -> Bool {
  amounts.size == limits.size and weights.size == limits.size and every i in 0..limits.size {
    every j in 0..limits.size {
      amounts[i] == limits[i] or keeps_up(amounts[i], weights[i], amounts[j], weights[j])
    }
  }
}

// The share is no less for its weight than the other is, but for a unit of rounding in each.
pub spec fn keeps_up(share: Int, weight: Int, other_share: Int, other_weight: Int) -> Bool {
  weight == 0 or (share + 1) * other_weight > (other_share - 1) * weight
}

// The same for shares that each come from two divisions, and so have two units of rounding.
pub spec fn nearly_keeps_up(share: Int, weight: Int, other_share: Int, other_weight: Int) -> Bool {
  keeps_up(share + 1, weight, other_share - 1, other_weight)
}

// Divides `total` in proportion to the weights. The units that are left after rounding down go to
// the largest remainders, and a tie goes to the earlier position.
pub fn by_weight(total: Int, weights: [Int]) -> List<Int> {
  proved require total >= 0 and none_negative(weights)
  proved require total == 0 or weights.sum() > 0

  claim never panics
  claim result.size == weights.size and result.sum() == total and none_negative(result)
  claim if total <= weights.sum() { are_within(result, weights) }
  claim if total == weights.sum() { result == weights }
  claim if weights.sum() > 0 {
    every i in 0..weights.size { is_proportional(result[i], total, weights[i], weights.sum()) }
  }

  claim every i in 0..weights.size {
    every j in 0..weights.size { keeps_up(result[i], weights[i], result[j], weights[j]) }
  }

  if total == 0 { return List.filled(weights.size, 0) }
  decimal.split_by_weights(total, weights) else panic("some weight is positive")
}

// Divides as much of `total` as the limits allow, in proportion to the weights. What one position
// can't take goes to the others, by the same weights.
pub fn by_weight_up_to(total: Int, weights: [Int], limits: [Int]) -> List<Int> {
  proved require total >= 0 and none_negative(limits)
  proved require weights.size == limits.size and every weight in weights { weight > 0 }
  proved require can_add_up(weights)

  claim never panics
  claim are_within(result, limits)
  claim result.sum() == min(total, limits.sum())
  claim if limits.sum() <= total { result == limits }
  claim is_fair_up_to(result, weights, limits)

  if limits.sum(limit => i128(limit)) <= total { return copy limits }

  // A position whose share would reach its limit gets just that, and drops out. This raises the
  // others' shares, so it's repeated until none drops out. Rounding comes last, and only once.
  var filled = List.filled(limits.size, 0), open_weights = copy weights
  var left = total, open_weight = weights.sum()
  loop {
    invariant is_partly_filled(filled, open_weights, limits)
    invariant left >= 0 and left == total - filled.sum() and open_weight == open_weights.sum()
    invariant dropped_out_fairly(weights, limits, open_weights, left, open_weight)

    weight_before = open_weight
    for i, limit in limits {
      invariant is_partly_filled(filled, open_weights, limits)
      invariant left >= 0 and left == total - filled.sum() and open_weight == open_weights.sum()
      invariant dropped_out_fairly(weights, limits, open_weights, left, open_weight)
      invariant open_weight <= weight_before
      invariant if open_weight == weight_before {
        every j in 0..i {
          open_weights[j] == 0 or limits[j] * open_weight > left * open_weights[j]
        }
      }

      weight = open_weights[i]
      if weight > 0 and i128(limit) * open_weight <= i128(left) * weight {
        proof dropping_out_is_fair(weights, limits, open_weights, left, open_weight, i)
        filled[i] = limit
        open_weights[i] = 0
        left -= limit
        open_weight -= weight
      }
    }

    if open_weight == weight_before { break }
  }

  prove open_weight > 0
  rest = by_weight(left, open_weights)
  amounts = plus(filled, rest)
  proof ends_fairly(amounts, weights, limits, open_weights, left, open_weight)
  amounts
}

// Each position has either dropped out with its limit, or is still open and has been given nothing.
spec fn is_partly_filled(filled: [Int], open_weights: [Int], limits: [Int]) -> Bool {
  filled.size == limits.size
    and open_weights.size == limits.size
    and none_negative(open_weights)
    and every i in 0..limits.size {
      filled[i] == if open_weights[i] == 0 { limits[i] } else { 0 }
    }
}

// Adds two lists, position by position.
pub fn plus(amounts: [Int], gains: [Int]) -> List<Int> {
  proved require gains.size == amounts.size
  proved require every i in 0..amounts.size { 0 <= amounts[i] + gains[i] <= Int.max_value() }

  claim never panics
  claim result.size == amounts.size and result.sum() == amounts.sum() + gains.sum()
  claim every i in 0..amounts.size { result[i] == amounts[i] + gains[i] }

  List.filled_by(amounts.size, i => amounts[i] + gains[i])
}

// Subtracts one list from another, position by position.
pub fn minus(amounts: [Int], losses: [Int]) -> List<Int> {
  proved require are_within(losses, amounts)

  claim never panics
  claim are_within(result, amounts) and result.sum() == amounts.sum() - losses.sum()
  claim every i in 0..amounts.size { result[i] == amounts[i] - losses[i] }

  List.filled_by(amounts.size, i => amounts[i] - losses[i])
}
