// Divides the gain of a month in which more rain falls on the lake than evaporates from it.
part proofs/rain

import ./division { Division }
import ./flows
import ./reservoir { Month, Reservoir }
import ./restrictions { Restriction }
import ./rules
import ./shares { is_proportional }
import ./statement { Statement }
import ./units { max_volume }

// Each holder gains in proportion to what it has stored. But the reserve gains no more than it can
// hold, and no less than it takes to keep water from spilling while it has room.
pub fn divide(gain: Int, lake: Reservoir, month: Month, restricted: [Restriction]) -> Division {
  proved require 0 < gain <= max_volume - month.inflow and flows.can_run(lake, month, restricted)

  spec held = lake.holdings
  spec portions = lake.agreement.capacity - lake.agreement.reserve.capacity

  claim never panics
  claim terminates
  claim result.total() == gain and fits(result, lake, month)
  claim wastes_nothing(result, lake, month, restricted)
  claim is_fair(result, lake, month)

  // The reserve gains more than its proportion only to stop a waste.
  claim if held.parties.sum() > 0 and result.reserve > division.by_storage(gain, held).reserve {
    wastes(division.by_storage(gain, held), lake, month, restricted)
  }

  stored = lake.holdings
  reserve_need = flows.reserve_need(lake, month, -gain)
  if stored.reserve == lake.contents {
    return division.of_inflow(gain, reserve_need, lake.agreement.parties)
  }

  by_storage = division.by_storage(gain, stored)
  if by_storage.reserve > reserve_need { return with_reserves_part(reserve_need, gain, stored) }

  // With this much, the reserve either ends the month full or leaves the parties nothing new.
  var enough = min(gain, reserve_need - month.inflow)
  var too_little = by_storage.reserve
  if too_little >= enough or not wastes(by_storage, lake, month, restricted) { return by_storage }

  // The amount that spilled may not be enough to move, since a party that gains less may also
  // release less. So this searches by halves.
  while enough - too_little > 1 {
    invariant by_storage.reserve <= too_little < enough <= min(gain, reserve_need - month.inflow)
    invariant stored.parties.sum() + gain - too_little > portions
    invariant wastes_nothing(with_reserves_part(enough, gain, stored), lake, month, restricted)
    decreases enough - too_little

    middle = too_little + (enough - too_little) / 2
    if wastes(with_reserves_part(middle, gain, stored), lake, month, restricted) {
      too_little = middle
    } else {
      enough = middle
    }
  }

  prove enough * lake.contents >= (by_storage.reserve + 1) * lake.contents
  with_reserves_part(enough, gain, stored)
}

spec fn wastes_nothing(
  gains: Division,
  lake: Reservoir,
  month: Month,
  restricted: [Restriction],
) -> Bool {
  fits(gains, lake, month)
    and flows.can_run(lake, month, restricted)
    and if gains.negated() returns evaporated {
      if flows.of_month(lake, month, restricted, evaporated) returns statement {
        rules.spills_only_when_full(statement, lake.agreement)
      }
    }
}

// There's a gain for each holder, and the reserve can hold its own.
spec fn fits(gains: Division, lake: Reservoir, month: Month) -> Bool {
  gains.has_none_negative()
    and gains.parties.size == lake.holdings.parties.size
    and 0 < gains.total() <= max_volume - month.inflow
    and gains.reserve <= flows.reserve_need(lake, month, -gains.total())
}

// Whether the month would spill water and yet leave the reservoir less than full.
fn wastes(gains: Division, lake: Reservoir, month: Month, restricted: [Restriction]) -> Bool {
  proved require fits(gains, lake, month) and flows.can_run(lake, month, restricted)

  claim never panics
  claim terminates
  claim result or wastes_nothing(gains, lake, month, restricted)

  // Only a gain that the portions can't hold is wasted, and only if the reserve isn't filled.
  claim if result {
    lake.holdings.parties.sum() + gains.parties.sum()
        > lake.agreement.capacity - lake.agreement.reserve.capacity
      and month.inflow + gains.reserve < flows.reserve_need(lake, month, -gains.total())
  }

  statement = flows.of_month(lake, month, restricted, gains.negated())
  statement.spilled > 0 and statement.closing < lake.agreement.capacity
}

// The parties divide what the reserve doesn't gain by what they have stored.
fn with_reserves_part(reserve: Int, gain: Int, stored: Division) -> Division {
  proved require 0 <= reserve <= gain and stored.has_none_negative() and stored.parties.sum() > 0

  claim never panics
  claim terminates
  claim result.reserve == reserve and result.total() == gain and result.has_none_negative()
  claim result.parties.size == stored.parties.size
  claim every i, held in stored.parties {
    is_proportional(result.parties[i], gain - reserve, held, stored.parties.sum())
  }

  Division { reserve, parties: shares.by_weight(gain - reserve, stored.parties) }
}
