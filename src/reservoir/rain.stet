// Divides the gain of a month in which more rain falls on the lake than evaporates from it.
part proofs/rain

import ./agreement { Agreement }
import ./division { Division }
import ./flows
import ./reservoir { Month, Reservoir }
import ./restrictions { Restriction }
import ./rules
import ./shares { is_proportional }
import ./statement { Statement }
import ./units { max_volume }

// Each holder gains in proportion to what it has stored. But the reserve gains no more than it can
// hold, and just enough more than its proportion to keep water from spilling while it has room.
pub fn divide(gain: Int, lake: Reservoir, month: Month, restricted: [Restriction]) -> Division {
  proved require 0 < gain <= max_volume - month.inflow and flows.can_run(lake, month, restricted)

  spec held = lake.holdings

  claim never panics
  claim terminates
  claim result.total() == gain and can_run_with(result, lake, month, restricted)
  claim moves_all_and_only_spare_gain(result, lake, month, restricted)
  claim is_fair(result, lake, month)

  // The reserve gains more than its proportion only to keep what would have spilled.
  claim if held.parties.sum() > 0 and result.reserve > division.by_storage(gain, held).reserve {
    is_bounded_by_the_spill(
      result.reserve,
      division.by_storage(gain, held),
      lake,
      month,
      restricted,
    )
  }

  stored = lake.holdings
  reserve_need = flows.reserve_need(lake, month, -gain)
  if stored.reserve == lake.contents {
    return division.of_inflow(gain, reserve_need, lake.agreement.parties)
  }

  by_storage = division.by_storage(gain, stored)
  if by_storage.reserve > reserve_need {
    prove (reserve_need - 1) * lake.contents < gain * stored.reserve
    return with_reserves_part(reserve_need, gain, stored)
  }

  // With this much, the reserve either ends the month full or leaves the parties nothing new.
  if by_storage.reserve >= min(gain, reserve_need - month.inflow) { return by_storage }

  // Water spills only once the parties have released all that they can, however a gain is divided
  // among them. So each unit that's moved to the reserve is one less spilled.
  trial = flows.of_month(lake, month, restricted, by_storage.negated())
  wasted = min(trial.spilled, lake.agreement.capacity - trial.closing)
  if wasted == 0 { return by_storage }

  // The reserve keeps nothing until it has made the whole environmental release.
  paid_by_parties = trial.to_environment - trial.reserve.to_environment
  prove trial.reserve.inflow == month.inflow
  prove by_storage.reserve + paid_by_parties + trial.spilled <= gain
  gains = with_reserves_part(by_storage.reserve + paid_by_parties + wasted, gain, stored)
  prove gains.reserve * lake.contents >= (by_storage.reserve + 1) * lake.contents
  proof moving_it_stops_the_waste(
    trial,
    flows.of_month(lake, month, restricted, gains.negated()),
    lake.agreement,
    month.outlet_limit,
  )

  gains
}

// With `gains`, nothing spills while the reserve has room, and the reserve gains beyond its
// proportion only what the parties can neither hold nor release.
spec fn moves_all_and_only_spare_gain(
  gains: Division,
  lake: Reservoir,
  month: Month,
  restricted: [Restriction],
) -> Bool {
  can_run_with(gains, lake, month, restricted)
    and if gains.negated() returns evaporated {
      if flows.of_month(lake, month, restricted, evaporated) returns statement {
        rules.spills_only_when_full(statement, lake.agreement)
          and rules.moves_only_spare_gain_to_the_reserve(
            statement, lake.agreement, month.outlet_limit,
          )
      }
    }
}

// With `gains`, water spills from a reservoir that isn't full. `reserves_gain` exceeds the
// reserve's part of `gains` by no more than that spill and what the parties pay for the
// environment.
spec fn is_bounded_by_the_spill(
  reserves_gain: Int,
  gains: Division,
  lake: Reservoir,
  month: Month,
  restricted: [Restriction],
) -> Bool {
  can_run_with(gains, lake, month, restricted)
    and if gains.negated() returns evaporated {
      if flows.of_month(lake, month, restricted, evaporated) returns statement {
        paid_by_parties = statement.to_environment - statement.reserve.to_environment
        statement.spilled > 0
          and statement.closing < lake.agreement.capacity
          and reserves_gain - gains.reserve <= statement.spilled + paid_by_parties
      }
    }
}

// The month can be run with `gains`: each holder has one, they're within the largest volume with
// the inflow, and the reserve has room for its own or passes it to the environment.
spec fn can_run_with(
  gains: Division,
  lake: Reservoir,
  month: Month,
  restricted: [Restriction],
) -> Bool {
  flows.can_run(lake, month, restricted)
    and gains.has_none_negative()
    and gains.parties.size == lake.holdings.parties.size
    and 0 < gains.total() <= max_volume - month.inflow
    and gains.reserve <= flows.reserve_need(lake, month, -gains.total())
}

// The parties divide what the reserve doesn't gain by what they have stored.
fn with_reserves_part(reserve: Int, gain: Int, stored: Division) -> Division {
  proved require 0 <= reserve <= gain and stored.has_none_negative() and stored.parties.sum() > 0

  claim never panics
  claim terminates
  claim result.reserve == reserve and result.total() == gain and result.has_none_negative()
  claim result.parties.size == stored.parties.size
  claim every i, held in stored.parties {
    is_proportional(result.parties[i], gain - reserve, held, stored.parties.sum())
  }

  Division { reserve, parties: shares.by_weight(gain - reserve, stored.parties) }
}
