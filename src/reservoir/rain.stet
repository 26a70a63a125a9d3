// Divides the gain of a month in which more rain falls on the lake than evaporates from it.
import ./division { Division }
import ./flows
import ./reservoir { Month, Reservoir }
import ./restrictions { Restriction }
import ./shares

// Each holder gains in proportion to what it has stored. But the reserve gains no more than it can
// hold, and no less than it takes to keep water from spilling while it has room.
pub fn divide(gain: Int, lake: Reservoir, month: Month, restricted: [Restriction]) -> Division {
  stored = lake.holdings
  reserve_need = flows.reserve_need(lake, month, -gain)
  if stored.parties.sum() == 0 {
    return division.of_inflow(gain, reserve_need, lake.agreement.parties)
  }

  by_storage = division.by_storage(gain, stored)
  if by_storage.reserve > reserve_need { return with_reserves_part(reserve_need, gain, stored) }

  // With this much, the reserve either ends the month full or leaves the parties nothing new.
  var enough = min(gain, reserve_need - month.inflow)
  var too_little = by_storage.reserve
  if too_little >= enough or not wastes(by_storage, lake, month, restricted) { return by_storage }

  // The amount that spilled may not be enough to move, since a party that gains less may also
  // release less. So this searches by halves.
  while enough - too_little > 1 {
    middle = too_little + (enough - too_little) / 2
    if wastes(with_reserves_part(middle, gain, stored), lake, month, restricted) {
      too_little = middle
    } else {
      enough = middle
    }
  }

  with_reserves_part(enough, gain, stored)
}

// Whether the month would spill water and yet leave the reservoir less than full.
fn wastes(gains: Division, lake: Reservoir, month: Month, restricted: [Restriction]) -> Bool {
  statement = flows.of_month(lake, month, restricted, gains.negated())
  statement.spilled > 0 and statement.closing < lake.agreement.capacity
}

// The parties divide what the reserve doesn't gain by what they have stored.
fn with_reserves_part(reserve: Int, gain: Int, stored: Division) -> Division {
  Division { reserve, parties: shares.by_weight(gain - reserve, stored.parties) }
}
