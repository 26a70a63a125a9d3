// Divides the gain of a month in which more rain falls on the lake than evaporates from it.
import ./division { Division }
import ./flows
import ./reservoir { Month, Reservoir }
import ./shares

// Each holder gains in proportion to what it has stored, as far as the reserve's space allows.
pub fn divide(gain: Int, lake: Reservoir, month: Month) -> Division {
  stored = lake.holdings
  reserve_need = flows.reserve_need(lake, month, -gain)
  if stored.parties.sum() == 0 {
    return division.of_inflow(gain, reserve_need, lake.agreement.parties)
  }

  by_storage = division.by_storage(gain, stored)
  if by_storage.reserve > reserve_need { return with_reserves_part(reserve_need, gain, stored) }
  by_storage
}

// The parties divide what the reserve doesn't gain by what they have stored.
fn with_reserves_part(reserve: Int, gain: Int, stored: Division) -> Division {
  Division { reserve, parties: shares.by_weight(gain - reserve, stored.parties) }
}
