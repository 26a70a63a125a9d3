// Adds up the statements of a run. A long run's flows may be too large for an Int.
import ./reservoir { Reservoir }
import ./statement { Account, ReserveAccount, Statement }

// One holder's account over the whole run. The reserve makes no requests, and never overflows.
pub data Tally {
  opening: Int,
  evaporated: i128 = 0,
  inflow: i128 = 0,
  to_environment: i128 = 0,
  released: i128 = 0,
  overflow_given: i128 = 0,
  overflow_received: i128 = 0,
  spilled: i128 = 0,
  closing: Int,
  borrowed: Int = 0,
  shortage: i128 = 0,
  outlet_shortage: i128 = 0,
  months_short: Int = 0,
}

pub data Totals {
  parties: List<Tally>,
  reserve: Tally,
  environmental_release: i128 = 0,
  environmental_shortage: i128 = 0,
  environmental_months_short: Int = 0,
}

// Starts from what the reservoir holds now.
pub fn Totals.new(lake: Reservoir) -> Totals {
  held = lake.holdings
  Totals {
    parties: List.filled_by(held.parties.size, i => Tally {
      opening: held.parties[i],
      closing: held.parties[i],
      borrowed: lake.agreement.parties[i].borrowed(held.parties[i]),
    }),
    reserve: Tally { opening: held.reserve, closing: held.reserve },
  }
}

// Adds the same reservoir's next month.
pub fn Totals.add(edit self, month: Statement) {
  require month.parties.size == @parties.size

  for i, account in month.parties { @parties[i].add_party(account) }
  @reserve.add_reserve(month.reserve)
  @environmental_release += month.to_environment
  @environmental_shortage += month.environmental_shortage()
  if month.environmental_shortage() > 0 { @environmental_months_short += 1 }
}

fn Tally.add_party(edit self, account: Account) {
  @evaporated += account.evaporated
  @inflow += account.inflow
  @to_environment += account.to_environment
  @released += account.released
  @overflow_given += account.overflow_given
  @overflow_received += account.overflow_received
  @spilled += account.spilled
  @closing = account.closing
  @borrowed = account.borrowed
  @shortage += account.shortage()
  @outlet_shortage += account.outlet_shortage()
  if account.shortage() > 0 { @months_short += 1 }
}

fn Tally.add_reserve(edit self, account: ReserveAccount) {
  @evaporated += account.evaporated
  @inflow += account.inflow
  @to_environment += account.to_environment
  @closing = account.closing
}
