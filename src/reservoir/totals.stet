// Adds up the statements of a run. A long run's flows may be too large for an Int.
import ./reservoir { Reservoir }
import ./rules
import ./statement { Account, ReserveAccount, Statement }

// One holder's account over the whole run. The reserve makes no requests, and never overflows.
pub data Tally {
  opening: Int,
  evaporated: i128 = 0,
  inflow: i128 = 0,
  to_environment: i128 = 0,
  released: i128 = 0,
  overflow_given: i128 = 0,
  overflow_received: i128 = 0,
  spilled: i128 = 0,
  closing: Int,
  borrowed: Int = 0,
  shortage: i128 = 0,
  outlet_shortage: i128 = 0,
  months_short: Int = 0,
  cut: i128 = 0,

  // Read these two by `months_in_stage`. Stage 0 has a field of its own because callers already
  // rely on `stage_months` starting at stage 1.
  unrestricted_months: Int = 0,  // These are the months at stage 0.
  stage_months: List<Int> = [],  // This runs from stage 1 to the deepest that has been reached.

  // A restriction is an unbroken run of months at stage 1 or deeper. Its length is in months.
  times_restricted: Int = 0,
  current_restriction: Int = 0,
  longest_restriction: Int = 0,

  // The furthest below `opening` that any month has closed. Read it by `lowest_storage`. It's kept
  // this way because 0 is then the right default whatever `opening` is, so a caller that makes a
  // Tally needn't give it.
  drawdown: Int = 0,
}

// A month counts only under its own stage. The reserve has no stages, so its count is always 0.
pub fn Tally.months_in_stage(self, stage: Int) -> Int {
  claim never panics

  if stage == 0 { return @unrestricted_months }
  if 1 <= stage <= @stage_months.size { @stage_months[stage - 1] } else { 0 }
}

// The least of the opening storage and every closing storage.
pub fn Tally.lowest_storage(self) -> Int {
  claim result == @lowest()

  @opening - @drawdown
}

pub data Totals {
  parties: List<Tally>,
  reserve: Tally,
  environmental_release: i128 = 0,
  environmental_shortage: i128 = 0,
  environmental_months_short: Int = 0,
}

pub data NotNextMonth {}

// Starts from what the reservoir holds now.
pub fn Totals.new(lake: Reservoir) -> Totals {
  claim result.parties.size == lake.holdings.parties.size
  claim every i, stored in lake.holdings.parties {
    result.parties[i].starts_with(stored, max(stored - lake.agreement.parties[i].capacity, 0))
  }

  claim result.reserve.starts_with(lake.holdings.reserve, 0)
  claim result.environmental_release == 0 and result.environmental_shortage == 0
  claim result.environmental_months_short == 0
  claim every tally in result.parties { tally.lowest() == tally.opening }
  claim every stage: Int {
    result.reserve.months_in_stage(stage) == 0
      and every tally in result.parties { tally.months_in_stage(stage) == 0 }
  }

  claim result.is_balanced()

  held = lake.holdings
  Totals {
    parties: List.filled_by(held.parties.size, i => Tally {
      opening: held.parties[i],
      closing: held.parties[i],
      borrowed: lake.agreement.parties[i].borrowed(held.parties[i]),
    }),
    reserve: Tally { opening: held.reserve, closing: held.reserve },
  }
}

// Adds the same reservoir's next month. Fails if it doesn't open with what the totals close with.
pub fn Totals.add(edit self, month: Statement) fails NotNextMonth {
  spec before = old self
  spec unmet = month.environmental_request - month.to_environment

  claim succeeds
    == (month.reserve.opening == before.reserve.closing
      and month.parties.size == before.parties.size
      and every i, account in month.parties { account.opening == before.parties[i].closing })
  claim if fails { identical(self, before) }

  claim @parties.size == before.parties.size
  claim if succeeds {
    every i, account in month.parties { @parties[i].adds_party(before.parties[i], account) }
  }

  claim if succeeds {
    every i, account in month.parties { @parties[i].adds_stage(before.parties[i], account.stage) }
  }

  claim if succeeds { @reserve.adds_reserve(before.reserve, month.reserve) }
  claim if succeeds {
    @environmental_release == before.environmental_release + month.to_environment
      and @environmental_shortage == before.environmental_shortage + unmet
      and @environmental_months_short == before.environmental_months_short + one_if(unmet > 0)
  }

  // No water appears or vanishes, whichever reservoir's statement this is, and from whichever
  // month.
  claim if before.is_balanced() and rules.accounts_for_every_unit(month) { @is_balanced() }

  if month.reserve.opening != @reserve.closing
      or month.parties.map(account => account.opening) != @parties.map(tally => tally.closing) {
    fail NotNextMonth {}
  }

  for i, account in month.parties { @parties[i].add_party(account) }
  @reserve.add_reserve(month.reserve)
  @environmental_release += month.to_environment
  @environmental_shortage += month.environmental_shortage()
  if month.environmental_shortage() > 0 { @environmental_months_short += 1 }
}

fn Tally.add_party(edit self, account: Account) {
  @evaporated += account.evaporated
  @inflow += account.inflow
  @to_environment += account.to_environment
  @released += account.released
  @overflow_given += account.overflow_given
  @overflow_received += account.overflow_received
  @spilled += account.spilled
  @close_with(account.closing)
  @borrowed = account.borrowed
  @shortage += account.shortage()
  @outlet_shortage += account.outlet_shortage()
  if account.shortage() > 0 { @months_short += 1 }
  @cut += account.cut
  @count_stage(account.stage)
}

fn Tally.count_stage(edit self, stage: Size) {
  if stage == 0 {
    @unrestricted_months += 1
    @current_restriction = 0
    return
  }

  @stage_months.grow_to(stage, 0)
  @stage_months[stage - 1] += 1
  if @current_restriction == 0 { @times_restricted += 1 }
  @current_restriction += 1
  @longest_restriction = max(@longest_restriction, @current_restriction)
}

fn Tally.add_reserve(edit self, account: ReserveAccount) {
  @evaporated += account.evaporated
  @inflow += account.inflow
  @to_environment += account.to_environment
  @close_with(account.closing)
}

fn Tally.close_with(edit self, storage: Int) {
  @closing = storage
  @drawdown = max(@drawdown, @opening - storage)
}

// Each holder has what it began with, and what it has gained and not lost since.
spec fn Totals.is_balanced(self) -> Bool {
  @reserve.is_balanced() and every tally in @parties { tally.is_balanced() }
}

spec fn Tally.is_balanced(self) -> Bool {
  losses = @evaporated + @to_environment + @released + @overflow_given + @spilled
  @closing == @opening + @inflow + @overflow_received - losses
}

spec fn Tally.starts_with(self, stored: Int, borrowed: Int) -> Bool {
  @opening == stored
    and @closing == stored
    and @borrowed == borrowed
    and self == Tally { opening: @opening, closing: @closing, borrowed: @borrowed }
}

// Each flow and shortage has grown by the month's, and the storage is what the month ended with.
spec fn Tally.adds_party(self, before: Tally, account: Account) -> Bool {
  had_water_for = min(rules.after_cut(account), rules.all_water(account))

  @opening == before.opening
    and @evaporated - before.evaporated == account.evaporated
    and @inflow - before.inflow == account.inflow
    and @to_environment - before.to_environment == account.to_environment
    and @released - before.released == account.released
    and @overflow_given - before.overflow_given == account.overflow_given
    and @overflow_received - before.overflow_received == account.overflow_received
    and @spilled - before.spilled == account.spilled
    and @closing == account.closing
    and @borrowed == account.borrowed
    and @shortage - before.shortage == rules.after_cut(account) - account.released
    and @outlet_shortage - before.outlet_shortage == had_water_for - account.released
    and @months_short - before.months_short == one_if(account.released < rules.after_cut(account))
    and @cut - before.cut == account.cut
    and @lowest() == min(before.lowest(), account.closing)
}

// The month counts under its stage alone, and either starts or lengthens a restriction, or ends
// one.
spec fn Tally.adds_stage(self, before: Tally, stage: Int) -> Bool {
  is_restricted = stage > 0

  @current_restriction == (if is_restricted { before.current_restriction + 1 } else { 0 })
    and @times_restricted - before.times_restricted
      == one_if(is_restricted and before.current_restriction == 0)
    and @longest_restriction
      == (if is_restricted {
        max(before.longest_restriction, @current_restriction)
      } else {
        before.longest_restriction
      })
    and every counted: Int {
      @months_in_stage(counted) - before.months_in_stage(counted) == one_if(counted == stage)
    }
}

spec fn Tally.lowest(self) -> Int { @opening - @drawdown }

// The same for the reserve's three flows and its storage, and nothing else has changed.
spec fn Tally.adds_reserve(self, before: Tally, account: ReserveAccount) -> Bool {
  @evaporated - before.evaporated == account.evaporated
    and @inflow - before.inflow == account.inflow
    and @to_environment - before.to_environment == account.to_environment
    and @lowest() == min(before.lowest(), account.closing)
    and self == Tally {
      ..before,
      evaporated: @evaporated,
      inflow: @inflow,
      to_environment: @to_environment,
      closing: account.closing,
      drawdown: @drawdown,
    }
}

spec fn one_if(is_counted: Bool) -> Int {
  if is_counted { 1 } else { 0 }
}
