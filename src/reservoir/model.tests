// A slow, plain model of the rules, which calls none of the library's code. against_model.tests
// compares the two.
import ./agreement { Agreement, Party }
import ./drought { DroughtPlan }
import ./reservoir { Month }
import ./statement { Account, ReserveAccount, Statement }
import ./totals { Tally, Totals }
import ./units { max_volume }

// Rounds each share down, and then hands out what's left a unit at a time.
fn split(total: Int, weights: [Int]) -> List<Int> {
  if total == 0 { return weights.map(_ => 0) }
  whole = weights.sum()
  var shares = weights.map(weight => total * weight / whole)
  while shares.sum() < total {
    owed = List.filled_by(weights.size, i => total * weights[i] - shares[i] * whole)
    shares[owed.find(owed.max() else 0) else 0] += 1
  }

  shares
}

// Sets aside one whose share reaches its limit, and starts again with the others.
fn split_up_to(total: Int, weights: [Int], limits: [Int]) -> List<Int> {
  if weights.sum() == 0 { return weights.map(_ => 0) }
  for i in reverse 0..weights.size {
    if weights[i] == 0 or total * weights[i] < limits[i] * weights.sum() { continue }
    var others = copy weights
    others[i] = 0
    var shares = split_up_to(total - limits[i], others, limits)
    shares[i] = limits[i]
    return shares
  }

  split(total, weights)
}

// Takes a unit at a time, for as long as that comes nearer to area times depth. A gain is negative.
fn model_loss(agreement: Agreement, contents: Int, month: Month) -> Int {
  low = agreement.curve.last_where(point => point.volume <= contents) else panic("none below")
  high = agreement.curve.first_where(point => point.volume > contents) else low
  span = max(high.volume - low.volume, 1)
  area = low.area.units * span + (high.area.units - low.area.units) * (contents - low.volume)
  unit = span * agreement.area_depth_per_volume * 1_000_000
  depth = month.evaporation_depth.units
  limit = if depth < 0 { max_volume - month.inflow } else { contents }

  var size = 0, left = area * depth.abs()
  while size < limit and (2 * left > unit or (2 * left == unit and size % 2 == 1)) {
    size += 1
    left -= unit
  }

  size * depth.sign()
}

// The reserve's part is `extra` more than its proportion, but no more than its `need`.
fn model_gains(parties: [Party], gain: Int, held: [Int], need: Int, extra: Int) -> List<Int> {
  last = parties.size
  if held[..last].all(amount => amount == 0) {
    kept = min(gain, need)
    return split(gain - kept, parties.map(party => Int(party.inflow_share))) + [kept]
  }

  in_proportion = split(gain, held)
  part = min(in_proportion[last] + extra, min(gain, need))
  if part == in_proportion[last] {
    in_proportion
  } else {
    split(gain - part, held[..last]) + [part]
  }
}

// Lists every stage that applies, and takes the deepest.
fn model_stage(plan: DroughtPlan, storage: Int, previous: Int, month: Month) -> Size {
  var applying: List<Size> = [0]
  for i, stage in plan.stages {
    trigger = match stage.below {
      :all_year(volume) => volume
      :by_month(volumes) => volumes[(month.month_of_year else panic("no month")) - 1]
    }

    if storage < trigger { applying.push(i + 1) }
    if previous >= i + 1 and storage < trigger + plan.lift_margin { applying.push(i + 1) }
  }

  applying.max() else 0
}

// Cuts a unit at a time, for as long as that stays within the stage's percentage.
fn model_cut(plan: DroughtPlan, stage: Size, request: Int) -> Int {
  var cut = 0
  while stage > 0
      and 100 * (cut + 1) <= plan.stages[stage - 1].cut_percent * (request - plan.essential_use) {
    cut += 1
  }

  cut
}

// How much of a request wasn't met, by its cause.
pub data Unmet { no_water: Int, no_outlet: Int }
pub data Expected { statement: Statement, unmet: List<Unmet>, river_unmet: Int }

// A month as far as it has got. Each list has an amount for each party, and `held` then has the
// reserve's.
type Ledger {
  agreement: read Agreement,
  month: read Month,
  asked: List<Int>,  // These are the requests less the cuts.
  river: Int,        // This is the environmental release.
  held: List<Int>,
  released: List<Int>,
  given: List<Int>,
  received: List<Int>,
  spilled: List<Int>,
}

fn Ledger.count(self) -> Size { @agreement.parties.size }
fn Ledger.capacities(self) -> List<Int> { @agreement.parties.map(party => Int(party.capacity)) }
fn Ledger.shares(self) -> List<Int> { @agreement.parties.map(party => Int(party.inflow_share)) }
fn Ledger.dam_left(self) -> Int { @month.outlet_limit - @river - @released.sum() }
fn Ledger.reserve_need(self) -> Int { @agreement.reserve.capacity + @river - @held[@count()] }

// What each party holds beyond its portion, which is negative if it has room.
fn Ledger.excess(self) -> List<Int> {
  List.filled_by(@count(), i => @held[i] - @agreement.parties[i].capacity)
}

fn Ledger.needs(self) -> List<Int> {
  var needs = List.filled_by(@count(), i => min(@asked[i] - @released[i], @dam_left()))
  for i, party in @agreement.parties {
    if party.outlet_limit is some(limit) { needs[i] = min(needs[i], limit - @released[i]) }
  }

  needs
}

// Step 1. The reserve is offered `extra` units of a gain beyond its proportion.
fn Ledger.evaporate(edit self, loss: Int, extra: Int) -> List<Int> {
  evaporated = if loss >= 0 {
    split(loss, @held)
  } else {
    model_gains(@agreement.parties, -loss, @held, @reserve_need(), extra).map(gain => -gain)
  }

  for i, amount in evaporated { @held[i] -= amount }
  evaporated
}

// Step 2.
fn Ledger.divide_inflow(edit self) -> List<Int> {
  refill = min(@month.inflow, @reserve_need())
  inflow = split(@month.inflow - refill, @shares()) + [refill]
  for i, amount in inflow { @held[i] += amount }
  inflow
}

// Step 3.
fn Ledger.serve_river(edit self) -> List<Int> {
  from_reserve = min(@river, @held[@count()])
  to_river = split(@river - from_reserve, @held[..@count()]) + [from_reserve]
  for i, amount in to_river { @held[i] -= amount }
  to_river
}

// Step 4.
fn Ledger.release_own_water(edit self) {
  var wanted = List.filled_by(@count(), i => min(@asked[i], @held[i]))
  for i, party in @agreement.parties {
    if party.outlet_limit is some(limit) and limit < wanted[i] { wanted[i] = limit }
  }

  @released = split_up_to(@dam_left(), @capacities(), wanted)
  for i in 0..@count() { @held[i] -= @released[i] }
}

// Step 5. It returns each party's overflow, which stays in its holding until step 6 has ended.
fn Ledger.divide_overflow(edit self) -> List<Int> {
  excess = @excess()
  needs = @needs()
  overflow = List.filled_by(@count(), i => max(excess[i] - @agreement.parties[i].borrow_limit, 0))
  can_take = List.filled_by(@count(), i => max(-excess[i], 0) + needs[i])
  @received = split_up_to(overflow.sum(), @shares(), can_take)
  overflow
}

// Step 6.
fn Ledger.release_overflow(edit self, overflow: [Int]) {
  needs = @needs()
  wanted = List.filled_by(@count(), i => min(@received[i], needs[i]))

  var handed_back = 0
  for i, amount in split_up_to(@dam_left(), @capacities(), wanted) {
    @released[i] += amount
    @held[i] += @received[i] - amount
    while @received[i] > 0 and @held[i] > @agreement.parties[i].capacity {
      @received[i] -= 1
      @held[i] -= 1
      handed_back += 1
    }
  }

  room = @excess().map(excess => max(-excess, 0))
  for i, amount in split_up_to(handed_back, @shares(), room) {
    @received[i] += amount
    @held[i] += amount
  }

  @given = split(@received.sum(), overflow)
  for i in 0..@count() { @held[i] -= @given[i] }
}

// Step 7. What the portions can't hold spills: the borrowed water, which this returns, and then the
// overflow that's left.
fn Ledger.spill(edit self, overflow: [Int]) -> List<Int> {
  excess = @excess()
  spill = max(excess.sum(), 0)
  borrowed = List.filled_by(@count(), i => excess[i].clamp(0, @agreement.parties[i].borrow_limit))
  overflow_left = List.filled_by(@count(), i => overflow[i] - @given[i])

  borrowed_spill = split(min(spill, borrowed.sum()), borrowed)
  overflow_spill = split(spill - borrowed_spill.sum(), overflow_left)
  for i in 0..@count() {
    @spilled[i] = borrowed_spill[i] + overflow_spill[i]
    @held[i] -= @spilled[i]
  }

  borrowed_spill
}

// Step 8. What's released here doesn't spill after all.
fn Ledger.offer(edit self, borrowed_spill: [Int]) {
  taken = split_up_to(borrowed_spill.sum(), @shares(), @needs())
  released = split_up_to(@dam_left(), @capacities(), taken)
  given = split(released.sum(), borrowed_spill)
  for i in 0..@count() {
    @received[i] += released[i]
    @released[i] += released[i]
    @given[i] += given[i]
    @spilled[i] -= given[i]
  }
}

// What one month leaves for the next. `held` has each party's water, and then the reserve's.
pub type Model { agreement: Agreement, held: List<Int>, stages: List<Size> }

pub fn Model.new(take agreement: Agreement) -> Model {
  held = agreement.parties.map(party => Int(party.initial_storage))
    + [Int(agreement.reserve.initial_storage)]
  stages = List.filled(agreement.parties.size, Size(0))
  Model { agreement, held, stages }
}

// Offers the reserve one more unit of any gain at a time, until nothing spills from a reservoir
// that isn't full.
pub fn Model.advance(edit self, month: Month) -> Expected {
  for extra in 0..=@agreement.reserve.capacity + month.environmental_request {
    expected = @trial(month, extra)
    statement = expected.statement
    if statement.spilled > 0 and statement.closing != @agreement.capacity { continue }

    @held = statement.parties.map(account => account.closing) + [statement.reserve.closing]
    @stages = statement.parties.map(account => account.stage)
    return expected
  }

  panic("the last offer fills the reserve")
}

// The month in which the reserve is offered `extra` units of a gain beyond its proportion.
fn Model.trial(self, month: Month, extra: Int) -> Expected {
  parties = @agreement.parties
  last = parties.size

  var stages = copy @stages, asked = month.requests.map(request => Int(request))
  for i, party in parties {
    plan = party.drought_plan else continue
    stages[i] = model_stage(plan, @held[i], stages[i], month)
    asked[i] -= model_cut(plan, stages[i], asked[i])
  }

  loss = model_loss(@agreement, @held.sum(), month)
  river =
    min(min(month.environmental_request, month.outlet_limit), @held.sum() - loss + month.inflow)
  zeros = List.filled(last, 0)
  var ledger = Ledger {
    agreement: @agreement,
    month,
    asked,
    river,
    held: copy @held,
    released: zeros,
    given: zeros,
    received: zeros,
    spilled: zeros,
  }

  evaporated = ledger.evaporate(loss, extra)
  inflow = ledger.divide_inflow()
  to_river = ledger.serve_river()
  own_water = copy ledger.held
  ledger.release_own_water()
  overflow = ledger.divide_overflow()
  ledger.release_overflow(overflow)
  borrowed_spill = ledger.spill(overflow)
  ledger.offer(borrowed_spill)

  unmet = List.filled_by(last, i => {
    no_water = max(asked[i] - own_water[i] - ledger.received[i], 0)
    Unmet { no_water, no_outlet: asked[i] - no_water - ledger.released[i] }
  })

  statement = Statement {
    opening: @held.sum(),
    evaporated: loss,
    inflow: month.inflow,
    environmental_request: month.environmental_request,
    to_environment: river,
    released: ledger.released.sum(),
    spilled: ledger.spilled.sum(),
    closing: ledger.held.sum(),
    reserve: ReserveAccount {
      opening: @held[last],
      evaporated: evaporated[last],
      inflow: inflow[last],
      to_environment: to_river[last],
      closing: ledger.held[last],
    },
    parties: List.filled_by(last, i => Account {
      opening: @held[i],
      evaporated: evaporated[i],
      inflow: inflow[i],
      to_environment: to_river[i],
      requested: month.requests[i],
      stage: stages[i],
      cut: month.requests[i] - asked[i],
      released: ledger.released[i],
      overflow_given: ledger.given[i],
      overflow_received: ledger.received[i],
      spilled: ledger.spilled[i],
      closing: ledger.held[i],
      borrowed: max(ledger.held[i] - parties[i].capacity, 0),
    }),
  }

  Expected { statement, unmet, river_unmet: month.environmental_request - river }
}

// Adds up a party's figures over the whole run at once.
fn model_tally(party: Party, position: Int, run: [Expected]) -> Tally {
  accounts: List<Account> = run.map(month => month.statement.parties[position])
  unmet: List<Unmet> = run.map(month => month.unmet[position])
  closing = accounts.last()?.closing else party.initial_storage
  deepest = accounts.map(account => account.stage).max() else 0

  // With an x for each restricted month and a space for the others, a restriction is a word.
  marks = accounts.map(account => if account.stage > 0 { "x" } else { " " }).join("")
  restrictions = marks.words().map(word => word.size)
  Tally {
    opening: party.initial_storage,
    evaporated: accounts.sum(account => account.evaporated),
    inflow: accounts.sum(account => account.inflow),
    to_environment: accounts.sum(account => account.to_environment),
    released: accounts.sum(account => account.released),
    overflow_given: accounts.sum(account => account.overflow_given),
    overflow_received: accounts.sum(account => account.overflow_received),
    spilled: accounts.sum(account => account.spilled),
    closing,
    borrowed: max(closing - party.capacity, 0),
    shortage: unmet.sum(month => month.no_water + month.no_outlet),
    outlet_shortage: unmet.sum(month => month.no_outlet),
    months_short: unmet.count(month => month.no_water > 0 or month.no_outlet > 0),
    cut: accounts.sum(account => account.cut),
    unrestricted_months: accounts.count(account => account.stage == 0),
    stage_months: List.filled_by(deepest, i => accounts.count(account => account.stage == i + 1)),
    times_restricted: restrictions.size,
    current_restriction: if marks.ends_with("x") { restrictions[restrictions.size - 1] } else { 0 },
    longest_restriction: restrictions.max() else 0,
    drawdown: model_drawdown(party.initial_storage, accounts.map(account => account.closing)),
  }
}

fn model_drawdown(initial: Int, closings: [Int]) -> Int {
  initial - (closings + [initial]).sorted()[0]
}

pub fn model_totals(agreement: Agreement, run: [Expected]) -> Totals {
  parties = agreement.parties
  reserve: List<ReserveAccount> = run.map(month => month.statement.reserve)
  Totals {
    parties: List.filled_by(parties.size, i => model_tally(parties[i], i, run)),
    reserve: Tally {
      opening: agreement.reserve.initial_storage,
      evaporated: reserve.sum(account => account.evaporated),
      inflow: reserve.sum(account => account.inflow),
      to_environment: reserve.sum(account => account.to_environment),
      closing: reserve.last()?.closing else agreement.reserve.initial_storage,
      drawdown: model_drawdown(
        agreement.reserve.initial_storage,
        reserve.map(account => account.closing),
      ),
    },
    environmental_release: run.sum(month => month.statement.to_environment),
    environmental_shortage: run.sum(month => month.river_unmet),
    environmental_months_short: run.count(month => month.river_unmet > 0),
  }
}
