// A slow, plain model of the rules, which calls none of the library's code. against_model.tests
// compares the two.
import ./agreement { Agreement, Party }
import ./drought { DroughtPlan }
import ./reservoir { Month }
import ./statement { Account, ReserveAccount, Statement }
import ./totals { Tally, Totals }
import ./units { max_volume }

// Rounds each share down, and then hands out what's left a unit at a time.
fn split(total: Int, weights: [Int]) -> List<Int> {
  if total == 0 { return weights.map(_ => 0) }
  whole = weights.sum()
  var shares = weights.map(weight => total * weight / whole)
  while shares.sum() < total {
    owed = List.filled_by(weights.size, i => total * weights[i] - shares[i] * whole)
    shares[owed.find(owed.max() else 0) else 0] += 1
  }

  shares
}

// Sets aside one whose share reaches its limit, and starts again with the others.
fn split_up_to(total: Int, weights: [Int], limits: [Int]) -> List<Int> {
  if weights.sum() == 0 { return weights.map(_ => 0) }
  for i in reverse 0..weights.size {
    if weights[i] == 0 or total * weights[i] < limits[i] * weights.sum() { continue }
    var others = copy weights
    others[i] = 0
    var shares = split_up_to(total - limits[i], others, limits)
    shares[i] = limits[i]
    return shares
  }

  split(total, weights)
}

// Takes a unit at a time, for as long as that comes nearer to area times depth. A gain is negative.
fn model_loss(agreement: Agreement, contents: Int, month: Month) -> Int {
  low = agreement.curve.last_where(point => point.volume <= contents) else panic("none below")
  high = agreement.curve.first_where(point => point.volume > contents) else low
  span = max(high.volume - low.volume, 1)
  area = low.area.units * span + (high.area.units - low.area.units) * (contents - low.volume)
  unit = span * agreement.area_depth_per_volume * 1_000_000
  depth = month.evaporation_depth.units
  limit = if depth < 0 { max_volume - month.inflow } else { contents }

  var size = 0, left = area * depth.abs()
  while size < limit and (2 * left > unit or (2 * left == unit and size % 2 == 1)) {
    size += 1
    left -= unit
  }

  size * depth.sign()
}

// The reserve's part is `extra` more than its proportion, but no more than its `need`.
fn model_gains(parties: [Party], gain: Int, held: [Int], need: Int, extra: Int) -> List<Int> {
  last = parties.size
  if held[..last].all(amount => amount == 0) {
    kept = min(gain, need)
    return split(gain - kept, parties.map(party => Int(party.inflow_share))) + [kept]
  }

  in_proportion = split(gain, held)
  part = min(in_proportion[last] + extra, min(gain, need))
  if part == in_proportion[last] {
    in_proportion
  } else {
    split(gain - part, held[..last]) + [part]
  }
}

// Lists every stage that applies, and takes the deepest.
fn model_stage(plan: DroughtPlan, storage: Int, previous: Int, month: Month) -> Size {
  var applying: List<Size> = [0]
  for i, stage in plan.stages {
    trigger = match stage.below {
      :all_year(volume) => volume
      :by_month(volumes) => volumes[(month.month_of_year else panic("no month")) - 1]
    }

    if storage < trigger { applying.push(i + 1) }
    if previous >= i + 1 and storage < trigger + plan.lift_margin { applying.push(i + 1) }
  }

  applying.max() else 0
}

// Cuts a unit at a time, for as long as that stays within the stage's percentage.
fn model_cut(plan: DroughtPlan, stage: Size, request: Int) -> Int {
  var cut = 0
  while stage > 0
      and 100 * (cut + 1) <= plan.stages[stage - 1].cut_percent * (request - plan.essential_use) {
    cut += 1
  }

  cut
}

fn model_needs(parties: [Party], asked: [Int], released: [Int], dam_left: Int) -> List<Int> {
  var needs = List.filled_by(parties.size, i => min(asked[i] - released[i], dam_left))
  for i, party in parties {
    if party.outlet_limit is some(limit) { needs[i] = min(needs[i], limit - released[i]) }
  }

  needs
}

// How much of a request wasn't met, by its cause.
pub data Unmet { no_water: Int, no_outlet: Int }
pub data Expected { statement: Statement, unmet: List<Unmet>, river_unmet: Int }

// `held` has each party's water, and then the reserve's. `stages` has each party's latest. The
// reserve is offered `extra` units of a gain beyond its proportion.
pub fn model_month(
  agreement: Agreement,
  edit held: List<Int>,
  edit stages: List<Size>,
  month: Month,
  extra: Int = 0,
) -> Expected {
  parties = agreement.parties
  last = parties.size
  opening = copy held

  var asked = month.requests.map(request => Int(request))
  for i, party in parties {
    plan = party.drought_plan else continue
    stages[i] = model_stage(plan, opening[i], stages[i], month)
    asked[i] -= model_cut(plan, stages[i], asked[i])
  }

  loss = model_loss(agreement, held.sum(), month)
  river =
    min(min(month.environmental_request, month.outlet_limit), held.sum() - loss + month.inflow)
  evaporated = if loss >= 0 {
    split(loss, held)
  } else {
    need = agreement.reserve.capacity + river - held[last]
    model_gains(parties, -loss, held, need, extra).map(gain => -gain)
  }

  for i in 0..=last { held[i] -= evaporated[i] }

  refill = min(month.inflow, agreement.reserve.capacity + river - held[last])
  inflow = split(month.inflow - refill, parties.map(party => Int(party.inflow_share))) + [refill]
  for i in 0..=last { held[i] += inflow[i] }

  from_reserve = min(river, held[last])
  to_river = split(river - from_reserve, held[..last]) + [from_reserve]
  for i in 0..=last { held[i] -= to_river[i] }

  var wanted = List.filled_by(last, i => min(asked[i], held[i]))
  for i, party in parties {
    if party.outlet_limit is some(limit) and limit < wanted[i] { wanted[i] = limit }
  }

  capacities = parties.map(party => Int(party.capacity))
  own_water = copy held
  var released = split_up_to(month.outlet_limit - river, capacities, wanted)
  for i in 0..last { held[i] -= released[i] }

  dam_left = month.outlet_limit - river - released.sum()
  needs = model_needs(parties, asked, released, dam_left)

  inflow_shares = parties.map(party => Int(party.inflow_share))
  overflow = List.filled_by(last, i => max(held[i] - capacities[i] - parties[i].borrow_limit, 0))
  can_take = List.filled_by(last, i => max(capacities[i] - held[i], 0) + needs[i])
  var received = split_up_to(overflow.sum(), inflow_shares, can_take)
  more = split_up_to(dam_left, capacities, List.filled_by(last, i => min(received[i], needs[i])))

  var handed_back = 0
  for i in 0..last {
    released[i] += more[i]
    held[i] += received[i] - more[i]
    while received[i] > 0 and held[i] > capacities[i] {
      received[i] -= 1
      held[i] -= 1
      handed_back += 1
    }
  }

  room = List.filled_by(last, i => max(capacities[i] - held[i], 0))
  for i, amount in split_up_to(handed_back, inflow_shares, room) {
    received[i] += amount
    held[i] += amount
  }

  given = split(received.sum(), overflow)
  for i in 0..last { held[i] -= given[i] }

  // What the portions can't hold spills: the borrowed water, and then the overflow that's left.
  spill = max(held[..last].sum() - capacities.sum(), 0)
  borrowed = List.filled_by(last, i => (held[i] - capacities[i]).clamp(0, parties[i].borrow_limit))
  first = split(min(spill, borrowed.sum()), borrowed)
  second = split(spill - first.sum(), List.filled_by(last, i => overflow[i] - given[i]))
  for i in 0..last { held[i] -= first[i] + second[i] }

  // But the borrowed water is first offered to those that are still short.
  dam_unused = month.outlet_limit - river - released.sum()
  still_needed = model_needs(parties, asked, released, dam_unused)
  taken = split_up_to(first.sum(), inflow_shares, still_needed)
  rescued = split_up_to(dam_unused, capacities, taken)
  passed_on = split(rescued.sum(), first)
  for i in 0..last {
    received[i] += rescued[i]
    released[i] += rescued[i]
  }

  unmet = List.filled_by(last, i => {
    no_water = max(asked[i] - own_water[i] - received[i], 0)
    Unmet { no_water, no_outlet: asked[i] - no_water - released[i] }
  })

  statement = Statement {
    opening: opening.sum(),
    evaporated: loss,
    inflow: month.inflow,
    environmental_request: month.environmental_request,
    to_environment: river,
    released: released.sum(),
    spilled: spill - rescued.sum(),
    closing: held.sum(),
    reserve: ReserveAccount {
      opening: opening[last],
      evaporated: evaporated[last],
      inflow: refill,
      to_environment: from_reserve,
      closing: held[last],
    },
    parties: List.filled_by(last, i => Account {
      opening: opening[i],
      evaporated: evaporated[i],
      inflow: inflow[i],
      to_environment: to_river[i],
      requested: month.requests[i],
      stage: stages[i],
      cut: month.requests[i] - asked[i],
      released: released[i],
      overflow_given: given[i] + passed_on[i],
      overflow_received: received[i],
      spilled: first[i] - passed_on[i] + second[i],
      closing: held[i],
      borrowed: max(held[i] - capacities[i], 0),
    }),
  }

  Expected { statement, unmet, river_unmet: month.environmental_request - river }
}

// Offers the reserve one more unit of the gain at a time, until nothing spills from a reservoir
// that isn't full.
pub fn model_extra(agreement: Agreement, held: [Int], stages: [Size], month: Month) -> Int {
  for extra in 0..=agreement.reserve.capacity + month.environmental_request {
    var trial_held = copy held, trial_stages = copy stages
    trial = model_month(agreement, edit trial_held, edit trial_stages, month, extra).statement
    if trial.spilled == 0 or trial.closing == agreement.capacity { return extra }
  }

  panic("the last offer fills the reserve")
}

// Adds up a party's figures over the whole run at once.
fn model_tally(party: Party, position: Int, run: [Expected]) -> Tally {
  accounts: List<Account> = run.map(month => month.statement.parties[position])
  unmet: List<Unmet> = run.map(month => month.unmet[position])
  closing = accounts.last()?.closing else party.initial_storage
  deepest = accounts.map(account => account.stage).max() else 0

  // With an x for each restricted month and a space for the others, a restriction is a word.
  marks = accounts.map(account => if account.stage > 0 { "x" } else { " " }).join("")
  restrictions = marks.words().map(word => word.size)
  Tally {
    opening: party.initial_storage,
    evaporated: accounts.sum(account => account.evaporated),
    inflow: accounts.sum(account => account.inflow),
    to_environment: accounts.sum(account => account.to_environment),
    released: accounts.sum(account => account.released),
    overflow_given: accounts.sum(account => account.overflow_given),
    overflow_received: accounts.sum(account => account.overflow_received),
    spilled: accounts.sum(account => account.spilled),
    closing,
    borrowed: max(closing - party.capacity, 0),
    shortage: unmet.sum(month => month.no_water + month.no_outlet),
    outlet_shortage: unmet.sum(month => month.no_outlet),
    months_short: unmet.count(month => month.no_water > 0 or month.no_outlet > 0),
    cut: accounts.sum(account => account.cut),
    unrestricted_months: accounts.count(account => account.stage == 0),
    stage_months: List.filled_by(deepest, i => accounts.count(account => account.stage == i + 1)),
    times_restricted: restrictions.size,
    current_restriction: if marks.ends_with("x") { restrictions[restrictions.size - 1] } else { 0 },
    longest_restriction: restrictions.max() else 0,
    drawdown: model_drawdown(party.initial_storage, accounts.map(account => account.closing)),
  }
}

fn model_drawdown(initial: Int, closings: [Int]) -> Int {
  initial - (closings + [initial]).sorted()[0]
}

pub fn model_totals(agreement: Agreement, run: [Expected]) -> Totals {
  parties = agreement.parties
  reserve: List<ReserveAccount> = run.map(month => month.statement.reserve)
  Totals {
    parties: List.filled_by(parties.size, i => model_tally(parties[i], i, run)),
    reserve: Tally {
      opening: agreement.reserve.initial_storage,
      evaporated: reserve.sum(account => account.evaporated),
      inflow: reserve.sum(account => account.inflow),
      to_environment: reserve.sum(account => account.to_environment),
      closing: reserve.last()?.closing else agreement.reserve.initial_storage,
      drawdown: model_drawdown(
        agreement.reserve.initial_storage,
        reserve.map(account => account.closing),
      ),
    },
    environmental_release: run.sum(month => month.statement.to_environment),
    environmental_shortage: run.sum(month => month.river_unmet),
    environmental_months_short: run.count(month => month.river_unmet > 0),
  }
}
