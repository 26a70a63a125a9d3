// Compares the library with a slow, plain model of the rules, which calls none of its code.
import ./agreement { Agreement, Party, Reserve }
import ./curve { Point }
import ./drought { DroughtPlan, MonthOfYear, Stage, Trigger }
import ./reservoir { Month, Reservoir }
import ./samples { tank }
import ./statement { Account, ReserveAccount, Statement }
import ./totals { Tally, Totals }
import ./units { Measure, Volume, max_volume }

// Rounds each share down, and then hands out what's left a unit at a time.
fn split(total: Int, weights: [Int]) -> List<Int> {
  if total == 0 { return weights.map(_ => 0) }
  whole = weights.sum()
  var shares = weights.map(weight => total * weight / whole)
  while shares.sum() < total {
    owed = List.filled_by(weights.size, i => total * weights[i] - shares[i] * whole)
    shares[owed.find(owed.max() else 0) else 0] += 1
  }

  shares
}

// Sets aside one whose share reaches its limit, and starts again with the others.
fn split_up_to(total: Int, weights: [Int], limits: [Int]) -> List<Int> {
  if weights.sum() == 0 { return weights.map(_ => 0) }
  for i in reverse 0..weights.size {
    if weights[i] == 0 or total * weights[i] < limits[i] * weights.sum() { continue }
    var others = copy weights
    others[i] = 0
    var shares = split_up_to(total - limits[i], others, limits)
    shares[i] = limits[i]
    return shares
  }

  split(total, weights)
}

// Takes a unit at a time, for as long as that comes nearer to area times depth. A gain is negative.
fn model_loss(agreement: Agreement, contents: Int, month: Month) -> Int {
  low = agreement.curve.last_where(point => point.volume <= contents) else panic("none below")
  high = agreement.curve.first_where(point => point.volume > contents) else low
  span = max(high.volume - low.volume, 1)
  area = low.area.units * span + (high.area.units - low.area.units) * (contents - low.volume)
  unit = span * agreement.area_depth_per_volume * 1_000_000
  depth = month.evaporation_depth.units
  limit = if depth < 0 { max_volume - month.inflow } else { contents }

  var size = 0, left = area * depth.abs()
  while size < limit and (2 * left > unit or (2 * left == unit and size % 2 == 1)) {
    size += 1
    left -= unit
  }

  size * depth.sign()
}

// The reserve's part is `extra` more than its proportion, but no more than its `need`.
fn model_gains(parties: [Party], gain: Int, held: [Int], need: Int, extra: Int) -> List<Int> {
  last = parties.size
  if held[..last].all(amount => amount == 0) {
    kept = min(gain, need)
    return split(gain - kept, parties.map(party => Int(party.inflow_share))) + [kept]
  }

  in_proportion = split(gain, held)
  part = min(in_proportion[last] + extra, min(gain, need))
  if part == in_proportion[last] {
    in_proportion
  } else {
    split(gain - part, held[..last]) + [part]
  }
}

// Lists every stage that applies, and takes the deepest.
fn model_stage(plan: DroughtPlan, storage: Int, previous: Int, month: Month) -> Size {
  var applying: List<Size> = [0]
  for i, stage in plan.stages {
    trigger = match stage.below {
      :all_year(volume) => volume
      :by_month(volumes) => volumes[(month.month_of_year else panic("no month")) - 1]
    }

    if storage < trigger { applying.push(i + 1) }
    if previous >= i + 1 and storage < trigger + plan.lift_margin { applying.push(i + 1) }
  }

  applying.max() else 0
}

// Cuts a unit at a time, for as long as that stays within the stage's percentage.
fn model_cut(plan: DroughtPlan, stage: Size, request: Int) -> Int {
  var cut = 0
  while stage > 0
      and 100 * (cut + 1) <= plan.stages[stage - 1].cut_percent * (request - plan.essential_use) {
    cut += 1
  }

  cut
}

fn model_needs(parties: [Party], asked: [Int], released: [Int], dam_left: Int) -> List<Int> {
  var needs = List.filled_by(parties.size, i => min(asked[i] - released[i], dam_left))
  for i, party in parties {
    if party.outlet_limit is some(limit) { needs[i] = min(needs[i], limit - released[i]) }
  }

  needs
}

// How much of a request wasn't met, by its cause.
data Unmet { no_water: Int, no_outlet: Int }
data Outcome { statement: Statement, unmet: List<Unmet>, river_unmet: Int }

// `held` has each party's water, and then the reserve's. `stages` has each party's latest. The
// reserve is offered `extra` units of a gain beyond its proportion.
fn model_month(
  agreement: Agreement,
  edit held: List<Int>,
  edit stages: List<Size>,
  month: Month,
  extra: Int = 0,
) -> Outcome {
  parties = agreement.parties
  last = parties.size
  opening = copy held

  var asked = month.requests.map(request => Int(request))
  for i, party in parties {
    plan = party.drought_plan else continue
    stages[i] = model_stage(plan, opening[i], stages[i], month)
    asked[i] -= model_cut(plan, stages[i], asked[i])
  }

  loss = model_loss(agreement, held.sum(), month)
  river =
    min(min(month.environmental_request, month.outlet_limit), held.sum() - loss + month.inflow)
  evaporated = if loss >= 0 {
    split(loss, held)
  } else {
    need = agreement.reserve.capacity + river - held[last]
    model_gains(parties, -loss, held, need, extra).map(gain => -gain)
  }

  for i in 0..=last { held[i] -= evaporated[i] }

  refill = min(month.inflow, agreement.reserve.capacity + river - held[last])
  inflow = split(month.inflow - refill, parties.map(party => Int(party.inflow_share))) + [refill]
  for i in 0..=last { held[i] += inflow[i] }

  from_reserve = min(river, held[last])
  to_river = split(river - from_reserve, held[..last]) + [from_reserve]
  for i in 0..=last { held[i] -= to_river[i] }

  var wanted = List.filled_by(last, i => min(asked[i], held[i]))
  for i, party in parties {
    if party.outlet_limit is some(limit) and limit < wanted[i] { wanted[i] = limit }
  }

  capacities = parties.map(party => Int(party.capacity))
  own_water = copy held
  var released = split_up_to(month.outlet_limit - river, capacities, wanted)
  for i in 0..last { held[i] -= released[i] }

  dam_left = month.outlet_limit - river - released.sum()
  needs = model_needs(parties, asked, released, dam_left)

  inflow_shares = parties.map(party => Int(party.inflow_share))
  overflow = List.filled_by(last, i => max(held[i] - capacities[i] - parties[i].borrow_limit, 0))
  can_take = List.filled_by(last, i => max(capacities[i] - held[i], 0) + needs[i])
  var received = split_up_to(overflow.sum(), inflow_shares, can_take)
  more = split_up_to(dam_left, capacities, List.filled_by(last, i => min(received[i], needs[i])))

  var handed_back = 0
  for i in 0..last {
    released[i] += more[i]
    held[i] += received[i] - more[i]
    while received[i] > 0 and held[i] > capacities[i] {
      received[i] -= 1
      held[i] -= 1
      handed_back += 1
    }
  }

  room = List.filled_by(last, i => max(capacities[i] - held[i], 0))
  for i, amount in split_up_to(handed_back, inflow_shares, room) {
    received[i] += amount
    held[i] += amount
  }

  given = split(received.sum(), overflow)
  for i in 0..last { held[i] -= given[i] }

  // What the portions can't hold spills: the borrowed water, and then the overflow that's left.
  spill = max(held[..last].sum() - capacities.sum(), 0)
  borrowed = List.filled_by(last, i => (held[i] - capacities[i]).clamp(0, parties[i].borrow_limit))
  first = split(min(spill, borrowed.sum()), borrowed)
  second = split(spill - first.sum(), List.filled_by(last, i => overflow[i] - given[i]))
  for i in 0..last { held[i] -= first[i] + second[i] }

  // But the borrowed water is first offered to those that are still short.
  dam_unused = month.outlet_limit - river - released.sum()
  still_needed = model_needs(parties, asked, released, dam_unused)
  taken = split_up_to(first.sum(), inflow_shares, still_needed)
  rescued = split_up_to(dam_unused, capacities, taken)
  passed_on = split(rescued.sum(), first)
  for i in 0..last {
    received[i] += rescued[i]
    released[i] += rescued[i]
  }

  unmet = List.filled_by(last, i => {
    no_water = max(asked[i] - own_water[i] - received[i], 0)
    Unmet { no_water, no_outlet: asked[i] - no_water - released[i] }
  })

  statement = Statement {
    opening: opening.sum(),
    evaporated: loss,
    inflow: month.inflow,
    environmental_request: month.environmental_request,
    to_environment: river,
    released: released.sum(),
    spilled: spill - rescued.sum(),
    closing: held.sum(),
    reserve: ReserveAccount {
      opening: opening[last],
      evaporated: evaporated[last],
      inflow: refill,
      to_environment: from_reserve,
      closing: held[last],
    },
    parties: List.filled_by(last, i => Account {
      opening: opening[i],
      evaporated: evaporated[i],
      inflow: inflow[i],
      to_environment: to_river[i],
      requested: month.requests[i],
      stage: stages[i],
      cut: month.requests[i] - asked[i],
      released: released[i],
      overflow_given: given[i] + passed_on[i],
      overflow_received: received[i],
      spilled: first[i] - passed_on[i] + second[i],
      closing: held[i],
      borrowed: max(held[i] - capacities[i], 0),
    }),
  }

  Outcome { statement, unmet, river_unmet: month.environmental_request - river }
}

// Offers the reserve one more unit of the gain at a time, until nothing spills from a reservoir
// that isn't full.
fn model_extra(agreement: Agreement, held: [Int], stages: [Size], month: Month) -> Int {
  for extra in 0..=agreement.reserve.capacity + month.environmental_request {
    var trial_held = copy held, trial_stages = copy stages
    trial = model_month(agreement, edit trial_held, edit trial_stages, month, extra).statement
    if trial.spilled == 0 or trial.closing == agreement.capacity { return extra }
  }

  panic("the last offer fills the reserve")
}

// Adds up a party's figures over the whole run at once.
fn model_tally(party: Party, position: Int, run: [Outcome]) -> Tally {
  accounts: List<Account> = run.map(month => month.statement.parties[position])
  unmet: List<Unmet> = run.map(month => month.unmet[position])
  closing = accounts.last()?.closing else party.initial_storage
  deepest = accounts.map(account => account.stage).max() else 0

  // With an x for each restricted month and a space for the others, a restriction is a word.
  marks = accounts.map(account => if account.stage > 0 { "x" } else { " " }).join("")
  restrictions = marks.words().map(word => word.size)
  Tally {
    opening: party.initial_storage,
    evaporated: accounts.sum(account => account.evaporated),
    inflow: accounts.sum(account => account.inflow),
    to_environment: accounts.sum(account => account.to_environment),
    released: accounts.sum(account => account.released),
    overflow_given: accounts.sum(account => account.overflow_given),
    overflow_received: accounts.sum(account => account.overflow_received),
    spilled: accounts.sum(account => account.spilled),
    closing,
    borrowed: max(closing - party.capacity, 0),
    shortage: unmet.sum(month => month.no_water + month.no_outlet),
    outlet_shortage: unmet.sum(month => month.no_outlet),
    months_short: unmet.count(month => month.no_water > 0 or month.no_outlet > 0),
    cut: accounts.sum(account => account.cut),
    unrestricted_months: accounts.count(account => account.stage == 0),
    stage_months: List.filled_by(deepest, i => accounts.count(account => account.stage == i + 1)),
    times_restricted: restrictions.size,
    current_restriction: if marks.ends_with("x") { restrictions[restrictions.size - 1] } else { 0 },
    longest_restriction: restrictions.max() else 0,
    drawdown: model_drawdown(party.initial_storage, accounts.map(account => account.closing)),
  }
}

fn model_drawdown(initial: Int, closings: [Int]) -> Int {
  initial - (closings + [initial]).sorted()[0]
}

fn model_totals(agreement: Agreement, run: [Outcome]) -> Totals {
  parties = agreement.parties
  reserve: List<ReserveAccount> = run.map(month => month.statement.reserve)
  Totals {
    parties: List.filled_by(parties.size, i => model_tally(parties[i], i, run)),
    reserve: Tally {
      opening: agreement.reserve.initial_storage,
      evaporated: reserve.sum(account => account.evaporated),
      inflow: reserve.sum(account => account.inflow),
      to_environment: reserve.sum(account => account.to_environment),
      closing: reserve.last()?.closing else agreement.reserve.initial_storage,
      drawdown: model_drawdown(
        agreement.reserve.initial_storage,
        reserve.map(account => account.closing),
      ),
    },
    environmental_release: run.sum(month => month.statement.to_environment),
    environmental_shortage: run.sum(month => month.river_unmet),
    environmental_months_short: run.count(month => month.river_unmet > 0),
  }
}

// The volumes are small, so that portions often fill, empty and tie.
type Small = Int where 0 <= it <= 30
type Positive = Int where 1 <= it <= 30

data Terms {
  capacity: Positive,
  share: Positive,
  storage: u8,
  borrow_limit: Small,
  outlet_limit: Small?,
  plan: Sketch?,
}

// The makings of a drought plan. Each step lowers the trigger and raises the cut.
data Sketch {
  essential_use: Int where 0 <= it <= 12,
  lift_margin: Int where 0 <= it <= 8,
  steps: List<Step> where 1 <= it.size <= 3,
}

data Step { fall: Fall, seasonal_falls: [Fall; 12]?, extra_percent: Int where 1 <= it <= 50 }
type Fall = Int where 0 <= it <= 12

fn Sketch.plan(self, capacity: Positive) -> DroughtPlan {
  lift_margin = min(@lift_margin, capacity)
  var stages = List<Stage>(), levels = List.filled(12, capacity - lift_margin), cut_percent = 0
  for step in @steps {
    if cut_percent == 100 { break }
    cut_percent = min(cut_percent + step.extra_percent, 100)
    lowest = levels.min() else 0
    for i in 0..12 {
      lower = if step.seasonal_falls is some(falls) {
        levels[i] - falls[i]
      } else {
        lowest - step.fall
      }

      levels[i] = max(lower, 0)
    }

    below: Trigger = if step.seasonal_falls is none {
      :all_year(levels[0])
    } else {
      :by_month(levels.map(level => Volume(level)))
    }

    stages.push(Stage { below, cut_percent })
  }

  DroughtPlan { essential_use: @essential_use, lift_margin, stages }
}

data Bend { distance: Positive, area_in_quarters: u8 }

data Basin {
  terms: List<Terms> where 1 <= it.size <= 4,
  reserve: Small,
  reserve_storage: Small,
  bends: List<Bend> where it.size <= 4,
  area_depth_per_volume: Int where 1 <= it <= 120,
}

data Weather {
  inflow: u8,
  depth_in_quarters: Int where 0 <= it <= 120,
  outlet_limit: u8,
  river: Small,
  requests: [Small; 4],
}

// Each starts with as much of its storage as fits, which may be in borrowed space.
fn Basin.agreement(self) -> Agreement {
  space = @terms.sum(terms => terms.capacity)
  var parties = List<Party>(), empty = space
  for i, terms in @terms {
    initial_storage = min(min(Int(terms.storage), terms.capacity + terms.borrow_limit), empty)
    empty -= initial_storage
    parties.push(Party {
      name: "party {i}",
      capacity: terms.capacity,
      inflow_share: terms.share,
      initial_storage,
      borrow_limit: terms.borrow_limit,
      outlet_limit: terms.outlet_limit,
      drought_plan: terms.plan?.plan(terms.capacity),
    })
  }

  // The areas are sorted, since a curve whose area falls is refused.
  areas = ([quarters(4)] + @bends.map(bend => quarters(bend.area_in_quarters))).sorted()
  var curve: List<Point> = [Point { volume: 0, area: areas[0] }], volume = 0
  for i, bend in @bends {
    volume += bend.distance
    curve.push(Point { volume, area: areas[i + 1] })
  }

  curve.push(Point { volume: 200, area: 201 })
  Agreement {
    capacity: @reserve + space,
    reserve: Reserve { capacity: @reserve, initial_storage: min(@reserve_storage, @reserve) },
    parties,
    curve,
    area_depth_per_volume: @area_depth_per_volume,
  }
}

// With quarters, a loss is sometimes halfway between two units.
fn quarters(count: Int) -> Measure { Measure.units(250 * count) }

fn Weather.month(self, party_count: Size, month_of_year: MonthOfYear) -> Month {
  Month {
    inflow: @inflow,
    evaporation_depth: quarters(@depth_in_quarters),
    outlet_limit: @outlet_limit,
    environmental_request: @river,
    requests: List.filled_by(party_count, i => @requests[i]),
    month_of_year,
  }
}

fn expect_same_run(agreement: Agreement, months: [Month]) {
  var lake = Reservoir(agreement), totals = Totals(lake), run = List<Outcome>()
  var held = agreement.parties.map(party => Int(party.initial_storage))
  held.push(agreement.reserve.initial_storage)
  var stages = List.filled(agreement.parties.size, Size(0))

  for month in months {
    statement = lake.advance(month)
    extra = model_extra(agreement, held, stages, month)
    expected = model_month(agreement, edit held, edit stages, month, extra)
    expect statement == expected.statement
    expect statement.environmental_shortage() == expected.river_unmet
    expect statement.parties.map(account => (account.shortage(), account.outlet_shortage()))
      == expected.unmet.map(unmet => (unmet.no_water + unmet.no_outlet, unmet.no_outlet))

    totals.add(statement)
    run.push(expected)
  }

  expect totals == model_totals(agreement, run)
  for stage in [Int.min_value(), -1, 0, 1, 2, 3, 4, Int.max_value()] {
    expect totals.reserve.months_in_stage(stage) == 0
    for i, tally in totals.parties {
      expect tally.months_in_stage(stage)
        == run.count(month => month.statement.parties[i].stage == stage)
    }
  }
}

test "every statement, shortage and total matches the model's" (
  basin: Basin,
  record: List<Weather>,
  first_month: MonthOfYear,
) {
  expect_same_run(
    basin.agreement(),
    List.filled_by(record.size, elapsed => {
      record[elapsed].month(basin.terms.size, (first_month - 1 + elapsed) % 12 + 1)
    }),
  )
}

// Most inflows would fill the reserve, so a wet month may have only a trickle.
data Season { weather: Weather, is_wet: Bool, trickle: Small? }

test "a record with wet months matches the model" (basin: Basin, record: List<Season>) {
  expect_same_run(
    basin.agreement(),
    List.filled_by(record.size, elapsed => {
      season = record[elapsed]
      month = season.weather.month(basin.terms.size, elapsed % 12 + 1)
      if not season.is_wet { return month }
      Month {
        ..month,
        evaporation_depth: -month.evaporation_depth,
        inflow: season.trickle else month.inflow,
      }
    }),
  )
}

// A party that starts empty. One that asks at all asks for more than its portion.
data Taker { capacity: Positive, share: Int where 1 <= it <= 3, extra_request: Small? }

// Overflow is seldom handed back in the runs above. So here a full party with most of the inflow
// floods five empty ones, through every outlet limit from shut to ample.
test "a flood through a narrow outlet matches the model" (takers: [Taker; 5], inflow: u8) {
  var parties: List<Party> = [
    Party { name: "giver", capacity: 1, inflow_share: 100, initial_storage: 1 },
  ]
  var requests: List<Volume> = [0]
  for i, taker in takers {
    parties.push(Party { name: "taker {i}", capacity: taker.capacity, inflow_share: taker.share })
    requests.push(if taker.extra_request is some(extra) { taker.capacity + extra } else { 0 })
  }

  for outlet_limit in 0..=inflow {
    var lake = tank(parties), held: List<Int> = [1, 0, 0, 0, 0, 0, 0]
    var stages = List.filled(parties.size, Size(0))
    month = Month { inflow, outlet_limit, requests }
    expect lake.advance(month)
      == model_month(lake.agreement, edit held, edit stages, month).statement
  }
}

// Nor is borrowed water often offered to several parties at once. So here two borrowers that fill
// the space of five empty parties are flooded, again through every outlet limit.
test "a flood of borrowed water matches the model" (
  takers: [Taker; 5],
  borrow_limits: [u8; 2],
  inflow: u8,
) {
  var empty = takers.sum(taker => taker.capacity)
  var parties = List<Party>(), requests: List<Volume> = [0, 0]
  for i, borrow_limit in borrow_limits {
    borrowed = min(Int(borrow_limit), empty)
    empty -= borrowed
    parties.push(Party {
      name: "borrower {i}",
      capacity: 1,
      inflow_share: 20 + 30 * i,
      initial_storage: 1 + borrowed,
      borrow_limit,
    })
  }

  for i, taker in takers {
    parties.push(Party { name: "taker {i}", capacity: taker.capacity, inflow_share: taker.share })
    requests.push(taker.extra_request else 0)
  }

  agreement = tank(parties).agreement
  for outlet_limit in 0..=requests.sum() {
    expect_same_run(agreement, [Month { inflow, outlet_limit, requests }])
  }
}

// A party that starts full, and may borrow and ask for much more than its portion.
data Saver { capacity: Positive, borrow_limit: u8, request: u8 }

// Nor is a gain often moved to the reserve. So here gains of many sizes fall on full parties beside
// an empty reserve.
test "a gain on full portions matches the model" (
  savers: [Saver; 3],
  room: Positive,
  river: Small,
) {
  parties = List.filled_by(savers.size, i => Party {
    name: "saver {i}",
    capacity: savers[i].capacity,
    inflow_share: i + 1,
    initial_storage: savers[i].capacity,
    borrow_limit: savers[i].borrow_limit,
  })

  agreement = tank(parties, Reserve { capacity: room }).agreement
  for gain in 1..=300 by 13 {
    month = Month {
      inflow: 0,
      evaporation_depth: Measure(-gain),
      outlet_limit: 1000,
      environmental_request: river,
      requests: savers.map(saver => Volume(saver.request)),
    }

    expect_same_run(agreement, [month])
  }
}
