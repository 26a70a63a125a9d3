import ./agreement { Party, Reserve }
import ./reservoir { Month }
import ./samples { asking, planner, tank, town_and_farms }
import ./units { Depth, Volume, max_volume }

fn totals_of(take lake: Reservoir, months: [Month]) -> Totals {
  var totals = Totals(lake)
  for month in months { totals.add(lake.advance(month)) }
  totals
}

test "a run of no months ends where it began" {
  totals = totals_of(town_and_farms(5, 320, 0), [])
  expect totals.parties[0] == Tally { opening: 320, closing: 320, borrowed: 20 }
  expect totals.reserve == Tally { opening: 5, closing: 5 }
}

test "shortages are added up, and so are the months that had one" {
  totals = totals_of(town_and_farms(100, 50, 0), [
    asking([10, 0]),
    asking([20, 0], outlet_limit: 15),
    asking([0, 0], outlet_limit: 6, environmental_request: 10),
    asking([40, 0]),
  ])

  expect totals.parties[0] == Tally {
    opening: 50,
    released: 50,
    closing: 0,
    shortage: 20,
    outlet_shortage: 5,
    months_short: 2,
    unrestricted_months: 4,
    drawdown: 50,
  }

  expect (totals.environmental_release, totals.environmental_shortage) == (6, 4)
  expect totals.environmental_months_short == 1
}

test "every month at a busy outlet counts, and not just the worst or the last" {
  totals = totals_of(town_and_farms(100, 50, 0), [
    asking([7, 0], outlet_limit: 6, environmental_request: 10),
    asking([2, 0], outlet_limit: 9, environmental_request: 10),
    asking([2, 0], environmental_request: 10),
  ])

  expect (totals.parties[0].outlet_shortage, totals.parties[0].months_short) == (9, 2)
  expect (totals.environmental_shortage, totals.environmental_months_short) == (5, 2)
}

test "each tally balances" (record: List<[u8; 5]>) {
  months = record.map(
    row => asking(
      [row[3], row[4]],
      inflow: 4 * Int(row[0]),
      depth: Depth(row[1] / 8),
      environmental_request: row[2],
    )
  )

  totals = totals_of(town_and_farms(10, 320, 500), months)
  for tally in totals.parties + [totals.reserve] {
    losses = tally.evaporated
      + tally.to_environment
      + tally.released
      + tally.overflow_given
      + tally.spilled
    expect tally.closing == tally.opening + tally.inflow + tally.overflow_received - losses
  }
}

test "the reserve has a lowest storage, as a party does" {
  party = Party { name: "A", capacity: 100, inflow_share: 1, initial_storage: 40 }
  lake = tank([party], Reserve { capacity: 50, initial_storage: 30 })
  totals = totals_of(lake, [asking([15], environmental_request: 25), asking([0], inflow: 100)])

  expect (totals.reserve.lowest_storage(), totals.reserve.closing) == (5, 50)
  expect (totals.parties[0].lowest_storage(), totals.parties[0].closing) == (25, 80)
}

test "the largest floods add up exactly" {
  lake = tank([Party { name: "All", capacity: max_volume, inflow_share: max_volume }])
  flood = asking([max_volume], inflow: max_volume, outlet_limit: 0)
  tally = totals_of(lake, List.filled(21, flood)).parties[0]
  expect (tally.spilled, tally.shortage) == (20 * i128(max_volume), 21 * i128(max_volume))
}

test "a month that's repeated, skipped or from another reservoir is refused" {
  var lake = town_and_farms(100, 50, 0), other = town_and_farms(100, 0, 40), totals = Totals(lake)
  drawn = asking([10, 0])
  first = lake.advance(drawn)
  second = lake.advance(drawn)
  third = lake.advance(drawn)
  totals.add(first)

  stray = each(first, third, other.advance(drawn))
  expect totals.add(stray) fails NotNextMonth {}
  totals.add(second)
  expect totals.parties[0]
    == Tally { opening: 50, released: 20, closing: 30, unrestricted_months: 2, drawdown: 20 }
}

test "a month with another reserve or other parties is refused" {
  var totals = Totals(town_and_farms(100, 50, 0)), drained = town_and_farms(99, 50, 0)
  expect totals.add(drained.advance(asking([0, 0]))) fails NotNextMonth {}

  var town_only = tank(
    [Party { name: "Town", capacity: 300, inflow_share: 1, initial_storage: 50 }],
    Reserve { capacity: 100, initial_storage: 100 },
  )

  expect totals.add(town_only.advance(asking([0]))) fails NotNextMonth {}
}

test "a cut isn't added to the shortage, and a skipped stage has no months" {
  tally = totals_of(tank([planner(60)]), List.filled(2, asking([40]))).parties[0]
  expect (tally.shortage, tally.months_short, tally.cut) == (10, 1, 10)
  expect (tally.months_in_stage(1), tally.months_in_stage(2), tally.months_in_stage(3)) == (0, 1, 0)
  expect (tally.times_restricted, tally.longest_restriction, tally.lowest_storage()) == (1, 1, 0)
}

test "a restriction lasts through a change of stage, and counts before it has ended" {
  record: List<(Volume, Volume)> = [
    (10, 0),
    (1, 0),
    (29, 0),
    (1, 0),
    (0, 10),
    (0, 1),
    (0, 25),
    (0, 0),
  ]
  months = record.map(((inflow, request)) => asking([request], inflow: inflow))
  tally = totals_of(tank([planner(29)]), months).parties[0]
  expect (tally.months_in_stage(1), tally.months_in_stage(2), tally.months_short) == (4, 2, 0)
  expect (tally.times_restricted, tally.longest_restriction, tally.lowest_storage()) == (2, 4, 29)
}

test "totals that start during a restriction count it from there" {
  var lake = tank([planner(50)])
  drawn = asking([5])
  _ = lake.advance(drawn)
  tally = totals_of(lake, [asking([5], inflow: 20), drawn]).parties[0]
  expect (tally.times_restricted, tally.longest_restriction, tally.lowest_storage()) == (1, 2, 45)
}

test "a party's months at stage 0 are counted, with or without a plan, and the reserve has none" {
  inflows: List<Volume> = [10, 60, 0, 0, 0]
  months = inflows.map(inflow => asking([0], inflow: inflow))
  planned = totals_of(tank([planner(25)]), months)
  expect [-1, 0, 1, 2, 3].map(stage => planned.parties[0].months_in_stage(stage)) == [0, 3, 0, 2, 0]
  expect planned.reserve.months_in_stage(0) == 0

  unplanned = tank([Party { name: "A", capacity: 100, inflow_share: 1, initial_storage: 25 }])
  expect totals_of(unplanned, months).parties[0].months_in_stage(0) == 5
}
