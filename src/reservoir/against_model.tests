// Runs drawn basins through the library and the model, and expects the same of both.
import ./agreement { Agreement, Party, Reserve }
import ./basins { Basin, Positive, Small, Weather }
import ./drought { MonthOfYear }
import ./model { Expected, Model, model_totals }
import ./reservoir { Month, Reservoir }
import ./samples { tank }
import ./totals { Totals }
import ./units { Measure, Volume }

fn expect_same_run(agreement: Agreement, months: [Month]) {
  var lake = Reservoir(agreement), totals = Totals(lake)
  var model = Model(agreement), run = List<Expected>()

  for month in months {
    statement = lake.advance(month)
    expected = model.advance(month)
    expect statement == expected.statement
    expect statement.environmental_shortage() == expected.river_unmet
    expect statement.parties.map(account => (account.shortage(), account.outlet_shortage()))
      == expected.unmet.map(unmet => (unmet.no_water + unmet.no_outlet, unmet.no_outlet))

    totals.add(statement)
    run.push(expected)
  }

  expect totals == model_totals(agreement, run)
  for stage in [Int.min_value(), -1, 0, 1, 2, 3, 4, Int.max_value()] {
    expect totals.reserve.months_in_stage(stage) == 0
    for i, tally in totals.parties {
      expect tally.months_in_stage(stage)
        == run.count(month => month.statement.parties[i].stage == stage)
    }
  }
}

test "every statement, shortage and total matches the model's" (
  basin: Basin,
  record: List<Weather>,
  first_month: MonthOfYear,
) {
  expect_same_run(
    basin.agreement(),
    List.filled_by(record.size, elapsed => {
      record[elapsed].month(basin.terms.size, (first_month - 1 + elapsed) % 12 + 1)
    }),
  )
}

// Most inflows would fill the reserve, so a wet month may have only a trickle.
data Season { weather: Weather, is_wet: Bool, trickle: Small? }

test "a record with wet months matches the model" (basin: Basin, record: List<Season>) {
  expect_same_run(
    basin.agreement(),
    List.filled_by(record.size, elapsed => {
      season = record[elapsed]
      month = season.weather.month(basin.terms.size, elapsed % 12 + 1)
      if not season.is_wet { return month }
      Month {
        ..month,
        evaporation_depth: -month.evaporation_depth,
        inflow: season.trickle else month.inflow,
      }
    }),
  )
}

// A party that starts empty. One that asks at all asks for more than its portion.
data Taker { capacity: Positive, share: Int where 1 <= it <= 3, extra_request: Small? }

// Overflow is seldom handed back in the runs above. So here a full party with most of the inflow
// floods five empty ones, through every outlet limit from shut to ample.
test "a flood through a narrow outlet matches the model" (takers: [Taker; 5], inflow: u8) {
  var parties: List<Party> = [
    Party { name: "giver", capacity: 1, inflow_share: 100, initial_storage: 1 },
  ]
  var requests: List<Volume> = [0]
  for i, taker in takers {
    parties.push(Party { name: "taker {i}", capacity: taker.capacity, inflow_share: taker.share })
    requests.push(if taker.extra_request is some(extra) { taker.capacity + extra } else { 0 })
  }

  agreement = tank(parties).agreement
  for outlet_limit in 0..=inflow {
    expect_same_run(agreement, [Month { inflow, outlet_limit, requests }])
  }
}

// Nor is borrowed water often offered to several parties at once. So here two borrowers that fill
// the space of five empty parties are flooded, again through every outlet limit.
test "a flood of borrowed water matches the model" (
  takers: [Taker; 5],
  borrow_limits: [u8; 2],
  inflow: u8,
) {
  var empty = takers.sum(taker => taker.capacity)
  var parties = List<Party>(), requests: List<Volume> = [0, 0]
  for i, borrow_limit in borrow_limits {
    borrowed = min(Int(borrow_limit), empty)
    empty -= borrowed
    parties.push(Party {
      name: "borrower {i}",
      capacity: 1,
      inflow_share: 20 + 30 * i,
      initial_storage: 1 + borrowed,
      borrow_limit,
    })
  }

  for i, taker in takers {
    parties.push(Party { name: "taker {i}", capacity: taker.capacity, inflow_share: taker.share })
    requests.push(taker.extra_request else 0)
  }

  agreement = tank(parties).agreement
  for outlet_limit in 0..=requests.sum() {
    expect_same_run(agreement, [Month { inflow, outlet_limit, requests }])
  }
}

// A party that starts full, and may borrow and ask for much more than its portion.
data Saver { capacity: Positive, borrow_limit: u8, request: u8 }

// Nor is a gain often moved to the reserve. So here gains of many sizes fall on full parties beside
// an empty reserve.
test "a gain on full portions matches the model" (
  savers: [Saver; 3],
  room: Positive,
  river: Small,
) {
  parties = List.filled_by(savers.size, i => Party {
    name: "saver {i}",
    capacity: savers[i].capacity,
    inflow_share: i + 1,
    initial_storage: savers[i].capacity,
    borrow_limit: savers[i].borrow_limit,
  })

  agreement = tank(parties, Reserve { capacity: room }).agreement
  for gain in 1..=300 by 13 {
    month = Month {
      inflow: 0,
      evaporation_depth: Measure(-gain),
      outlet_limit: 1000,
      environmental_request: river,
      requests: savers.map(saver => Volume(saver.request)),
    }

    expect_same_run(agreement, [month])
  }
}
