// Months with a negative depth. In a tank, a depth of -8 is a gain of 8.
import ./agreement { Agreement, Party, Reserve }
import ./curve { Point }
import ./drought { DroughtPlan, Stage }
import ./samples { asking, run, tank }
import ./statement { Statement }
import ./totals { Totals }
import ./units { Depth, Measure, Volume, max_volume }

fn a(initial_storage: Volume) -> Party {
  Party { name: "A", capacity: 100, inflow_share: 1, initial_storage }
}

fn b(initial_storage: Volume) -> Party {
  Party { name: "B", capacity: 100, inflow_share: 3, initial_storage }
}

fn reserve(initial_storage: Volume) -> Reserve { Reserve { capacity: 50, initial_storage } }

// These two list the parties, and then the reserve.
fn evaporated(month: Statement) -> List<Int> {
  month.parties.map(account => account.evaporated) + [month.reserve.evaporated]
}

fn closing(month: Statement) -> List<Int> {
  month.parties.map(account => account.closing) + [month.reserve.closing]
}

test "a gain goes by what's stored, and is negative evaporation and not inflow" {
  month = run(tank([a(60), b(20)]), asking([0, 0], depth: -8))
  expect evaporated(month) == [-6, -2, 0] and closing(month) == [66, 22, 0]
  expect (month.evaporated, month.inflow, month.closing) == (-8, 0, 88)
}

test "the reserve has its part of a gain, and then needs less of the inflow" {
  month = run(tank([a(60), b(20)], reserve(20)), asking([0, 0], inflow: 40, depth: -10))
  expect evaporated(month) == [-6, -2, -2] and closing(month) == [69, 31, 50]
  expect month.reserve.inflow == 28 and month.parties.map(account => account.inflow) == [3, 9]
}

test "a gain is rounded, and its odd units go, as for a loss" {
  lake = tank([a(10), b(10)])
  depths: List<Depth> = [-2.5, -3.5, -0.4, -3]
  expect depths.map(depth => evaporated(run(lake, asking([0, 0], depth: depth))))
    == [[-1, -1, 0], [-2, -2, 0], [0, 0, 0], [-2, -1, 0]]
  expect evaporated(run(tank([a(10), b(10)], reserve(10)), asking([0, 0], depth: -2)))
    == [-1, -1, 0]
}

test "a gain goes by the area at the start of the month" {
  lake = Reservoir(Agreement {
    capacity: 200,
    parties: [Party { ..a(50), capacity: 200 }],
    curve: [Point { volume: 0, area: 0 }, Point { volume: 200, area: 100 }],
    area_depth_per_volume: 100,
  })

  month = run(lake, asking([0], inflow: 100, depth: -20))
  expect evaporated(month) == [-5, 0] and closing(month) == [155, 0]
}

test "a gain can be released that month, but doesn't lift that month's stage" {
  drought_plan = DroughtPlan { stages: [Stage { below: :all_year(60), cut_percent: 50 }] }
  account = run(tank([Party { ..a(50), drought_plan }]), asking([130], depth: -20)).parties[0]
  expect (account.stage, account.cut, account.released, account.shortage(), account.closing)
    == (1, 65, 65, 0, 5)
}

test "a gain may be more than is held, and the totals have the net" {
  var lake = tank([a(3)]), totals = Totals(lake)
  totals.add(lake.advance(asking([0], depth: -10)))
  expect lake.contents == 13
  totals.add(lake.advance(asking([0], depth: 4)))
  tally = totals.parties[0]
  expect (tally.closing, tally.evaporated, tally.lowest_storage()) == (9, -6, 3)
}

test "the library takes a depth that the command would refuse as a code" {
  expect evaporated(run(tank([a(3)]), asking([0], depth: -9999))) == [-9999, 0]
}

test "a full party's gain overflows, and spills once the reservoir is full" {
  lake = tank([a(100), b(25)])
  expect closing(run(lake, asking([0, 0], depth: -50))) == [100, 75, 0]
  flood = run(lake, asking([0, 0], depth: -100))
  expect evaporated(flood) == [-80, -20, 0] and closing(flood) == [100, 100, 0]
  expect (flood.parties[0].overflow_given, flood.parties[0].spilled) == (55, 25)
}

test "what's beyond the largest volume, with the inflow, isn't counted" {
  lake = Reservoir(Agreement {
    capacity: max_volume,
    parties: [Party { ..a(max_volume), capacity: max_volume }],
    curve: [Point { volume: 0, area: 1000 }, Point { volume: max_volume, area: 1000 }],
    area_depth_per_volume: 1,
  })

  inflow = each(0, 7, max_volume)
  month = run(lake, asking([0], inflow: inflow, depth: Measure.units(Int.min_value())))
  expect (month.evaporated, month.inflow, month.spilled)
    == (inflow - max_volume, inflow, max_volume)
}

// The rest are the cases in which a gain doesn't go by what's stored.
test "the parties gain what the reserve can neither hold nor pass to the environment" {
  full = tank([a(60), b(20)], Reserve { capacity: 20, initial_storage: 20 })
  expect evaporated(run(full, asking([0, 0], depth: -10))) == [-8, -2, 0]
  expect evaporated(run(full, asking([0, 0], depth: -10, environmental_request: 1))) == [-7, -2, -1]
  expect evaporated(run(full, asking([0, 0], depth: -10, environmental_request: 9))) == [-6, -2, -2]

  month = run(tank([a(12), b(4)], reserve(48)), asking([0, 0], inflow: 4, depth: -10))
  expect evaporated(month) == [-6, -2, -2] and closing(month) == [19, 9, 50]
  expect month.reserve.inflow == 0
}

test "the reserve gains what would spill while it has room, and no more" {
  lake = tank([a(100)], reserve(20))
  requests: List<Volume> = [0, 3, 9, 10, 30]
  months = requests.map(request => run(lake, asking([request], depth: -12)))
  expect months.map(evaporated) == [[0, -12], [-3, -9], [-9, -3], [-10, -2], [-10, -2]]
  expect months.map(closing) == [[100, 32], [100, 29], [100, 23], [100, 22], [80, 22]]
  expect months.all(month => month.spilled == 0)
}

test "the reserve gains no more than its part if the inflow fills it" {
  lake = tank([a(100)], reserve(20))
  filled = run(lake, asking([0], inflow: 28, depth: -12))
  expect evaporated(filled) == [-10, -2] and (filled.closing, filled.spilled) == (150, 10)
  nearly = run(lake, asking([0], inflow: 25, depth: -12))
  expect evaporated(nearly) == [-7, -5] and (nearly.closing, nearly.spilled) == (150, 7)
}

test "a spill moves no gain to a reserve with no capacity" {
  month = run(tank([a(100)]), asking([0], depth: -2, environmental_request: 1))
  expect evaporated(month) == [-2, 0] and (month.parties[0].to_environment, month.spilled) == (1, 1)
}

test "to keep what would spill, the reserve also gains what the parties paid for the environment" {
  // By storage A gains 30, pays 10 and spills 20.
  month = run(tank([a(100)], reserve(0)), asking([0], depth: -30, environmental_request: 10))
  expect evaporated(month) == [0, -30] and closing(month) == [100, 20]
  expect (month.reserve.to_environment, month.spilled) == (10, 0)
}

test "a gain doesn't push out borrowed water while the reserve has room" {
  month =
    run(tank([Party { ..a(150), borrow_limit: 50 }, b(50)], reserve(0)), asking([0, 0], depth: -20))
  expect evaporated(month) == [0, 0, -20] and closing(month) == [150, 50, 20]
}

test "overflow that another party can release isn't moved to the reserve" {
  month = run(tank([a(100), b(0)], reserve(0)), asking([0, 200], depth: -150))
  expect evaporated(month) == [-150, 0, 0] and month.parties[1].released == 150
}

test "nor is borrowed water that another party can release" {
  // By storage each party gains 110, B releases all that it has, and 10 of A's would spill.
  month = run(
    tank([Party { ..a(100), borrow_limit: 200 }, b(100)], reserve(0)),
    asking([0, 300], depth: -220),
  )
  expect evaporated(month) == [-110, -110, 0] and closing(month) == [200, 0, 0]
  expect (month.parties[0].overflow_given, month.spilled) == (10, 0)
  expect (month.parties[1].released, month.parties[1].shortage()) == (220, 80)
}

// There are `copies` of each of four parties, and the last two kinds ask for 5.
fn crowded_month(copies: Size) -> Statement {
  kinds = [
    Party { name: "A", capacity: 5, inflow_share: 1, initial_storage: 11, borrow_limit: 20 },
    Party { name: "B", capacity: 5, inflow_share: 1, initial_storage: 1 },
    Party { name: "C", capacity: 4, inflow_share: 1, initial_storage: 3 },
    Party { name: "D", capacity: 4, inflow_share: 1, initial_storage: 3 },
  ]

  parties = List.filled_by(4 * copies, i => Party { ..kinds[i / copies], name: "party {i}" })
  requests = List.filled(2 * copies, Volume(0)) + List.filled(2 * copies, Volume(5))
  run(
    tank(parties, Reserve { capacity: 50 * copies }),
    asking(requests, depth: Depth(-12 * copies)),
  )
}

test "the reserve gains the least that stops a spill, however the parties' gains are rounded" {
  expect evaporated(crowded_month(1)) == [-6, 0, -2, -2, -2]
}

test "the reserve's gain leaves nobody short, however many parties there are" {
  copies = each(1, 100)
  month = crowded_month(copies)
  expect (month.reserve.evaporated, month.spilled) == (-2 * copies, 0)
  expect month.parties.all(account => account.shortage() == 0)
}

test "when no party has anything stored, a gain is divided as inflow is" {
  expect evaporated(run(tank([a(0), b(0)]), asking([0, 0], depth: -8))) == [-2, -6, 0]
  expect evaporated(run(tank([a(0), b(0)], reserve(0)), asking([0, 0], depth: -8))) == [0, 0, -8]

  month = run(tank([a(0), b(0)], reserve(46)), asking([0, 0], depth: -12))
  expect evaporated(month) == [-2, -6, -4] and closing(month) == [2, 6, 50]
  expect month.inflow == 0
}

test "one stored unit takes all the gain that a full reserve can't hold" {
  full = Reserve { capacity: 1000, initial_storage: 1000 }
  thirsty = Party { ..b(0), capacity: 1000, inflow_share: 9 }

  with_a_unit =
    run(tank([Party { ..a(1), capacity: 1000 }, thirsty], full), asking([0, 90], depth: -100))
  expect evaporated(with_a_unit) == [-100, 0, 0] and closing(with_a_unit) == [101, 0, 1000]
  expect with_a_unit.parties.map(account => account.shortage()) == [0, 90]

  with_none =
    run(tank([Party { ..a(0), capacity: 1000 }, thirsty], full), asking([0, 90], depth: -100))
  expect evaporated(with_none) == [-10, -90, 0]
  expect with_none.parties.map(account => account.shortage()) == [0, 0]
}

// This is README.md's warning about dead storage.
test "an empty lake loses nothing to evaporation, but still catches rain" {
  var lake = tank([a(0)]), released = 0
  for month in 0..12 {
    released += lake.advance(asking([10], depth: if month % 2 == 0 { 10 } else { -10 })).released
  }

  expect released == 60
}
