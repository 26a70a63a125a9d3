// Months in which a party's drought plan cuts its request.
import ./agreement { Party, Reserve }
import ./drought { DroughtPlan, Stage }
import ./reservoir { Month, MonthProblem, Reservoir }
import ./samples { Outcome, asking, full, outcome, planner, run, tank }
import ./statement { Account }
import ./units { Volume, max_volume }

test "a party can skip a stage, and is short only of what wasn't cut" {
  var lake = tank([planner(60)])
  expect outcome(lake.advance(asking([40])).parties[0]) == Outcome { released: 40, closing: 20 }
  second = lake.advance(asking([40])).parties[0]
  expect outcome(second) == Outcome { stage: 2, cut: 10, released: 20, short: 10, closing: 0 }
  expect second.requested == 40
}

test "a stage lasts until the storage clears the lift margin" {
  var lake = tank([planner(29)]), accounts = List<Account>()
  for (inflow, request) in [(10, 0), (1, 0), (29, 0), (1, 0), (0, 10), (0, 1), (0, 25), (0, 0)] {
    accounts.push(lake.advance(asking([request], inflow: inflow)).parties[0])
  }

  expect accounts.map(account => account.opening) == [29, 39, 40, 69, 70, 60, 59, 35]
  expect accounts.map(account => account.stage) == [2, 2, 1, 1, 0, 0, 1, 1]
  expect accounts.map(account => account.cut) == [0, 0, 0, 0, 0, 0, 1, 0]
}

// This is README.md's warning about a record that's split in two.
test "a new run forgets the stage that the last one ended at" {
  var lake = tank([planner(25)])
  _ = lake.advance(asking([0], inflow: 10))
  expect outcome(run(lake, asking([30])).parties[0])
    == Outcome { stage: 2, cut: 5, released: 25, closing: 10 }
  expect outcome(run(tank([planner(35)]), asking([30])).parties[0])
    == Outcome { stage: 1, cut: 2, released: 28, closing: 7 }
}

test "the largest request is cut exactly" {
  drought_plan = DroughtPlan { stages: [Stage { below: :all_year(max_volume), cut_percent: 99 }] }
  var lake = tank([Party { ..planner(max_volume / 2, drought_plan), capacity: max_volume }])
  month = lake.advance(asking([max_volume - 1], outlet_limit: max_volume))
  expect outcome(month.parties[0]) == Outcome {
    stage: 1,
    cut: 989_999_999_999_999_999,
    released: 10_000_000_000_000_000,
    closing: 490_000_000_000_000_000,
  }
}

test "a stage holds through a flood, and limits the need for overflow" {
  var lake = tank([full, Party { ..planner(0), name: "B" }])
  flood = lake.advance(asking([0, 100], inflow: 1000))
  expect outcome(flood.parties[1])
    == Outcome { stage: 2, cut: 40, received: 150, released: 60, closing: 100 }
  expect flood.parties[0].spilled == 840
  expect lake.advance(asking([0, 100])).parties[1].stage == 0
}

test "a cut leaves more of the dam's outlet to the others" {
  lake =
    tank([planner(50), Party { name: "B", capacity: 100, inflow_share: 1, initial_storage: 100 }])

  expect run(lake, asking([40, 60], outlet_limit: 80)).parties.map(outcome) == [
    Outcome { stage: 1, cut: 5, released: 35, closing: 15 },
    Outcome { released: 45, short: 15, by_outlets: 15, closing: 55 },
  ]
  expect run(lake, asking([40, 60], outlet_limit: 60)).parties.map(outcome) == [
    Outcome { stage: 1, cut: 5, released: 30, short: 5, by_outlets: 5, closing: 20 },
    Outcome { released: 30, short: 30, by_outlets: 30, closing: 70 },
  ]
}

test "the environment is served in full while a plan cuts a whole request" {
  var lake =
    tank([planner(50, DroughtPlan { stages: [Stage { below: :all_year(100), cut_percent: 100 }] })])
  month = lake.advance(asking([40], environmental_request: 30))
  expect outcome(month.parties[0]) == Outcome { stage: 1, cut: 40, released: 0, closing: 20 }
  expect month.to_environment == 30
}

const winter_plan = DroughtPlan {
  lift_margin: 10,
  stages: [Stage { below: :by_month([40, 0, 0, 0, 0, 0, 0, 0, 0, 0, 0, 80]), cut_percent: 50 }],
}

test "the lift margin goes on top of this month's trigger" {
  var lake = tank([planner(50, winter_plan)]), accounts = List<Account>()
  for month_of_year in [11, 12, 1, 2] {
    accounts.push(lake.advance(asking([4], month_of_year: month_of_year)).parties[0])
  }

  expect accounts.map(account => (account.opening, account.stage))
    == [(50, 0), (46, 1), (44, 1), (42, 0)]
  expect lake.contents == 38
}

fn refusal(edit lake: Reservoir, month: Month) -> (MonthProblem, Text) {
  _ = lake.advance(month) catch e { return (e.reason(), "{e}") }
  panic("the month was run")
}

test "a list of triggers needs the month of the year, and a refusal changes nothing" {
  var lake = tank([planner(50, winter_plan)])
  _ = lake.advance(asking([4], month_of_year: 12))
  expect refusal(edit lake, asking([4]))
    == (
      :no_month_of_year,
      "the month has to say which month of the year it is, since a trigger is a list",
    )
  expect refusal(edit lake, asking([]))
    == (:wrong_request_count, "the month needs one request for each party, which is 1 and not 0")
  expect lake.holdings.parties == [48] and lake.stages == [1]
  expect lake.advance(asking([4], month_of_year: 1)).parties[0].stage == 1
}

test "a list of equal triggers still needs the month of the year, but in any order" {
  stage = Stage { below: :by_month(List.filled(12, Volume(60))), cut_percent: 50 }
  var lake = tank([planner(50, DroughtPlan { stages: [stage] })])
  expect refusal(edit lake, asking([10])).0 == :no_month_of_year and lake.holdings.parties == [50]

  for (month_of_year, closing) in [(7, 45), (3, 40)] {
    month = lake.advance(asking([10], month_of_year: month_of_year))
    expect outcome(month.parties[0]) == Outcome { stage: 1, cut: 5, released: 5, closing }
  }
}
