import ./agreement { Party, Reserve }
import ./samples { Outcome, asking, empty, full, outcome, run, tank, town_and_farms }

test "inflow refills the reserve, and the rest is divided by shares" {
  var lake = town_and_farms(80, 0, 0)
  _ = lake.advance(asking([0, 0], inflow: 15))
  expect lake.holdings == Division { reserve: 95, parties: [0, 0] }
  _ = lake.advance(asking([0, 0], inflow: 205))
  expect lake.holdings == Division { reserve: 100, parties: [50, 150] }
  expect lake.contents == 300
}

test "evaporation falls on the water that was saved, borrowed space included" {
  var lake = town_and_farms(50, 350, 0)
  month = lake.advance(asking([0, 0], inflow: 455, depth: 40))
  expect month.reserve.evaporated == 5
  expect month.parties.map(account => account.evaporated) == [35, 0]
}

test "water in borrowed space is kept until a flood spills it" {
  var lake = town_and_farms(100, 300, 300)
  wet = lake.advance(asking([0, 0], inflow: 160))
  expect wet.parties.map(account => (account.closing, account.borrowed)) == [(340, 40), (420, 0)]
  expect wet.spilled == 0

  flood = lake.advance(asking([0, 0], inflow: 200))
  expect flood.parties.map(account => account.spilled) == [60, 0]
  expect lake.holdings == Division { reserve: 100, parties: [300, 600] }
}

test "a reservoir can dry up, and fill again" {
  var lake = town_and_farms(1, 2, 3)
  expect lake.advance(asking([0, 0], depth: 40)).evaporated == 6
  expect lake.advance(asking([0, 0], inflow: 104, depth: 40)).evaporated == 0
  expect lake.holdings == Division { reserve: 100, parties: [1, 3] }
}

test "the environment is served from inflow, then the reserve, then the parties" {
  var lake = town_and_farms(100, 100, 300)
  _ = lake.advance(asking([0, 0], inflow: 190, environmental_request: 150))
  expect lake.holdings == Division { reserve: 100, parties: [110, 330] }
  _ = lake.advance(asking([0, 0], inflow: 10, environmental_request: 70))
  expect lake.holdings == Division { reserve: 40, parties: [110, 330] }

  drought = lake.advance(asking([0, 0], environmental_request: 80))
  expect drought.parties.map(account => account.to_environment) == [10, 30]
  expect drought.environmental_shortage() == 0
}

test "the environment goes short only for want of outlet or water" {
  var lake = town_and_farms(100, 100, 300)
  thirsty = asking([0, 0], environmental_request: 450)
  expect lake.advance(Month { ..thirsty, outlet_limit: 70 }).environmental_shortage() == 380
  expect lake.advance(thirsty).environmental_shortage() == 20
  expect lake.contents == 0
}

test "a party that has used its water goes short beside one that has saved" {
  var lake = town_and_farms(100, 300, 20)
  month = lake.advance(asking([30, 200], inflow: 40))
  expect month.parties.map(account => (account.released, account.shortage()))
    == [(30, 0), (50, 150)]
  expect month.parties[1].outlet_shortage() == 0
  expect lake.holdings == Division { reserve: 100, parties: [280, 0] }
}

test "water that went to the environment isn't blamed on the outlet" {
  var lake = town_and_farms(0, 100, 300)
  month = lake.advance(asking([100, 0], environmental_request: 40))
  town = month.parties[0]
  expect (town.available(), town.shortage(), town.outlet_shortage()) == (90, 10, 0)
}

test "the outlet serves the environment, and what's left is shared by capacity" {
  var lake = town_and_farms(100, 300, 600)
  greedy = lake.advance(asking([900, 50], outlet_limit: 100, environmental_request: 40))
  expect greedy.parties.map(a => a.released) == [20, 40]

  month = lake.advance(asking([5, 70], outlet_limit: 100, environmental_request: 40))
  expect month.parties.map(a => (a.released, a.outlet_shortage())) == [(5, 0), (55, 15)]
}

test "a party's own outlet limits it, and leaves the dam's to the others" {
  piped = Party { name: "Town", capacity: 100, inflow_share: 1, outlet_limit: 10 }
  var lake = tank([piped, Party { ..piped, name: "Farms", outlet_limit: none }])
  month = lake.advance(asking([80, 80], inflow: 200, outlet_limit: 60))
  expect month.parties.map(account => account.released) == [10, 50]
}

test "a full reservoir releases the month's inflow before it spills" {
  var lake = town_and_farms(100, 300, 600)
  month = lake.advance(asking([100, 250], inflow: 400))
  expect (month.released, month.spilled, month.closing) == (350, 50, 1000)
}

test "a month has to have a request for each party" {
  var lake = town_and_farms(0, 0, 0)
  expect lake.advance(asking([1], inflow: 5)) fails WrongRequestCount { parties: 2, requests: 1 }

  expect lake.contents == 0
}

// The rest are outcomes that follow from the rules, but may surprise a party.
test "a party that saves pays more for the environment once another has drawn its water" {
  (drawn, paid) = each((0, 30), (100, 60))
  var lake = tank([full, Party { ..empty, initial_storage: 100 }])
  _ = lake.advance(asking([0, drawn]))
  expect lake.advance(asking([0, 0], environmental_request: 60)).parties[0].to_environment == paid
}

test "a borrower's own overflow can push out what it had saved" {
  borrower = Party { ..full, initial_storage: 150, borrow_limit: 50 }
  var lake = tank([borrower, Party { ..empty, initial_storage: 50 }])
  month = lake.advance(asking([0, 0], inflow: 40))
  expect month.parties.map(account => (account.inflow, account.closing)) == [(40, 110), (0, 90)]
}

test "a spill doesn't count for the environment" {
  lake = tank([Party { ..full, inflow_share: 1 }])
  month = run(lake, asking([20], inflow: 1000, outlet_limit: 50, environmental_request: 80))

  expect (month.to_environment, month.environmental_shortage()) == (50, 30)
  expect outcome(month.parties[0])
    == Outcome { spilled: 950, closing: 100, short: 20, by_outlets: 20 }
}

test "rounding can favour the same party every month" {
  var lake = tank([
    Party { name: "Town", capacity: 20_000, inflow_share: 96 },
    Party { ..empty, inflow_share: 4 },
  ])

  for _ in 0..1200 { _ = lake.advance(asking([0, 0], inflow: 10)) }
  expect lake.holdings.parties == [12_000, 0]
}
