// Months in which one party overflows while another is short of its own water.
import ./agreement { Party, Reserve }
import ./reservoir { Month }
import ./samples { plan, tank }
import ./statement { Statement }
import ./units { Volume, max_volume }

const full = Party { name: "A", capacity: 100, inflow_share: 99, initial_storage: 100 }
const empty = Party { name: "B", capacity: 100, inflow_share: 1 }
const flood = Month { inflow: 1000, outlet_limit: 1000, requests: [0, 50] }

fn run(take parties: List<Party>, month: Month) -> Statement {
  var lake = tank(Reserve {}, parties)
  lake.advance(month)
}

data Outcome {
  received: Int = 0,
  released: Int = 0,
  closing: Int,
  short: Int = 0,
  by_outlets: Int = 0,
}

fn outcome(month: Statement, position: Int) -> Outcome {
  account = month.parties[position]
  Outcome {
    received: account.overflow_received,
    released: account.released,
    closing: account.closing,
    short: account.shortage(),
    by_outlets: account.outlet_shortage(),
  }
}

test "a party releases overflow in the month that it receives it" {
  month = run([full, empty], flood)
  expect outcome(month, 1) == Outcome { received: 140, released: 50, closing: 100 }
  giver = month.parties[0]
  expect (giver.overflow_given, giver.spilled, giver.closing) == (140, 850, 100)
}

test "a party may release more overflow than its portion holds" {
  month = run([full, empty], Month { ..flood, requests: [0, 500] })
  expect outcome(month, 1) == Outcome { received: 590, released: 500, closing: 100 }
  expect month.parties[0].spilled == 400
}

test "a party's own outlet limits both rounds together" {
  month = run([full, Party { ..empty, outlet_limit: 30 }], flood)
  expect outcome(month, 1)
    == Outcome { received: 120, released: 30, closing: 100, short: 20, by_outlets: 20 }
  expect month.parties[0].spilled == 870
}

test "overflow gets only the outlet that the environment and own water leave" {
  busy = Month { inflow: 1020, outlet_limit: 75, environmental_request: 20, requests: [30, 50] }
  month = run([full, empty], busy)
  expect (month.to_environment, month.parties[0].released) == (20, 30)
  expect outcome(month, 1)
    == Outcome { received: 115, released: 25, closing: 100, short: 25, by_outlets: 25 }
  expect month.parties[0].spilled == 845
}

test "being short gives no priority for overflow" {
  parties = [Party { ..full, inflow_share: 8 }, empty, Party { ..empty, name: "C" }]
  month = run(parties, Month { ..flood, inflow: 100, requests: [0, 80, 0] })
  expect outcome(month, 1) == Outcome { received: 40, released: 50, closing: 0, short: 30 }
  expect outcome(month, 2) == Outcome { received: 40, closing: 50 }
  expect month.spilled == 0
}

test "overflow that can be neither released nor held goes to those with room" {
  parties = [
    Party { ..full, inflow_share: 27 },
    Party { ..empty, capacity: 30 },
    Party { ..empty, name: "C", capacity: 10 },
    Party { ..empty, name: "D", capacity: 200 },
  ]

  month = run(parties, Month { inflow: 300, outlet_limit: 60, requests: [0, 100, 100, 0] })
  expect outcome(month, 1)
    == Outcome { received: 60, released: 40, closing: 30, short: 60, by_outlets: 30 }
  expect outcome(month, 2)
    == Outcome { received: 20, released: 20, closing: 10, short: 80, by_outlets: 10 }
  expect outcome(month, 3) == Outcome { received: 190, closing: 200 }
  expect month.spilled == 0
}

test "overflow that's released leaves its room to a borrower" {
  borrower = Party { ..full, inflow_share: 9, initial_storage: 150, borrow_limit: 50 }
  month = run([borrower, empty], Month { ..flood, inflow: 100, requests: [0, 70] })
  expect outcome(month, 1) == Outcome { received: 90, released: 70, closing: 30 }
  expect (month.parties[0].closing, month.parties[0].borrowed, month.spilled) == (150, 50, 0)
}

test "the parties' needs may add up to more than an Int holds" {
  giver = Party { ..full, inflow_share: max_volume - 20 }
  parties = [giver] + List.filled_by(20, i => Party { ..empty, name: "{i}" })
  requests = [Volume(0)] + List.filled(20, Volume(max_volume))
  month = run(parties, Month { inflow: max_volume, outlet_limit: max_volume, requests })
  expect month.parties[1..].all(account => account.released == max_volume / 20)
  expect (month.spilled, month.closing) == (0, 100)
}

// In the rest, it's borrowed water that would spill.
const saver = Party { ..full, borrow_limit: 1000 }

// What a party gave, spilled and closed with.
fn losses(month: Statement, position: Int) -> (Int, Int, Int) {
  account = month.parties[position]
  (account.overflow_given, account.spilled, account.closing)
}

test "borrowed water that would spill goes to a party that's short, and none is stored" {
  month = run([saver, empty], flood)
  expect outcome(month, 1) == Outcome { received: 40, released: 50, closing: 0 }
  expect losses(month, 0) == (40, 850, 200)
}

test "overflow and borrowed water can both pass in one month" {
  parties = [Party { ..full, inflow_share: 19, borrow_limit: 170 }, empty]
  month = run(parties, Month { ..flood, inflow: 200, requests: [0, 80] })

  // B releases its own 10, then 20 of overflow, and then 50 of borrowed water.
  expect month.parties[1].inflow == 10
  expect outcome(month, 1) == Outcome { received: 70, released: 80, closing: 0 }
  expect losses(month, 0) == (70, 20, 200)
}

test "a cut limits the need for borrowed water" {
  parties = [saver, Party { ..empty, drought_plan: plan }]
  month = run(parties, Month { ..flood, requests: [0, 100] })
  expect (month.parties[1].stage, month.parties[1].cut) == (2, 40)
  expect outcome(month, 1) == Outcome { received: 50, released: 60, closing: 0 }
  expect losses(month, 0) == (50, 840, 200)
}

test "a party is offered no more borrowed water than its own outlet has left" {
  month = run([saver, Party { ..empty, outlet_limit: 30 }], flood)
  expect outcome(month, 1) == Outcome { received: 20, released: 30, closing: 0, short: 20 }
  expect losses(month, 0) == (20, 870, 200)
}

test "each borrower has the same fraction of its spill passed on" {
  borrower = Party { ..full, inflow_share: 10, borrow_limit: 100 }
  parties = [borrower, Party { ..borrower, name: "B" }, Party { ..empty, name: "C" }]
  month = run(parties, Month { ..flood, inflow: 210, requests: [0, 0, 50] })
  expect outcome(month, 2) == Outcome { received: 40, released: 50, closing: 0 }
  expect losses(month, 0) == (20, 30, 150) and losses(month, 1) == (20, 30, 150)
}

test "borrowed water is offered by inflow shares, and a busy outlet is shared by capacities" {
  parties = [
    Party { ..saver, inflow_share: 36 },
    Party { ..empty, inflow_share: 3 },
    Party { ..empty, name: "C", capacity: 200 },
  ]

  wide = run(parties, Month { ..flood, inflow: 400, requests: [0, 100, 100] })
  expect outcome(wide, 1) == Outcome { received: 45, released: 75, closing: 0, short: 25 }
  expect outcome(wide, 2) == Outcome { received: 15, released: 25, closing: 0, short: 75 }
  expect losses(wide, 0) == (60, 0, 400)

  narrow = run(parties, Month { inflow: 400, outlet_limit: 70, requests: [0, 100, 100] })
  expect outcome(narrow, 1) == Outcome { received: 10, released: 40, closing: 0, short: 60 }
  expect outcome(narrow, 2) == Outcome { received: 20, released: 30, closing: 0, short: 70 }
  expect losses(narrow, 0) == (30, 30, 400)
}

test "a busy outlet gives no party more borrowed water than its inflow share did" {
  parties = [
    Party { ..saver, inflow_share: 36 },
    Party { ..empty, inflow_share: 3 },
    Party { ..empty, name: "C", capacity: 200 },
  ]

  // Of the 60 that would spill, B takes 45 and C 15. By capacities alone, C would release 30.
  month = run(parties, Month { inflow: 400, outlet_limit: 85, requests: [0, 100, 100] })
  expect month.parties.map(account => account.overflow_received) == [0, 30, 15]
  expect losses(month, 0) == (45, 15, 400)
}

test "a borrower may give more than its inflow, but nothing to a party that only has room" {
  parties = [
    Party { ..full, inflow_share: 1, initial_storage: 300, borrow_limit: 300 },
    Party { ..empty, inflow_share: 8 },
    Party { ..empty, name: "C" },
  ]

  month = run(parties, Month { ..flood, inflow: 100, requests: [0, 0, 50] })
  expect month.parties[0].inflow == 10 and losses(month, 0) == (40, 50, 220)
  expect outcome(month, 1) == Outcome { closing: 80 }
  expect outcome(month, 2) == Outcome { received: 40, released: 50, closing: 0 }
}
