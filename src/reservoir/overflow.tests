// Months in which one party overflows while another is short of its own water.
import ./agreement { Party, Reserve }
import ./samples { Outcome, asking, outcome, plan, run, tank }
import ./units { Volume, max_volume }

const full = Party { name: "A", capacity: 100, inflow_share: 99, initial_storage: 100 }
const empty = Party { name: "B", capacity: 100, inflow_share: 1 }

test "a party releases overflow in the month that it receives it" {
  month = run(tank([full, empty]), asking([0, 50], inflow: 1000))
  expect outcome(month.parties[1]) == Outcome { received: 140, released: 50, closing: 100 }
  expect outcome(month.parties[0]) == Outcome { given: 140, spilled: 850, closing: 100 }
}

test "a party may release more overflow than its portion holds" {
  month = run(tank([full, empty]), asking([0, 500], inflow: 1000))
  expect outcome(month.parties[1]) == Outcome { received: 590, released: 500, closing: 100 }
  expect month.parties[0].spilled == 400
}

test "a party's own outlet limits both rounds together" {
  month = run(tank([full, Party { ..empty, outlet_limit: 30 }]), asking([0, 50], inflow: 1000))
  expect outcome(month.parties[1])
    == Outcome { received: 120, released: 30, closing: 100, short: 20, by_outlets: 20 }
  expect month.parties[0].spilled == 870
}

test "overflow gets only the outlet that the environment and own water leave" {
  busy = asking([30, 50], inflow: 1020, outlet_limit: 75, environmental_request: 20)
  month = run(tank([full, empty]), busy)
  expect (month.to_environment, month.parties[0].released) == (20, 30)
  expect outcome(month.parties[1])
    == Outcome { received: 115, released: 25, closing: 100, short: 25, by_outlets: 25 }
  expect month.parties[0].spilled == 845
}

test "being short gives no priority for overflow" {
  parties = [Party { ..full, inflow_share: 8 }, empty, Party { ..empty, name: "C" }]
  month = run(tank(parties), asking([0, 80, 0], inflow: 100))
  expect outcome(month.parties[1]) == Outcome { received: 40, released: 50, closing: 0, short: 30 }
  expect outcome(month.parties[2]) == Outcome { received: 40, closing: 50 }
  expect month.spilled == 0
}

test "overflow that can be neither released nor held goes to those with room" {
  parties = [
    Party { ..full, inflow_share: 27 },
    Party { ..empty, capacity: 30 },
    Party { ..empty, name: "C", capacity: 10 },
    Party { ..empty, name: "D", capacity: 200 },
  ]

  month = run(tank(parties), asking([0, 100, 100, 0], inflow: 300, outlet_limit: 60))
  expect outcome(month.parties[1])
    == Outcome { received: 60, released: 40, closing: 30, short: 60, by_outlets: 30 }
  expect outcome(month.parties[2])
    == Outcome { received: 20, released: 20, closing: 10, short: 80, by_outlets: 10 }
  expect outcome(month.parties[3]) == Outcome { received: 190, closing: 200 }
  expect month.spilled == 0
}

test "overflow that's released leaves its room to a borrower" {
  borrower = Party { ..full, inflow_share: 9, initial_storage: 150, borrow_limit: 50 }
  month = run(tank([borrower, empty]), asking([0, 70], inflow: 100))
  expect outcome(month.parties[1]) == Outcome { received: 90, released: 70, closing: 30 }
  expect (month.parties[0].closing, month.parties[0].borrowed, month.spilled) == (150, 50, 0)
}

test "the parties' needs may add up to more than an Int holds" {
  giver = Party { ..full, inflow_share: max_volume - 20 }
  parties = [giver] + List.filled_by(20, i => Party { ..empty, name: "{i}" })
  requests = [Volume(0)] + List.filled(20, Volume(max_volume))
  month = run(tank(parties), asking(requests, inflow: max_volume, outlet_limit: max_volume))
  expect month.parties[1..].all(account => account.released == max_volume / 20)
  expect (month.spilled, month.closing) == (0, 100)
}

// In the rest, it's borrowed water that would spill.
const saver = Party { ..full, borrow_limit: 1000 }

test "borrowed water that would spill goes to a party that's short, and none is stored" {
  month = run(tank([saver, empty]), asking([0, 50], inflow: 1000))
  expect outcome(month.parties[1]) == Outcome { received: 40, released: 50, closing: 0 }
  expect outcome(month.parties[0]) == Outcome { given: 40, spilled: 850, closing: 200 }
}

test "overflow and borrowed water can both pass in one month" {
  parties = [Party { ..full, inflow_share: 19, borrow_limit: 170 }, empty]
  month = run(tank(parties), asking([0, 80], inflow: 200))

  // B releases its own 10, then 20 of overflow, and then 50 of borrowed water.
  expect month.parties[1].inflow == 10
  expect outcome(month.parties[1]) == Outcome { received: 70, released: 80, closing: 0 }
  expect outcome(month.parties[0]) == Outcome { given: 70, spilled: 20, closing: 200 }
}

test "a cut limits the need for borrowed water" {
  parties = [saver, Party { ..empty, drought_plan: plan }]
  month = run(tank(parties), asking([0, 100], inflow: 1000))
  expect outcome(month.parties[1])
    == Outcome { stage: 2, cut: 40, received: 50, released: 60, closing: 0 }
  expect outcome(month.parties[0]) == Outcome { given: 50, spilled: 840, closing: 200 }
}

test "a party is offered no more borrowed water than its own outlet has left" {
  month = run(tank([saver, Party { ..empty, outlet_limit: 30 }]), asking([0, 50], inflow: 1000))
  expect outcome(month.parties[1]) == Outcome { received: 20, released: 30, closing: 0, short: 20 }
  expect outcome(month.parties[0]) == Outcome { given: 20, spilled: 870, closing: 200 }
}

test "each borrower has the same fraction of its spill passed on" {
  borrower = Party { ..full, inflow_share: 10, borrow_limit: 100 }
  parties = [borrower, Party { ..borrower, name: "B" }, Party { ..empty, name: "C" }]
  month = run(tank(parties), asking([0, 0, 50], inflow: 210))
  expect outcome(month.parties[2]) == Outcome { received: 40, released: 50, closing: 0 }
  expect outcome(month.parties[0]) == Outcome { given: 20, spilled: 30, closing: 150 }
  expect outcome(month.parties[1]) == Outcome { given: 20, spilled: 30, closing: 150 }
}

test "borrowed water is offered by inflow shares, and a busy outlet is shared by capacities" {
  parties = [
    Party { ..saver, inflow_share: 36 },
    Party { ..empty, inflow_share: 3 },
    Party { ..empty, name: "C", capacity: 200 },
  ]

  wide = run(tank(parties), asking([0, 100, 100], inflow: 400))
  expect outcome(wide.parties[1]) == Outcome { received: 45, released: 75, closing: 0, short: 25 }
  expect outcome(wide.parties[2]) == Outcome { received: 15, released: 25, closing: 0, short: 75 }
  expect outcome(wide.parties[0]) == Outcome { given: 60, closing: 400 }

  narrow = run(tank(parties), asking([0, 100, 100], inflow: 400, outlet_limit: 70))
  expect outcome(narrow.parties[1]) == Outcome { received: 10, released: 40, closing: 0, short: 60 }
  expect outcome(narrow.parties[2]) == Outcome { received: 20, released: 30, closing: 0, short: 70 }
  expect outcome(narrow.parties[0]) == Outcome { given: 30, spilled: 30, closing: 400 }
}

test "a busy outlet gives no party more borrowed water than its inflow share did" {
  parties = [
    Party { ..saver, inflow_share: 36 },
    Party { ..empty, inflow_share: 3 },
    Party { ..empty, name: "C", capacity: 200 },
  ]

  // Of the 60 that would spill, B takes 45 and C 15. By capacities C would release 30.
  month = run(tank(parties), asking([0, 100, 100], inflow: 400, outlet_limit: 85))
  expect month.parties.map(account => account.overflow_received) == [0, 30, 15]
  expect outcome(month.parties[0]) == Outcome { given: 45, spilled: 15, closing: 400 }
}

test "a borrower may give more than its inflow, but nothing to a party that only has room" {
  parties = [
    Party { ..full, inflow_share: 1, initial_storage: 300, borrow_limit: 300 },
    Party { ..empty, inflow_share: 8 },
    Party { ..empty, name: "C" },
  ]

  month = run(tank(parties), asking([0, 0, 50], inflow: 100))
  expect month.parties[0].inflow == 10
  expect outcome(month.parties[0]) == Outcome { given: 40, spilled: 50, closing: 220 }
  expect outcome(month.parties[1]) == Outcome { closing: 80 }
  expect outcome(month.parties[2]) == Outcome { received: 40, released: 50, closing: 0 }
}
