// Months in which borrowed water would spill while a party is short.
import ./samples { Outcome, asking, empty, full, outcome, plan, run, tank }

const saver = Party { ..full, borrow_limit: 1000 }

test "borrowed water that would spill goes to a party that's short, and none is stored" {
  month = run(tank([saver, empty]), asking([0, 50], inflow: 1000))
  expect outcome(month.parties[1]) == Outcome { received: 40, released: 50, closing: 0 }
  expect outcome(month.parties[0]) == Outcome { given: 40, spilled: 850, closing: 200 }
}

test "overflow and borrowed water can both pass in one month" {
  parties = [Party { ..full, inflow_share: 19, borrow_limit: 170 }, empty]
  month = run(tank(parties), asking([0, 80], inflow: 200))

  // B releases its own 10, then 20 of overflow, and then 50 of borrowed water.
  expect month.parties[1].inflow == 10
  expect outcome(month.parties[1]) == Outcome { received: 70, released: 80, closing: 0 }
  expect outcome(month.parties[0]) == Outcome { given: 70, spilled: 20, closing: 200 }
}

test "a cut limits the need for borrowed water" {
  parties = [saver, Party { ..empty, drought_plan: plan }]
  month = run(tank(parties), asking([0, 100], inflow: 1000))
  expect outcome(month.parties[1])
    == Outcome { stage: 2, cut: 40, received: 50, released: 60, closing: 0 }
  expect outcome(month.parties[0]) == Outcome { given: 50, spilled: 840, closing: 200 }
}

test "a party is offered no more borrowed water than its own outlet has left" {
  month = run(tank([saver, Party { ..empty, outlet_limit: 30 }]), asking([0, 50], inflow: 1000))
  expect outcome(month.parties[1]) == Outcome { received: 20, released: 30, closing: 0, short: 20 }
  expect outcome(month.parties[0]) == Outcome { given: 20, spilled: 870, closing: 200 }
}

test "each borrower has the same fraction of its spill passed on" {
  borrower = Party { ..full, inflow_share: 10, borrow_limit: 100 }
  parties = [borrower, Party { ..borrower, name: "B" }, Party { ..empty, name: "C" }]
  month = run(tank(parties), asking([0, 0, 50], inflow: 210))
  expect outcome(month.parties[2]) == Outcome { received: 40, released: 50, closing: 0 }
  expect outcome(month.parties[0]) == Outcome { given: 20, spilled: 30, closing: 150 }
  expect outcome(month.parties[1]) == Outcome { given: 20, spilled: 30, closing: 150 }
}

test "borrowed water is offered by inflow shares, and a busy outlet is shared by capacities" {
  parties = [
    Party { ..saver, inflow_share: 36 },
    Party { ..empty, inflow_share: 3 },
    Party { ..empty, name: "C", capacity: 200 },
  ]

  wide = run(tank(parties), asking([0, 100, 100], inflow: 400))
  expect outcome(wide.parties[1]) == Outcome { received: 45, released: 75, closing: 0, short: 25 }
  expect outcome(wide.parties[2]) == Outcome { received: 15, released: 25, closing: 0, short: 75 }
  expect outcome(wide.parties[0]) == Outcome { given: 60, closing: 400 }

  narrow = run(tank(parties), asking([0, 100, 100], inflow: 400, outlet_limit: 70))
  expect outcome(narrow.parties[1]) == Outcome { received: 10, released: 40, closing: 0, short: 60 }
  expect outcome(narrow.parties[2]) == Outcome { received: 20, released: 30, closing: 0, short: 70 }
  expect outcome(narrow.parties[0]) == Outcome { given: 30, spilled: 30, closing: 400 }
}

test "a busy outlet gives no party more borrowed water than its inflow share did" {
  parties = [
    Party { ..saver, inflow_share: 36 },
    Party { ..empty, inflow_share: 3 },
    Party { ..empty, name: "C", capacity: 200 },
  ]

  // Of the 60 that would spill, B takes 45 and C 15. By capacities C would release 30.
  month = run(tank(parties), asking([0, 100, 100], inflow: 400, outlet_limit: 85))
  expect month.parties.map(account => account.overflow_received) == [0, 30, 15]
  expect outcome(month.parties[0]) == Outcome { given: 45, spilled: 15, closing: 400 }
}

test "a borrower may give more than its inflow, but nothing to a party that only has room" {
  parties = [
    Party { ..full, inflow_share: 1, initial_storage: 300, borrow_limit: 300 },
    Party { ..empty, inflow_share: 8 },
    Party { ..empty, name: "C" },
  ]

  month = run(tank(parties), asking([0, 0, 50], inflow: 100))
  expect month.parties[0].inflow == 10
  expect outcome(month.parties[0]) == Outcome { given: 40, spilled: 50, closing: 220 }
  expect outcome(month.parties[1]) == Outcome { closing: 80 }
  expect outcome(month.parties[2]) == Outcome { received: 40, released: 50, closing: 0 }
}
