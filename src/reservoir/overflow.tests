// Months in which one party overflows while another is short of its own water.
import ./agreement { Party, Reserve }
import ./samples { Outcome, asking, empty, full, outcome, run, tank }
import ./units { Volume, max_volume }

test "a party releases overflow in the month that it receives it" {
  month = run(tank([full, empty]), asking([0, 50], inflow: 1000))
  expect outcome(month.parties[1]) == Outcome { received: 140, released: 50, closing: 100 }
  expect outcome(month.parties[0]) == Outcome { given: 140, spilled: 850, closing: 100 }
}

test "a party may release more overflow than its portion holds" {
  month = run(tank([full, empty]), asking([0, 500], inflow: 1000))
  expect outcome(month.parties[1]) == Outcome { received: 590, released: 500, closing: 100 }
  expect month.parties[0].spilled == 400
}

test "a party's own outlet limits both rounds together" {
  month = run(tank([full, Party { ..empty, outlet_limit: 30 }]), asking([0, 50], inflow: 1000))
  expect outcome(month.parties[1])
    == Outcome { received: 120, released: 30, closing: 100, short: 20, by_outlets: 20 }
  expect month.parties[0].spilled == 870
}

test "overflow gets only the outlet that the environment and own water leave" {
  busy = asking([30, 50], inflow: 1020, outlet_limit: 75, environmental_request: 20)
  month = run(tank([full, empty]), busy)
  expect (month.to_environment, month.parties[0].released) == (20, 30)
  expect outcome(month.parties[1])
    == Outcome { received: 115, released: 25, closing: 100, short: 25, by_outlets: 25 }
  expect month.parties[0].spilled == 845
}

test "being short gives no priority for overflow" {
  parties = [Party { ..full, inflow_share: 8 }, empty, Party { ..empty, name: "C" }]
  month = run(tank(parties), asking([0, 80, 0], inflow: 100))
  expect outcome(month.parties[1]) == Outcome { received: 40, released: 50, closing: 0, short: 30 }
  expect outcome(month.parties[2]) == Outcome { received: 40, closing: 50 }
  expect month.spilled == 0
}

test "overflow that can be neither released nor held goes to those with room" {
  parties = [
    Party { ..full, inflow_share: 27 },
    Party { ..empty, capacity: 30 },
    Party { ..empty, name: "C", capacity: 10 },
    Party { ..empty, name: "D", capacity: 200 },
  ]

  month = run(tank(parties), asking([0, 100, 100, 0], inflow: 300, outlet_limit: 60))
  expect outcome(month.parties[1])
    == Outcome { received: 60, released: 40, closing: 30, short: 60, by_outlets: 30 }
  expect outcome(month.parties[2])
    == Outcome { received: 20, released: 20, closing: 10, short: 80, by_outlets: 10 }
  expect outcome(month.parties[3]) == Outcome { received: 190, closing: 200 }
  expect month.spilled == 0
}

test "overflow that's released leaves its room to a borrower" {
  borrower = Party { ..full, inflow_share: 9, initial_storage: 150, borrow_limit: 50 }
  month = run(tank([borrower, empty]), asking([0, 70], inflow: 100))
  expect outcome(month.parties[1]) == Outcome { received: 90, released: 70, closing: 30 }
  expect (month.parties[0].closing, month.parties[0].borrowed, month.spilled) == (150, 50, 0)
}

test "the parties' needs may add up to more than an Int holds" {
  giver = Party { ..full, inflow_share: max_volume - 20 }
  parties = [giver] + List.filled_by(20, i => Party { ..empty, name: "{i}" })
  requests = [Volume(0)] + List.filled(20, Volume(max_volume))
  month = run(tank(parties), asking(requests, inflow: max_volume, outlet_limit: max_volume))
  expect month.parties[1..].all(account => account.released == max_volume / 20)
  expect (month.spilled, month.closing) == (0, 100)
}
