fn party(borrow_limit: Int = 0, inflow_share: Int = 1) -> Party {
  Party { name: "any", capacity: 100, inflow_share, borrow_limit }
}

// Settles a month in which nobody is short.
fn settle_unasked(parties: [Party], holdings: [Int]) -> Settlement {
  settle(parties, holdings, List.filled(parties.size, Volume(0)), 1000)
}

test "water that fits stays where it is" {
  expect settle_unasked([party(), party()], [100, 0]).kept == [100, 0]
}

test "overflow goes to those with room, by their inflow shares" {
  parties = [party(), party(inflow_share: 1), party(inflow_share: 3)]
  expect settle_unasked(parties, [140, 0, 0]) == Settlement {
    given: [40, 0, 0],
    received: [0, 10, 30],
    released: [0, 0, 0],
    spilled: [0, 0, 0],
    kept: [100, 10, 30],
  }

  expect settle_unasked(parties, [140, 0, 95]).kept == [100, 35, 100]
}

test "overflow that nobody has room for spills, in proportion" {
  expect settle_unasked([party(), party(), party()], [160, 120, 60]) == Settlement {
    given: [30, 10, 0],
    received: [0, 0, 40],
    released: [0, 0, 0],
    spilled: [30, 10, 0],
    kept: [100, 100, 100],
  }
}

test "a borrower keeps its water in empty space, up to its limit" {
  parties = [party(borrow_limit: 25), party()]
  expect settle_unasked(parties, [120, 10]).kept == [120, 10]
  expect settle_unasked(parties, [140, 10]).kept == [125, 25]
}

test "borrowed water spills when the space's owner needs it" {
  parties = [party(borrow_limit: 50), party(borrow_limit: 50), party()]
  settled = settle_unasked(parties, [130, 110, 80])
  expect settled.spilled == [15, 5, 0]
  expect settled.kept == [115, 105, 80]
}

test "borrowed water spills before another party's overflow does" {
  parties = [party(borrow_limit: 50), party(), party()]
  expect settle_unasked(parties, [120, 130, 60]).spilled == [10, 0, 0]
  expect settle_unasked(parties, [120, 145, 60]).spilled == [20, 5, 0]
}
