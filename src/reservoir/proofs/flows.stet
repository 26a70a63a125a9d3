// What `statement_of` needs of a month's steps, and what it tells `of_month` of the statement.
part of flows

// Each step moved an amount for each holder, and the parties kept just what those steps left them.
spec fn are_balanced(
  held: Division,
  evaporated: Division,
  inflow: Division,
  to_environment: Division,
  granted: [Int],
  settled: Settlement,
) -> Bool {
  count = held.parties.size

  evaporated.parties.size == count
    and have_size(inflow, to_environment, granted, settled, count)
    and inflow.has_none_negative()
    and to_environment.has_none_negative()
    and none_negative(granted)
    and settled.has_none_negative()
    and settled.given.sum() == settled.received.sum()
    and to_environment.reserve <= held.reserve - evaporated.reserve + inflow.reserve
    and settled.kept.sum() + settled.spilled.sum() + settled.released.sum() + granted.sum()
      == held.parties.sum()
        - evaporated.parties.sum()
        + inflow.parties.sum()
        - to_environment.parties.sum()
    and every i in 0..count {
      own = held.parties[i] - evaporated.parties[i] + inflow.parties[i] - to_environment.parties[i]
      lost = granted[i] + settled.given[i] + settled.released[i] + settled.spilled[i]
      settled.kept[i] == own + settled.received[i] - lost
    }
}

// The statement has the amounts of steps 2 to 8.
spec fn reports(
  statement: Statement,
  terms: Agreement,
  inflow: Division,
  to_environment: Division,
  granted: [Int],
  settled: Settlement,
) -> Bool {
  have_size(inflow, to_environment, granted, settled, terms.parties.size)
    and statement.to_environment == to_environment.total()
    and statement.released == granted.sum() + settled.released.sum()
    and statement.spilled == settled.spilled.sum()
    and statement.released >= 0
    and statement.spilled >= 0
    and statement.closing == statement.reserve.closing + settled.kept.sum()
    and statement.reserve.inflow == inflow.reserve
    and statement.reserve.to_environment == to_environment.reserve
    and statement.parties.map(a => a.closing) == settled.kept
    and every i, account in statement.parties {
      account.inflow == inflow.parties[i]
        and account.to_environment == to_environment.parties[i]
        and account.released == granted[i] + settled.released[i]
        and account.overflow_given == settled.given[i]
        and account.overflow_received == settled.received[i]
        and account.spilled == settled.spilled[i]
        and account.closing == settled.kept[i]
        and account.borrowed == max(settled.kept[i] - terms.parties[i].capacity, 0)
    }
}

// Each list has an amount for each of `count` parties.
spec fn have_size(
  inflow: Division,
  to_environment: Division,
  granted: [Int],
  settled: Settlement,
  count: Int,
) -> Bool {
  inflow.parties.size == count
    and to_environment.parties.size == count
    and granted.size == count
    and settled.given.size == count
    and settled.received.size == count
    and settled.released.size == count
    and settled.spilled.size == count
    and settled.kept.size == count
}

// Adding up the accounts gives the same as adding up the lists that they were made from.
proof fn flows_add_up(
  accounts: [Account],
  evaporated: [Int],
  inflow: [Int],
  to_environment: [Int],
  released: [Int],
  given: [Int],
  received: [Int],
  spilled: [Int],
) {
  require accounts.map(account => account.evaporated) == evaporated
  require accounts.map(account => account.inflow) == inflow
  require accounts.map(account => account.to_environment) == to_environment
  require accounts.map(account => account.released) == released
  require accounts.map(account => account.overflow_given) == given
  require accounts.map(account => account.overflow_received) == received
  require accounts.map(account => account.spilled) == spilled

  claim accounts.sum(account => account.evaporated) == evaporated.sum()
  claim accounts.sum(account => account.inflow) == inflow.sum()
  claim accounts.sum(account => account.to_environment) == to_environment.sum()
  claim accounts.sum(account => account.released) == released.sum()
  claim accounts.sum(account => account.overflow_given) == given.sum()
  claim accounts.sum(account => account.overflow_received) == received.sum()
  claim accounts.sum(account => account.spilled) == spilled.sum()
}
