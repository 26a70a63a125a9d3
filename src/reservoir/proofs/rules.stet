// Why a statement keeps the rules, though it adds the two rounds of releases together.
part of rules

// `first` is released from the parties' own water, and `second` from the overflow that they
// `received`. `room` and `needs` are what they had between the two.
pub proof fn both_rounds_are_fair(
  month: Statement,
  agreement: Agreement,
  outlet_limit: Int,
  first: [Int],
  second: [Int],
  received: [Int],
  room: [Int],
  needs: [Volume],
) {
  spec parties = agreement.parties
  spec outlet_left = outlet_limit - month.to_environment - first.sum()

  require month.parties.size == parties.size, first.size == parties.size
  require is_passed_fairly(received, second, parties, room, needs)
  require month.released == first.sum() + second.sum()
  require none_negative(second), second.sum() <= outlet_left
  require every i, account in month.parties {
    allowed = min(after_cut(account), parties[i].outlet_limit else after_cut(account))
    account.released == first[i] + second[i]
      and account.overflow_received == received[i]
      and 0 <= first[i] <= min(allowed, own_water(account))
      and (first[i] == min(allowed, own_water(account)) or outlet_left == 0)
      and needs[i] == min(allowed - first[i], outlet_left)
      and second[i] <= min(received[i], needs[i])
      and (second[i] == min(received[i], needs[i]) or second.sum() == outlet_left)
      and room[i] == max(parties[i].capacity - (own_water(account) - first[i]), 0)
      and if room[i] > 0 {
        account.closing == parties[i].capacity - room[i] + received[i] - second[i]
      } else {
        account.closing >= parties[i].capacity
      }
  }

  require every i, party in parties {
    every j, other in parties {
      account = month.parties[i]
      first[i] == min(
        min(after_cut(account), own_water(account)),
        party.outlet_limit else after_cut(account),
      ) or keeps_up(first[i], party.capacity, first[j], other.capacity)
    }
  }

  claim releases_only_what_each_has(month)
  claim releases_own_water_first(month, agreement)
  claim releases_all_that_outlets_allow(month, agreement, outlet_limit)
  claim shares_the_outlet_by_capacity(month, agreement)
  claim shares_the_outlet_for_overflow(month, agreement, outlet_limit)
  claim shares_overflow_by_inflow_share(month, agreement, outlet_limit)

  prove if second.sum() > 0 { releases_overflow(month) }

  // A party whose need was all the outlet that was left has left none for the others.
  prove every i in 0..parties.size {
    every j in 0..parties.size { i == j or second[i] + second[j] <= second.sum() }
  }
}

// Adding up the accounts gives the same as adding up the lists that they were made from.
pub proof fn flows_add_up(
  accounts: [Account],
  evaporated: [Int],
  inflow: [Int],
  to_environment: [Int],
  released: [Int],
  given: [Int],
  received: [Int],
  spilled: [Int],
) {
  require accounts.map(account => account.evaporated) == evaporated
  require accounts.map(account => account.inflow) == inflow
  require accounts.map(account => account.to_environment) == to_environment
  require accounts.map(account => account.released) == released
  require accounts.map(account => account.overflow_given) == given
  require accounts.map(account => account.overflow_received) == received
  require accounts.map(account => account.spilled) == spilled

  claim accounts.sum(account => account.evaporated) == evaporated.sum()
  claim accounts.sum(account => account.inflow) == inflow.sum()
  claim accounts.sum(account => account.to_environment) == to_environment.sum()
  claim accounts.sum(account => account.released) == released.sum()
  claim accounts.sum(account => account.overflow_given) == given.sum()
  claim accounts.sum(account => account.overflow_received) == received.sum()
  claim accounts.sum(account => account.spilled) == spilled.sum()
}
