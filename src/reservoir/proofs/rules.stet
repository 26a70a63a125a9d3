// Why a statement keeps the rules, though it adds the three rounds of releases together.
part of rules

// `first` is released from the parties' own water, and `third` from borrowed water. `before_offer`
// has the overflow that they received and released between the two, given their `room` and `needs`.
pub proof fn all_rounds_are_fair(
  month: Statement,
  agreement: Agreement,
  outlet_limit: Int,
  first: [Int],
  before_offer: Settlement,
  third: [Int],
  room: [Int],
  needs: [Volume],
) {
  spec parties = agreement.parties
  spec second = before_offer.released
  spec received = before_offer.received
  spec outlet_left = outlet_limit - month.to_environment - first.sum()
  spec outlet_unused = outlet_left - second.sum()

  require month.parties.size == parties.size, first.size == parties.size
  require third.size == parties.size, every account in month.parties { balances(account) }
  require is_passed_fairly(received, second, parties, room, needs)
  require month.released == first.sum() + second.sum() + third.sum()
  require none_negative(second), none_negative(third), third.sum() <= outlet_unused
  require third.sum() == 0 or passes_on_borrowed_water(month, agreement)
  require every i, account in month.parties {
    most = allowed(account, parties[i])
    account.released == first[i] + second[i] + third[i]
      and account.overflow_received == received[i] + third[i]
      and 0 <= first[i] <= min(most, own_water(account))
      and (first[i] == min(most, own_water(account)) or outlet_left == 0)
      and needs[i] == min(most - first[i], outlet_left)
      and second[i] <= min(received[i], needs[i])
      and (second[i] == min(received[i], needs[i]) or second.sum() == outlet_left)
      and second[i] + third[i] <= needs[i]
      and room[i] == max(parties[i].capacity - (own_water(account) - first[i]), 0)
      and if room[i] > 0 {
        account.closing == parties[i].capacity - room[i] + received[i] - second[i]
      } else {
        account.closing >= parties[i].capacity
      }
  }

  require every i, party in parties {
    every j, other in parties {
      account = month.parties[i]
      first[i] == min(allowed(account, party), own_water(account))
        or keeps_up(first[i], party.capacity, first[j], other.capacity)
    }
  }

  require every i, party in parties {
    every j, other in parties {
      third[i] == min(needs[i] - second[i], outlet_unused)
        or third.sum() == outlet_unused
        or keeps_up(third[i], party.inflow_share, third[j], other.inflow_share)
    }
  }

  require month.spilled == 0
    or third.sum() == outlet_unused
    or every i in 0..parties.size { second[i] + third[i] == needs[i] }

  claim leaves_nobody_short_in_a_spill(month, agreement, outlet_limit)
  claim releases_only_what_each_has(month)
  claim releases_own_water_first(month, agreement)
  claim stays_within_outlet_limits(month, agreement, outlet_limit)
  claim leaves_nobody_short_beside_water(month, agreement, outlet_limit)
  claim shares_the_outlet_by_capacity(month, agreement)
  claim shares_the_outlet_for_overflow(month, agreement, outlet_limit)
  claim shares_overflow_by_inflow_share(month, agreement, outlet_limit)
  claim shares_borrowed_water_by_inflow_share(month, agreement, outlet_limit)

  prove every i in 0..parties.size { third[i] <= third.sum() and second[i] <= second.sum() }
  prove if second.sum() > 0 { releases_overflow(month) }

  // A party whose need was all the outlet that was left has left none for the others.
  prove every i in 0..parties.size {
    every j in 0..parties.size { i == j or second[i] + second[j] <= second.sum() }
  }
}

// `held` is what each party had left of its own water. `before_offer` has what it would have lost
// of that if no borrowed water had been offered.
pub proof fn spills_are_fair(
  month: Statement,
  agreement: Agreement,
  held: [Int],
  before_offer: Settlement,
) {
  spec parties = agreement.parties
  spec given = before_offer.given
  spec spilled = before_offer.spilled
  spec is_offered = any i, account in month.parties { account.overflow_given > given[i] }

  require month.parties.size == parties.size, held.size == parties.size
  require given.size == parties.size, spilled.size == parties.size
  require every i, party in parties {
    account = month.parties[i]
    overflow = overflow_of(party, held[i])
    unreleased(account) == held[i]
      and 0 <= given[i] <= overflow
      and overflow <= account.inflow + max(-account.evaporated, 0)
      and 0 <= account.spilled <= spilled[i]
      and account.overflow_given + account.spilled == given[i] + spilled[i]
      and if held[i] <= party.capacity {
        given[i] + spilled[i] == 0 and account.closing <= party.capacity
      } else {
        account.closing == held[i] - given[i] - spilled[i]
          and party.capacity <= account.closing <= party.capacity + party.borrow_limit
      }
  }

  require if is_offered {
    are_portions_full(month, agreement)
      and every i, party in parties { given[i] == overflow_of(party, held[i]) }
  }

  require every i, party in parties {
    every j, other in parties {
      ours = month.parties[i]
      theirs = month.parties[j]
      keeps_up(given[i], overflow_of(party, held[i]), given[j], overflow_of(other, held[j]))
        and keeps_up(
          evicted_from(party, held[i], ours.closing),
          borrowing_of(party, held[i]),
          evicted_from(other, held[j], theirs.closing),
          borrowing_of(other, held[j]),
        )
        and keeps_up(
          ours.overflow_given - given[i],
          spilled[i],
          theirs.overflow_given - given[j],
          spilled[j],
        )
    }
  }

  claim leaves_savings_with_their_owner(month, agreement)
  claim shares_spills_in_proportion(month, agreement)
  claim is_offered == passes_on_borrowed_water(month, agreement)
}
