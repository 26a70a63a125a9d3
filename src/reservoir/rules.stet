// What's true of every month's statement, in the order of README.md's steps. `Reservoir.advance`
// claims each of these, and vocabulary.stet defines the words that they use.
part vocabulary, proofs/rules

import ./agreement { Agreement, Party }
import ./curve { is_evaporation }
import ./drought { MonthOfYear }
import ./overflow { is_passed_fairly }
import ./shares { is_proportional, keeps_up, nearly_keeps_up, none_negative }
import ./space { Settlement, borrowing_of, evicted_from, overflow_of }
import ./statement { Account, Statement }
import ./units { Depth, Volume }

// --- The accounts ---

// The reservoir and each account balance, and the accounts' flows add up to the reservoir's.
pub spec fn accounts_for_every_unit(month: Statement) -> Bool {
  reserve = month.reserve
  parties = month.parties
  outflow = month.to_environment + month.released + month.spilled

  month.closing == month.opening - month.evaporated + month.inflow - outflow
    and reserve.closing
      == reserve.opening - reserve.evaporated + reserve.inflow - reserve.to_environment
    and [reserve.inflow, reserve.to_environment].all(amount => amount >= 0)
    and has_sign_of(reserve.evaporated, month.evaporated)
    and parties.all(account => has_sign_of(account.evaporated, month.evaporated))
    and parties.all(account => balances(account))
    and month.evaporated == reserve.evaporated + parties.sum(account => account.evaporated)
    and month.inflow == reserve.inflow + parties.sum(account => account.inflow)
    and month.to_environment
      == reserve.to_environment + parties.sum(account => account.to_environment)
    and month.released == parties.sum(account => account.released)
    and month.spilled == parties.sum(account => account.spilled)
    and parties.sum(account => account.overflow_given)
      == parties.sum(account => account.overflow_received)
}

// A shortage is what was asked for and neither cut nor released. The part of it that the party had
// the water for is put down to the outlets, and there's none of that unless one is at its limit.
pub spec fn reports_shortages(month: Statement, agreement: Agreement, outlet_limit: Int) -> Bool {
  month.environmental_shortage() >= 0
    and month.to_environment + month.environmental_shortage() == month.environmental_request
    and month.parties.size == agreement.parties.size
    and every i, account in month.parties {
      lacked = max(after_cut(account) - all_water(account), 0)
      0 <= account.outlet_shortage() <= account.shortage()
        and account.released + account.cut + account.shortage() == account.requested
        and account.outlet_shortage() + lacked == account.shortage()
        and account.available() == all_water(account)
        and (account.outlet_shortage() == 0
          or is_dam_outlet_full(month, outlet_limit)
          or is_own_outlet_full(account, agreement.parties[i]))
    }
}

// --- Drought plans, which come before the steps ---

// Each party's stage and cut follow from its own plan, its opening storage and its `previous`
// stage.
pub spec fn follows_drought_plans(
  month: Statement,
  agreement: Agreement,
  previous: [Size],
  month_of_year: MonthOfYear?,
) -> Bool {
  month.parties.size == agreement.parties.size
    and previous.size == agreement.parties.size
    and every i, account in month.parties {
      if agreement.parties[i].drought_plan is some(plan) {
        plan.is_deepest_stage(account.stage, account.opening, previous[i], month_of_year)
          and plan.is_cut(account.cut, account.stage, account.requested)
      } else {
        account.stage == 0 and account.cut == 0
      }
    }
}

// A cut never adds to a request or reaches essential use, and a party that opens with a full
// portion isn't restricted at all.
pub spec fn spares_essential_use_and_full_portions(month: Statement, agreement: Agreement) -> Bool {
  month.parties.size == agreement.parties.size and every i, party in agreement.parties {
    account = month.parties[i]
    essential = party.drought_plan?.essential_use else account.requested
    min(account.requested, essential) <= after_cut(account) <= account.requested
      and (account.opening < party.capacity or (account.stage == 0 and account.cut == 0))
  }
}

// --- Step 1: evaporation, or a gain ---

// What evaporates is the month's depth times the area at the start, to the nearest unit.
pub spec fn evaporates_by_the_curve(month: Statement, agreement: Agreement, depth: Depth) -> Bool {
  is_evaporation(
    month.evaporated, agreement.curve, month.opening, depth, agreement.area_depth_per_volume,
    month.inflow,
  )
}

// A loss goes by what each party and the reserve had stored, to within a unit.
pub spec fn divides_a_loss_by_storage(month: Statement) -> Bool {
  month.evaporated < 0 or month.opening == 0 or goes_by_storage(month)
}

// A gain goes by storage too, with three exceptions. If no party had any water, it's divided as
// inflow is. The reserve gets less than its proportion only if that's all that it can hold. It gets
// more only if it takes all the inflow too, and the parties still gain enough to fill all their
// space.
pub spec fn divides_a_gain_by_storage(month: Statement, agreement: Agreement) -> Bool {
  gain = -month.evaporated
  to_reserve = -month.reserve.evaporated
  to_parties = gain - to_reserve
  can_hold = agreement.reserve.capacity - month.reserve.opening + month.to_environment
  stored = month.opening - month.reserve.opening
  all_shares = agreement.parties.sum(party => party.inflow_share)

  is_less = to_reserve * month.opening < gain * month.reserve.opening
  is_more = to_reserve * month.opening > gain * month.reserve.opening
  are_parties_full = stored + to_parties >= agreement.capacity - agreement.reserve.capacity
  has_reason = (is_less and to_reserve == can_hold)
    or (is_more and month.reserve.inflow == month.inflow and are_parties_full)

  month.parties.size == agreement.parties.size
    and if gain > 0 {
      if stored == 0 {
        to_reserve == min(gain, can_hold) and every i, account in month.parties {
          is_proportional(
            -account.evaporated,
            to_parties,
            agreement.parties[i].inflow_share,
            all_shares,
          )
        }
      } else {
        goes_by_storage(month)
          or (has_reason and every account in month.parties {
            is_proportional(-account.evaporated, to_parties, account.opening, stored)
          })
      }
    }
}

// Whatever the reserve gains beyond its proportion was of no use to the parties. It's still in the
// reserve at the end of the month, when they can neither hold nor release another unit.
pub spec fn moves_only_spare_gain_to_the_reserve(
  month: Statement,
  agreement: Agreement,
  outlet_limit: Int,
) -> Bool {
  gain = -month.evaporated
  to_reserve = -month.reserve.evaporated
  is_a_unit_more = (to_reserve - 1) * month.opening >= gain * month.reserve.opening

  if gain > 0 and month.opening > 0 and is_a_unit_more {
    month.reserve.closing > 0
      and are_portions_full(month, agreement)
      and can_release_no_more(month, agreement, outlet_limit)
  }
}

// --- Steps 2 and 3: inflow and the environmental release ---

// The reserve takes only the inflow that it needs. The rest goes by the agreed shares, to within a
// unit.
pub spec fn divides_inflow_as_agreed(month: Statement, agreement: Agreement) -> Bool {
  reserve = month.reserve
  reserve_room = agreement.reserve.capacity - (reserve.opening - reserve.evaporated)
  for_parties = month.inflow - reserve.inflow
  all_shares = agreement.parties.sum(party => party.inflow_share)

  reserve.inflow == min(month.inflow, reserve_room + month.to_environment)
    and month.parties.size == agreement.parties.size
    and every i, account in month.parties {
      is_proportional(account.inflow, for_parties, agreement.parties[i].inflow_share, all_shares)
    }
}

// The environment gets all that it asks for, unless that's more than the outlet can pass or the
// reservoir has, and then no party gets anything. The parties pay for none of it while the reserve
// has water.
pub spec fn serves_the_environment_first(month: Statement, outlet_limit: Int) -> Bool {
  water = month.opening - month.evaporated + month.inflow

  month.to_environment == min(month.environmental_request, min(outlet_limit, water))
    and (month.to_environment == month.environmental_request or month.released == 0)
    and (month.reserve.closing == 0 or month.reserve.to_environment == month.to_environment)
}

// The parties make up what the reserve lacks in proportion to what they hold, to within a unit.
pub spec fn shares_the_environmental_release(month: Statement) -> Bool {
  reserve = month.reserve
  from_parties = month.to_environment - reserve.to_environment
  all_held = month.opening
    - month.evaporated
    + month.inflow
    - (reserve.opening - reserve.evaporated + reserve.inflow)

  all_held == 0 or every account in month.parties {
    held = account.opening - account.evaporated + account.inflow
    is_proportional(account.to_environment, from_parties, held, all_held)
  }
}

// --- Step 4: releases, and the limits that the later rounds keep too ---

// A release comes out of its own party's water and the overflow that it received, and never
// overdraws them.
pub spec fn releases_only_what_each_has(month: Statement) -> Bool {
  every account in month.parties {
    account.released <= min(after_cut(account), all_water(account))
  }
}

// No outlet passes more than its limit.
pub spec fn stays_within_outlet_limits(
  month: Statement,
  agreement: Agreement,
  outlet_limit: Int,
) -> Bool {
  month.to_environment + month.released <= outlet_limit
    and month.parties.size == agreement.parties.size
    and every i, account in month.parties {
      account.released <= allowed(account, agreement.parties[i])
    }
}

// Nobody goes short and is left with water that the outlets could have passed, wherever that water
// came from. Since its account balances, a party that's left with none has released all that it
// had.
pub spec fn leaves_nobody_short_beside_water(
  month: Statement,
  agreement: Agreement,
  outlet_limit: Int,
) -> Bool {
  month.parties.size == agreement.parties.size and every i, account in month.parties {
    has_no_need(account, agreement.parties[i], month, outlet_limit)
      or account.closing + account.overflow_given + account.spilled == 0
  }
}

// A party whose own water the dam's outlet holds back gets no less for its capacity than any other
// party.
pub spec fn shares_the_outlet_by_capacity(month: Statement, agreement: Agreement) -> Bool {
  month.parties.size == agreement.parties.size and every i, party in agreement.parties {
    every j, other in agreement.parties {
      account = month.parties[i]
      account.released >= min(after_cut(account), own_water(account))
        or is_own_outlet_full(account, party)
        or keeps_up(account.released, party.capacity, month.parties[j].released, other.capacity)
    }
  }
}

// --- Steps 5 and 6: overflow and the releases from it ---

// A party receives only overflow that it releases or has room for in its own portion.
pub spec fn passes_overflow_only_into_room(month: Statement, agreement: Agreement) -> Bool {
  month.parties.size == agreement.parties.size and every i, party in agreement.parties {
    account = month.parties[i]
    account.overflow_received == 0
      or (account.closing <= party.capacity
        and account.overflow_given == 0
        and account.spilled == 0)
  }
}

// A party that still has room has received no less for its inflow share than any other party.
// What's handed back is divided again, which may cost one more unit of rounding. Borrowed water
// goes only to those that release it and end with nothing, so they may have received more.
pub spec fn shares_overflow_by_inflow_share(
  month: Statement,
  agreement: Agreement,
  outlet_limit: Int,
) -> Bool {
  month.parties.size == agreement.parties.size and every i, party in agreement.parties {
    every j, other in agreement.parties {
      received = month.parties[i].overflow_received
      other_received = month.parties[j].overflow_received
      month.parties[i].closing >= party.capacity
        or keeps_up(received, party.inflow_share, other_received, other.inflow_share)
        or (may_hand_back(month, agreement, outlet_limit)
          and nearly_keeps_up(received, party.inflow_share, other_received, other.inflow_share))
        or (passes_on_borrowed_water(month, agreement) and month.parties[j].closing == 0)
    }
  }
}

// No overflow is released until each party has had all that it can of its own water.
pub spec fn releases_own_water_first(month: Statement, agreement: Agreement) -> Bool {
  month.parties.size == agreement.parties.size
    and if releases_overflow(month) {
      every i, account in month.parties {
        account.released >= min(allowed(account, agreement.parties[i]), own_water(account))
      }
    }
}

// A busy outlet is shared by capacities in the second round too. A statement doesn't show what each
// party had taken by then, so this leaves out a month in which some may have been handed back.
pub spec fn shares_the_outlet_for_overflow(
  month: Statement,
  agreement: Agreement,
  outlet_limit: Int,
) -> Bool {
  month.parties.size == agreement.parties.size
    and if not may_hand_back(month, agreement, outlet_limit) {
      every i, party in agreement.parties {
        every j, other in agreement.parties {
          account = month.parties[i]
          account.released == min(after_cut(account), all_water(account))
            or is_own_outlet_full(account, party)
            or keeps_up(
              from_overflow(account),
              party.capacity,
              from_overflow(month.parties[j]),
              other.capacity,
            )
        }
      }
    }
}

// --- Step 7: borrowed water and spills ---

// Nothing spills while there's room, in the reserve or in any portion.
pub spec fn spills_only_when_full(month: Statement, agreement: Agreement) -> Bool {
  month.spilled == 0 or month.closing == agreement.capacity
}

// A party spills only if its own portion stays full. While any water is left in borrowed space,
// nothing has spilled but what was within a borrow limit.
pub spec fn spills_borrowed_water_first(month: Statement, agreement: Agreement) -> Bool {
  is_any_borrowed = any account in month.parties { account.borrowed > 0 }

  month.parties.size == agreement.parties.size and every i, party in agreement.parties {
    account = month.parties[i]
    account.borrowed == max(account.closing - party.capacity, 0)
      and (account.spilled == 0 or account.closing >= party.capacity)
      and (not is_any_borrowed or account.borrowed + account.spilled <= party.borrow_limit)
  }
}

// Each party has the same part of its overflow passed on. Each borrower loses the same part of what
// it would have borrowed, and has the same part of that loss passed on.
pub spec fn shares_spills_in_proportion(month: Statement, agreement: Agreement) -> Bool {
  month.parties.size == agreement.parties.size and every i, party in agreement.parties {
    every j, other in agreement.parties {
      ours = month.parties[i]
      theirs = month.parties[j]
      held = unreleased(ours)
      other_held = unreleased(theirs)
      evicted = evicted_from(party, held, ours.closing)
      other_evicted = evicted_from(other, other_held, theirs.closing)
      keeps_up(
        ours.overflow_given - borrowed_given(ours, party),
        overflow_of(party, held),
        theirs.overflow_given - borrowed_given(theirs, other),
        overflow_of(other, other_held),
      )
        and keeps_up(
          evicted,
          borrowing_of(party, held),
          other_evicted,
          borrowing_of(other, other_held),
        )
        and keeps_up(
          borrowed_given(ours, party),
          evicted,
          borrowed_given(theirs, other),
          other_evicted,
        )
    }
  }
}

// --- Step 8: the offer of borrowed water ---

// Nobody goes short while water that the outlets could have passed spills, whoever's it was.
pub spec fn leaves_nobody_short_in_a_spill(
  month: Statement,
  agreement: Agreement,
  outlet_limit: Int,
) -> Bool {
  month.spilled == 0 or can_release_no_more(month, agreement, outlet_limit)
}

// A party gives away borrowed water only if there's no space left for it, and its own portion stays
// full. Whatever else it gives is no more than the month's inflow and gain, and its owner may not
// keep it. That may still take the place of the owner's borrowed water.
pub spec fn leaves_savings_with_their_owner(month: Statement, agreement: Agreement) -> Bool {
  month.parties.size == agreement.parties.size and every i, party in agreement.parties {
    account = month.parties[i]
    borrowed = borrowed_given(account, party)
    overflow = account.overflow_given - borrowed
    (borrowed == 0 or (are_portions_full(month, agreement) and account.closing >= party.capacity))
      and overflow <= account.inflow + max(-account.evaporated, 0)
      and (overflow == 0
        or account.closing + account.spilled + borrowed >= party.capacity + party.borrow_limit)
  }
}

// A party that's still short, with no outlet at its limit, has received no less for its inflow
// share than any other party. That's overflow and borrowed water together, each rounded by itself.
pub spec fn shares_borrowed_water_by_inflow_share(
  month: Statement,
  agreement: Agreement,
  outlet_limit: Int,
) -> Bool {
  month.parties.size == agreement.parties.size and every i, party in agreement.parties {
    every j, other in agreement.parties {
      account = month.parties[i]
      has_no_need(account, party, month, outlet_limit)
        or nearly_keeps_up(
          account.overflow_received,
          party.inflow_share,
          month.parties[j].overflow_received,
          other.inflow_share,
        )
    }
  }
}
