// Follows a month's water from its evaporation to its spills, and changes nothing.
import ./division { Division }
import ./releases
import ./reservoir { Month, Reservoir }
import ./restrictions { Restriction }
import ./rules
import ./shares { add_up, none_negative }
import ./space
import ./spills
import ./statement { Account, ReserveAccount, Statement }
import ./units { Volume, max_volume }

// The environmental release, in a month when `loss` evaporates.
fn for_environment(lake: Reservoir, month: Month, loss: Int) -> Int {
  min(min(month.environmental_request, month.outlet_limit), lake.contents - loss + month.inflow)
}

// What the reserve needs to end the month full, apart from its own evaporation. The environmental
// release passes through the reserve, so it comes from inflow before storage.
pub fn reserve_need(lake: Reservoir, month: Month, loss: Int) -> Int {
  lake.agreement.reserve.capacity - lake.holdings.reserve + for_environment(lake, month, loss)
}

// There's a request and a restriction for each party, and no cut is more than its request.
pub spec fn can_run(lake: Reservoir, month: Month, restricted: [Restriction]) -> Bool {
  month.requests.size == lake.agreement.parties.size
    and restricted.size == month.requests.size
    and every i, restriction in restricted { restriction.cut <= month.requests[i] }
}

// It's all losses that their holders can bear, or all gains, of which the reserve can hold its own.
pub spec fn can_evaporate(lake: Reservoir, month: Month, evaporated: Division) -> Bool {
  loss = evaporated.total()

  month.inflow - max_volume <= loss <= lake.contents
    and evaporated.parties.size == lake.holdings.parties.size
    and if loss >= 0 {
      evaporated.is_within(lake.holdings)
    } else {
      -reserve_need(lake, month, loss) <= evaporated.reserve <= 0
        and every amount in evaporated.parties { amount <= 0 }
    }
}

// The month's statement, given each party's restriction and each holder's evaporation.
pub fn of_month(
  lake: Reservoir,
  month: Month,
  restricted: [Restriction],
  evaporated: Division,
) -> Statement {
  proved require can_run(lake, month, restricted) and can_evaporate(lake, month, evaporated)

  spec terms = lake.agreement
  spec portions = terms.capacity - terms.reserve.capacity

  claim never panics
  claim terminates

  // It's about this month, and starts with what's held.
  claim result.opening == lake.contents and result.reserve.opening == lake.holdings.reserve
  claim result.evaporated == evaporated.total() and result.reserve.evaporated == evaporated.reserve
  claim result.inflow == month.inflow
  claim result.environmental_request == month.environmental_request
  claim result.parties.size == terms.parties.size and every i, account in result.parties {
    account.opening == lake.holdings.parties[i]
      and account.evaporated == evaporated.parties[i]
      and account.requested == month.requests[i]
      and account.stage == restricted[i].stage
      and account.cut == restricted[i].cut
  }

  // It ends with what the reservoir can hold.
  claim result.closing == result.reserve.closing + result.parties.map(a => a.closing).sum()
  claim 0 <= result.reserve.closing <= terms.reserve.capacity
  claim 0 <= result.closing - result.reserve.closing <= portions
  claim every i, account in result.parties {
    0 <= account.closing <= terms.parties[i].capacity + terms.parties[i].borrow_limit
  }

  claim result.released >= 0 and result.spilled >= 0
  claim result.reserve.to_environment <= result.to_environment
  claim result.spilled == 0 or rules.are_portions_full(result, terms)

  // Inflow fills the reserve first, so only a gain can make the parties spill while it has room.
  claim rules.spills_only_when_full(result, terms)
    or (lake.holdings.parties.sum() - evaporated.parties.sum() > portions
      and month.inflow < reserve_need(lake, month, evaporated.total()) + evaporated.reserve)

  claim rules.accounts_for_every_unit(result)
  claim rules.divides_inflow_as_agreed(result, terms)
  claim rules.serves_the_environment_first(result, month.outlet_limit)
  claim rules.shares_the_environmental_release(result)
  claim rules.releases_only_what_each_has(result)
  claim rules.releases_own_water_first(result, terms)
  claim rules.shares_the_outlet_by_capacity(result, terms)
  claim rules.shares_the_outlet_for_overflow(result, terms, month.outlet_limit)
  claim rules.releases_all_that_outlets_allow(result, terms, month.outlet_limit)
  claim rules.leaves_nobody_short_beside_water(result, terms, month.outlet_limit)
  claim rules.leaves_nobody_short_in_a_spill(result, terms, month.outlet_limit)
  claim rules.reports_shortages(result, terms, month.outlet_limit)
  claim rules.spills_borrowed_water_first(result, terms)
  claim rules.shares_spills_in_proportion(result, terms)
  claim rules.passes_overflow_only_into_room(result, terms)
  claim rules.shares_overflow_by_inflow_share(result, terms, month.outlet_limit)
  claim rules.shares_borrowed_water_by_inflow_share(result, terms, month.outlet_limit)
  claim rules.leaves_savings_with_their_owner(result, terms)

  agreement = lake.agreement
  parties = agreement.parties
  holdings = lake.holdings
  requests: List<Volume> = List.filled_by(parties.size, i => month.requests[i] - restricted[i].cut)

  opening = lake.contents
  loss = evaporated.reserve + evaporated.parties.sum()
  carried = holdings.after(evaporated)

  environmental_release = for_environment(lake, month, loss)
  inflow =
    division.of_inflow(month.inflow, reserve_need(lake, month, loss) + evaporated.reserve, parties)
  filled = carried.plus(inflow)
  to_environment = division.of_environmental_release(environmental_release, filled)
  available = filled.minus(to_environment)

  outlet_room = month.outlet_limit - environmental_release
  granted = releases.grant(parties, available.parties, requests, outlet_room)
  outlet_left = outlet_room - add_up(granted)

  needs = releases.needs(parties, requests, granted, outlet_left)
  remaining = shares.minus(available.parties, granted)
  fitted = space.settle(parties, remaining, needs, outlet_left)
  spec unoffered = fitted

  // Nobody can lose or receive more than there is, so the offer's sums fit.
  prove none_negative(fitted.given)
    and none_negative(fitted.spilled)
    and none_negative(fitted.released)
  prove remaining.sum() <= 2 * max_volume and fitted.spilled.sum() <= 2 * max_volume
  prove every i in 0..parties.size { fitted.given[i] <= remaining[i] <= 2 * max_volume }
  prove every i in 0..parties.size { fitted.spilled[i] <= 2 * max_volume }
  prove every i in 0..parties.size { 0 <= fitted.received[i] <= 2 * max_volume }
  settled = spills.offer(fitted, parties, needs, outlet_left)
  prove none_negative(settled.released) and settled.released.sum() >= 0
  all_rounds = shares.plus(granted, settled.released)
  released = add_up(all_rounds)
  spilled = add_up(settled.spilled)

  prove available.parties.sum() <= carried.parties.sum() + inflow.parties.sum()
  prove released >= 0

  prove holdings.parties.size == parties.size and evaporated.parties.size == parties.size
  prove inflow.parties.size == parties.size and to_environment.parties.size == parties.size
  prove month.requests.size == parties.size and restricted.size == parties.size
  prove all_rounds.size == parties.size and settled.kept.size == parties.size
  prove none_negative(settled.kept)
  prove settled.kept.sum() >= 0 and available.reserve >= 0
  prove opening - loss + month.inflow - environmental_release - released - spilled
    == available.reserve + settled.kept.sum()
  statement = Statement {
    opening,
    evaporated: loss,
    inflow: month.inflow,
    environmental_request: month.environmental_request,
    to_environment: environmental_release,
    released,
    spilled,
    closing: opening - loss + month.inflow - environmental_release - released - spilled,
    reserve: ReserveAccount {
      opening: holdings.reserve,
      evaporated: evaporated.reserve,
      inflow: inflow.reserve,
      to_environment: to_environment.reserve,
      closing: available.reserve,
    },
    parties: List.filled_by(parties.size, i => Account {
      opening: holdings.parties[i],
      evaporated: evaporated.parties[i],
      inflow: inflow.parties[i],
      to_environment: to_environment.parties[i],
      requested: month.requests[i],
      stage: restricted[i].stage,
      cut: restricted[i].cut,
      released: all_rounds[i],
      overflow_given: settled.given[i],
      overflow_received: settled.received[i],
      spilled: settled.spilled[i],
      closing: settled.kept[i],
      borrowed: parties[i].borrowed(settled.kept[i]),
    }),
  }

  // The rules speak of the statement, so these tie it to the amounts above.
  proof rules.flows_add_up(
    statement.parties, evaporated.parties, inflow.parties, to_environment.parties, all_rounds,
    settled.given, settled.received, settled.spilled,
  )

  prove every i, account in statement.parties {
    account.opening - account.evaporated + account.inflow == filled.parties[i]
      and account.to_environment == to_environment.parties[i]
      and filled.parties[i] - account.to_environment == available.parties[i]
      and account.released == granted[i] + settled.released[i]
      and account.requested - account.cut == requests[i]
      and account.overflow_given == settled.given[i]
      and account.overflow_received == settled.received[i]
      and account.spilled == settled.spilled[i]
      and account.closing == settled.kept[i]
  }

  prove every i, party in parties {
    remaining[i]
      <= party.capacity + party.borrow_limit + inflow.parties[i] + max(-evaporated.parties[i], 0)
  }

  prove every i in 0..parties.size {
    settled.given[i] >= 0
      and settled.received[i] >= 0
      and settled.spilled[i] >= 0
      and settled.kept[i]
        == remaining[i]
          - settled.given[i]
          + settled.received[i]
          - settled.released[i]
          - settled.spilled[i]
  }

  prove rules.accounts_for_every_unit(statement)
  prove rules.spills_borrowed_water_first(statement, agreement)
  prove statement.opening - statement.evaporated + statement.inflow - filled.reserve
    == filled.parties.sum()

  spec offered = shares.minus(settled.released, unoffered.released)
  spec room = space.empty_room(parties, remaining)

  prove every i, account in statement.parties { rules.unreleased(account) == remaining[i] }
  prove if offered.sum() > 0 {
    any i, party in parties { settled.kept[i] < party.capacity }
  }

  proof rules.spills_are_fair(statement, agreement, remaining, unoffered.given, unoffered.spilled)

  prove if offered.sum() > 0 { rules.passes_on_borrowed_water(statement, agreement) }
  proof rules.all_rounds_are_fair(
    statement, agreement, month.outlet_limit, granted, unoffered.released, offered,
    unoffered.received, room, needs,
  )

  statement
}
