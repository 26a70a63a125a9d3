// Follows a month's water from its evaporation to its spills, and changes nothing.
part proofs/flows

import ./agreement { Agreement }
import ./division { Division }
import ./releases
import ./reservoir { Month, Reservoir }
import ./restrictions { Restriction }
import ./rules
import ./shares { none_negative }
import ./space { Settlement }
import ./offers
import ./statement { Account, ReserveAccount, Statement }
import ./units { Volume, max_volume }

// The month's statement, given each party's restriction and each holder's evaporation. The numbered
// steps are README.md's.
pub fn of_month(
  lake: Reservoir,
  month: Month,
  restricted: [Restriction],
  evaporated: Division,
) -> Statement {
  proved require can_run(lake, month, restricted) and can_evaporate(lake, month, evaporated)

  spec terms = lake.agreement
  spec portions = terms.capacity - terms.reserve.capacity

  claim never panics
  claim terminates
  claim is_about(result, lake, month, restricted, evaporated)

  // It ends with what the reservoir can hold.
  claim result.closing == result.reserve.closing + result.parties.map(a => a.closing).sum()
  claim 0 <= result.reserve.closing <= terms.reserve.capacity
  claim 0 <= result.closing - result.reserve.closing <= portions
  claim every i, account in result.parties {
    0 <= account.closing <= terms.parties[i].capacity + terms.parties[i].borrow_limit
  }

  claim result.released >= 0 and result.spilled >= 0
  claim result.reserve.to_environment <= result.to_environment
  claim result.spilled == 0 or rules.are_portions_full(result, terms)

  // Inflow fills the reserve first, so only a gain can make the parties spill while it has room.
  claim rules.spills_only_when_full(result, terms)
    or (lake.holdings.parties.sum() - evaporated.parties.sum() > portions
      and month.inflow < reserve_need(lake, month, evaporated.total()) + evaporated.reserve)

  // The rules that hold however the caller restricted the parties and divided the evaporation.
  claim rules.accounts_for_every_unit(result)
  claim rules.reports_shortages(result, terms, month.outlet_limit)
  claim rules.divides_inflow_as_agreed(result, terms)
  claim rules.serves_the_environment_first(result, month.outlet_limit)
  claim rules.shares_the_environmental_release(result)
  claim rules.releases_only_what_each_has(result)
  claim rules.stays_within_outlet_limits(result, terms, month.outlet_limit)
  claim rules.leaves_nobody_short_beside_water(result, terms, month.outlet_limit)
  claim rules.shares_the_outlet_by_capacity(result, terms)
  claim rules.passes_overflow_only_into_room(result, terms)
  claim rules.shares_overflow_by_inflow_share(result, terms, month.outlet_limit)
  claim rules.releases_own_water_first(result, terms)
  claim rules.shares_the_outlet_for_overflow(result, terms, month.outlet_limit)
  claim rules.spills_borrowed_water_first(result, terms)
  claim rules.shares_spills_in_proportion(result, terms)
  claim rules.leaves_nobody_short_in_a_spill(result, terms, month.outlet_limit)
  claim rules.leaves_savings_with_their_owner(result, terms)
  claim rules.shares_borrowed_water_by_inflow_share(result, terms, month.outlet_limit)

  parties = lake.agreement.parties
  requests: List<Volume> = List.filled_by(parties.size, i => month.requests[i] - restricted[i].cut)

  // 1. Evaporation, or a gain. The caller has divided it.
  loss = evaporated.reserve + add_up(evaporated.parties)
  carried = lake.holdings.minus(evaporated)

  // 2. Inflow goes to the reserve, and then by shares.
  inflow =
    division.of_inflow(month.inflow, reserve_need(lake, month, loss) + evaporated.reserve, parties)
  filled = carried.plus(inflow)

  // 3. The environmental release comes from the reserve, and then from the parties.
  environmental_release = for_environment(lake, month, loss)
  to_environment = division.of_environmental_release(environmental_release, filled)
  available = filled.minus(to_environment)

  // 4. Each party releases its own water.
  outlet_room = month.outlet_limit - environmental_release
  granted = releases.grant(parties, available.parties, requests, outlet_room)
  remaining = shares.minus(available.parties, granted)

  // 5. Overflow goes to the parties with room or need.
  // 6. They release what they need of it.
  // 7. Borrowed water keeps the space that's left, and the rest is to spill.
  outlet_left = outlet_room - add_up(granted)
  needs = releases.needs(parties, requests, granted, outlet_left)
  var settled = space.settle(parties, remaining, needs, outlet_left)

  // 8. Borrowed water that would spill is offered to the parties that are still short.
  spec before_offer = settled
  settled = offers.offer(settled, parties, needs, outlet_left)

  statement = statement_of(
    lake, month, restricted, loss, evaporated, inflow, to_environment, granted, settled,
  )

  // The statement adds steps 4 to 8 together, so this shows that each of them kept the rules.
  proof {
    prove statement.reserve.closing == available.reserve and settled.kept.sum() >= 0
    prove every i, party in parties {
      gained = inflow.parties[i] + max(-evaporated.parties[i], 0)
      remaining[i] <= party.capacity + party.borrow_limit + gained
    }

    prove rules.spills_borrowed_water_first(statement, terms)
    prove every i, account in statement.parties { rules.unreleased(account) == remaining[i] }

    offered = shares.minus(settled.released, before_offer.released)
    prove offered.sum() <= 0 or any i, party in parties { settled.kept[i] < party.capacity }
    prove offered.sum() <= 0 or rules.are_portions_full(statement, terms)
    prove every i, given in settled.given { offered.sum() > 0 or given == before_offer.given[i] }
    rules.spills_are_fair(statement, terms, remaining, before_offer)

    prove offered.sum() <= 0 or rules.passes_on_borrowed_water(statement, terms)
    room = space.empty_room(parties, remaining)
    limit = month.outlet_limit
    rules.all_rounds_are_fair(statement, terms, limit, granted, before_offer, offered, room, needs)
  }

  statement
}

// Writes up what a month's steps moved. `granted` is the first round of releases, and `settled` has
// the other two. It's inline so that a month doesn't pay for the call.
inline fn statement_of(
  lake: Reservoir,
  month: Month,
  restricted: [Restriction],
  loss: Int,
  evaporated: Division,
  inflow: Division,
  to_environment: Division,
  granted: [Int],
  settled: Settlement,
) -> Statement {
  proved require can_run(lake, month, restricted) and can_evaporate(lake, month, evaporated)
  proved require evaporated.total() == loss and inflow.total() == month.inflow
  proved require to_environment.total() == for_environment(lake, month, loss)
  proved require are_balanced(lake.holdings, evaporated, inflow, to_environment, granted, settled)

  claim never panics
  claim terminates
  claim is_about(result, lake, month, restricted, evaporated)
  claim reports(result, lake.agreement, inflow, to_environment, granted, settled)
  claim rules.accounts_for_every_unit(result)

  parties = lake.agreement.parties
  held = lake.holdings
  environmental_release = for_environment(lake, month, loss)
  all_rounds = shares.plus(granted, settled.released)
  released = add_up(all_rounds)
  spilled = add_up(settled.spilled)
  prove settled.kept.sum() >= 0 and inflow.parties.sum() >= 0 and to_environment.parties.sum() >= 0

  accounts = List.filled_by(parties.size, i => Account {
    opening: held.parties[i],
    evaporated: evaporated.parties[i],
    inflow: inflow.parties[i],
    to_environment: to_environment.parties[i],
    requested: month.requests[i],
    stage: restricted[i].stage,
    cut: restricted[i].cut,
    released: all_rounds[i],
    overflow_given: settled.given[i],
    overflow_received: settled.received[i],
    spilled: settled.spilled[i],
    closing: settled.kept[i],
    borrowed: parties[i].borrowed(settled.kept[i]),
  })

  proof flows_add_up(
    accounts, evaporated.parties, inflow.parties, to_environment.parties, all_rounds, settled.given,
    settled.received, settled.spilled,
  )

  Statement {
    opening: lake.contents,
    evaporated: loss,
    inflow: month.inflow,
    environmental_request: month.environmental_request,
    to_environment: environmental_release,
    released,
    spilled,
    closing: lake.contents - loss + month.inflow - environmental_release - released - spilled,
    reserve: ReserveAccount {
      opening: held.reserve,
      evaporated: evaporated.reserve,
      inflow: inflow.reserve,
      to_environment: to_environment.reserve,
      closing: held.reserve - evaporated.reserve + inflow.reserve - to_environment.reserve,
    },
    parties: accounts,
  }
}

// The environmental release, in a month when `loss` evaporates.
fn for_environment(lake: Reservoir, month: Month, loss: Int) -> Int {
  min(min(month.environmental_request, month.outlet_limit), lake.contents - loss + month.inflow)
}

// What the reserve needs to end the month full, apart from its own evaporation. The environmental
// release passes through the reserve, so it comes from inflow before storage.
pub fn reserve_need(lake: Reservoir, month: Month, loss: Int) -> Int {
  lake.agreement.reserve.capacity - lake.holdings.reserve + for_environment(lake, month, loss)
}

// This is `sum`, with the proof that it can't overflow done once. Use it for each sum that runs in
// this file, where the functions are too long for the prover to find that proof by itself. Claims,
// proof steps and other files use `sum`.
fn add_up(amounts: [Int]) -> Int {
  proved require none_negative(amounts) or every amount in amounts { amount <= 0 }
  proved require Int.min_value() <= amounts.sum() <= Int.max_value()

  claim never panics
  claim result == amounts.sum()
  claim if none_negative(amounts) { result >= 0 }

  amounts.sum()
}

// There's a request and a restriction for each party, and no cut is more than its request.
pub spec fn can_run(lake: Reservoir, month: Month, restricted: [Restriction]) -> Bool {
  month.requests.size == lake.agreement.parties.size
    and restricted.size == month.requests.size
    and every i, restriction in restricted { restriction.cut <= month.requests[i] }
}

// It's all losses that their holders can bear, or all gains, of which the reserve can hold its own.
pub spec fn can_evaporate(lake: Reservoir, month: Month, evaporated: Division) -> Bool {
  loss = evaporated.total()

  month.inflow - max_volume <= loss <= lake.contents
    and evaporated.parties.size == lake.holdings.parties.size
    and if loss >= 0 {
      evaporated.is_within(lake.holdings)
    } else {
      -reserve_need(lake, month, loss) <= evaporated.reserve <= 0
        and every amount in evaporated.parties { amount <= 0 }
    }
}

// The statement is about this month, and starts with what's held.
spec fn is_about(
  statement: Statement,
  lake: Reservoir,
  month: Month,
  restricted: [Restriction],
  evaporated: Division,
) -> Bool {
  can_run(lake, month, restricted)
    and evaporated.parties.size == lake.agreement.parties.size
    and statement.opening == lake.contents
    and statement.evaporated == evaporated.total()
    and statement.inflow == month.inflow
    and statement.environmental_request == month.environmental_request
    and statement.reserve.opening == lake.holdings.reserve
    and statement.reserve.evaporated == evaporated.reserve
    and statement.parties.size == lake.agreement.parties.size
    and every i, account in statement.parties {
      account.opening == lake.holdings.parties[i]
        and account.evaporated == evaporated.parties[i]
        and account.requested == month.requests[i]
        and account.stage == restricted[i].stage
        and account.cut == restricted[i].cut
    }
}
