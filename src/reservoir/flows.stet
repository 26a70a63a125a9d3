// Follows a month's water from its evaporation to its spills, and changes nothing.
import ./division { Division }
import ./releases
import ./reservoir { Month, Reservoir }
import ./restrictions { Restriction }
import ./rules
import ./shares { can_add_up, none_negative }
import ./space
import ./statement { Account, ReserveAccount, Statement }
import ./units { Volume }

// The environmental release, in a month when `loss` evaporates.
fn for_environment(lake: Reservoir, month: Month, loss: Int) -> Int {
  min(min(month.environmental_request, month.outlet_limit), lake.contents - loss + month.inflow)
}

// What the reserve needs to end the month full, apart from its own evaporation. The environmental
// release passes through the reserve, so it comes from inflow before storage.
pub fn reserve_need(lake: Reservoir, month: Month, loss: Int) -> Int {
  lake.agreement.reserve.capacity - lake.holdings.reserve + for_environment(lake, month, loss)
}

// The month's statement, given each party's restriction and each holder's evaporation.
pub fn of_month(
  lake: Reservoir,
  month: Month,
  restricted: [Restriction],
  evaporated: Division,
) -> Statement {
  agreement = lake.agreement
  parties = agreement.parties
  holdings = lake.holdings
  requests: List<Volume> = List.filled_by(parties.size, i => month.requests[i] - restricted[i].cut)

  opening = lake.contents
  loss = evaporated.reserve + evaporated.parties.sum()
  carried = holdings.after(evaporated)

  environmental_release = for_environment(lake, month, loss)
  inflow =
    division.of_inflow(month.inflow, reserve_need(lake, month, loss) + evaporated.reserve, parties)
  filled = carried.plus(inflow)
  to_environment = division.of_environmental_release(environmental_release, filled)
  available = filled.minus(to_environment)

  outlet_room = month.outlet_limit - environmental_release
  granted = releases.grant(parties, available.parties, requests, outlet_room)
  prove none_negative(granted) and can_add_up(granted)
  outlet_left = outlet_room - granted.sum()

  needs = releases.needs(parties, requests, granted, outlet_left)
  remaining = shares.minus(available.parties, granted)
  settled = space.settle(parties, remaining, needs, outlet_left)
  prove none_negative(settled.released) and settled.released.sum() >= 0
  prove none_negative(settled.spilled) and can_add_up(settled.spilled)
  both_rounds = shares.plus(granted, settled.released)
  prove none_negative(both_rounds) and can_add_up(both_rounds)
  released = both_rounds.sum()
  spilled = settled.spilled.sum()

  // The parties' water fitted in their space, so a spill means that some inflow got past the
  // reserve.
  prove available.parties.sum() <= holdings.parties.sum() + inflow.parties.sum()
  prove released >= 0
  prove spilled <= inflow.parties.sum()
  prove if spilled > 0 { available.reserve == agreement.reserve.capacity }

  prove holdings.parties.size == parties.size and evaporated.parties.size == parties.size
  prove inflow.parties.size == parties.size and to_environment.parties.size == parties.size
  prove none_negative(settled.kept)
  prove settled.kept.sum() >= 0 and available.reserve >= 0
  prove opening - loss + month.inflow - environmental_release - released - spilled
    == available.reserve + settled.kept.sum()
  statement = Statement {
    opening,
    evaporated: loss,
    inflow: month.inflow,
    environmental_request: month.environmental_request,
    to_environment: environmental_release,
    released,
    spilled,
    closing: opening - loss + month.inflow - environmental_release - released - spilled,
    reserve: ReserveAccount {
      opening: holdings.reserve,
      evaporated: evaporated.reserve,
      inflow: inflow.reserve,
      to_environment: to_environment.reserve,
      closing: available.reserve,
    },
    parties: List.filled_by(parties.size, i => Account {
      opening: holdings.parties[i],
      evaporated: evaporated.parties[i],
      inflow: inflow.parties[i],
      to_environment: to_environment.parties[i],
      requested: month.requests[i],
      stage: restricted[i].stage,
      cut: restricted[i].cut,
      released: both_rounds[i],
      overflow_given: settled.given[i],
      overflow_received: settled.received[i],
      spilled: settled.spilled[i],
      closing: settled.kept[i],
      borrowed: parties[i].borrowed(settled.kept[i]),
    }),
  }

  // The rules speak of the statement, so these tie it to the amounts above.
  proof rules.flows_add_up(
    statement.parties, evaporated.parties, inflow.parties, to_environment.parties, both_rounds,
    settled.given, settled.received, settled.spilled,
  )

  prove every i, account in statement.parties {
    account.opening - account.evaporated + account.inflow == filled.parties[i]
      and account.to_environment == to_environment.parties[i]
      and filled.parties[i] - account.to_environment == available.parties[i]
      and account.released == granted[i] + settled.released[i]
      and account.requested - account.cut == requests[i]
      and account.overflow_given == settled.given[i]
      and account.overflow_received == settled.received[i]
      and account.spilled == settled.spilled[i]
      and account.closing == settled.kept[i]
  }

  prove every i, party in parties {
    remaining[i] <= party.capacity + party.borrow_limit + inflow.parties[i]
  }

  prove rules.leaves_savings_with_their_owner(statement, agreement)
  prove rules.spills_borrowed_water_first(statement, agreement)
  prove statement.opening - statement.evaporated + statement.inflow - filled.reserve
    == filled.parties.sum()

  proof rules.both_rounds_are_fair(
    statement,
    agreement,
    month.outlet_limit,
    granted,
    settled.released,
    settled.received,
    space.empty_room(parties, remaining),
    needs,
  )

  statement
}
