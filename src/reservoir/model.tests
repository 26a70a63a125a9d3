// Compares the library with a slow, plain model of the rules, which calls none of its code.
import ./agreement { Agreement, Party, Reserve }
import ./curve { Point }
import ./reservoir { Month, Reservoir }
import ./statement { Account, ReserveAccount, Statement }
import ./units { Depth }

// Rounds each share down, and then hands out what's left a unit at a time.
fn split(total: Int, weights: [Int]) -> List<Int> {
  if total == 0 { return weights.map(_ => 0) }
  whole = weights.sum()
  var shares = weights.map(weight => total * weight / whole)
  while shares.sum() < total {
    owed = List.filled_by(weights.size, i => total * weights[i] - shares[i] * whole)
    shares[owed.find(owed.max() else 0) else 0] += 1
  }

  shares
}

// Sets aside one whose share reaches its limit, and starts again with the others.
fn split_up_to(total: Int, weights: [Int], limits: [Int]) -> List<Int> {
  if weights.sum() == 0 { return weights.map(_ => 0) }
  for i in reverse 0..weights.size {
    if weights[i] == 0 or total * weights[i] < limits[i] * weights.sum() { continue }
    var others = copy weights
    others[i] = 0
    var shares = split_up_to(total - limits[i], others, limits)
    shares[i] = limits[i]
    return shares
  }

  split(total, weights)
}

// `held` has each party's water, and then the reserve's.
fn model_month(agreement: Agreement, edit held: List<Int>, month: Month, loss: Int) -> Statement {
  parties = agreement.parties
  last = parties.size
  opening = copy held

  evaporated = split(loss, held)
  for i in 0..=last { held[i] -= evaporated[i] }

  river = min(min(month.environmental_request, month.outlet_limit), held.sum() + month.inflow)
  refill = min(month.inflow, agreement.reserve.capacity + river - held[last])
  inflow = split(month.inflow - refill, parties.map(party => Int(party.inflow_share))) + [refill]
  for i in 0..=last { held[i] += inflow[i] }

  from_reserve = min(river, held[last])
  to_river = split(river - from_reserve, held[..last]) + [from_reserve]
  for i in 0..=last { held[i] -= to_river[i] }

  var wanted = List.filled_by(last, i => min(month.requests[i], held[i]))
  for i, party in parties {
    if party.outlet_limit is some(limit) and limit < wanted[i] { wanted[i] = limit }
  }

  capacities = parties.map(party => Int(party.capacity))
  released = split_up_to(month.outlet_limit - river, capacities, wanted)
  for i in 0..last { held[i] -= released[i] }

  overflow = List.filled_by(last, i => max(held[i] - capacities[i] - parties[i].borrow_limit, 0))
  room = List.filled_by(last, i => max(capacities[i] - held[i], 0))
  received = split_up_to(overflow.sum(), parties.map(party => Int(party.inflow_share)), room)
  given = split(received.sum(), overflow)
  for i in 0..last { held[i] += received[i] - given[i] }

  // What's above the crest goes over it: the borrowed water, and then the overflow that's left.
  spill = max(held.sum() - agreement.capacity, 0)
  borrowed = List.filled_by(last, i => (held[i] - capacities[i]).clamp(0, parties[i].borrow_limit))
  first = split(min(spill, borrowed.sum()), borrowed)
  second = split(spill - first.sum(), List.filled_by(last, i => overflow[i] - given[i]))
  for i in 0..last { held[i] -= first[i] + second[i] }

  Statement {
    opening: opening.sum(),
    evaporated: loss,
    inflow: month.inflow,
    environmental_request: month.environmental_request,
    to_environment: river,
    released: released.sum(),
    spilled: spill,
    closing: held.sum(),
    reserve: ReserveAccount {
      opening: opening[last],
      evaporated: evaporated[last],
      inflow: refill,
      to_environment: from_reserve,
      closing: held[last],
    },
    parties: List.filled_by(last, i => Account {
      opening: opening[i],
      evaporated: evaporated[i],
      inflow: inflow[i],
      to_environment: to_river[i],
      requested: month.requests[i],
      released: released[i],
      overflow_given: given[i],
      overflow_received: received[i],
      spilled: first[i] + second[i],
      closing: held[i],
      borrowed: max(held[i] - capacities[i], 0),
    }),
  }
}

// The volumes are small, so that portions often fill, empty and tie.
type Small = Int where 0 <= it <= 30
type Positive = Int where 1 <= it <= 30

data Terms { capacity: Positive, share: Positive, borrow_limit: Small, outlet_limit: Small? }
type FewTerms = List<Terms> where 1 <= it.size <= 4
data Weather { inflow: u8, depth: Small, outlet_limit: u8, river: Small, requests: [Small; 4] }

test "every statement matches the model's" (
  terms: FewTerms,
  reserve: Small,
  record: List<Weather>,
) {
  parties = List.filled_by(terms.size, i => Party {
    name: "party {i}",
    capacity: terms[i].capacity,
    inflow_share: terms[i].share,
    borrow_limit: terms[i].borrow_limit,
    outlet_limit: terms[i].outlet_limit,
  })

  // The area is 1 more than the volume, and 101 of area times depth make a unit, so no loss is
  // halfway between two units.
  capacity = reserve + parties.sum(party => party.capacity)
  agreement = Agreement {
    capacity,
    reserve: Reserve { capacity: reserve },
    parties,
    curve: [Point { volume: 0, area: 1 }, Point { volume: 200, area: 201 }],
    area_depth_per_volume: 101,
  }

  var lake = Reservoir(agreement), held = List.filled(parties.size + 1, 0)
  for weather in record {
    month = Month {
      inflow: weather.inflow,
      evaporation_depth: Depth(weather.depth),
      outlet_limit: weather.outlet_limit,
      environmental_request: weather.river,
      requests: List.filled_by(parties.size, i => weather.requests[i]),
    }

    loss = min(((held.sum() + 1) * weather.depth + 50) / 101, held.sum())
    expect lake.advance(month) == model_month(agreement, edit held, month, loss)
  }
}
