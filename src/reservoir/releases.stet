// Decides how much of each party's request is released.
import ./agreement { Party }
import ./shares { are_within, can_add_up, keeps_up, none_negative }
import ./units { Volume }

// The most that a party could take if it had the dam's outlet to itself.
pub fn deliverable(party: Party, held: Int, request: Int) -> Int {
  min(min(request, held), party.outlet_limit else request)
}

// If the outlet can't pass it all, it's shared by the parties' capacities. Sharing it by their
// requests would reward whoever asked for more than they need.
pub fn grant(parties: [Party], holdings: [Int], requests: [Volume], outlet_room: Int) -> List<Int> {
  proved require holdings.size == parties.size and requests.size == parties.size
  proved require none_negative(holdings) and outlet_room >= 0
  proved require can_add_up(holdings) and can_add_up(parties.map(party => party.capacity))

  claim never panics
  claim are_within(result, holdings) and result.sum() <= outlet_room
  claim every i, party in parties {
    wanted = deliverable(party, holdings[i], requests[i])
    result[i] <= wanted and (result[i] == wanted or result.sum() == outlet_room)
  }

  claim every i, party in parties {
    every j, other in parties {
      result[i] == deliverable(party, holdings[i], requests[i])
        or keeps_up(result[i], party.capacity, result[j], other.capacity)
    }
  }

  limits = List.filled_by(parties.size, i => deliverable(parties[i], holdings[i], requests[i]))
  shares.by_weight_up_to(outlet_room, parties.map(party => party.capacity), limits)
}

// What each party could still release after `granted`, if it had the water and the rest of the
// dam's outlet to itself.
pub fn needs(
  parties: [Party],
  requests: [Volume],
  granted: [Int],
  outlet_room: Int,
) -> List<Volume> {
  proved require requests.size == parties.size and granted.size == parties.size
  proved require outlet_room >= 0
  proved require every i, party in parties {
    0 <= granted[i] <= min(requests[i], party.outlet_limit else requests[i])
  }

  claim never panics
  claim are_needs(result, parties, outlet_room)
  claim every i, party in parties {
    result[i]
      == min(min(requests[i], party.outlet_limit else requests[i]) - granted[i], outlet_room)
  }

  List.filled_by(parties.size, i => {
    allowed = min(requests[i], parties[i].outlet_limit else requests[i])
    min(allowed - granted[i], outlet_room)
  })
}

// There's one for each party, and it fits through the party's own outlet and the dam's.
pub spec fn are_needs(needs: [Volume], parties: [Party], outlet_room: Int) -> Bool {
  outlet_room >= 0 and needs.size == parties.size and every i, party in parties {
    needs[i] <= min(outlet_room, party.outlet_limit else outlet_room)
  }
}
