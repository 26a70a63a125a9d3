// Decides what the outlets pass, in each of a month's three rounds of releases.
import ./agreement { Party }
import ./shares { are_within, can_add_up, keeps_up, none_negative }
import ./units { Volume }

// The most that a party could release if it had the dam's outlet to itself.
fn deliverable(party: Party, water: Int, want: Int) -> Int {
  min(min(want, water), party.outlet_limit else want)
}

// One round of releases. Each party has some `water` to draw on, and `wants` some of it. At step 4
// those are its own water and its request, and at steps 6 and 8 the overflow that it took and its
// need.
//
// If the dam's outlet can't pass it all, it's shared by the parties' capacities. Sharing it by
// their wants would reward whoever asked for more than they need.
pub fn grant(parties: [Party], water: [Int], wants: [Volume], outlet_room: Int) -> List<Int> {
  proved require water.size == parties.size and wants.size == parties.size
  proved require none_negative(water) and outlet_room >= 0
  proved require can_add_up(water) and can_add_up(parties.map(party => party.capacity))

  claim never panics
  claim are_within(result, water) and result.sum() <= outlet_room
  claim every i, party in parties {
    most = deliverable(party, water[i], wants[i])
    result[i] <= most and (result[i] == most or result.sum() == outlet_room)
  }

  claim every i, party in parties {
    every j, other in parties {
      result[i] == deliverable(party, water[i], wants[i])
        or keeps_up(result[i], party.capacity, result[j], other.capacity)
    }
  }

  limits = List.filled_by(parties.size, i => deliverable(parties[i], water[i], wants[i]))
  shares.by_weight_up_to(outlet_room, parties.map(party => party.capacity), limits)
}

// What each party could still release after `granted`, if it had the water and the rest of the
// dam's outlet to itself.
pub fn needs(
  parties: [Party],
  requests: [Volume],
  granted: [Int],
  outlet_room: Int,
) -> List<Volume> {
  proved require requests.size == parties.size and granted.size == parties.size
  proved require outlet_room >= 0
  proved require every i, party in parties {
    0 <= granted[i] <= min(requests[i], party.outlet_limit else requests[i])
  }

  claim never panics
  claim are_needs(result, parties, outlet_room)
  claim every i, party in parties {
    result[i]
      == min(min(requests[i], party.outlet_limit else requests[i]) - granted[i], outlet_room)
  }

  List.filled_by(parties.size, i => {
    allowed = min(requests[i], parties[i].outlet_limit else requests[i])
    min(allowed - granted[i], outlet_room)
  })
}

// There's one for each party, and it fits through the party's own outlet and the dam's.
pub spec fn are_needs(needs: [Volume], parties: [Party], outlet_room: Int) -> Bool {
  outlet_room >= 0 and needs.size == parties.size and every i, party in parties {
    needs[i] <= min(outlet_room, party.outlet_limit else outlet_room)
  }
}
