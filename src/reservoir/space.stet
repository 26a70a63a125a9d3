// Fits the parties' water into their space at the end of a month, and decides what would spill.
//
// Water beyond a party's portion is *borrowing* up to the party's borrow limit, and *overflow* past
// that. Overflow is given to the parties that can release it or hold it, and becomes theirs.
// Borrowing stays its owner's, but only gets the room that's still empty after that, which is why
// it spills first.
import ./agreement { Party }
import ./overflow { Passed, is_passed_fairly, pass_on }
import ./releases { are_needs }
import ./shares { are_within, can_add_up, keeps_up, minus, none_negative, plus }
import ./units { Volume }

// Each list has an amount for each party.
pub data Settlement {
  given: List<Int>,
  received: List<Int>,
  released: List<Int>,  // This is part of what was received.
  spilled: List<Int>,
  kept: List<Int>,
}

pub spec fn Settlement.has_none_negative(self) -> Bool {
  none_negative(@given)
    and none_negative(@received)
    and none_negative(@released)
    and none_negative(@spilled)
    and none_negative(@kept)
}

pub spec fn overflow_of(party: Party, held: Int) -> Int {
  max(held - party.capacity - party.borrow_limit, 0)
}

pub spec fn borrowing_of(party: Party, held: Int) -> Int {
  min(max(held - party.capacity, 0), party.borrow_limit)
}

// The borrowing that there was no space for.
pub spec fn evicted_from(party: Party, held: Int, kept: Int) -> Int {
  borrowing_of(party, held) - borrowing_of(party, kept)
}

// `holdings` and `outlet_room` are what's left once the parties have released their own water.
pub fn settle(parties: [Party], holdings: [Int], needs: [Volume], outlet_room: Int) -> Settlement {
  proved require holdings.size == parties.size and none_negative(holdings)
  proved require can_add_up(holdings) and can_add_up(parties.map(party => party.capacity))
  proved require can_add_up(parties.map(party => party.inflow_share))
  proved require are_needs(needs, parties, outlet_room)
  proved require every i in 0..parties.size { needs[i] == 0 or holdings[i] == 0 }

  spec count = parties.size
  spec space = parties.sum(party => party.capacity)

  claim never panics
  claim result.given.size == count
    and result.received.size == count
    and result.released.size == count
  claim result.spilled.size == count and result.kept.size == count
  claim every i in 0..count {
    result.given[i] >= 0
      and 0 <= result.released[i] <= min(result.received[i], needs[i])
      and result.spilled[i] >= 0
      and result.kept[i]
        == holdings[i]
          - result.given[i]
          + result.received[i]
          - result.released[i]
          - result.spilled[i]
  }

  // A party releases what it receives, up to its need, unless the outlet is full.
  claim result.released.sum() <= outlet_room
  claim every i in 0..count {
    result.released[i] == min(result.received[i], needs[i]) or result.released.sum() == outlet_room
  }

  // Only what the portions can't hold between them is spilled.
  claim result.given.sum() == result.received.sum()
  claim result.spilled.sum() == max(holdings.sum() - result.released.sum() - space, 0)
  claim result.kept.sum() == min(holdings.sum() - result.released.sum(), space)

  // Nobody loses or receives more than there is, so step 8's sums fit in an Int.
  claim result.spilled.sum() <= holdings.sum() and every i in 0..count {
    result.given[i] + result.spilled[i] <= holdings.sum() and result.received[i] <= holdings.sum()
  }

  // A party keeps all that fits in its own portion, and no more than it may borrow besides.
  claim every i, party in parties {
    min(holdings[i], party.capacity) <= result.kept[i] <= party.capacity + party.borrow_limit
  }

  // Only a party whose own portion stays full spills anything.
  claim every i, party in parties { result.spilled[i] == 0 or result.kept[i] >= party.capacity }

  // A party gives away only what it may not keep, and stores only what fits in its own portion.
  claim every i, party in parties {
    result.given[i] <= max(holdings[i] - party.capacity - party.borrow_limit, 0)
      and result.received[i] - result.released[i] <= max(party.capacity - holdings[i], 0)
  }

  // While anyone still has room, or water in borrowed space, all overflow has been passed on, so
  // none spilled.
  claim if any i, party in parties { result.kept[i] != party.capacity } {
    every i, party in parties {
      result.given[i] == max(holdings[i] - party.capacity - party.borrow_limit, 0)
    }
  }

  // Overflow goes by inflow shares, and the outlet by capacities.
  claim is_passed_fairly(
    result.received,
    result.released,
    parties,
    empty_room(parties, holdings),
    needs,
  )

  // Each has the same part of its overflow passed on, and the same part of its borrowing spilled.
  claim every i, party in parties {
    every j, other in parties {
      keeps_up(
        result.given[i],
        overflow_of(party, holdings[i]),
        result.given[j],
        overflow_of(other, holdings[j]),
      )
        and keeps_up(
          evicted_from(party, holdings[i], result.kept[i]),
          borrowing_of(party, holdings[i]),
          evicted_from(other, holdings[j], result.kept[j]),
          borrowing_of(other, holdings[j]),
        )
    }
  }

  room = empty_room(parties, holdings)
  excess = List.filled_by(parties.size, i => max(holdings[i] - parties[i].capacity, 0))
  borrowing = List.filled_by(parties.size, i => min(excess[i], parties[i].borrow_limit))
  overflow = minus(excess, borrowing)

  prove are_within(room, parties.map(party => party.capacity))
  prove room.sum() <= space
  prove are_within(excess, holdings)
  prove excess.sum() <= holdings.sum()
  prove none_negative(borrowing) and none_negative(overflow) and none_negative(room)
  prove can_add_up(borrowing) and can_add_up(overflow)

  // Steps 5 and 6.
  Passed { received, released } = pass_on(overflow.sum(), parties, room, needs, outlet_room)
  stored = minus(received, released)
  given = shares.by_weight(received.sum(), overflow)

  // Step 7.
  still_empty = room.sum() - stored.sum()
  evicted = shares.by_weight(max(borrowing.sum() - still_empty, 0), borrowing)
  spilled = plus(evicted, minus(overflow, given))

  proof room_and_excess_balance(parties, holdings, room, excess)
  prove if received.sum() == overflow.sum() { given == overflow } else { evicted == borrowing }

  kept = minus(plus(holdings, stored), plus(given, spilled))
  prove every i in 0..count {
    kept[i] == holdings[i] + stored[i] - overflow[i] - evicted[i]
      and 0 <= stored[i] <= room[i]
      and 0 <= evicted[i] <= borrowing[i]
  }

  prove every i, party in parties {
    overflow[i] == overflow_of(party, holdings[i])
      and borrowing[i] == borrowing_of(party, holdings[i])
      and evicted[i] == evicted_from(party, holdings[i], kept[i])
  }

  // Overflow is left over only once all the room is filled.
  prove received.sum() == overflow.sum() or stored == room

  Settlement { given, received, released, spilled, kept }
}

pub fn empty_room(parties: [Party], holdings: [Int]) -> List<Int> {
  proved require holdings.size == parties.size and none_negative(holdings)

  claim never panics
  claim result.size == parties.size
  claim every i, party in parties { result[i] == max(party.capacity - holdings[i], 0) }

  List.filled_by(parties.size, i => max(parties[i].capacity - holdings[i], 0))
}

proof fn room_and_excess_balance(parties: [Party], holdings: [Int], room: [Int], excess: [Int]) {
  require holdings.size == parties.size, room.size == parties.size, excess.size == parties.size
  require every i, party in parties { holdings[i] + room[i] - excess[i] == party.capacity }

  claim holdings.sum() + room.sum() - excess.sum() == parties.sum(party => party.capacity)

  if parties.size > 0 {
    room_and_excess_balance(parties[1..], holdings[1..], room[1..], excess[1..])
  }
}
