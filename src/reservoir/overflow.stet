// Passes overflow on to the parties that can release it or hold it.
import ./agreement { Party }
import ./releases { are_needs }
import ./shares { are_within, can_add_up, keeps_up, minus, nearly_keeps_up, none_negative, plus }
import ./units { Volume }

// Each list has an amount for each party. What's received includes what's released.
pub data Passed { received: List<Int>, released: List<Int> }

// Divides `total` by inflow shares. A party can take its empty `room` plus its need, and releases
// what it took, up to that need, through the `outlet_room` that the dam has left.
pub fn pass_on(
  total: Int,
  parties: [Party],
  room: [Int],
  needs: [Volume],
  outlet_room: Int,
) -> Passed {
  proved require total >= 0 and are_needs(needs, parties, outlet_room)
  proved require are_within(room, parties.map(party => party.capacity))
  proved require can_add_up(parties.map(party => party.capacity))
  proved require can_add_up(parties.map(party => party.inflow_share))

  claim never panics
  claim result.received.size == parties.size and are_within(result.released, result.received)
  claim every i in 0..parties.size {
    result.released[i] <= needs[i] and result.received[i] - result.released[i] <= room[i]
  }

  // All that isn't released is stored, as far as there's room.
  claim result.received.sum() == min(total, result.released.sum() + room.sum())

  // A party releases what it receives, up to its need, unless the dam's outlet is full.
  claim result.released.sum() <= outlet_room
  claim every i in 0..parties.size {
    result.released[i] == min(result.received[i], needs[i]) or result.released.sum() == outlet_room
  }

  claim is_passed_fairly(result.received, result.released, parties, room, needs)

  if total == 0 {
    return Passed { received: List.filled(parties.size, 0), released: List.filled(parties.size, 0) }
  }

  // Step 5.
  weights: List<Int> = parties.map(party => party.inflow_share)
  limits = List.filled_by(parties.size, i => room[i] + needs[i])
  taken = shares.by_weight_up_to(total, weights, limits)

  // Step 6.
  released = releases.grant(parties, taken, needs, outlet_room)
  unreleased = minus(taken, released)

  // If the dam's outlet held a party back, it may be left with more than it has room for. That's
  // divided once more, and since the outlet is full, none of it can be released.
  fitting = List.filled_by(parties.size, i => min(unreleased[i], room[i]))
  handed_back = minus(unreleased, fitting)
  room_left = minus(room, fitting)
  taken_later = shares.by_weight_up_to(handed_back.sum(), weights, room_left)
  stored = plus(fitting, taken_later)
  received = plus(released, stored)

  // The second division adds nothing unless some was handed back, and then it rounds once more.
  prove if fitting == unreleased { stored == unreleased }
  prove every i in 0..parties.size {
    every j in 0..parties.size {
      if stored[i] < room[i] {
        keeps_up(taken[i], weights[i], taken[j], weights[j])
          and keeps_up(taken_later[i], weights[i], taken_later[j], weights[j])
          and nearly_keeps_up(received[i], weights[i], received[j], weights[j])
      }
    }
  } by {
    two_divisions_keep_up(
      taken[i],
      taken_later[i],
      weights[i],
      taken[j],
      taken_later[j],
      weights[j],
      received[j],
    )
  }

  Passed { received, released }
}

// Those that still have room received overflow by their inflow shares, and those that the dam's
// outlet held back released it by their capacities. Less can be said once some is handed back.
pub spec fn is_passed_fairly(
  received: [Int],
  released: [Int],
  parties: [Party],
  room: [Int],
  needs: [Volume],
) -> Bool {
  count = parties.size
  received.size == count
    and released.size == count
    and room.size == count
    and needs.size == count
    and every i, party in parties {
      every j, other in parties {
        is_full = received[i] - released[i] == room[i]
        if may_hand_back(received, released, room, needs) {
          is_full
            or nearly_keeps_up(received[i], party.inflow_share, received[j], other.inflow_share)
        } else {
          (is_full or keeps_up(received[i], party.inflow_share, received[j], other.inflow_share))
            and (released[i] == min(received[i], needs[i])
              or keeps_up(released[i], party.capacity, released[j], other.capacity))
        }
      }
    }
}

// Only a party that's left both full and in need can have handed anything back.
pub spec fn may_hand_back(received: [Int], released: [Int], room: [Int], needs: [Volume]) -> Bool {
  require received.size == room.size, released.size == room.size, needs.size == room.size

  any i in 0..room.size {
    released[i] < needs[i] and received[i] - released[i] == room[i]
  }
}

proof fn two_divisions_keep_up(
  first: Int,
  second: Int,
  weight: Int,
  other_first: Int,
  other_second: Int,
  other_weight: Int,
  other_total: Int,
) {
  claim if weight > 0
      and other_total <= other_first + other_second
      and keeps_up(first, weight, other_first, other_weight)
      and keeps_up(second, weight, other_second, other_weight) {
    nearly_keeps_up(first + second, weight, other_total, other_weight)
  }
}
