// Offers the water that's about to spill to the parties that are still short, which is step 8.
// `space.settle` has already decided what would spill.
//
// It's always borrowed water that they get, since other overflow spills only once nobody has any
// need left.
import ./agreement { Party }
import ./releases { are_needs }
import ./shares { can_add_up, keeps_up, minus, none_negative, plus }
import ./space { Settlement }
import ./units { Volume }

// `needs` and `outlet_room` are those that `settled` was given. What's taken is released at once,
// and counts as overflow given and received.
pub fn offer(
  take settled: Settlement,
  parties: [Party],
  needs: [Volume],
  outlet_room: Int,
) -> Settlement {
  proved require can_offer(settled, needs, outlet_room) and are_needs(needs, parties, outlet_room)
  proved require can_add_up(parties.map(party => party.capacity))
  proved require can_add_up(parties.map(party => party.inflow_share))

  spec count = parties.size
  spec before = old settled
  spec unused = outlet_room - before.released.sum()
  spec passed = result.released.sum() - before.released.sum()

  claim never panics
  claim result.given.size == count and result.received.size == count
  claim result.released.size == count and result.spilled.size == count

  // It changes only what would have spilled.
  claim result.kept == before.kept
  claim every i in 0..count {
    0 <= result.spilled[i] <= before.spilled[i]
      and result.given[i] - before.given[i] == before.spilled[i] - result.spilled[i]
      and 0 <= result.released[i] - before.released[i] <= min(needs[i] - before.released[i], unused)
      and result.received[i] - before.received[i] == result.released[i] - before.released[i]
  }

  claim 0 <= passed <= unused and result.spilled.sum() == before.spilled.sum() - passed
  claim result.given.sum() == before.given.sum() + passed
  claim result.received.sum() == before.received.sum() + passed
  claim passed > 0 or result == before
  claim passed == 0 or any i in 0..count { before.released[i] < needs[i] }
  claim passed == 0 or any i in 0..count { result.given[i] > before.given[i] }

  // Water still spills only once every need is met, or the dam's outlet is full.
  claim result.spilled.sum() == 0
    or passed == unused
    or every i in 0..count { result.released[i] == needs[i] }

  // The water goes by inflow shares and a busy outlet by capacities, and each borrower has the same
  // part of its spill passed on.
  claim every i, party in parties {
    every j, other in parties {
      ours = result.released[i] - before.released[i]
      theirs = result.released[j] - before.released[j]
      ours == min(needs[i] - before.released[i], unused)
        or keeps_up(ours, party.inflow_share, theirs, other.inflow_share)
        or (passed == unused and keeps_up(ours, party.capacity, theirs, other.capacity))
    }
  }

  claim every i in 0..count {
    every j in 0..count {
      keeps_up(
        result.given[i] - before.given[i],
        before.spilled[i],
        result.given[j] - before.given[j],
        before.spilled[j],
      )
    }
  }

  would_spill = settled.spilled.sum()
  if would_spill == 0 { return settled }

  outlet_left = outlet_room - settled.released.sum()
  unmet = List.filled_by(parties.size, i => min(needs[i] - settled.released[i], outlet_left))
  taken = shares.by_weight_up_to(would_spill, parties.map(party => party.inflow_share), unmet)
  released = releases.grant(parties, taken, needs, outlet_left)
  prove released.sum() <= taken.sum() <= would_spill
  prove released == taken or released.sum() == outlet_left
  prove taken == unmet or taken.sum() == would_spill
  prove every i, party in parties {
    every j, other in parties {
      released[i] < taken[i]
        or released[i] == unmet[i]
        or keeps_up(released[i], party.inflow_share, released[j], other.inflow_share)
    }
  }

  given = shares.by_weight(released.sum(), settled.spilled)
  prove released.sum() == 0 or any i in 0..parties.size { given[i] > 0 }
  Settlement {
    given: plus(settled.given, given),
    received: plus(settled.received, released),
    released: plus(settled.released, released),
    spilled: minus(settled.spilled, given),
    kept: settled.kept,
  }
}

// Each list has an amount for each need, the releases are within the needs and the outlet, and no
// sum that the offer makes is too large for an Int.
spec fn can_offer(settled: Settlement, needs: [Volume], outlet_room: Int) -> Bool {
  count = needs.size

  settled.given.size == count
    and settled.received.size == count
    and settled.released.size == count
    and settled.spilled.size == count
    and none_negative(settled.spilled)
    and can_add_up(settled.spilled)
    and settled.released.sum() <= outlet_room
    and every i in 0..count {
      0 <= settled.given[i] <= Int.max_value() - settled.spilled[i]
        and 0 <= settled.released[i] <= needs[i]
        and 0 <= settled.received[i] <= Int.max_value() - needs[i]
    }
}
