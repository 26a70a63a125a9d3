// Offers the water that's about to spill to the parties that are still short.
//
// It's always borrowed water that they get, since other overflow spills only once nobody has any
// need left.
import ./agreement { Party }
import ./releases { are_needs }
import ./shares { can_add_up, minus, none_negative, plus }
import ./space { Settlement }
import ./units { Volume }

// `needs` and `outlet_room` are what's left after the second round of releases. What's taken is
// released at once, and counts as overflow given and received.
pub fn offer(
  take settled: Settlement,
  parties: [Party],
  needs: [Volume],
  outlet_room: Int,
) -> Settlement {
  proved require are_needs(needs, parties, outlet_room)
  proved require can_add_up(parties.map(party => party.capacity))
  proved require can_add_up(parties.map(party => party.inflow_share))

  claim never panics

  // It changes only what would have spilled.
  claim result.kept == settled.kept
  claim every i in 0..parties.size {
    result.released[i] >= settled.released[i]
      and result.given[i] + result.spilled[i] == settled.given[i] + settled.spilled[i]
  }

  would_spill = settled.spilled.sum()
  if would_spill == 0 { return settled }

  weights: List<Int> = parties.map(party => party.inflow_share)
  limits: List<Int> = needs.map(need => need)
  taken = shares.by_weight_up_to(would_spill, weights, limits)
  released = releases.grant(parties, taken, needs, outlet_room)
  given = shares.by_weight(released.sum(), settled.spilled)
  Settlement {
    given: plus(settled.given, given),
    received: plus(settled.received, released),
    released: plus(settled.released, released),
    spilled: minus(settled.spilled, given),
    kept: settled.kept,
  }
}
