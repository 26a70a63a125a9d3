// Divides the water that concerns everyone between the common reserve and the parties.
import ./agreement { Party }
import ./shares { are_within, is_proportional, none_negative }

// Some water, and whose it is. The parties are in the agreement's order.
pub data Division { reserve: Int, parties: List<Int> }

internal spec fn Division.total(self) -> Int { @reserve + @parties.sum() }

internal spec fn Division.has_none_negative(self) -> Bool {
  @reserve >= 0 and none_negative(@parties)
}

internal spec fn Division.is_within(self, limits: Division) -> Bool {
  0 <= @reserve <= limits.reserve and are_within(@parties, limits.parties)
}

// Nobody is left with less than nothing, or with more than an Int can count.
internal spec fn Division.can_bear(self, losses: Division) -> Bool {
  0 <= @reserve - losses.reserve <= Int.max_value()
    and losses.parties.size == @parties.size
    and every i, held in @parties { 0 <= held - losses.parties[i] <= Int.max_value() }
}

internal fn Division.plus(self, gains: Division) -> Division {
  proved require gains.parties.size == @parties.size
  proved require @has_none_negative() and gains.has_none_negative()
  proved require @total() + gains.total() <= Int.max_value()

  claim never panics

  Division { reserve: @reserve + gains.reserve, parties: shares.plus(@parties, gains.parties) }
}

// What's left after each holder's loss. A negative loss, as in a wet month's evaporation, adds to
// it.
internal fn Division.minus(self, losses: Division) -> Division {
  proved require @can_bear(losses)

  claim never panics
  claim result.reserve == @reserve - losses.reserve and result.has_none_negative()
  claim result.parties.size == @parties.size
  claim result.parties.sum() == @parties.sum() - losses.parties.sum()
  claim every i, held in @parties { result.parties[i] == held - losses.parties[i] }

  Division {
    reserve: @reserve - losses.reserve,
    parties: List.filled_by(@parties.size, i => @parties[i] - losses.parties[i]),
  }
}

// Gains, as the negative evaporation that they're reported as.
internal fn Division.negated(self) -> Division {
  proved require @has_none_negative()

  claim never panics
  claim result.reserve == -@reserve and result.parties.sum() == -@parties.sum()
  claim result.parties.size == @parties.size
  claim every i, amount in @parties { result.parties[i] == -amount }

  Division { reserve: -@reserve, parties: @parties.map(amount => -amount) }
}

// Evaporation, or a gain, goes to those who store water, in proportion to what they store.
pub fn by_storage(amount: Int, stored: Division) -> Division {
  proved require stored.has_none_negative() and amount >= 0
  proved require amount == 0 or stored.total() > 0

  claim never panics
  claim result.total() == amount and result.has_none_negative()
  claim result.parties.size == stored.parties.size
  claim if amount <= stored.total() { result.is_within(stored) }
  claim if stored.total() > 0 {
    is_proportional(result.reserve, amount, stored.reserve, stored.total())
      and every i, held in stored.parties {
        is_proportional(result.parties[i], amount, held, stored.total())
      }
  }

  var parts = shares.by_weight(amount, stored.parties + [stored.reserve])
  reserve = parts.pop() else panic("the reserve has a share")
  Division { reserve, parties: parts }
}

// The reserve takes what it needs from the inflow, and the parties divide the rest by their shares.
pub fn of_inflow(inflow: Int, reserve_need: Int, parties: [Party]) -> Division {
  proved require inflow >= 0 and reserve_need >= 0 and parties.size > 0

  claim never panics
  claim result.total() == inflow and result.has_none_negative()
  claim result.reserve == min(inflow, reserve_need) and result.parties.size == parties.size
  claim every i, party in parties {
    is_proportional(
      result.parties[i],
      inflow - result.reserve,
      party.inflow_share,
      parties.sum(each => each.inflow_share),
    )
  }

  reserve = min(inflow, reserve_need)
  weights: List<Int> = parties.map(party => party.inflow_share)
  Division { reserve, parties: shares.by_weight(inflow - reserve, weights) }
}

// The environmental release comes from the reserve. The parties make up what the reserve lacks, in
// proportion to what they hold.
pub fn of_environmental_release(release: Int, held: Division) -> Division {
  proved require held.has_none_negative() and 0 <= release <= held.total()

  claim never panics
  claim result.total() == release and result.is_within(held)
  claim result.reserve == min(release, held.reserve)
  claim if held.parties.sum() > 0 {
    every i, amount in held.parties {
      is_proportional(result.parties[i], release - result.reserve, amount, held.parties.sum())
    }
  }

  reserve = min(release, held.reserve)
  Division { reserve, parties: shares.by_weight(release - reserve, held.parties) }
}
