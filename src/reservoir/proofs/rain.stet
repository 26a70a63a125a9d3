// Why a statement keeps the rule for a gain.
part of rain

// This is `rules.divides_a_gain_by_storage`, said of the gains before there's a statement.
pub spec fn is_fair(gains: Division, lake: Reservoir, month: Month) -> Bool {
  gain = gains.total()
  to_parties = gain - gains.reserve
  held = lake.holdings
  stored = lake.contents - held.reserve
  parties = lake.agreement.parties
  all_shares = parties.sum(party => party.inflow_share)
  need = lake.agreement.reserve.capacity
    - held.reserve
    + min(min(month.environmental_request, month.outlet_limit), lake.contents + gain + month.inflow)

  is_less = gains.reserve * lake.contents < gain * held.reserve
  is_more = gains.reserve * lake.contents > gain * held.reserve
  are_parties_full =
    stored + to_parties >= lake.agreement.capacity - lake.agreement.reserve.capacity
  has_reason = (is_less and gains.reserve == need)
    or (is_more and gains.reserve + month.inflow <= need and are_parties_full)

  gains.parties.size == parties.size
    and if stored == 0 {
      gains.reserve == min(gain, need) and every i, amount in gains.parties {
        is_proportional(amount, to_parties, parties[i].inflow_share, all_shares)
      }
    } else {
      (is_proportional(gains.reserve, gain, held.reserve, lake.contents)
          and every i, amount in gains.parties {
            is_proportional(amount, gain, held.parties[i], lake.contents)
          })
        or (has_reason and every i, amount in gains.parties {
          is_proportional(amount, to_parties, held.parties[i], stored)
        })
    }
}

pub proof fn is_reported_fairly(
  statement: Statement,
  gains: Division,
  lake: Reservoir,
  month: Month,
) {
  require is_fair(gains, lake, month)
  require statement.opening == lake.contents, statement.reserve.opening == lake.holdings.reserve
  require statement.evaporated == -gains.total(), statement.reserve.evaporated == -gains.reserve
  require statement.inflow == month.inflow
  require statement.environmental_request == month.environmental_request
  require statement.parties.size == gains.parties.size
  require every i, account in statement.parties {
    account.opening == lake.holdings.parties[i] and account.evaporated == -gains.parties[i]
  }

  require rules.serves_the_environment_first(statement, month.outlet_limit)
  require rules.divides_inflow_as_agreed(statement, lake.agreement)

  claim rules.divides_a_gain_by_storage(statement, lake.agreement)
}

// `moved` is the same month as `trial`, but the reserve has kept what `trial` wasted. Both
// release the same, since a month that spills releases the most that any division could.
proof fn moving_it_stops_the_waste(
  trial: Statement,
  moved: Statement,
  agreement: Agreement,
  outlet_limit: Int,
) {
  spec wasted = min(trial.spilled, agreement.capacity - trial.closing)

  require wasted > 0, moved.reserve.closing == trial.reserve.closing + wasted
  require moved.closing + moved.released + moved.spilled
    == trial.closing + trial.released + trial.spilled
  require moved.to_environment == trial.to_environment, moved.spilled >= 0
  require moved.closing - moved.reserve.closing <= agreement.capacity - agreement.reserve.capacity
  require rules.are_portions_full(trial, agreement)
  require moved.spilled == 0 or rules.are_portions_full(moved, agreement)
  require are_within_limits(trial, agreement, outlet_limit)
  require are_within_limits(moved, agreement, outlet_limit)
  require every i, account in moved.parties {
    rules.after_cut(account) == rules.after_cut(trial.parties[i])
  }

  require rules.leaves_nobody_short_in_a_spill(trial, agreement, outlet_limit)
  require rules.leaves_nobody_short_in_a_spill(moved, agreement, outlet_limit)

  claim rules.spills_only_when_full(moved, agreement) and rules.are_portions_full(moved, agreement)
  claim rules.can_release_no_more(moved, agreement, outlet_limit)
}

// No release is more than its request or an outlet's limit.
spec fn are_within_limits(month: Statement, agreement: Agreement, outlet_limit: Int) -> Bool {
  month.released == month.parties.sum(account => account.released)
    and rules.releases_only_what_each_has(month)
    and rules.stays_within_outlet_limits(month, agreement, outlet_limit)
}
