// Why a statement keeps the rule for a gain.
part of rain

// This is `rules.divides_a_gain_by_storage`, said of the gains before there's a statement.
pub spec fn is_fair(gains: Division, lake: Reservoir, month: Month) -> Bool {
  gain = gains.total()
  to_parties = gain - gains.reserve
  held = lake.holdings
  stored = lake.contents - held.reserve
  parties = lake.agreement.parties
  all_shares = parties.sum(party => party.inflow_share)
  need = lake.agreement.reserve.capacity
    - held.reserve
    + min(min(month.environmental_request, month.outlet_limit), lake.contents + gain + month.inflow)

  is_less = gains.reserve * lake.contents < gain * held.reserve
  is_more = gains.reserve * lake.contents > gain * held.reserve
  are_parties_full =
    stored + to_parties >= lake.agreement.capacity - lake.agreement.reserve.capacity
  has_reason = (is_less and gains.reserve == need)
    or (is_more and gains.reserve + month.inflow <= need and are_parties_full)

  gains.parties.size == parties.size
    and if stored == 0 {
      gains.reserve == min(gain, need) and every i, amount in gains.parties {
        is_proportional(amount, to_parties, parties[i].inflow_share, all_shares)
      }
    } else {
      (is_proportional(gains.reserve, gain, held.reserve, lake.contents)
          and every i, amount in gains.parties {
            is_proportional(amount, gain, held.parties[i], lake.contents)
          })
        or (has_reason and every i, amount in gains.parties {
          is_proportional(amount, to_parties, held.parties[i], stored)
        })
    }
}

pub proof fn is_reported_fairly(
  statement: Statement,
  gains: Division,
  lake: Reservoir,
  month: Month,
) {
  require is_fair(gains, lake, month)
  require statement.opening == lake.contents, statement.reserve.opening == lake.holdings.reserve
  require statement.evaporated == -gains.total(), statement.reserve.evaporated == -gains.reserve
  require statement.inflow == month.inflow
  require statement.environmental_request == month.environmental_request
  require statement.parties.size == gains.parties.size
  require every i, account in statement.parties {
    account.opening == lake.holdings.parties[i] and account.evaporated == -gains.parties[i]
  }

  require rules.serves_the_environment_first(statement, month.outlet_limit)
  require rules.divides_inflow_as_agreed(statement, lake.agreement)

  claim rules.divides_a_gain_by_storage(statement, lake.agreement)
}
