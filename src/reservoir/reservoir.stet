// A reservoir that's shared under an agreement, and is run a month at a time.
import ./agreement { Agreement }
import ./curve { Curve, covers, never_narrows }
import ./division { Division }
import ./drought { MonthOfYear }
import ./flows
import ./rain
import ./restrictions
import ./rules
import ./statement { Statement }
import ./units { Depth, Volume }

pub data Month {
  inflow: Volume,
  evaporation_depth: Depth = 0,  // A negative depth is a gain.
  outlet_limit: Volume,  // The most that the dam can release in the month, for everyone together.
  environmental_request: Volume = 0,
  requests: List<Volume>,              // One for each party, in the agreement's order.
  month_of_year: MonthOfYear? = none,  // This is needed if some drought plan's trigger is a list.
}

// Callers from before drought plans name this as the only failure of `advance`, and list its
// fields. A second type or a third field would stop them compiling, so the reason is a method.
pub data RefusedMonth { parties: Size, requests: Size }
pub type WrongRequestCount = RefusedMonth

pub type MonthProblem = wrong_request_count | no_month_of_year

pub fn RefusedMonth.reason(self) -> MonthProblem {
  if @requests != @parties { :wrong_request_count } else { :no_month_of_year }
}

pub RefusedMonth is Shown {
  fn text(self) -> Text {
    match @reason() {
      :wrong_request_count =>
        "the month needs one request for each party, which is {@parties} and not {@requests}"
      :no_month_of_year =>
        "the month has to say which month of the year it is, since a trigger is a list"
    }
  }
}

// `contents` follows from what crosses the reservoir's edge alone, and not from the holdings.
pub type Reservoir {
  pub readonly agreement: Agreement,
  pub readonly contents: Volume,
  pub readonly holdings: Division,
  pub readonly stages: List<Size>,  // Each party's stage last month.
  curve: Curve,
}
  claim @agreement.is_sound() and @agreement.has_sound_plans()
  claim @curve.points == @agreement.curve and @curve.capacity == @agreement.capacity
  claim @holdings.parties.size == @agreement.parties.size and @holdings.has_none_negative()
  claim @stages.size == @agreement.parties.size

  // The parties' holdings and the common reserve always equal the reservoir's contents.
  claim @holdings.reserve + @holdings.parties.sum() == @contents

  // Everything that's held fits in space that its holder owns or may borrow.
  claim @contents <= @agreement.capacity
  claim @holdings.reserve <= @agreement.reserve.capacity
  claim @holdings.parties.sum() <= @agreement.parties.sum(party => party.capacity)
  claim every i, party in @agreement.parties {
    @holdings.parties[i] <= party.capacity + party.borrow_limit
  }

// Fails if the agreement makes no sense.
pub fn Reservoir.new(take agreement: Agreement) -> Reservoir
    fails agreement.Problem | curve.Problem {
  claim never panics
  claim succeeds
    == (agreement.is_sound()
      and agreement.names_each_party()
      and agreement.has_sound_plans()
      and covers(agreement.curve, agreement.capacity)
      and never_narrows(agreement.curve))
  claim if succeeds {
    result.agreement == agreement
      and result.holdings.reserve == agreement.reserve.initial_storage
      and every i, party in agreement.parties {
        result.holdings.parties[i] == party.initial_storage and result.stages[i] == 0
      }
  }

  agreement.check()
  curve = Curve(agreement.curve, agreement.capacity)
  holdings = Division {
    reserve: agreement.reserve.initial_storage,
    parties: agreement.parties.map(party => party.initial_storage),
  }

  contents = holdings.reserve + holdings.parties.sum()
  stages = List.filled(agreement.parties.size, Size(0))
  Reservoir { agreement, contents, holdings, stages, curve }
}

// Runs one month: the drought plans' cuts, evaporation, inflow, the environmental release, the
// parties' releases of their own water, overflow and the releases from it, and then spills, which
// are first offered to the parties that are still short.
pub fn Reservoir.advance(edit self, month: Month) -> Statement fails RefusedMonth {
  spec before = old self

  claim never panics
  claim terminates
  claim @agreement == before.agreement
  claim fails
    == (month.requests.size != @agreement.parties.size
      or (month.month_of_year is none and rules.has_a_list_of_triggers(@agreement)))
  claim if fails { identical(self, before) }

  // The statement is about this month, and starts and ends with what's really held.
  claim if succeeds {
    result.inflow == month.inflow
      and result.environmental_request == month.environmental_request
      and result.parties.map(a => a.requested) == month.requests
      and before.holds(result.opening, result.reserve.opening, result.parties.map(a => a.opening))
      and @holds(result.closing, result.reserve.closing, result.parties.map(a => a.closing))
      and result.parties.map(a => a.stage) == @stages
  }

  // The rules, in the order of rules.stet.
  claim if succeeds { rules.accounts_for_every_unit(result) }
  claim if succeeds {
    rules.reports_shortages(result, @agreement, month.outlet_limit)
  }

  claim if succeeds {
    rules.follows_drought_plans(result, @agreement, before.stages, month.month_of_year)
  }

  claim if succeeds {
    rules.spares_essential_use_and_full_portions(result, @agreement)
  }

  claim if succeeds {
    rules.evaporates_by_the_curve(result, @agreement, month.evaporation_depth)
  }

  claim if succeeds { rules.divides_a_loss_by_storage(result) }
  claim if succeeds { rules.divides_a_gain_by_storage(result, @agreement) }
  claim if succeeds {
    rules.moves_only_spare_gain_to_the_reserve(result, @agreement, month.outlet_limit)
  }

  claim if succeeds { rules.divides_inflow_as_agreed(result, @agreement) }
  claim if succeeds {
    rules.serves_the_environment_first(result, month.outlet_limit)
  }

  claim if succeeds { rules.shares_the_environmental_release(result) }
  claim if succeeds { rules.releases_only_what_each_has(result) }
  claim if succeeds {
    rules.stays_within_outlet_limits(result, @agreement, month.outlet_limit)
  }

  claim if succeeds {
    rules.leaves_nobody_short_beside_water(result, @agreement, month.outlet_limit)
  }

  claim if succeeds { rules.shares_the_outlet_by_capacity(result, @agreement) }
  claim if succeeds { rules.passes_overflow_only_into_room(result, @agreement) }
  claim if succeeds {
    rules.shares_overflow_by_inflow_share(result, @agreement, month.outlet_limit)
  }

  claim if succeeds { rules.releases_own_water_first(result, @agreement) }
  claim if succeeds {
    rules.shares_the_outlet_for_overflow(result, @agreement, month.outlet_limit)
  }

  claim if succeeds { rules.spills_only_when_full(result, @agreement) }
  claim if succeeds { rules.spills_borrowed_water_first(result, @agreement) }
  claim if succeeds { rules.shares_spills_in_proportion(result, @agreement) }
  claim if succeeds {
    rules.leaves_nobody_short_in_a_spill(result, @agreement, month.outlet_limit)
  }

  claim if succeeds { rules.leaves_savings_with_their_owner(result, @agreement) }
  claim if succeeds {
    rules.shares_borrowed_water_by_inflow_share(result, @agreement, month.outlet_limit)
  }

  parties = @agreement.parties
  if month.requests.size != parties.size
      or (month.month_of_year is none and @agreement.is_seasonal()) {
    fail RefusedMonth { parties: parties.size, requests: month.requests.size }
  }

  restricted = List.filled_by(
    parties.size,
    i => restrictions.of_party(
      parties[i],
      @holdings.parties[i],
      @stages[i],
      month.month_of_year,
      month.requests[i],
    ),
  )

  loss = @curve.evaporation(
    @contents, month.evaporation_depth, @agreement.area_depth_per_volume, month.inflow,
  )

  statement = if loss >= 0 {
    flows.of_month(self, month, restricted, division.by_storage(loss, @holdings))
  } else {
    gains = rain.divide(-loss, self, month, restricted)
    wet = flows.of_month(self, month, restricted, gains.negated())
    proof rain.is_reported_fairly(wet, gains, self, month)
    wet
  }

  @contents = statement.closing
  @holdings = Division {
    reserve: statement.reserve.closing,
    parties: statement.parties.map(account => account.closing),
  }

  @stages = restricted.map(restriction => restriction.stage)
  statement
}

spec fn Reservoir.holds(self, contents: Int, reserve: Int, parties: [Int]) -> Bool {
  @contents == contents and @holdings.reserve == reserve and @holdings.parties == parties
}
