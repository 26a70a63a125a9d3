// Who owns which part of the reservoir and its inflow, and what each holds at the start.
import json { Json }
import unicode
import ./curve { Point }
import ./drought { DroughtPlan }
import ./units { AreaDepthPerVolume, Volume, max_volume }

// Each party owns some of the capacity and some of the inflow.
pub type Part = Int where 1 <= it <= max_volume

pub data Party {
  name: Text,
  capacity: Part,
  inflow_share: Part,  // A weight, which counts in proportion to the other parties' shares.
  initial_storage: Volume = 0,
  borrow_limit: Volume = 0,      // The most that it may keep in other parties' empty space.
  outlet_limit: Volume? = none,  // The most that its own offtake can pass in a month.
  drought_plan: DroughtPlan? = none,
}

// How much of a holding is in other parties' space.
internal fn Party.borrowed(self, held: Int) -> Int { max(held - @capacity, 0) }

// The space that belongs to no party. Its water is for the environmental release.
pub data Reserve { capacity: Volume = 0, initial_storage: Volume = 0 }

pub data Agreement {
  capacity: Volume,
  reserve: Reserve = Reserve {},
  parties: List<Party>,
  curve: List<Point>,
  area_depth_per_volume: AreaDepthPerVolume,
}

pub Agreement is Json

pub type Problem =
  | no_parties
  | blank_name
  | repeated_name(Text)
  | capacities_differ(portions: i128, capacity: Volume)
  | shares_too_large
  | reserve_overfull
  | party_overfull(Text)
  | no_space_to_borrow
  | bad_drought_plan(party: Text, problem: drought.Problem)

pub Problem is Shown {
  fn text(self) -> Text {
    match self {
      :no_parties => "there has to be at least one party"
      :blank_name => "each party has to have a name"
      :repeated_name(name) => "two parties are called {name}"
      :capacities_differ(portions, capacity) =>
        "the portions and the reserve add up to {portions}, but the capacity is {capacity}"
      :shares_too_large => "the inflow shares add up to more than {max_volume}"
      :reserve_overfull => "the reserve starts with more than its capacity"
      :party_overfull(name) => "{name} starts with more than its capacity and its borrow limit"
      :no_space_to_borrow => "the parties start with more than their portions can hold together"
      :bad_drought_plan(party, problem) => "in {party}'s drought plan, {problem.message}"
    }
  }
}

// The space is all shared out, the shares aren't too large to add up, and the water that's there at
// the start fits.
pub spec fn Agreement.is_sound(self) -> Bool {
  @parties.size > 0
    and @reserve.capacity + @parties.sum(party => party.capacity) == @capacity
    and @parties.sum(party => party.inflow_share) <= max_volume
    and @reserve.initial_storage <= @reserve.capacity
    and @parties.sum(party => party.initial_storage) <= @parties.sum(party => party.capacity)
    and every party in @parties { party.initial_storage <= party.capacity + party.borrow_limit }
}

pub spec fn Agreement.has_sound_plans(self) -> Bool {
  every party in @parties {
    if party.drought_plan is some(plan) { plan.is_sound(party.capacity) }
  }
}

// Whether some party's triggers depend on the month of the year.
internal fn Agreement.is_seasonal(self) -> Bool {
  @parties.any(party => party.drought_plan is some(plan) and plan.is_seasonal())
}

// No name is blank, and any two differ by more than the spaces around them.
pub spec fn Agreement.names_each_party(self) -> Bool {
  every i in 0..@parties.size { has_own_name(@parties, i) }
}

spec fn has_own_name(parties: [Party], at: Int) -> Bool {
  require 0 <= at < parties.size

  name = unicode.trim(parties[at].name)
  not name.is_empty() and every earlier in 0..at { unicode.trim(parties[earlier].name) != name }
}

// Fails if the terms contradict each other. The curve is checked by `Curve.new`.
internal fn Agreement.check(self) fails Problem {
  claim never panics
  claim succeeds == (@is_sound() and @names_each_party() and @has_sound_plans())

  if @parties.is_empty() { fail :no_parties }
  var names = Set<Text>()
  for i, party in @parties {
    // The set has exactly the names so far.
    invariant every j in 0..i { names.has(unicode.trim(@parties[j].name)) }
    invariant every seen in names {
      any j in 0..i { unicode.trim(@parties[j].name) == seen }
    }

    name = unicode.trim(party.name)
    if name.is_empty() { fail :blank_name }
    if names.has(name) { fail :repeated_name(name) }
    names.add(name)
  }

  party_space = @parties.sum(party => i128(party.capacity))
  portions = party_space + @reserve.capacity
  if portions != @capacity { fail :capacities_differ(portions, @capacity) }
  if @parties.sum(party => i128(party.inflow_share)) > max_volume { fail :shares_too_large }

  if @reserve.initial_storage > @reserve.capacity { fail :reserve_overfull }
  for party in @parties {
    if party.initial_storage > party.capacity + party.borrow_limit {
      fail :party_overfull(party.name)
    }
  }

  if @parties.sum(party => i128(party.initial_storage)) > party_space { fail :no_space_to_borrow }

  for party in @parties {
    if party.drought_plan?.problem(party.capacity) is some(problem) {
      fail :bad_drought_plan(party.name, problem)
    }
  }
}
