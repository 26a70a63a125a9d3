// Decides a party's stage for a month, and how much of its request is cut.
import ./agreement { Party }
import ./drought { MonthOfYear }
import ./units { Volume }

pub data Restriction { stage: Size = 0, cut: Volume = 0 }

// `storage` is what the party opens the month with, and `previous` is last month's stage.
pub fn of_party(
  party: Party,
  storage: Int,
  previous: Size,
  month: MonthOfYear?,
  request: Volume,
) -> Restriction {
  proved require if party.drought_plan is some(plan) {
    plan.is_sound(party.capacity) and (month is not none or not plan.is_seasonal())
  }

  claim never panics
  claim if party.drought_plan is some(plan) {
    plan.is_deepest_stage(result.stage, storage, previous, month)
      and plan.is_cut(result.cut, result.stage, request)
  } else {
    result.stage == 0 and result.cut == 0
  }

  claim request - result.cut >= min(request, party.drought_plan?.essential_use else request)
  claim storage < party.capacity or (result.stage == 0 and result.cut == 0)

  plan = party.drought_plan else return Restriction {}
  stage = plan.stage(storage, previous, month)
  Restriction { stage, cut: plan.cut(stage, request) }
}
