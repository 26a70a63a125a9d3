// The words that the rules are stated in. None of these is a rule by itself.
part of rules

// --- A party's request and its water ---

// The request that the rest of the month runs on, and that "short" is measured against.
pub spec fn after_cut(account: Account) -> Int { account.requested - account.cut }

// The most that its request and its own outlet let a party release.
spec fn allowed(account: Account, party: Party) -> Int {
  min(after_cut(account), party.outlet_limit else after_cut(account))
}

// What a party has for the first round of releases, before any overflow reaches it.
spec fn own_water(account: Account) -> Int {
  account.opening - account.evaporated + account.inflow - account.to_environment
}

pub spec fn all_water(account: Account) -> Int { own_water(account) + account.overflow_received }

// The two parts of a party's release. It draws on overflow only once its own water is gone.
spec fn from_own(account: Account) -> Int { min(account.released, own_water(account)) }
spec fn from_overflow(account: Account) -> Int { account.released - from_own(account) }

// What a party has left of its own water after its release.
pub spec fn unreleased(account: Account) -> Int { own_water(account) - from_own(account) }

// The part of what a party gave that was within its borrow limit.
spec fn borrowed_given(account: Account, party: Party) -> Int {
  max(account.overflow_given - overflow_of(party, unreleased(account)), 0)
}

// It closes with what it opened with, and what it gained and didn't lose.
spec fn balances(account: Account) -> Bool {
  gains = [account.inflow, account.overflow_received]
  losses = [account.to_environment, account.released, account.overflow_given, account.spilled]

  (gains + losses).all(amount => amount >= 0)
    and account.closing == account.opening - account.evaporated + gains.sum() - losses.sum()
}

// --- The outlets ---

spec fn is_dam_outlet_full(month: Statement, outlet_limit: Int) -> Bool {
  month.to_environment + month.released == outlet_limit
}

spec fn is_own_outlet_full(account: Account, party: Party) -> Bool {
  party.outlet_limit is some(limit) and account.released == limit
}

// The party isn't short, or else an outlet would stop it from releasing any more.
spec fn has_no_need(account: Account, party: Party, month: Statement, outlet_limit: Int) -> Bool {
  account.released == after_cut(account)
    or is_own_outlet_full(account, party)
    or is_dam_outlet_full(month, outlet_limit)
}

// More water would be of no use to anyone this month.
pub spec fn can_release_no_more(month: Statement, agreement: Agreement, outlet_limit: Int) -> Bool {
  month.parties.size == agreement.parties.size and every i, account in month.parties {
    has_no_need(account, agreement.parties[i], month, outlet_limit)
  }
}

// --- The month as a whole ---

// Nobody gains while the reservoir loses, or loses while it gains.
spec fn has_sign_of(part: Int, whole: Int) -> Bool {
  if whole >= 0 { part >= 0 } else { part <= 0 }
}

// Each holder's evaporation is within a unit of its proportion of the opening storage.
spec fn goes_by_storage(month: Statement) -> Bool {
  is_proportional(month.reserve.evaporated, month.evaporated, month.reserve.opening, month.opening)
    and every account in month.parties {
      is_proportional(account.evaporated, month.evaporated, account.opening, month.opening)
    }
}

// The parties' space has no room left, whoever's water is in it.
pub spec fn are_portions_full(month: Statement, agreement: Agreement) -> Bool {
  month.closing - month.reserve.closing == agreement.capacity - agreement.reserve.capacity
}

spec fn releases_overflow(month: Statement) -> Bool {
  any account in month.parties { from_overflow(account) > 0 }
}

// Overflow is only handed back if releases of it fill the dam's outlet, and leave a party both
// short and full.
spec fn may_hand_back(month: Statement, agreement: Agreement, outlet_limit: Int) -> Bool {
  releases_overflow(month)
    and is_dam_outlet_full(month, outlet_limit)
    and month.parties.size == agreement.parties.size
    and any i, account in month.parties {
      account.released < after_cut(account) and account.closing == agreement.parties[i].capacity
    }
}

pub spec fn passes_on_borrowed_water(month: Statement, agreement: Agreement) -> Bool {
  month.parties.size == agreement.parties.size
    and any i, party in agreement.parties { borrowed_given(month.parties[i], party) > 0 }
}

// --- The agreement ---

pub spec fn has_a_list_of_triggers(agreement: Agreement) -> Bool {
  any party in agreement.parties {
    party.drought_plan is some(plan) and any stage in plan.stages { stage.below is :by_month(_) }
  }
}
