import ./drought { Stage }

const town = Party { name: "Town", capacity: 30, inflow_share: 1 }
const farms = Party { name: "Farms", capacity: 60, inflow_share: 2 }

fn between(take parties: List<Party>, reserve: Reserve = Reserve { capacity: 10 }) -> Agreement {
  Agreement { capacity: 100, reserve, parties, curve: [], area_depth_per_volume: 1 }
}

test "what an agreement leaves out is no water, no borrowing and no limit" {
  agreement = json.decode_strict<Agreement>("""
    \{"capacity": 30, "parties": [\{"name": "Town", "capacity": 30, "inflow_share": 1}],
     "curve": [], "area_depth_per_volume": 1}
    """)

  expect agreement.reserve == Reserve { capacity: 0, initial_storage: 0 }
  expect agreement.parties == [
    Party { ..town, initial_storage: 0, borrow_limit: 0, outlet_limit: none, drought_plan: none },
  ]
}

test "the portions and the reserve have to make up the capacity" {
  between([town, farms]).check()
  expect between([town]).check() fails :capacities_differ(40, 100)
  expect between([town, Party { ..farms, capacity: 61 }]).check() fails :capacities_differ(101, 100)
  expect between([], Reserve { capacity: 100 }).check() fails :no_parties
}

test "each party has a name of its own" {
  expect between([town, Party { ..farms, name: " " }]).check() fails :blank_name
  expect between([town, Party { ..farms, name: "Town" }]).check() fails :repeated_name("Town")
  expect between([town, Party { ..farms, name: "Town " }]).check() fails :repeated_name("Town")
}

test "a no-break space, as in a name that's pasted from a document, is a space" {
  expect between([town, Party { ..farms, name: "\u{a0}" }]).check() fails :blank_name
  expect between([town, Party { ..farms, name: "Town\u{a0}" }]).check() fails :repeated_name("Town")
}

test "the water at the start has to fit" {
  overfull = Reserve { capacity: 10, initial_storage: 11 }
  expect between([town, farms], overfull).check() fails :reserve_overfull
  expect between([Party { ..town, initial_storage: 31 }, farms]).check() fails :party_overfull(
    "Town"
  )

  borrower = Party { ..town, initial_storage: 35, borrow_limit: 5 }
  between([borrower, Party { ..farms, initial_storage: 55 }]).check()
  expect between([borrower, Party { ..farms, initial_storage: 56 }])
    .check() fails :no_space_to_borrow
}

test "totals that are too large for an Int are refused" {
  giants = List.filled_by(20, i => Party { ..town, name: "{i}", capacity: max_volume })
  expect between(giants).check() fails :capacities_differ(_, 100)
  expect between([town, Party { ..farms, inflow_share: max_volume }])
    .check() fails :shares_too_large
}

test "a drought plan has no essential use and no lift margin unless it gives them" {
  expect json.decode_strict<Agreement>("""
    \{"capacity": 30, "curve": [], "area_depth_per_volume": 1, "parties": [
      \{"name": "Town", "capacity": 30, "inflow_share": 1,
       "drought_plan": \{"stages": [\{"below": 9, "cut_percent": 5}]}}]}
    """).parties[0].drought_plan
    == DroughtPlan {
      essential_use: 0,
      lift_margin: 0,
      stages: [Stage { below: :all_year(9), cut_percent: 5 }],
    }
}

test "a trigger has to fit in its own party's portion, whatever it may borrow" {
  plan = DroughtPlan { stages: [Stage { below: :all_year(31), cut_percent: 5 }] }
  between([town, Party { ..farms, drought_plan: plan }]).check()
  borrower = Party { ..town, borrow_limit: 10, drought_plan: plan }
  expect between([farms, borrower]).check() fails :bad_drought_plan("Town", :trigger_too_high)
}
