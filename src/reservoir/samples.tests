// Reservoirs, months and ways to look at a statement, for the tests to share.
import ./agreement { Agreement, Party, Reserve }
import ./curve { Point }
import ./drought { DroughtPlan, MonthOfYear, Stage }
import ./reservoir { Month, Reservoir }
import ./statement { Account, Statement }
import ./units { Depth, Volume }

// The surface has the same area at any depth, so that a month's depth is the volume that
// evaporates.
pub fn tank(take parties: List<Party>, reserve: Reserve = Reserve {}) -> Reservoir {
  capacity = reserve.capacity + parties.sum(party => party.capacity)
  curve: List<Point> = [Point { volume: 0, area: 1 }, Point { volume: capacity, area: 1 }]
  Reservoir(Agreement { capacity, reserve, parties, curve, area_depth_per_volume: 1 })
}

pub fn town_and_farms(reserve: Volume, town: Volume, farms: Volume) -> Reservoir {
  tank(
    [
      Party {
        name: "Town",
        capacity: 300,
        inflow_share: 1,
        initial_storage: town,
        borrow_limit: 50,
      },
      Party { name: "Farms", capacity: 600, inflow_share: 3, initial_storage: farms },
    ],
    Reserve { capacity: 100, initial_storage: reserve },
  )
}

// In a flood, the first of these has nearly all the inflow and no room for it.
pub const full = Party { name: "A", capacity: 100, inflow_share: 99, initial_storage: 100 }
pub const empty = Party { name: "B", capacity: 100, inflow_share: 1 }

pub const plan = DroughtPlan {
  essential_use: 20,
  lift_margin: 10,
  stages: [
    Stage { below: :all_year(60), cut_percent: 25 },
    Stage { below: :all_year(30), cut_percent: 50 },
  ],
}

// A party with a drought plan.
pub fn planner(initial_storage: Volume, take drought_plan: DroughtPlan = plan) -> Party {
  Party { name: "A", capacity: 100, inflow_share: 1, initial_storage, drought_plan }
}

// A month with these requests. Unless it's given more, nothing else happens in it, and the dam's
// outlet is wide.
pub fn asking(
  take requests: List<Volume>,
  inflow: Volume = 0,
  depth: Depth = 0,
  outlet_limit: Volume = 1000,
  environmental_request: Volume = 0,
  month_of_year: MonthOfYear? = none,
) -> Month {
  Month {
    inflow,
    evaporation_depth: depth,
    outlet_limit,
    environmental_request,
    requests,
    month_of_year,
  }
}

// Runs one month, and leaves the caller's reservoir as it was.
pub fn run(take lake: Reservoir, month: Month) -> Statement { lake.advance(month) }

// How a party's month ended. A figure that a test leaves out has to be 0.
pub data Outcome {
  stage: Int = 0,
  cut: Int = 0,
  given: Int = 0,
  received: Int = 0,
  released: Int = 0,
  spilled: Int = 0,
  closing: Int,
  short: Int = 0,
  by_outlets: Int = 0,
}

pub fn outcome(account: Account) -> Outcome {
  Outcome {
    stage: account.stage,
    cut: account.cut,
    given: account.overflow_given,
    received: account.overflow_received,
    released: account.released,
    spilled: account.spilled,
    closing: account.closing,
    short: account.shortage(),
    by_outlets: account.outlet_shortage(),
  }
}
