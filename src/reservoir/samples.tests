// Reservoirs for the tests to share.
import ./agreement { Agreement, Party, Reserve }
import ./curve { Point }
import ./drought { DroughtPlan, Stage }
import ./reservoir { Month, Reservoir }
import ./units { Volume }

// The surface has the same area at any depth, so that a month's depth is the volume that
// evaporates.
pub fn tank(reserve: Reserve, take parties: List<Party>) -> Reservoir {
  capacity = reserve.capacity + parties.sum(party => party.capacity)
  curve: List<Point> = [Point { volume: 0, area: 1 }, Point { volume: capacity, area: 1 }]
  Reservoir(Agreement { capacity, reserve, parties, curve, area_depth_per_volume: 1 })
}

pub fn town_and_farms(reserve: Volume, town: Volume, farms: Volume) -> Reservoir {
  tank(Reserve { capacity: 100, initial_storage: reserve }, [
    Party { name: "Town", capacity: 300, inflow_share: 1, initial_storage: town, borrow_limit: 50 },
    Party { name: "Farms", capacity: 600, inflow_share: 3, initial_storage: farms },
  ])
}

// A month in which nothing happens, and the outlet is no obstacle.
pub const still = Month { inflow: 0, outlet_limit: 10_000, requests: [0, 0] }

pub const plan = DroughtPlan {
  essential_use: 20,
  lift_margin: 10,
  stages: [
    Stage { below: :all_year(60), cut_percent: 25 },
    Stage { below: :all_year(30), cut_percent: 50 },
  ],
}
