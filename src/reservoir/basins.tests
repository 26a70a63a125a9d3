// Small basins and their weather, as types that a test can draw, and what they make for the
// library.
import ./agreement { Agreement, Party, Reserve }
import ./curve { Point }
import ./drought { DroughtPlan, MonthOfYear, Stage, Trigger }
import ./reservoir { Month }
import ./units { Measure, Volume }

// The volumes are small, so that portions often fill, empty and tie.
pub type Small = Int where 0 <= it <= 30
pub type Positive = Int where 1 <= it <= 30

pub data Terms {
  capacity: Positive,
  share: Positive,
  storage: u8,
  borrow_limit: Small,
  outlet_limit: Small?,
  plan: Sketch?,
}

// The makings of a drought plan. Each step lowers the trigger and raises the cut.
pub data Sketch {
  essential_use: Int where 0 <= it <= 12,
  lift_margin: Int where 0 <= it <= 8,
  steps: List<Step> where 1 <= it.size <= 3,
}

pub data Step { fall: Fall, seasonal_falls: [Fall; 12]?, extra_percent: Int where 1 <= it <= 50 }
pub type Fall = Int where 0 <= it <= 12

fn Sketch.plan(self, capacity: Positive) -> DroughtPlan {
  lift_margin = min(@lift_margin, capacity)
  var stages = List<Stage>(), levels = List.filled(12, capacity - lift_margin), cut_percent = 0
  for step in @steps {
    if cut_percent == 100 { break }
    cut_percent = min(cut_percent + step.extra_percent, 100)
    lowest = levels.min() else 0
    for i in 0..12 {
      lower = if step.seasonal_falls is some(falls) {
        levels[i] - falls[i]
      } else {
        lowest - step.fall
      }

      levels[i] = max(lower, 0)
    }

    below: Trigger = if step.seasonal_falls is none {
      :all_year(levels[0])
    } else {
      :by_month(levels.map(level => Volume(level)))
    }

    stages.push(Stage { below, cut_percent })
  }

  DroughtPlan { essential_use: @essential_use, lift_margin, stages }
}

pub data Bend { distance: Positive, area_in_quarters: u8 }

pub data Basin {
  terms: List<Terms> where 1 <= it.size <= 4,
  reserve: Small,
  reserve_storage: Small,
  bends: List<Bend> where it.size <= 4,
  area_depth_per_volume: Int where 1 <= it <= 120,
}

pub data Weather {
  inflow: u8,
  depth_in_quarters: Int where 0 <= it <= 120,
  outlet_limit: u8,
  river: Small,
  requests: [Small; 4],
}

// Each starts with as much of its storage as fits, which may be in borrowed space.
pub fn Basin.agreement(self) -> Agreement {
  space = @terms.sum(terms => terms.capacity)
  var parties = List<Party>(), empty = space
  for i, terms in @terms {
    initial_storage = min(min(Int(terms.storage), terms.capacity + terms.borrow_limit), empty)
    empty -= initial_storage
    parties.push(Party {
      name: "party {i}",
      capacity: terms.capacity,
      inflow_share: terms.share,
      initial_storage,
      borrow_limit: terms.borrow_limit,
      outlet_limit: terms.outlet_limit,
      drought_plan: terms.plan?.plan(terms.capacity),
    })
  }

  // The areas are sorted, since a curve whose area falls is refused.
  areas = ([quarters(4)] + @bends.map(bend => quarters(bend.area_in_quarters))).sorted()
  var curve: List<Point> = [Point { volume: 0, area: areas[0] }], volume = 0
  for i, bend in @bends {
    volume += bend.distance
    curve.push(Point { volume, area: areas[i + 1] })
  }

  curve.push(Point { volume: 200, area: 201 })
  Agreement {
    capacity: @reserve + space,
    reserve: Reserve { capacity: @reserve, initial_storage: min(@reserve_storage, @reserve) },
    parties,
    curve,
    area_depth_per_volume: @area_depth_per_volume,
  }
}

// With quarters, a loss is sometimes halfway between two units.
fn quarters(count: Int) -> Measure { Measure.units(250 * count) }

pub fn Weather.month(self, party_count: Size, month_of_year: MonthOfYear) -> Month {
  Month {
    inflow: @inflow,
    evaporation_depth: quarters(@depth_in_quarters),
    outlet_limit: @outlet_limit,
    environmental_request: @river,
    requests: List.filled_by(party_count, i => @requests[i]),
    month_of_year,
  }
}
