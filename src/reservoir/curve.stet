// The curve that relates volume to surface area, and the evaporation that follows from it.
import ./units { Area, AreaDepthPerVolume, Depth, Measure, Volume }

pub data Point { volume: Volume, area: Area }

// The surface area at each volume from empty to full, along straight lines between the points.
pub type Curve { points: List<Point>, pub readonly capacity: Volume }
  claim @points.size > 0 and @points[0].volume == 0
  claim @points[@points.size - 1].volume >= @capacity

pub table Problem | message: Str {
  misses_empty    | "the curve has to start at a volume of 0"
  not_rising      | "each point of the curve has to have a larger volume than the one before"
  misses_full     | "the curve has to reach the reservoir's capacity"
}

pub Problem is Shown {
  fn text(self) -> Text { @message }
}

pub fn Curve.new(points: [Point], capacity: Volume) -> Curve fails Problem {
  claim if succeeds { result.capacity == capacity }

  if points.is_empty() or points[0].volume != 0 { fail :misses_empty }
  for i in 1..points.size {
    if points[i].volume <= points[i - 1].volume { fail :not_rising }
  }

  if points[points.size - 1].volume < capacity { fail :misses_full }
  Curve { points: copy points, capacity }
}

pub fn Curve.area_at(self, volume: Volume) -> Measure {
  proved require volume <= @capacity

  claim result >= 0

  at = @points.partition_point(point => point.volume < volume)
  above = @points[at]
  if above.volume == volume { return above.area }

  below = @points[at - 1]
  distance = volume - below.volume
  rise = (above.area.units - below.area.units).mul_div(
    distance,
    above.volume - below.volume,
    :half_even,
  ) else panic("a part of the rise is no more than all of it")
  Measure.units(below.area.units + rise)
}

// Returns the volume that's lost when `depth` evaporates from the surface at `contents`.
pub fn Curve.evaporation(
  self,
  contents: Volume,
  depth: Depth,
  area_depth_per_volume: AreaDepthPerVolume,
) -> Int {
  proved require contents <= @capacity

  claim 0 <= result <= contents

  area_depth = i128(@area_at(contents).units) * depth.units
  one = Measure(1).units
  loss = area_depth.div_round(i128(area_depth_per_volume) * one * one, :half_even)
    else panic("the divisor is positive")

  // A shallow reservoir can dry up.
  Int(min(loss, contents))
}
