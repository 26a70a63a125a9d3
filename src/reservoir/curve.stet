// The curve that relates volume to surface area, and the evaporation that follows from it.
import ./fraction { Fraction, is_rounded }
import ./units { Area, AreaDepthPerVolume, Depth, Measure, Volume, max_volume }

pub data Point { volume: Volume, area: Area }

// The surface area at each volume from empty to full, along straight lines between the points.
pub type Curve { pub readonly points: List<Point>, pub readonly capacity: Volume }
  claim covers(@points, @capacity)

  // A lake's surface doesn't shrink as it fills.
  claim every low in @points {
    every high in @points {
      if low.volume <= high.volume { low.area <= high.area }
    }
  }

// The volumes start at empty, and rise to at least `capacity`.
pub spec fn covers(points: [Point], capacity: Int) -> Bool {
  points.size > 0
    and points[0].volume == 0
    and points[points.size - 1].volume >= capacity
    and every i in 1..points.size { points[i - 1].volume < points[i].volume }
}

// No point has a smaller area than the one before.
pub spec fn never_narrows(points: [Point]) -> Bool {
  every i in 1..points.size { points[i - 1].area <= points[i].area }
}

pub table Problem | message: Str {
  misses_empty    | "the curve has to start at a volume of 0"
  not_rising      | "each point of the curve has to have a larger volume than the one before"
  misses_full     | "the curve has to reach the reservoir's capacity"
  area_falls      | "the curve's area can't fall as its volume rises"
}

pub Problem is Shown {
  fn text(self) -> Text { @message }
}

pub fn Curve.new(points: [Point], capacity: Volume) -> Curve fails Problem {
  claim succeeds == (covers(points, capacity) and never_narrows(points))
  claim if succeeds { result.points == points and result.capacity == capacity }

  if points.is_empty() or points[0].volume != 0 { fail :misses_empty }
  for i in 1..points.size {
    if points[i].volume <= points[i - 1].volume { fail :not_rising }
  }

  if points[points.size - 1].volume < capacity { fail :misses_full }

  // This comes last, since points that are out of order would also make the area seem to fall.
  for i in 1..points.size {
    if points[i].area < points[i - 1].area { fail :area_falls }
  }

  Curve { points: copy points, capacity }
}

// The area in thousandths. Between two points it may need any number of places, so it's a fraction.
pub fn Curve.area_at(self, volume: Volume) -> Fraction {
  proved require volume <= @capacity

  claim result.is_in_range()
  claim if volume == 0 {
    result.denominator == 1 and result.numerator == @points[0].area.units
  }

  claim every i in 1..@points.size {
    if @points[i - 1].volume < volume <= @points[i].volume {
      result.denominator == @points[i].volume - @points[i - 1].volume
        and result.numerator == area_times_span(@points[i - 1], @points[i], volume)
    }
  }

  if volume == 0 {
    return Fraction { numerator: @points[0].area.units, denominator: 1 }
  }

  at = @points.partition_point(point => point.volume < volume)
  below = @points[at - 1]
  above = @points[at]
  Fraction {
    numerator: i128(below.area.units) * (above.volume - volume)
      + i128(above.area.units) * (volume - below.volume),
    denominator: above.volume - below.volume,
  }
}

// Returns the volume that's lost when `depth` evaporates from the surface at `contents`. A negative
// depth is a gain, which is returned as a negative loss.
pub fn Curve.evaporation(
  self,
  contents: Volume,
  depth: Depth,
  area_depth_per_volume: AreaDepthPerVolume,
  inflow: Volume = 0,
) -> Int {
  proved require contents <= @capacity

  claim never panics
  claim inflow - max_volume <= result <= contents
  claim is_evaporation(result, @points, contents, depth, area_depth_per_volume, inflow)

  // A shallow reservoir can dry up, so the contents limit a loss. A gain is limited only so that a
  // month's water adds up in an Int.
  limit = if depth < 0 { max_volume - inflow } else { contents }
  one = Measure(1).units
  divisor = i128(area_depth_per_volume) * one * one
  size = @area_at(contents).scale_and_round(i128(depth.units).abs(), divisor, limit)
  if depth < 0 { -size } else { size }
}

// The loss is the depth times the area on the line between the two points around `contents`. It's
// rounded only once, and is no more than there is. A gain is rounded the same way, and is at most
// `max_volume` with the inflow. Areas and depths count in thousandths.
pub spec fn is_evaporation(
  loss: Int,
  points: [Point],
  contents: Int,
  depth: Depth,
  area_depth_per_volume: AreaDepthPerVolume,
  inflow: Int,
) -> Bool {
  size = if depth < 0 { -loss } else { loss }
  depth_size = if depth < 0 { -depth.units } else { depth.units }
  limit = if depth < 0 { max_volume - inflow } else { contents }
  unit = area_depth_per_volume * 1000 * 1000

  0 <= size <= limit
    and points.size > 0
    and (contents > 0 or is_rounded(size, points[0].area.units * depth_size, unit, limit))
    and every i in 1..points.size {
      below = points[i - 1]
      above = points[i]
      if below.volume < contents <= above.volume {
        is_rounded(
          size,
          area_times_span(below, above, contents) * depth_size,
          (above.volume - below.volume) * unit,
          limit,
        )
      }
    }
}

// The area on the straight line between two points, times the volume between them.
spec fn area_times_span(below: Point, above: Point, volume: Int) -> Int {
  below.area.units * (above.volume - below.volume)
    + (above.area.units - below.area.units) * (volume - below.volume)
}
