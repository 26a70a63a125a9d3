fn point(volume: Volume, area: Area) -> Point { Point { volume, area } }

fn valley() -> Curve {
  Curve([point(0, 0), point(1000, 50), point(5000, 130)], 5000)
}

test "the area is exact at each point, and on a straight line between them" {
  expected = each(
    point(0, 0),
    point(1000, 50),
    point(5000, 130),
    point(1, 0.05),
    point(500, 25),
    point(3000, 90),
  )
  area = valley().area_at(expected.volume)
  expect area.numerator == expected.area.units * area.denominator
}

test "a curve has to cover every volume, in order" {
  expect Curve([], 10) fails :misses_empty
  expect Curve([point(1, 1), point(10, 2)], 10) fails :misses_empty
  expect Curve([point(0, 1), point(0, 2), point(10, 2)], 10) fails :not_rising
  expect Curve([point(0, 1), point(20, 2), point(10, 2)], 10) fails :not_rising
  expect Curve([point(0, 1), point(9, 2)], 10) fails :misses_full
}

test "the area may stay level, but may not fall, even above the capacity" {
  _ = Curve([point(0, 2), point(5, 2), point(10, 2)], 10)
  expect Curve([point(0, 2), point(5, 1.999), point(10, 3)], 10) fails :area_falls
  expect Curve([point(0, 1), point(10, 3), point(20, 2)], 10) fails :area_falls
}

test "a mistake in the volumes is reported before a falling area" {
  expect Curve([point(1, 2), point(10, 1)], 10) fails :misses_empty
  expect Curve([point(0, 2), point(10, 1), point(10, 3)], 10) fails :not_rising
  expect Curve([point(0, 2), point(9, 1)], 10) fails :misses_full
}

test "evaporation is area times depth, to the nearest unit" {
  // 90 hectares lose 200 millimetres, which is 180 megalitres.
  expect valley().evaporation(3000, 200, 100) == 180

  // 50 acres lose 6.5 inches, which is 27.08 acre-feet, or 6.7 inches, which is 27.92.
  expect valley().evaporation(1000, 6.5, 12) == 27
  expect valley().evaporation(1000, 6.7, 12) == 28
}

test "the area isn't rounded on the way" {
  // A third of 211.6 is 70.53, but 0.333 of it is 70.46.
  expect Curve([point(0, 0), point(3000, 1)], 3000).evaporation(1000, 211.6, 1) == 71

  // An area of 0.0004 isn't none at all.
  expect Curve([point(0, 0), point(1000, 0.001)], 1000).evaporation(400, 500_000, 1) == 200
}

test "half a unit goes to the even one" {
  flat = Curve([point(0, 1), point(10, 1)], 10)
  depths: List<Depth> = [0.5, 0.501, 1.499, 1.5, 2.5, 2.501, 3.5]
  expect depths.map(depth => flat.evaporation(10, depth, 1)) == [0, 1, 1, 2, 2, 3, 4]
}

test "the least amount either side of a half decides it" {
  cone = Curve([point(0, 0), point(max_volume, 1)], max_volume)
  around_half: List<Volume> = [max_volume / 2 - 1, max_volume / 2, max_volume / 2 + 1]
  expect around_half.map(contents => cone.evaporation(contents, 1, 1)) == [0, 0, 1]
  expect around_half.map(contents => cone.evaporation(contents, 3, 1)) == [1, 2, 2]
}

test "the largest areas and depths are exact" {
  most = Measure.units(Int.max_value())
  sea = Curve([point(0, 0), point(max_volume, most)], max_volume)
  expect sea.evaporation(max_volume / 4, most, Int.max_value()) == 2_305_843_009_214
  expect sea.evaporation(max_volume / 4, most, 1) == max_volume / 4
}

test "no more evaporates than there is" (area: Area, depth: Depth) {
  expect Curve([point(0, 900), point(10, 900)], 10).evaporation(7, 100, 1) == 7

  huge = Curve([point(0, 0), point(max_volume, area)], max_volume)
  expect huge.evaporation(max_volume - 1, depth, 1) < max_volume
}

test "a negative depth is a gain, rounded as a loss is, and may be more than there is" {
  flat = Curve([point(0, 1), point(10, 1)], 10)
  depths: List<Depth> = [-0.4, -0.5, -0.501, -1.5, -2.5, -2.501, -3.5, -700]
  contents = each(0, 1, 10)
  expect depths.map(depth => flat.evaporation(contents, depth, 1))
    == [0, 0, -1, -2, -2, -3, -4, -700]
  expect valley().evaporation(3000, -200, 100) == -180
  expect valley().evaporation(0, -200, 100) == 0
}

test "a gain and the inflow together are at most the largest volume" {
  sea = Curve([point(0, 0), point(max_volume, Measure.units(Int.max_value()))], max_volume)
  deepest = Measure.units(Int.min_value())
  expect sea.evaporation(max_volume / 4, deepest, Int.max_value()) == -2_305_843_009_214

  inflow = each(0, 1, max_volume - 1, max_volume)
  expect sea.evaporation(max_volume, deepest, 1, inflow) == inflow - max_volume
  expect valley().evaporation(3000, 200, 100, inflow) == 180
}

data Rise { volume: Int where 1 <= it <= 9, area: u8 }
type Rises = List<Rise> where it.size <= 4

test "on any curve that's accepted, a fuller lake loses no less" (first_area: u8, rises: Rises) {
  var points: List<Point> = [point(0, Measure(first_area))], capacity = 0
  for rise in rises {
    capacity += rise.volume
    points.push(point(capacity, Measure(rise.area)))
  }

  curve = Curve(points, capacity) catch _ { return }
  expect List.filled_by(capacity + 1, contents => curve.evaporation(contents, 0.05, 1)).is_sorted()
}
