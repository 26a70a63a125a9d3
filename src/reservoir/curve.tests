import ./units { max_volume }

fn point(volume: Volume, area: Area) -> Point { Point { volume, area } }

fn valley() -> Curve {
  Curve([point(0, 0), point(1000, 50), point(5000, 130)], 5000)
}

test "the area is exact at each point, and on a straight line between them" {
  expect [0, 1000, 5000].map(volume => valley().area_at(volume)) == [0, 50, 130]
  expect [1, 500, 3000].map(volume => valley().area_at(volume)) == [0.05, 25, 90]
}

test "a curve has to cover every volume, in order" {
  expect Curve([], 10) fails :misses_empty
  expect Curve([point(1, 1), point(10, 2)], 10) fails :misses_empty
  expect Curve([point(0, 1), point(0, 2), point(10, 2)], 10) fails :not_rising
  expect Curve([point(0, 1), point(20, 2), point(10, 2)], 10) fails :not_rising
  expect Curve([point(0, 1), point(9, 2)], 10) fails :misses_full
}

test "evaporation is area times depth, to the nearest unit" {
  // 90 hectares lose 200 millimetres, which is 180 megalitres.
  expect valley().evaporation(3000, 200, 100) == 180

  // 50 acres lose 6.5 inches, which is 27.08 acre-feet, or 6.7 inches, which is 27.92.
  expect valley().evaporation(1000, 6.5, 12) == 27
  expect valley().evaporation(1000, 6.7, 12) == 28
}

test "no more evaporates than there is" (area: Area, depth: Depth) {
  expect Curve([point(0, 900), point(10, 900)], 10).evaporation(7, 100, 1) == 7

  huge = Curve([point(0, 0), point(max_volume, area)], max_volume)
  expect huge.evaporation(max_volume - 1, depth, 1) < max_volume
}
