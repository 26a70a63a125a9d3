import ./samples { plan }
import ./units { max_volume }

fn stage_at(storage: Int, previous: Size) -> Size { plan.stage(storage, previous, none) }

// A stage starts below its trigger, ends at the trigger plus the margin, and may be skipped.
test stage_at {
  60, 0 => 0
  59, 0 => 1
  30, 0 => 1
  29, 0 => 2
  30, 1 => 1
  69, 1 => 1
  70, 1 => 0
  39, 2 => 2
  40, 2 => 1
  69, 2 => 1
  70, 2 => 0
}

test "of two stages with the same trigger, the deeper applies" {
  tied = DroughtPlan {
    ..plan,
    stages: plan.stages.map(stage => Stage { ..stage, below: :all_year(60) }),
  }

  expect tied.stage(59, 0, none) == 2
  expect tied.stage(60, 0, none) == 0
}

test "a list has a trigger for each month, from January" {
  month = each(1..=12)
  seasonal = DroughtPlan {
    stages: [Stage { below: :by_month([1, 2, 3, 4, 5, 6, 7, 8, 9, 10, 11, 12]), cut_percent: 1 }],
  }

  expect seasonal.stage(month - 1, 0, month) == 1
  expect seasonal.stage(month, 0, month) == 0
}

test "a trigger of 0 starts nothing, but the lift margin still holds a party in its stage" {
  idle = DroughtPlan { ..plan, stages: [Stage { below: :all_year(0), cut_percent: 1 }] }
  expect (idle.stage(0, 0, none), idle.stage(9, 1, none), idle.stage(10, 1, none)) == (0, 1, 0)
}

fn cut_at(stage: Size, request: Volume) -> Int { plan.cut(stage, request) }

// Essential use is spared, and the cut is rounded down.
test cut_at {
  0, 100        => 0
  1, 100        => 20
  2, 100        => 40
  2, 0          => 0
  2, 20         => 0
  1, 23         => 0
  1, 24         => 1
  2, max_volume => 499_999_999_999_999_990
}
