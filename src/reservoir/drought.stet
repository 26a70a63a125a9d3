// A party's plan to cut its requests in stages as its storage falls.
import json { Json }
import ./units { Volume }

pub data DroughtPlan {
  essential_use: Volume = 0,  // This much of each month's request is spared the cut.
  lift_margin: Volume = 0,    // How far above its trigger the storage has to be for a stage to end.
  stages: List<Stage> = [],   // The mildest is first, and is stage 1.
}

// The percentage is any Int, so that one out of range is refused with its party's name.
pub data Stage { below: Trigger, cut_percent: Int }

// The storage below which a stage starts. A list runs from January to December.
pub type Trigger = all_year(Volume) | by_month(List<Volume>)

pub Trigger is Json { tag = :untagged }

pub type MonthOfYear = Int where 1 <= it <= 12

pub table Problem     | message: Str {
  no_stages           | "it has to have at least one stage"
  not_twelve_triggers | "a list of triggers has to have twelve, for January to December"
  bad_percentages     | "the percentages have to rise from stage to stage, within 1 to 100"
  trigger_rises       | "a trigger can't be above the previous stage's in any month"
  trigger_too_high    | "a trigger plus the lift margin can't be more than the party's capacity"
}

// Each stage cuts more than the one before and starts no sooner, and a full portion ends them all.
pub spec fn DroughtPlan.is_sound(self, capacity: Int) -> Bool {
  @stages.size > 0
    and @is_well_formed()
    and (every i in 1..@stages.size { @stages[i - 1].cut_percent < @stages[i].cut_percent })
    and (every i in 1..@stages.size {
      every month in 1..13 {
        level(@stages[i].below, month) <= level(@stages[i - 1].below, month)
      }
    })
    and every stage in @stages {
      every month in 1..13 { level(stage.below, month) + @lift_margin <= capacity }
    }
}

spec fn DroughtPlan.is_well_formed(self) -> Bool {
  every stage in @stages {
    1 <= stage.cut_percent <= 100 and covers_the_year(stage.below)
  }
}

spec fn covers_the_year(trigger: Trigger) -> Bool {
  match trigger {
    :all_year(_) => true
    :by_month(volumes) => volumes.size == 12
  }
}

// A spec needs a value for every input, though a sound plan has no month without a trigger.
spec fn level(trigger: Trigger, month: Int) -> Int {
  match trigger {
    :all_year(volume) => volume
    :by_month(volumes) => volumes.get(month - 1) else 0
  }
}

// Returns what's wrong with the plan for a party with this capacity, if anything is.
internal fn DroughtPlan.problem(self, capacity: Volume) -> Problem? {
  claim never panics
  claim (result is none) == @is_sound(capacity)

  if @stages.is_empty() { return :no_stages }
  for stage in @stages {
    if stage.below is :by_month(volumes) and volumes.size != 12 { return :not_twelve_triggers }
    if not (1 <= stage.cut_percent <= 100) { return :bad_percentages }
  }

  for i in 1..@stages.size {
    if @stages[i].cut_percent <= @stages[i - 1].cut_percent { return :bad_percentages }
    for month in 1..13 {
      if @stages[i].below.at(month) > @stages[i - 1].below.at(month) { return :trigger_rises }
    }
  }

  for stage in @stages {
    for month in 1..13 {
      if stage.below.at(month) + @lift_margin > capacity { return :trigger_too_high }
    }
  }

  none
}

// Whether any trigger depends on the month of the year.
internal fn DroughtPlan.is_seasonal(self) -> Bool {
  @stages.any(stage => stage.below is :by_month(_))
}

// Returns the deepest stage that applies to a party that opens a month with `storage`, or else 0.
internal fn DroughtPlan.stage(self, storage: Int, previous: Size, month: MonthOfYear?) -> Size {
  proved require @is_well_formed() and (month is not none or not @is_seasonal())

  claim never panics
  claim @is_deepest_stage(result, storage, previous, month)

  for i in reverse 0..@stages.size {
    margin = if i < previous { @lift_margin } else { 0 }
    if storage < @stages[i].below.at(month) + margin { return i + 1 }
  }

  0
}

// The stage applies, or is 0, and no deeper one does. If the month isn't known, then no trigger is
// a list, and January stands for any.
pub spec fn DroughtPlan.is_deepest_stage(
  self,
  stage: Int,
  storage: Int,
  previous: Int,
  month: MonthOfYear?,
) -> Bool {
  0 <= stage <= @stages.size and every i, each in @stages {
    number = i + 1
    trigger = level(each.below, month else 1)
    applies = storage < trigger or (previous >= number and storage < trigger + @lift_margin)
    (number != stage or applies) and (number <= stage or not applies)
  }
}

// Returns how much of a request is cut at a stage.
internal fn DroughtPlan.cut(self, stage: Size, request: Volume) -> Volume {
  proved require @is_well_formed() and stage <= @stages.size

  claim never panics
  claim @is_cut(result, stage, request)
  claim request - result >= min(request, @essential_use)

  if stage == 0 or request <= @essential_use { return 0 }
  Int(i128(request - @essential_use) * @stages[stage - 1].cut_percent / 100)
}

// The cut is the stage's percentage of what the request exceeds essential use by, rounded down.
pub spec fn DroughtPlan.is_cut(self, cut: Int, stage: Int, request: Int) -> Bool {
  percent = if 1 <= stage <= @stages.size { @stages[stage - 1].cut_percent } else { 0 }
  100 * cut <= percent * max(request - @essential_use, 0) < 100 * (cut + 1)
}

fn Trigger.at(self, month: MonthOfYear?) -> Volume {
  proved require covers_the_year(self) and (month is not none or self is :all_year(_))

  match self {
    :all_year(volume) => volume
    :by_month(volumes) => volumes[(month else panic("a list is only used in a known month")) - 1]
  }
}
