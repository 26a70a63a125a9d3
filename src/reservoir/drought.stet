// A party's plan to cut its requests in stages as its storage falls.
import json { Json }
import ./units { Volume }

pub data DroughtPlan {
  essential_use: Volume = 0,  // This much of each month's request is spared the cut.
  lift_margin: Volume = 0,    // How far above its trigger the storage has to be for a stage to end.
  stages: List<Stage> = [],   // The mildest is first, and is stage 1.
}

// The percentage is any Int, so that one out of range is refused with its party's name.
pub data Stage { below: Trigger, cut_percent: Int }

// The storage below which a stage starts. A list runs from January to December.
pub type Trigger = all_year(Volume) | by_month(List<Volume>)

pub Trigger is Json { tag = :untagged }

pub type MonthOfYear = Int where 1 <= it <= 12

pub table Problem     | message: Str {
  no_stages           | "it has to have at least one stage"
  not_twelve_triggers | "a list of triggers has to have twelve, for January to December"
  bad_percentages     | "the percentages have to rise from stage to stage, within 1 to 100"
  trigger_rises       | "a trigger can't be above the previous stage's in any month"
  trigger_too_high    | "a trigger plus the lift margin can't be more than the party's capacity"
}

// Each stage cuts more than the one before and starts no sooner, and a full portion ends them all.
pub spec fn DroughtPlan.is_sound(self, capacity: Int) -> Bool {
  @stages.size > 0
    and @is_well_formed()
    and (every i in 1..@stages.size { @stages[i - 1].cut_percent < @stages[i].cut_percent })
    and (every i in 1..@stages.size {
      every month in 1..13 {
        level(@stages[i].below, month) <= level(@stages[i - 1].below, month)
      }
    })
    and every stage in @stages {
      every month in 1..13 { level(stage.below, month) + @lift_margin <= capacity }
    }
}

spec fn DroughtPlan.is_well_formed(self) -> Bool {
  every stage in @stages {
    1 <= stage.cut_percent <= 100 and covers_the_year(stage.below)
  }
}

spec fn covers_the_year(trigger: Trigger) -> Bool {
  match trigger {
    :all_year(_) => true
    :by_month(volumes) => volumes.size == 12
  }
}

// A spec needs a value for every input, though a sound plan has no month without a trigger.
spec fn level(trigger: Trigger, month: Int) -> Int {
  match trigger {
    :all_year(volume) => volume
    :by_month(volumes) => volumes.get(month - 1) else 0
  }
}

// Returns what's wrong with the plan for a party with this capacity, if anything is.
internal fn DroughtPlan.problem(self, capacity: Volume) -> Problem? {
  claim never panics
  claim (result is none) == @is_sound(capacity)

  if @stages.is_empty() { return :no_stages }
  for stage in @stages {
    if stage.below is :by_month(volumes) and volumes.size != 12 { return :not_twelve_triggers }
    if not (1 <= stage.cut_percent <= 100) { return :bad_percentages }
  }

  for i in 1..@stages.size {
    if @stages[i].cut_percent <= @stages[i - 1].cut_percent { return :bad_percentages }
    for month in 1..13 {
      if @stages[i].below.at(month) > @stages[i - 1].below.at(month) { return :trigger_rises }
    }
  }

  for stage in @stages {
    for month in 1..13 {
      if stage.below.at(month) + @lift_margin > capacity { return :trigger_too_high }
    }
  }

  none
}

fn Trigger.at(self, month: MonthOfYear) -> Volume {
  proved require covers_the_year(self)

  match self {
    :all_year(volume) => volume
    :by_month(volumes) => volumes[month - 1]
  }
}
