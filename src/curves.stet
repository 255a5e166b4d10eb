// How busy each day of a style's season is, as a percent of an ordinary day.
import json { Json }
import ./values { Day }

pub const ordinary = 100
const max_steps = 60

pub type Percent = Int where 0 <= it <= 1000

// It holds from its date until the next step's, or for good.
pub data Step is Json { from: Day, percent: Percent }

pub type Curve = List<Step>
  where it.size <= max_steps and is_rising(it),
    "must have at most 60 steps, each on a later date than the one before"

fn is_rising(steps: [Step]) -> Bool {
  for at in 1..steps.size {
    if steps[at - 1].from >= steps[at].from { return false }
  }

  true
}

// Some days' percents, added up. So it counts ordinary days exactly, in hundredths.
pub type Weight = Size

// The weight of the days that are numbered from `start`, up to but not including `end`.
pub fn weight(curve: [Step], start: Int, end: Int) -> Weight {
  var total = 0, until = max(start, end)
  for step in reverse curve {
    from = max(step.from.day_number(), start)
    if from < until {
      total += step.percent * (until - from)
      until = from
    }
  }

  total + ordinary * (until - start)
}

pub fn ordinary_days(days: Weight) -> F64 { F64(days) / F64(ordinary) }
