// How busy each day of a style's season is, as a percent of an ordinary day.
import json { Json }
import ./values { Day }

pub const ordinary = 100
const max_steps = 60

pub type Percent = Int where 0 <= it <= 1000

// It holds from its date until the next step's, or for good.
pub data Step is Json { from: Day, percent: Percent }

pub type Curve = List<Step>
  where it.size <= max_steps and is_rising(it),
    "must have at most 60 steps, each on a later date than the one before"

fn is_rising(steps: [Step]) -> Bool {
  for at in 1..steps.size {
    if steps[at - 1].from >= steps[at].from { return false }
  }

  true
}

// Some days' percents, added up. So it counts ordinary days exactly, in hundredths.
pub type Weight = Size

// The weight of the days that are numbered from `start`, up to but not including `end`.
pub fn weight(curve: [Step], start: Int, end: Int) -> Weight {
  claim result == exact_weight(curve, start, end)

  // A curve that never leaves 100 changes nothing, and no day is worth more than ten.
  claim if every step in curve { step.percent == 100 } { result == 100 * max(end - start, 0) }
  claim result <= 1000 * max(end - start, 0)

  var total = 0, until = max(start, end)
  for at, step in reverse curve {
    invariant start <= until <= max(start, end) and 0 <= total <= 1000 * (max(start, end) - until)
    invariant total + exact_weight(curve[..at], start, until) == exact_weight(curve, start, end)

    proof last_step_holds(curve, at, start, until)
    from = max(step.from.day_number(), start)
    if from < until {
      total += step.percent * (until - from)
      until = from
    }
  }

  total + ordinary * (until - start)
}

pub fn ordinary_days(days: Weight) -> F64 { F64(days) / F64(ordinary) }

// ## The rules, a day at a time

// A day has the percent of the last step that has begun, or 100 if none has.
spec fn percent_on(curve: [Step], day: Int) -> Int {
  step = curve.last() else return 100
  if step.from.day_number() <= day {
    step.percent
  } else {
    percent_on(curve[..curve.size - 1], day)
  }
}

pub spec fn exact_weight(curve: [Step], start: Int, end: Int) -> Int {
  range_list(start, end).sum(day => percent_on(curve, day))
}

proof fn last_step_holds(curve: [Step], at: Int, start: Int, end: Int) {
  require 0 <= at < curve.size, start <= end

  spec from = min(max(curve[at].from.day_number(), start), end)
  claim exact_weight(curve[..at + 1], start, end)
    == exact_weight(curve[..at], start, from) + curve[at].percent * (end - from)

  decreases end - start

  if start < end { last_step_holds(curve, at, start, end - 1) }
}
