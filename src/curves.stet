// How busy each day of a style's season is, as a percent of an ordinary day.
import json { Json }
import ./values { Day }

pub const ordinary = 100
const max_steps = 60

pub type Percent = Int where 0 <= it <= 1000

// It holds from its date until the next step's, or for good.
pub data Step is Json { from: Day, percent: Percent }

pub type Curve = List<Step>
  where it.size <= max_steps and is_rising(it),
    "must have at most 60 steps, each on a later date than the one before"

fn is_rising(steps: [Step]) -> Bool {
  for at in 1..steps.size {
    if steps[at - 1].from >= steps[at].from { return false }
  }

  true
}
