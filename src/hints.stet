// Looks for a number of slices that would cure a dark band at no cost in depth.
import ./bands
import ./schedule { Hertz, Schedule, Slices }

// A band is dark if the camera gets less than this percentage of white's light.
const enough = 10

pub data Hint { slices: Slices, percent: Size }

// `percent` is what the camera gets with this plan. If that's dark, this returns the number of
// slices that gets most, and the fewest on a tie, unless that's dark too.
pub fn suggest(plan: Schedule, percent: Size, refresh: Hertz, shutter_ticks: u32) -> Hint? {
  require shutter_ticks > 0

  if percent >= enough { return none }
  var best: Hint? = none
  for cuts in 1..plan.depth {
    slices = 1 << cuts
    if slices <= plan.slices or not schedule.meets(plan.hardware, refresh, plan.depth, slices) {
      continue
    }

    gets = bands.white_percent(Schedule.new(plan.hardware, plan.depth, slices), shutter_ticks)
    is_better = if best is some(fewer) { gets > fewer.percent } else { gets >= enough }
    if is_better { best = Hint { slices, percent: gets } }
  }

  best
}
