// Looks for a number of slices that would cure a dark band at no cost in depth.
import ./bands
import ./schedule { Hardware, Hertz, Schedule, Slices }

// A band is dark if the camera gets less than this percentage of white's light.
const enough = 10

pub data Hint { slices: Slices, percent: Size }

// `percent` is what the camera gets with this plan. If that's dark, this returns the number of
// slices that gets most, and the fewest on a tie, unless that's dark too.
pub fn suggest(plan: Schedule, percent: Size, refresh: Hertz, shutter_ticks: u32) -> Hint? {
  require shutter_ticks > 0
  claim if result is some(hint) {
    percent < enough and is_sound(hint, plan, refresh, shutter_ticks)
  }

  if percent >= enough { return none }
  var best: Hint? = none
  for cuts in 1..plan.depth {
    slices = 1 << cuts
    if slices <= plan.slices or not schedule.meets(plan.hardware, refresh, plan.depth, slices) {
      continue
    }

    gets = bands.white_percent(Schedule.new(plan.hardware, plan.depth, slices), shutter_ticks)
    is_better = if best is some(fewer) { gets > fewer.percent } else { gets >= enough }
    if is_better { best = Hint { slices, percent: gets } }
  }

  best
}

spec fn is_sound(hint: Hint, plan: Schedule, refresh: Hertz, shutter_ticks: u32) -> Bool {
  shutter_ticks > 0
    and plan.slices < hint.slices <= 1 << (plan.depth - 1)
    and refresh * schedule.least_ticks(plan.hardware, plan.depth, hint.slices)
      <= plan.hardware.clock
    and hint.percent >= enough
    and hint.percent
      == bands.white_percent(Schedule.new(plan.hardware, plan.depth, hint.slices), shutter_ticks)
}

// Following a hint keeps the depth and meets the rate, with the percentage that it promised.
pub proof fn a_hint_keeps_its_word(
  hardware: Hardware,
  refresh: Hertz,
  asked_slices: Slices?,
  percent: Size,
  shutter_ticks: u32,
) {
  require shutter_ticks > 0
  claim if schedule.deepest(hardware, refresh, asked_slices) is some(plan)
      and suggest(plan, percent, refresh, shutter_ticks) is some(hint)
      and schedule.deepest(hardware, refresh, hint.slices) returns kept {
    kept is some(followed)
      and followed.depth == plan.depth
      and refresh * followed.frame_ticks <= hardware.clock
      and bands.white_percent(followed, shutter_ticks) == hint.percent
  }

  if schedule.deepest(hardware, refresh, asked_slices) is some(plan)
      and suggest(plan, percent, refresh, shutter_ticks) is some(hint) {
    spec slice_limit = schedule.choose_slice_limit(hardware, refresh, asked_slices)
    schedule.more_slices_gain_no_depth(plan, refresh, slice_limit, hint.slices)
    prove schedule.choose_slice_limit(hardware, refresh, hint.slices) == hint.slices
  }
}
