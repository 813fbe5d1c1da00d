// Words what the command prints.
import ./hints { Hint }
import ./lights { Route }
import ./schedule { Hertz, Schedule }
import ./wiring { Wiring }

pub fn describe(wiring: Wiring, plan: Schedule, shutter: Hertz, percent: Size) -> Text {
  hardware = wiring.hardware
  panels = wiring.panels.size.with_noun("panel")
  groups = hardware.groups.with_noun("row group")
  """
    banner    {wiring.width}x{wiring.height}, {panels}, {groups}, {ticks(hardware.timing.load_ticks)} a load
    {chains_line(wiring)}depth     {plan.depth.with_noun("bit")}, with the top plane in {plan.slices.with_noun("slice")}
    refresh   {refresh_rate(plan)}, {ticks(plan.frame_ticks)} a frame
    light     {ticks(plan.step_ticks)} a step, and {ticks(plan.full_ticks())} a frame at full value
    camera    at 1/{shutter} s, every row of a white picture gets at least {percent}% of its light

    """
}

fn chains_line(wiring: Wiring) -> Text {
  if wiring.chains.size == 1 { return "" }
  lengths = wiring.chains.map(chain => "{chain.letter} has {chain.length.with_noun("panel")}")
  "chains    {lengths.join(", ")}\n"
}

pub fn hint_line(hint: Hint) -> Text {
  "hint      --slices {hint.slices} keeps this depth, and gets {hint.percent}% on camera\n"
}

pub fn pixel_line(wiring: Wiring, route: Route) -> Text {
  place = "panel {wiring.name_of(route.panel)}, group {route.group}"
  half = if route.is_lower_half { "lower" } else { "upper" }
  word = "word {route.word.with_commas()} of {Int(wiring.hardware.timing.load_ticks).with_commas()}"
  "pixel     {route.pixel} is on {place}, {half} half, {word}\n"
}

// This rounds down, so it never shows a rate that the banner doesn't reach.
pub fn refresh_rate(plan: Schedule) -> Text {
  hundredths = 100 * plan.hardware.clock / plan.frame_ticks
  "{hundredths / 100}.{(hundredths % 100).zero_pad(2)} Hz"
}

fn ticks(count: Int) -> Text { count.with_noun("tick") }
