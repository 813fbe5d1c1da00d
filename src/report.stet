// Words what the command prints.
import ./hints { Hint }
import ./lights { Route }
import ./schedule { Hertz, Schedule }
import ./wiring { Wiring }

// What a shutter of this speed gets of a white picture at worst, and how it could get more.
pub data Camera { shutter: Hertz, percent: Size, hint: Hint? }

// The whole report. `route` is what --find found, and `is_cut` is whether --chains was given.
pub fn describe(
  wiring: Wiring,
  plan: Schedule,
  camera: Camera,
  route: Route?,
  is_cut: Bool,
) -> Text {
  var text = banner_line(wiring)
  if wiring.chains.size > 1 { text.add(chains_line(wiring)) }
  text.add(schedule_lines(plan))
  text.add(camera_line(camera))
  if camera.hint is some(hint) { text.add(hint_line(hint)) }
  if route is some(found) { text.add(pixel_line(wiring, found)) }
  if is_cut { text.add("\n{wiring.chain_lines()}") }
  text
}

fn banner_line(wiring: Wiring) -> Text {
  panels = wiring.panels.size.with_noun("panel")
  groups = wiring.hardware.groups.with_noun("row group")
  load = ticks(wiring.hardware.timing.load_ticks)
  "banner    {wiring.width}x{wiring.height}, {panels}, {groups}, {load} a load\n"
}

fn chains_line(wiring: Wiring) -> Text {
  lengths = wiring.chains.map(chain => "{chain.letter} has {chain.length.with_noun("panel")}")
  "chains    {lengths.join(", ")}\n"
}

fn schedule_lines(plan: Schedule) -> Text {
  """
    depth     {plan.depth.with_noun("bit")}, with the top plane in {plan.slices.with_noun("slice")}
    refresh   {refresh_rate(plan)}, {ticks(plan.frame_ticks)} a frame
    light     {ticks(plan.step_ticks)} a step, and {ticks(plan.full_ticks())} a frame at full value

    """
}

fn camera_line(camera: Camera) -> Text {
  share = "every row of a white picture gets at least {camera.percent}% of its light"
  "camera    at 1/{camera.shutter} s, {share}\n"
}

fn hint_line(hint: Hint) -> Text {
  "hint      --slices {hint.slices} keeps this depth, and gets {hint.percent}% on camera\n"
}

fn pixel_line(wiring: Wiring, route: Route) -> Text {
  place = "panel {wiring.name_of(route.panel)}, group {route.group}"
  half = if route.is_lower_half { "lower" } else { "upper" }
  word = "word {route.word.with_commas()} of {Int(wiring.hardware.timing.load_ticks).with_commas()}"
  "pixel     {route.pixel} is on {place}, {half} half, {word}\n"
}

// This rounds down, so it never shows a rate that the banner doesn't reach.
pub fn refresh_rate(plan: Schedule) -> Text {
  hundredths = 100 * plan.hardware.clock / plan.frame_ticks
  "{hundredths / 100}.{(hundredths % 100).zero_pad(2)} Hz"
}

fn ticks(count: Int) -> Text { count.with_noun("tick") }
