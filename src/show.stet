// Plays a series of pictures on the simulated banner, and takes views of each.
import ./bands { Timetable }
import ./exposure { Exposure }
import ./panels { Panels }
import ./planes { Planes }
import ./ppm { Picture }
import ./schedule { Hertz, Schedule }

// An exposure to take of each picture.
pub data View { name: Text, opening: Opening, length: u32 }

pub type Opening =
  | after(Size)   // this many ticks after the picture's first frame begins
  | worst_moment  // when it would catch that picture's darkest band

// `picture` and `view` are positions in their lists.
pub data Shot { picture: Size, view: Size, exposure: Exposure }

// An eye averages over time, and all of a picture's frames are alike, so one stands for them all.
pub fn eye(plan: Schedule) -> View {
  View { name: "eye", opening: :after(0), length: u32(plan.frame_ticks) }
}

pub fn camera(shutter_ticks: u32) -> View {
  View { name: "camera", opening: :worst_moment, length: shutter_ticks }
}

// How many ticks after its picture appears the view opens. The picture is replaced after `stay`
// ticks, or with none, never.
fn View.delay_for(self, picture: Planes, stay: Int?, timetable: Timetable) -> Size {
  match @opening {
    :after(delay) => delay
    :worst_moment => {
      // The shutter has to close within the stay. If it's too slow for that, or the picture is
      // black, it opens as the picture appears.
      latest = stay.map(ticks => Size(max(ticks - @length, 0)))
      timetable.darkest(picture.lit_counts(), @length, latest)?.delay else 0
    }
  }
}

// Which picture belongs in the frame that begins at this tick, if they never run out. It's the
// latest that's due, unless that would skip one.
spec fn picture_at(tick: Int, plan: Schedule, fps: Hertz) -> Int {
  min(tick * fps / plan.hardware.clock, tick / plan.frame_ticks)
}

// Whether these are all the loads of the picture for that frame. The last picture stays.
spec fn are_due_at(
  tick: Int,
  loads: Planes,
  pictures: [Picture],
  positions: [u32],
  plan: Schedule,
  fps: Hertz,
) -> Bool {
  pictures.get(min(picture_at(tick, plan, fps), pictures.size - 1)) is some(due)
    and loads.holds(due, positions, plan.hardware, plan.depth)
}

// Passes each shot to `keep` once it has closed. Picture n is due n / fps seconds after the first
// frame begins. It waits for the frame that's under way to end, and then gets at least one frame,
// even if the next is already due. The last picture stays until every shot has closed.
pub fn play<E>(
  pictures: [Picture],
  positions: [u32],
  chain_sizes: [u32],
  plan: Schedule,
  fps: Hertz,
  views: [View],
  keep: fn(Shot) fails E,
) {
  proved require chain_sizes.all(size => size <= plan.hardware.timing.load_ticks)

  // One banner gets the lead-in and then whole frames, back to back from tick 0. Each frame has all
  // of the picture that's due, including the load that's made for it before it begins.
  claim Panels.new.calls.size <= 1
  claim before Panels.play(panels, signals, loads, next_loads, _) {
    next_begins = Panels.play.calls.size * plan.frame_ticks
    are_due_at(next_begins, next_loads, pictures, positions, plan, fps)
      and if Panels.play.calls.size == 0 {
        signals == plan.lead_in
      } else {
        signals == plan.signals
          and panels.now == next_begins - plan.frame_ticks
          and are_due_at(panels.now, loads, pictures, positions, plan, fps)
      }
  }

  // No picture is left out.
  claim if succeeds and not pictures.is_empty() {
    Panels.play.calls.size > 1
      and picture_at((Panels.play.calls.size - 2) * plan.frame_ticks, plan, fps)
        >= pictures.size - 1
  }

  if pictures.is_empty() { return }
  hardware = plan.hardware
  var bits = planes.split(pictures[0], positions, hardware, plan.depth)
  var banner =
    Panels.new(hardware.timing, chain_sizes, now: -plan.lead_in.sum(signal => signal.ticks()))
  banner.play(plan.lead_in, bits, bits, (_, _) => {})

  timetable = Timetable.new(plan)
  var shots = List<Shot>()
  for index in 0..pictures.size {
    invariant banner.now == (Panels.play.calls.size - 1) * plan.frame_ticks
    invariant index == pictures.size or picture_at(banner.now, plan, fps) == index
    invariant if pictures.get(index) is some(due) {
      bits.holds(due, positions, hardware, plan.depth)
    }

    is_last = index == pictures.size - 1
    coming =
      pictures.get(index + 1).map(next => planes.split(next, positions, hardware, plan.depth))
    next_due = ((index + 1) * hardware.clock).ceil_div(fps)
    stay: Int? = if is_last {
      none
    } else {
      max(next_due - banner.now, 1).round_up(plan.frame_ticks)
    }

    for at, view in views {
      delay = view.delay_for(bits, stay, timetable)
      exposure = Exposure.new(positions.size, banner.now + delay, view.length)
      shots.push(Shot { picture: index, view: at, exposure })
    }

    loop {
      invariant banner.now == (Panels.play.calls.size - 1) * plan.frame_ticks
      invariant min(picture_at(banner.now, plan, fps), pictures.size - 1) == index

      proof a_frame_later(banner.now, plan, fps, index)
      is_next_due = banner.now + plan.frame_ticks >= next_due
      next_bits = if is_next_due and coming is some(loads) { loads } else { bits }
      prove min(picture_at(banner.now + plan.frame_ticks, plan, fps), pictures.size - 1)
        == if is_next_due and not is_last { index + 1 } else { index }
      banner.play(plan.signals, bits, next_bits, (glow, words) => {
        for edit shot in shots { shot.exposure.add(glow, words) }
      })

      for shot in shots {
        if shot.exposure.closes() <= banner.now { keep(shot) }
      }

      shots.retain(shot => shot.exposure.closes() > banner.now)
      is_over = if is_last { shots.is_empty() } else { is_next_due }
      if is_over { break }
    }

    bits = take coming else break
  }
}

// A frame moves on by one picture at most, and does so just when the next is due.
proof fn a_frame_later(tick: Int, plan: Schedule, fps: Hertz, index: Int) {
  require tick >= 0, index >= 0, picture_at(tick, plan, fps) >= index

  spec later = tick + plan.frame_ticks
  claim picture_at(later, plan, fps) >= index
  claim if picture_at(tick, plan, fps) == index {
    picture_at(later, plan, fps)
      == if later * fps >= (index + 1) * plan.hardware.clock { index + 1 } else { index }
  }

  clock = plan.hardware.clock
  quotient_bound(tick * fps, clock, index + 1)
  quotient_bound(later * fps, clock, index + 1)
  if plan.frame_ticks * fps >= clock { prove tick * fps >= (tick / plan.frame_ticks) * clock }
}
