// Finds the moment at which a shutter would see the darkest band across a white picture.
import ./schedule { Schedule }

pub data Band {
  delay: Size,    // when the shutter opens, in ticks after a frame begins
  percent: Size,  // what the darkest group gets of its average light in that time, rounded down
}

// A flash of one group. `lit_before` is the total of that group's earlier flashes in the frame.
data Span { start: Int, end: Int, lit_before: Int }

// The shutter opens no more than `latest` ticks after a frame begins.
pub fn darkest(plan: Schedule, shutter_ticks: u32, latest: Int = Int.max_value()) -> Band {
  require shutter_ticks > 0, latest >= 0

  // Of the times when a group gets least, one is always just as a flash of its own ends, or else
  // the first or the last that's allowed.
  var least = Int.max_value(), delay: Size = 0
  for spans in spans_by_group(plan) {
    for opens in spans.map(span => min(span.end, latest)) + [0] {
      caught = lit_by(opens + shutter_ticks, spans, plan) - lit_by(opens, spans, plan)
      if caught < least { (least, delay) = (caught, opens) }
    }
  }

  percent = 100 * i128(least) * plan.frame_ticks / (i128(shutter_ticks) * plan.full_ticks())
  Band { delay, percent: Int(percent) }
}

fn spans_by_group(plan: Schedule) -> List<List<Span>> {
  var groups = List.filled(plan.hardware.groups, List<Span>())
  var now = 0, selected = 0, start = 0
  for signal in plan.lead_in {
    if signal is :select(group) { selected = group }
  }

  for signal in plan.signals {
    match signal {
      :select(group) => selected = group
      :unblank => start = now
      :blank => {
        edit spans = groups[selected]
        lit_before = if spans.last() is some(last) {
          last.lit_before + last.end - last.start
        } else {
          0
        }

        spans.push(Span { start, end: now, lit_before })
      }
      :load(_, _) | :load_next(_, _) | :latch | :wait(_) => {}
    }

    now += signal.ticks()
  }

  groups
}

// How long a group has been lit by this time, which may be many frames on.
fn lit_by(time: Int, spans: [Span], plan: Schedule) -> Int {
  in_earlier_frames = time / plan.frame_ticks * plan.full_ticks()
  in_frame = time % plan.frame_ticks
  begun = spans.partition_point(span => span.start < in_frame)
  latest = spans[..begun].last() else return in_earlier_frames
  in_earlier_frames + latest.lit_before + min(in_frame, latest.end) - latest.start
}
