// Plays a series of pictures on the simulated banner, and takes views of each.
import ./exposure { Exposure }
import ./panels { Panels }
import ./planes
import ./ppm { Picture }
import ./schedule { Hertz, Schedule }

// An exposure to take of each picture. It opens `delay` ticks after that picture's first frame
// does.
pub data View { name: Text, delay: Size, length: u32 }

// `picture` and `view` are positions in their lists.
pub data Shot { picture: Size, view: Size, exposure: Exposure }

// An eye averages over time, and all of a picture's frames are alike, so one stands for them all.
pub fn eye(plan: Schedule) -> View {
  View { name: "eye", delay: 0, length: u32(plan.frame_ticks) }
}

// Passes each shot to `keep` once it has closed. Picture n is due n / fps seconds after the start.
// It waits for the frame that's under way to end, and then gets at least one frame, even if the
// next is already due. The last picture stays until every shot has closed.
pub fn play<E>(
  pictures: [Picture],
  positions: [u32],
  plan: Schedule,
  fps: Hertz,
  views: [View],
  keep: fn(Shot) fails E,
) {
  hardware = plan.hardware
  var chain = Panels.new(hardware.timing), shots = List<Shot>()
  for index, picture in pictures {
    bits = planes.split(picture, positions, hardware, plan.depth)
    for at, view in views {
      exposure = Exposure.new(hardware, chain.now + view.delay, view.length)
      shots.push(Shot { picture: index, view: at, exposure })
    }

    is_last = index == pictures.size - 1
    next_due = ((index + 1) * hardware.clock).ceil_div(fps)
    loop {
      chain.play(plan.signals, bits, (glow, words) => {
        for edit shot in shots { shot.exposure.add(glow, words) }
      })

      for shot in shots {
        if shot.exposure.closes() <= chain.now { keep(shot) }
      }

      shots.retain(shot => shot.exposure.closes() > chain.now)
      is_over = if is_last { shots.is_empty() } else { chain.now >= next_due }
      if is_over { break }
    }
  }
}
