// When the camera's shutter opens, and what it catches.
import server/scenarios { read_file_bytes, run_command, write_file }
import ../images { column_samples, gray_ppm, png_file, ppm_file }
import ../main { tiny_wiring, with_tool }
import ../ranges { OneTo3 }
import ../schedule
import ../srgb
import ../wiring

// These keep a frame, a picture's stay and the shutter's time within a few times each other.
type CloseRate = Int where 8 <= it <= 40

fn written_view(path: Str) -> List<u8> { read_file_bytes(path) else panic("the view was written") }

fn check_photos(groups: Int, folds: Int, settle: Int, refresh: Int, fps: Int, shutter: Int) {
  height = 2 * groups * folds
  text = "panel 1x{height}\ngroups {groups}\nclock 1000\nsettle {settle}\nchain 1"
  plan = schedule.deepest(wiring.parse(text).hardware, refresh, none) else panic("one bit fits")
  options = "--refresh {refresh} --fps {fps} --shutter {shutter}"
  open_ticks = 1000 / shutter

  // Red, green and blue follow each other, so a sample tells which picture its light came from.
  pictures = List.filled_by(3, color => {
    ppm_file(1, height, List.filled_by(3 * height, at => u8(Int(at % 3 == color))), max_sample: 1)
  })

  with_tool(() => {
    write_file("column", text)
    write_file("all", pictures.join([]))
    expect run_command("column all -o show {options}").exit_code == 0

    var now = 0
    for color, picture in pictures {
      appears = now
      now += plan.frame_ticks
      while now * fps < (color + 1) * 1000 { now += plan.frame_ticks }
      stay = now - appears

      seen = column_samples(written_view("show/camera-000{color + 1}.png"), height)
      if color == 2 or open_ticks + plan.frame_ticks <= stay {
        // There's time to open at any moment of a frame, so the other pictures make no difference.
        write_file("one", picture)
        expect run_command("column one -o still {options}").exit_code == 0
        expect seen == column_samples(written_view("still/camera-0001.png"), height)
      } else if open_ticks <= stay {
        for at, sample in seen { expect at % 3 == color or sample == 0 }
      } else {
        whole_stay = 255.0 * srgb.from_light(F64(stay) / F64(open_ticks))
        for row in 0..height {
          expect (F64(seen[3 * row + color]) - whole_stay).abs() < 0.53
        }
      }
    }
  })
}

test "the camera's view has the darkest band that the shutter can catch" with scenarios {
  with_tool(() => {
    write_file("two_groups", "panel 1x4\ngroups 2\nclock 20000000\nsettle 2\nchain 1")
    write_file("white", gray_ppm(1, 4, 1, max_sample: 1))
    result = run_command("two_groups white -o views --slices 1 --shutter 100000")
    expect result.stdout.ends_with(
      "gets at least 0% of its light\nhint      --slices 2048 keeps this depth, and gets 90% on camera\n"
    )
    (black, white) = ([u8(0); 3], [u8(255); 3])
    expect read_file_bytes("views/eye-0001.png")
      == png_file(1, concat([white, white, white, white]))

    // Either group can be caught black, and the second is so first, as the frame begins.
    expect read_file_bytes("views/camera-0001.png")
      == png_file(1, concat([white, black, white, black]))
  })
}

test "a gray that can get black bands has them in its photo" with scenarios {
  with_tool(() => {
    write_file("gray", gray_ppm(128, 32, 100))
    expect run_command("club gray --out views") == run_command("club")
    rows =
      List.filled_by(32, y => List.filled(3 * 128, u8(if y is 0 | 8 | 23 | 31 { 0 } else { 101 })))
    expect read_file_bytes("views/camera-0001.png") == png_file(128, rows.join([]))
  })
}

test "a fast shutter's photo is of its own picture, even a brief one" with scenarios {
  with_tool(() => {
    (black, white) = (gray_ppm(128, 32, 0), gray_ppm(128, 32, 255))
    write_file("flash", black + black + white)
    expect run_command("club flash -o views --refresh 120 --fps 120").exit_code == 0
    expect read_file_bytes("views/camera-0002.png")
      == png_file(128, List.filled(3 * 128 * 32, u8(0)))
  })
}

test "each photo has all that it can of its own picture" (
  groups: OneTo3,
  folds: OneTo3,
  settle: OneTo3,
  refresh: CloseRate,
  fps: CloseRate,
  shutter: CloseRate,
) with scenarios {
  check_photos(groups, folds, settle, refresh, fps, shutter)
}

test "a shutter that lasts as long as a picture has all of it" with scenarios {
  check_photos(groups: 3, folds: 1, settle: 1, refresh: 28, fps: 1, shutter: 1)
}

test "a slow shutter catches the next picture once --fps makes it due" with scenarios {
  // One bit makes frames of 100 ticks, 10 a second, and the shutter opens as the first begins.
  with_tool(() => {
    write_file("slow", "panel 1x2\ngroups 1\nclock 1000\nsettle 97\nchain 1")
    write_file("fade", gray_ppm(1, 2, 255) + gray_ppm(1, 2, 0))

    // White lasts for 10, 5, 4 or 1 of the shutter's ten frames.
    for (fps, gray) in [(1, 255), (2, 188), (3, 170), (10, 89), (11, 89)] {
      result = run_command("slow fade -o views --refresh 10 --shutter 1 --fps {fps}")
      expect result.stdout.contains("10.00 Hz, 100 ticks a frame")
      expect read_file_bytes("views/camera-0001.png") == png_file(1, [u8(gray); 6])
    }
  })
}

test "there are 25 pictures a second unless --fps is given" with scenarios {
  // White lasts for 8 frames of 5 ticks, which is 4% of the shutter's second.
  with_tool(() => {
    write_file("slow", tiny_wiring.replace("20000000", "1000"))
    write_file("fade", gray_ppm(1, 2, 255) + gray_ppm(1, 2, 0))
    expect run_command("slow fade -o views --shutter 1").exit_code == 0
    expect read_file_bytes("views/camera-0001.png") == png_file(1, [u8(56); 6])
  })
}
