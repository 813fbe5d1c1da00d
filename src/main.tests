// Runs the real main on a simulated machine. The tests that do so are in command/, by topic, and
// share what's here.
import server/scenarios { CommandResult }

const club_wiring: [u8] = embed "../examples/club.wiring"
pub const terrace_wiring: [u8] = embed "../examples/terrace.wiring"
pub const tiny_wiring = "panel 1x2\ngroups 1\nclock 20000000\nsettle 2\nchain 1"

// These lack only their chain lines.
pub const club_panels = "panel 32x16\ngroups 8\nclock 20000000\nsettle 8\n"
pub const wide_panels = "panel 64x32\ngroups 16\nclock 20000000\nsettle 8\n"
pub const small_panels = "panel 8x4\ngroups 2\nclock 100000\nsettle 2\n"

// Runs the scene on a machine whose disk has the wiring files "club" and "tiny".
pub fn with_tool(scene: fn()) {
  scenarios.run(
    main,
    autostart: false,
    files: [("club", club_wiring), ("tiny", tiny_wiring)],
    scene,
  )
}

pub fn refusal(exit_code: u8, message: Str) -> CommandResult {
  CommandResult { exit_code, stderr: "banner: {message}\n" }
}

test "a show's views sort in order, with no more digits than that needs" (a: u32, b: u32) {
  for (last, digits) in [
    (1, 4),
    (9_999, 4),
    (10_000, 5),
    (99_999, 5),
    (100_000, 6),
    (1 << 32, 10),
  ] {
    numbers = [1, 1 + Int(a) % last, 1 + Int(b) % last, last].sorted()
    names = numbers.map(number => file_name(show.camera(1), number, last))
    expect names.is_sorted()
    for at, name in names {
      expect name.size == "camera-.png".size + digits
      expect name.trim_prefix("camera-").trim_suffix(".png").to_int() == numbers[at]
    }
  }
}
