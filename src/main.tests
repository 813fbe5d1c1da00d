// Runs the real main on a simulated machine. The tests that do so are in command/, by topic, and
// share what's here.
import server/scenarios { CommandResult, read_file_bytes, run_command, write_file }
import ./banners { Shape }
import ./images { grid_samples, png_file, ppm_file }

const club_wiring: [u8] = embed "../examples/club.wiring"
pub const terrace_wiring: [u8] = embed "../examples/terrace.wiring"
pub const tiny_wiring = "panel 1x2\ngroups 1\nclock 20000000\nsettle 2\nchain 1"

// These lack only their chain lines.
pub const club_panels = "panel 32x16\ngroups 8\nclock 20000000\nsettle 8\n"
pub const wide_panels = "panel 64x32\ngroups 16\nclock 20000000\nsettle 8\n"
pub const small_panels = "panel 8x4\ngroups 2\nclock 100000\nsettle 2\n"

// Runs the scene on a machine whose disk has the wiring files "club" and "tiny".
pub fn with_tool(scene: fn()) {
  scenarios.run(
    main,
    autostart: false,
    files: [("club", club_wiring), ("tiny", tiny_wiring)],
    scene,
  )
}

pub fn refusal(exit_code: u8, message: Str) -> CommandResult {
  CommandResult { exit_code, stderr: "banner: {message}\n" }
}

test "a show's views sort in order, with no more digits than that needs" (a: u32, b: u32) {
  for (last, digits) in [
    (1, 4),
    (9_999, 4),
    (10_000, 5),
    (99_999, 5),
    (100_000, 6),
    (1 << 32, 10),
  ] {
    numbers = [1, 1 + Int(a) % last, 1 + Int(b) % last, last].sorted()
    names = numbers.map(number => file_name(show.camera(1), number, last))
    expect names.is_sorted()
    for at, name in names {
      expect name.size == "camera-.png".size + digits
      expect name.trim_prefix("camera-").trim_suffix(".png").to_int() == numbers[at]
    }
  }
}

test "twelve chains give a large banner its depth" with scenarios {
  chains = """
    chain a2 a1 b1 b2 c2 c1 d1 d2
    chain e2u e1u f1u f2u g2u g1u h1u h2u
    chain i2 i1 j1 j2 k2 k1 l1 l2
    """
  lengths = "abcdefghijkl".char_list().map(letter => "{letter} has 2 panels").join(", ")
  stdout = """
    banner    512x96, 24 panels, 16 row groups, 128 ticks a load
    chains    {lengths}
    depth     12 bits, with the top plane in 16 slices
    refresh   241.26 Hz, 82,896 ticks a frame
    light     1 tick a step, and 4,095 ticks a frame at full value
    camera    at 1/1000 s, every row of a white picture gets at least 90% of its light

    """
  with_tool(() => {
    write_file("twelve", wide_panels + chains)
    expect run_command("twelve") == CommandResult { stdout }
  })
}

test "--chains ends with the new lines, and a shorter load may cost a bit" with scenarios {
  lengths = "abcdefgh".char_list().map(letter => "{letter} has 1 panel").join(", ")
  stdout = """
    banner    128x32, 8 panels, 8 row groups, 32 ticks a load
    chains    {lengths}
    depth     12 bits, with the top plane in 64 slices
    refresh   454.62 Hz, 43,992 ticks a frame
    light     1 tick a step, and 4,095 ticks a frame at full value
    camera    at 1/1000 s, every row of a white picture gets at least 98% of its light

    chain d1 c1 b1 a1
    chain e1u f1u g1u h1u

    """
  with_tool(() => {
    expect run_command("club --refresh 240 --chains 8") == CommandResult { stdout }
    expect run_command("club --chains 1").stdout
      == run_command("club").stdout + "\nchain a4 a3 a2 a1\nchain a5u a6u a7u a8u\n"
  })
}

test "pasting the lines from --chains gives the same report and views" (shape: Shape, drawn: u8)
    with scenarios {
  uncut = Shape { ..shape, cuts: [] }
  count = 1 + Int(drawn) % (shape.columns * shape.rows)
  text = banners.wiring_text(uncut)
  with_tool(() => {
    write_file("old", text)
    write_file("show", banners.noise(wiring.parse(text), 1) + banners.noise(wiring.parse(text), 2))
    tried = run_command("old show -o tried --refresh 50 --fps 50 --chains {count}")
    (stdout, some(lines)) = tried.stdout.cut_text("\n\n") else panic("there's an empty line")

    write_file("new", text.cut_text("chain").0 + lines)
    expect run_command("new show -o pasted --refresh 50 --fps 50")
      == CommandResult { stdout: "{stdout}\n" }
    for name in ["eye-0001", "camera-0001", "eye-0002", "camera-0002"] {
      view = read_file_bytes("tried/{name}.png")
      expect view is not none and view == read_file_bytes("pasted/{name}.png")
    }
  })
}

test "uneven chains show the picture, and --find counts a short one's filler" with scenarios {
  uneven = """
    panel 4x4
    groups 2
    clock 1000000
    settle 2
    colors gbr
    chain a3 a2 a1
    chain d2u d1u b1
    """
  pixels = """
    110 100 001 101 000 011 010 001 000 000 001 100
    001 101 100 101 101 011 111 011 001 011 011 101
    000 001 111 101 101 001 101 101 110 001 100 010
    011 110 001 100 010 011 001 101 011 111 111 001
    011 001 110 101 111 111 001 111 111 111 110 111
    000 111 010 111 000 100 001 000 001 010 011 110
    001 011 110 101 011 110 111 100 110 001 010 101
    111 011 111 011 111 011 110 100 101 001 011 010
    """
  stdout = """
    banner    12x8, 6 panels, 2 row groups, 12 ticks a load
    chains    a has 3 panels, b has 1 panel, d has 2 panels
    depth     10 bits, with the top plane in 32 slices
    refresh   381.09 Hz, 2,624 ticks a frame
    light     1 tick a step, and 1,023 ticks a frame at full value
    camera    at 1/1000 s, every row of a white picture gets at least 96% of its light
    pixel     5,6 is on panel d1, group 1, upper half, word 11 of 12

    """
  with_tool(() => {
    write_file("uneven", uneven)
    write_file("show", ppm_file(12, 8, grid_samples(pixels, 126), max_sample: 126))
    expect run_command("uneven show --out views --find 5,6") == CommandResult { stdout }
    expect read_file_bytes("views/eye-0001.png") == png_file(12, grid_samples(pixels, 255))
  })
}

test "--find names a panel as --chains does, and comes before its lines" with scenarios {
  stdout = """
    banner    128x32, 8 panels, 8 row groups, 96 ticks a load
    chains    a has 3 panels, b has 3 panels, c has 2 panels
    depth     13 bits, with the top plane in 32 slices
    refresh   266.72 Hz, 74,984 ticks a frame
    light     1 tick a step, and 8,191 ticks a frame at full value
    camera    at 1/1000 s, every row of a white picture gets at least 93% of its light
    pixel     127,31 is on panel c2, group 0, upper half, word 33 of 96

    chain b1 a3 a2 a1
    chain b2u b3u c1u c2u

    """
  with_tool(() => {
    expect run_command("club --chains 3 --find 127,31") == CommandResult { stdout }
  })
}

test "--find follows a zigzag on an upside-down panel with no letter" with scenarios {
  snake = """
    panel 32x16
    groups 2
    clock 20000000
    settle 8
    zigzag 8
    chain 5 4 3 2 1
    chain 6u 7u 8u 9u 10u
    chain 15 14 13 12 11
    """
  stdout = """
    banner    160x48, 15 panels, 2 row groups, 1,920 ticks a load
    depth     14 bits, with the top plane in 4 slices
    refresh   281.39 Hz, 71,074 ticks a frame
    light     1 tick a step, and 16,383 ticks a frame at full value
    camera    at 1/1000 s, every row of a white picture gets at least 66% of its light
    pixel     10,19 is on panel 6, group 0, lower half, word 1,238 of 1,920

    """
  with_tool(() => {
    write_file("snake", snake)
    expect run_command("snake --find 10,19") == CommandResult { stdout }
  })
}

test "--chains 1 gives a lettered chain the letter a" with scenarios {
  stdout = """
    banner    64x16, 2 panels, 4 row groups, 128 ticks a load
    depth     14 bits, with the top plane in 64 slices
    refresh   271.31 Hz, 73,716 ticks a frame
    light     1 tick a step, and 16,383 ticks a frame at full value
    camera    at 1/1000 s, every row of a white picture gets at least 97% of its light
    pixel     0,0 is on panel a1, group 0, upper half, word 65 of 128

    chain a1 a2u

    """
  with_tool(() => {
    write_file("c", "panel 32x16\ngroups 4\nclock 20000000\nsettle 8\nzigzag 4\nchain c1 c2u\n")
    expect run_command("c --chains 1 --find 0,0") == CommandResult { stdout }
    expect run_command("c --find 0,0").stdout.contains("0,0 is on panel c1, group 0")
  })
}

test "a shortest flash that's already met changes nothing" with scenarios {
  chains = "chain 1 2 3 4 5 6\nchain 7 8 9 10 11 12\n"
  stdout = """
    banner    384x64, 12 panels, 16 row groups, 768 ticks a load
    depth     4 bits, with the top plane in 4 slices
    refresh   203.18 Hz, 98,432 ticks a frame
    light     379 ticks a step, and 5,685 ticks a frame at full value
    camera    at 1/1000 s, every row of a white picture gets at least 32% of its light

    """
  with_tool(() => {
    write_file("one", "{club_panels}shortest 1\nchain 1 2 3 4\nchain 5 6 7 8\n")
    expect run_command("one") == run_command("club")
    for line in ["", "shortest 379\n"] {
      write_file("twelve", "{wide_panels}{line}{chains}")
      expect run_command("twelve") == CommandResult { stdout }
    }
  })
}

test "the report and the views go by the lengthened flashes" with scenarios {
  pixels = """
    001 011 110 010 111 100 101 110 111 111 110 011 110 010 011 010
    010 100 000 100 110 100 100 010 111 110 000 010 010 110 010 010
    001 110 011 101 100 001 110 011 101 100 110 010 100 000 000 110
    100 110 001 010 000 000 110 000 000 000 001 000 111 000 101 000
    """
  stdout = """
    banner    16x4, 2 panels, 2 row groups, 16 ticks a load
    depth     3 bits, with the top plane in 4 slices
    refresh   297.61 Hz, 336 ticks a frame
    light     20 ticks a step, and 140 ticks a frame at full value
    camera    at 1/500 s, every row of a white picture gets at least 96% of its light

    """
  with_tool(() => {
    write_file("cheap", "{small_panels}shortest 20\nchain 1 2\n")
    write_file("show", ppm_file(16, 4, grid_samples(pixels, 126), max_sample: 126))
    expect run_command("cheap show --out views --refresh 290 --shutter 500")
      == CommandResult { stdout }
    expect read_file_bytes("views/eye-0001.png") == png_file(16, grid_samples(pixels, 255))
  })
}

test "longer flashes can cost depth, and then the rate" with scenarios {
  stdout = """
    banner    16x4, 2 panels, 2 row groups, 16 ticks a load
    depth     1 bit, with the top plane in 1 slice
    refresh   1000.00 Hz, 100 ticks a frame
    light     46 ticks a step, and 46 ticks a frame at full value
    camera    at 1/1000 s, every row of a white picture gets at least 100% of its light

    """
  with_tool(() => {
    write_file("just", "{small_panels}shortest 46\nchain 1 2\n")
    write_file("over", "{small_panels}shortest 47\nchain 1 2\n")
    for rate in [400, 1000] {
      expect run_command("just --refresh {rate}") == CommandResult { stdout }
    }

    expect run_command("over --refresh 1000")
      == refusal(1, "can't refresh at 1000 Hz: even 1 bit only reaches 980.39 Hz")
  })
}

test "the shortest flash applies with --chains and --slices" with scenarios {
  stdout = """
    banner    32x4, 4 panels, 2 row groups, 16 ticks a load
    chains    a has 2 panels, b has 2 panels
    depth     5 bits, with the top plane in 16 slices
    refresh   64.51 Hz, 1,550 ticks a frame
    light     21 ticks a step, and 651 ticks a frame at full value
    camera    at 1/250 s, every row of a white picture gets at least 100% of its light

    chain a1 a2 b1 b2

    """
  with_tool(() => {
    write_file("cheap", "{small_panels}shortest 21\nchain 1 2 3 4\n")
    expect run_command("cheap --chains 2 --slices 16 --refresh 64 --shutter 250")
      == CommandResult { stdout }
  })
}

test "dim values keep their share of the light when flashes are lengthened" with scenarios {
  // With two bits, these are 0, 1, 2 and 3 thirds of the light. Plane 0 would last for one tick.
  with_tool(() => {
    write_file("cheap", "panel 1x2\ngroups 1\nclock 4000\nsettle 2\nshortest 3\nchain 1")
    grays: List<u8> = [0, 156, 156, 213, 213, 255]
    write_file("show", ppm_file(1, 2, grays))
    report = run_command("cheap show -o views --slices 1").stdout
    expect report.contains("2 bits") and report.contains("3 ticks a step, and 9 ticks a frame")
    expect read_file_bytes("views/eye-0001.png") == png_file(1, grays)
  })
}
