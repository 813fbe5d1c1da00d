// Panels that need their flashes to last for some ticks.
import server/scenarios { CommandResult, read_file_bytes, run_command, write_file }
import ../images { grid_samples, png_file, ppm_file }
import ../main { club_panels, refusal, small_panels, wide_panels, with_tool }

test "a shortest flash that's already met changes nothing" with scenarios {
  chains = "chain 1 2 3 4 5 6\nchain 7 8 9 10 11 12\n"
  stdout = """
    banner    384x64, 12 panels, 16 row groups, 768 ticks a load
    depth     4 bits, with the top plane in 4 slices
    refresh   203.18 Hz, 98,432 ticks a frame
    light     379 ticks a step, and 5,685 ticks a frame at full value
    camera    at 1/1000 s, every row of a white picture gets at least 32% of its light

    """
  with_tool(() => {
    write_file("one", "{club_panels}shortest 1\nchain 1 2 3 4\nchain 5 6 7 8\n")
    expect run_command("one") == run_command("club")
    for line in ["", "shortest 379\n"] {
      write_file("twelve", "{wide_panels}{line}{chains}")
      expect run_command("twelve") == CommandResult { stdout }
    }
  })
}

test "the report and the views go by the lengthened flashes" with scenarios {
  pixels = """
    001 011 110 010 111 100 101 110 111 111 110 011 110 010 011 010
    010 100 000 100 110 100 100 010 111 110 000 010 010 110 010 010
    001 110 011 101 100 001 110 011 101 100 110 010 100 000 000 110
    100 110 001 010 000 000 110 000 000 000 001 000 111 000 101 000
    """
  stdout = """
    banner    16x4, 2 panels, 2 row groups, 16 ticks a load
    depth     3 bits, with the top plane in 4 slices
    refresh   297.61 Hz, 336 ticks a frame
    light     20 ticks a step, and 140 ticks a frame at full value
    camera    at 1/500 s, every row of a white picture gets at least 96% of its light

    """
  with_tool(() => {
    write_file("cheap", "{small_panels}shortest 20\nchain 1 2\n")
    write_file("show", ppm_file(16, 4, grid_samples(pixels, 126), max_sample: 126))
    expect run_command("cheap show --out views --refresh 290 --shutter 500")
      == CommandResult { stdout }
    expect read_file_bytes("views/eye-0001.png") == png_file(16, grid_samples(pixels, 255))
  })
}

test "longer flashes can cost depth, and then the rate" with scenarios {
  stdout = """
    banner    16x4, 2 panels, 2 row groups, 16 ticks a load
    depth     1 bit, with the top plane in 1 slice
    refresh   1000.00 Hz, 100 ticks a frame
    light     46 ticks a step, and 46 ticks a frame at full value
    camera    at 1/1000 s, every row of a white picture gets at least 100% of its light

    """
  with_tool(() => {
    write_file("just", "{small_panels}shortest 46\nchain 1 2\n")
    write_file("over", "{small_panels}shortest 47\nchain 1 2\n")
    for rate in [400, 1000] {
      expect run_command("just --refresh {rate}") == CommandResult { stdout }
    }

    expect run_command("over --refresh 1000")
      == refusal(1, "can't refresh at 1000 Hz: even 1 bit only reaches 980.39 Hz")
  })
}

test "the shortest flash applies with --chains and --slices" with scenarios {
  stdout = """
    banner    32x4, 4 panels, 2 row groups, 16 ticks a load
    chains    a has 2 panels, b has 2 panels
    depth     5 bits, with the top plane in 16 slices
    refresh   64.51 Hz, 1,550 ticks a frame
    light     21 ticks a step, and 651 ticks a frame at full value
    camera    at 1/250 s, every row of a white picture gets at least 100% of its light

    chain a1 a2 b1 b2

    """
  with_tool(() => {
    write_file("cheap", "{small_panels}shortest 21\nchain 1 2 3 4\n")
    expect run_command("cheap --chains 2 --slices 16 --refresh 64 --shutter 250")
      == CommandResult { stdout }
  })
}

test "dim values keep their share of the light when flashes are lengthened" with scenarios {
  // With two bits, these are 0, 1, 2 and 3 thirds of the light. Plane 0 would last for one tick.
  with_tool(() => {
    write_file("cheap", "panel 1x2\ngroups 1\nclock 4000\nsettle 2\nshortest 3\nchain 1")
    grays: List<u8> = [0, 156, 156, 213, 213, 255]
    write_file("show", ppm_file(1, 2, grays))
    report = run_command("cheap show -o views --slices 1").stdout
    expect report.contains("2 bits") and report.contains("3 ticks a step, and 9 ticks a frame")
    expect read_file_bytes("views/eye-0001.png") == png_file(1, grays)
  })
}

test "--slices is halved by the lengthened flashes" with scenarios {
  stdout = """
    banner    128x32, 8 panels, 8 row groups, 256 ticks a load
    depth     11 bits, with the top plane in 16 slices
    refresh   262.90 Hz, 76,072 ticks a frame
    light     3 ticks a step, and 6,141 ticks a frame at full value
    camera    at 1/1000 s, every row of a white picture gets at least 83% of its light

    """
  with_tool(() => {
    write_file("cheap", "{club_panels}shortest 3\nchain 4 3 2 1\nchain 5u 6u 7u 8u\n")
    expect run_command("cheap --slices 256") == CommandResult { stdout }
  })
}
