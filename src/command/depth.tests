// The depth, the rate and the step that the command reports.
import server/scenarios { CommandResult, run_command, write_file }
import ../main { refusal, terrace_wiring, tiny_wiring, wide_panels, with_tool }

test "it reports the depth and the refresh rate" with scenarios {
  // A row gets 1,988 ticks of light in 1/1000 s on average, and at worst seven slices of 256.
  stdout = """
    banner    128x32, 8 panels, 8 row groups, 256 ticks a load
    depth     13 bits, with the top plane in 16 slices
    refresh   242.67 Hz, 82,416 ticks a frame
    light     1 tick a step, and 8,191 ticks a frame at full value
    camera    at 1/1000 s, every row of a white picture gets at least 90% of its light

    """
  with_tool(() => {
    expect run_command("club") == CommandResult { stdout }
    expect run_command("club --refresh 242").stdout == stdout
    expect run_command("club --refresh 243").stdout.contains("12 bits")
    expect run_command("club --slices 1").stdout.contains("top plane in 1 slice\n")
  })
}

test "it reports flashes that are stretched to fill a load" with scenarios {
  with_tool(() => {
    expect run_command("club -r 1000").stdout.contains("61 ticks a step, and 1,891 ticks a frame")
  })
}

test "stretching the flashes costs no depth, and no rate" with scenarios {
  // Three bits take 56 loads and latches of 257 ticks, and one bit takes 8. Each flash fills all of
  // a load but the select and the settling.
  with_tool(() => {
    three_bits = run_command("club -r 1380").stdout
    expect three_bits.contains("3 bits") and three_bits.contains("247 ticks a step")
    one_bit = run_command("club -r 9000").stdout
    expect one_bit.contains("9727.62 Hz") and one_bit.contains("247 ticks a step")
  })
}

test "a depth that only just meets the rate keeps all its light" with scenarios {
  long = """
    banner    832x32, 13 panels, 16 row groups, 832 ticks a load
    depth     2 bits, with the top plane in 2 slices
    refresh   500.20 Hz, 39,984 ticks a frame
    light     823 ticks a step, and 2,469 ticks a frame at full value
    camera    at 1/1000 s, every row of a white picture gets at least 66% of its light

    """
  club = """
    banner    128x32, 8 panels, 8 row groups, 256 ticks a load
    depth     3 bits, with the top plane in 4 slices
    refresh   1389.66 Hz, 14,392 ticks a frame
    light     247 ticks a step, and 1,729 ticks a frame at full value
    camera    at 1/1000 s, every row of a white picture gets at least 92% of its light

    """
  with_tool(() => {
    write_file("long", "{wide_panels}chain 1 2 3 4 5 6 7 8 9 10 11 12 13")
    for rate in [500, 490] {
      expect run_command("long --refresh {rate}") == CommandResult { stdout: long }
    }

    for rate in [1389, 1366] {
      expect run_command("club --refresh {rate}") == CommandResult { stdout: club }
    }
  })
}

test "fewer slices can buy depth" with scenarios {
  stdout = """
    banner    128x32, 8 panels, 8 row groups, 256 ticks a load
    depth     8 bits, with the top plane in 2 slices
    refresh   1080.84 Hz, 18,504 ticks a frame
    light     3 ticks a step, and 765 ticks a frame at full value
    camera    at 1/1000 s, every row of a white picture gets at least 92% of its light

    """
  with_tool(() => {
    expect run_command("club --refresh 1000 --slices 2") == CommandResult { stdout }
  })
}

test "--slices is halved until a depth meets the rate with all of them" with scenarios {
  three_bits = """
    banner    512x96, 24 panels, 16 row groups, 1,536 ticks a load
    depth     3 bits, with the top plane in 2 slices
    refresh   203.31 Hz, 98,368 ticks a frame
    light     763 ticks a step, and 5,341 ticks a frame at full value
    camera    at 1/1000 s, every row of a white picture gets at least 0% of its light

    """
  with_tool(() => {
    write_file("terrace", terrace_wiring)
    for slices in [16, 32, 1 << 62] {
      expect run_command("club --slices {slices}") == run_command("club")
    }

    twelve_chains = run_command("terrace --chains 12 --slices 1024")
    expect twelve_chains.stdout.contains("12 bits, with the top plane in 16 slices")
    expect twelve_chains == run_command("terrace --chains 12")
    expect run_command("terrace --slices 8") == CommandResult { stdout: three_bits }
    expect run_command("club --refresh 9728 --slices 32")
      == refusal(1, "can't refresh at 9728 Hz: even 1 bit only reaches 9727.62 Hz")
  })
}

test "a frame's last flash waits for the next group to settle, like any other" with scenarios {
  // Each of the 14 flashes takes a tick, a select, 30 ticks of settling and a latch.
  stdout = """
    banner    4x4, 1 panel, 2 row groups, 4 ticks a load
    depth     3 bits, with the top plane in 4 slices
    refresh   216.45 Hz, 462 ticks a frame
    light     1 tick a step, and 7 ticks a frame at full value
    camera    at 1/100 s, every row of a white picture gets at least 99% of its light

    """
  with_tool(() => {
    write_file("slow_rows", "panel 4x4\ngroups 2\nclock 100000\nsettle 30\nchain 1\n")
    expect run_command("slow_rows --shutter 100") == CommandResult { stdout }
  })
}

test "the rate is 200 Hz unless it's given" with scenarios {
  // The tiny panel's one bit takes 5 ticks a frame.
  with_tool(() => {
    write_file("just", tiny_wiring.replace("20000000", "1000"))
    write_file("under", tiny_wiring.replace("20000000", "999"))
    expect run_command("just").stdout.contains("200.00 Hz")
    expect run_command("under")
      == refusal(1, "can't refresh at 200 Hz: even 1 bit only reaches 199.80 Hz")
  })
}

test "it refuses a rate that no depth meets" with scenarios {
  // One bit takes eight loads and latches of 257 ticks.
  stdout = """
    banner    128x32, 8 panels, 8 row groups, 256 ticks a load
    depth     1 bit, with the top plane in 1 slice
    refresh   9727.62 Hz, 2,056 ticks a frame
    light     247 ticks a step, and 247 ticks a frame at full value
    camera    at 1/1000 s, every row of a white picture gets at least 92% of its light

    """
  with_tool(() => {
    expect run_command("club -r 9727") == CommandResult { stdout }
    expect run_command("club -r 9728")
      == refusal(1, "can't refresh at 9728 Hz: even 1 bit only reaches 9727.62 Hz")
  })
}

test "--fps may be above the refresh rate, and doesn't change it" with scenarios {
  stdout = """
    banner    128x32, 8 panels, 8 row groups, 256 ticks a load
    depth     16 bits, with the top plane in 128 slices
    refresh   35.77 Hz, 559,088 ticks a frame
    light     1 tick a step, and 65,535 ticks a frame at full value
    camera    at 1/1000 s, every row of a white picture gets at least 87% of its light

    """
  with_tool(() => {
    expect run_command("club --refresh 30 --fps 60") == CommandResult { stdout }
  })
}
