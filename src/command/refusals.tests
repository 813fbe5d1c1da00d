// Input that the command refuses, and output that it can't write.
import server/scenarios { CommandResult, read_file_bytes, run_command, start_command, write_file }
import ../images { gray_ppm, png_file, ppm_file }
import ../main { club_panels, refusal, small_panels, with_tool }

const narrow_wiring = "panel 2x4\ngroups 2\nclock 100000\nsettle 2\nchain 1\n"

const narrow_report = """
  banner    2x4, 1 panel, 2 row groups, 2 ticks a load
  depth     6 bits, with the top plane in 16 slices
  refresh   261.78 Hz, 382 ticks a frame
  light     1 tick a step, and 63 ticks a frame at full value
  camera    at 1/1000 s, every row of a white picture gets at least 90% of its light

  """

// The samples of a red picture for that wiring, if 126 is the greatest.
const narrow_red: List<u8> = List.filled_by(24, at => u8(if at % 3 == 0 { 126 } else { 0 }))

test "it refuses bad wiring and bad options" with scenarios {
  with_tool(() => {
    write_file("bad", "groups 0")
    expect run_command("bad") == refusal(2, "bad: line 1: groups needs a number from 1 to 32")
    expect run_command("lost") == refusal(2, "lost: no such file or folder")
    expect run_command("club --shutter 20000001")
      == refusal(2, "--shutter is faster than the panels' clock")
    for option in ["--refresh 0", "--slices 3", "--slices 0", "--slices=-9223372036854775808"] {
      expect run_command("club {option}").exit_code == 2
    }
  })
}

test "a gap in a chain is refused by the panel's name" with scenarios {
  with_tool(() => {
    write_file("gap", "{club_panels}chain a1 a2 b1 b3\n")
    for options in ["", " --refresh 1000000"] {
      expect run_command("gap{options}") == refusal(2, "gap: the chain has no panel b2")
    }
  })
}

test "--chains is refused before the rate is" with scenarios {
  with_tool(() => {
    write_file("two", "{club_panels}chain a1 a2 b1 b2\n")
    write_file("good", ppm_file(1, 2, "abcdef"))
    for rate in [200, 1_000_000, 4_000_000_000] {
      for count in [1, 2, 4] {
        expect run_command("two --chains {count} --refresh {rate}")
          == refusal(2, "two: --chains needs a wiring of one chain")
      }

      expect run_command("tiny good -o views --chains 2 --refresh {rate}")
        == refusal(2, "tiny: --chains needs no more chains than the 1 panel")
      for count in [0, 17] {
        result = run_command("club --chains {count} --refresh {rate}")
        expect result.exit_code == 2 and result.stdout == "" and result.stderr.contains("1 to 16")
      }
    }

    expect read_file_bytes("views/eye-0001.png") is none
  })
}

test "--find is refused before the rate is" with scenarios {
  with_tool(() => {
    write_file("good", ppm_file(1, 2, "abcdef"))
    for rate in [200, 4_000_000_000] {
      for pixel in ["1,0", "0,2", "4294967296,0"] {
        expect run_command("tiny good -o views --find {pixel} --refresh {rate}")
          == refusal(2, "--find {pixel} is outside the 1x2 banner")
      }

      for pixel in ["0", "0,", ",0", "0,0,0", "-1,0", "0,-1", "0x0", "99999999999999999999,0"] {
        result = run_command("tiny good -o views --find={pixel} --refresh {rate}")
        expect result.exit_code == 2 and result.stdout == "" and result.stderr.contains("X,Y")
      }
    }

    expect read_file_bytes("views/eye-0001.png") is none
  })
}

test "a bad shortest line is refused before the rate is" with scenarios {
  out_of_range = "line 6: shortest needs a number from 1 to 65535"
  with_tool(() => {
    write_file("show", gray_ppm(16, 4, 1, max_sample: 1))
    for (lines, message) in [
      ("shortest 0", out_of_range),
      ("shortest 65536", out_of_range),
      ("shortest 3\nshortest 3", "line 7: shortest is given twice"),
    ] {
      write_file("bad", "{small_panels}chain 1 2\n{lines}\n")
      for options in ["", " --refresh 99999", " show --out views"] {
        expect run_command("bad{options}") == refusal(2, "bad: {message}")
      }
    }

    expect read_file_bytes("views/eye-0001.png") is none
  })
}

test "it writes nothing if any picture is bad" with scenarios {
  with_tool(() => {
    write_file("good", ppm_file(1, 2, "abcdef"))
    write_file("wide", ppm_file(2, 1, "abcdef"))
    write_file("short", ppm_file(1, 2, "abc"))
    expect run_command("tiny good wide -o views")
      == refusal(2, "wide: a picture is 2x1, but the banner is 1x2")
    expect run_command("tiny good short -o views") == refusal(2, "short: a picture is cut short")
    expect run_command("tiny good lost -o views") == refusal(2, "lost: no such file or folder")
    expect run_command("tiny good").stderr.contains("pictures need --out")
    expect read_file_bytes("views/eye-0001.png") is none
  })
}

test "a header that ends in CR LF is refused, but may have CR LF earlier" with scenarios {
  stdout = """
    banner    4x4, 1 panel, 2 row groups, 4 ticks a load
    depth     10 bits, with the top plane in 128 slices
    refresh   243.78 Hz, 4,102 ticks a frame
    light     1 tick a step, and 1,023 ticks a frame at full value
    camera    at 1/1000 s, every row of a white picture gets at least 98% of its light

    """
  red = List.filled_by(48, at => u8(if at % 3 == 0 { 126 } else { 0 }))
  with_tool(() => {
    write_file("small", "panel 4x4\ngroups 2\nclock 1000000\nsettle 2\nchain 1\n")
    write_file("ends", concat(["P6\n4 4\n126\n", red, "P6\r\n4 4\r\n126\r\n", red[..47], " "]))
    expect run_command("small ends --out views")
      == refusal(2, "ends: a picture's header ends in CR LF, which would shift its colors")
    expect read_file_bytes("views/eye-0001.png") is none

    write_file("earlier", concat(["P6\r\n4 4\r\n126\n\n", red[1..], "\r\n"]))
    expect run_command("small earlier --out views") == CommandResult { stdout }
  })
}

test "a header may end in a space and LF, though the LF then turns red to green" with scenarios {
  green = List.filled_by(24, at => u8(if at % 3 == 1 { 255 } else { 0 }))
  with_tool(() => {
    write_file("narrow", narrow_wiring)
    write_file("show", concat(["P6\n2 4\n126 \n", narrow_red[..23], " "]))
    expect run_command("narrow show --out views") == CommandResult { stdout: narrow_report }
    expect read_file_bytes("views/eye-0001.png") == png_file(2, green)
    expect read_file_bytes("views/camera-0001.png") is not none
  })
}

test "the rate is refused first, then the shutter, and then the pictures" with scenarios {
  too_slow = refusal(1, "can't refresh at 99999 Hz: even 1 bit only reaches 10000.00 Hz")
  too_fast = refusal(2, "--shutter is faster than the panels' clock")
  with_tool(() => {
    write_file("narrow", narrow_wiring)
    write_file("cr_lf", concat(["P6\n2 4\n126\r\n", narrow_red]))
    expect run_command("narrow cr_lf --out views --refresh 99999") == too_slow
    expect run_command("narrow --shutter 100001 --refresh 99999") == too_slow
    expect run_command("narrow --shutter 100001") == too_fast
    expect run_command("narrow lost --out views --shutter 100001") == too_fast

    // Every file is read before any is parsed.
    expect run_command("narrow cr_lf lost --out views")
      == refusal(2, "lost: no such file or folder")
    expect read_file_bytes("views/eye-0001.png") is none
  })
}

test "a file's second picture has to be the banner's size too" with scenarios {
  with_tool(() => {
    write_file("narrow", narrow_wiring)
    write_file("show", ppm_file(2, 4, narrow_red, 126) + ppm_file(4, 2, narrow_red, 126))
    expect run_command("narrow show --out views")
      == refusal(2, "show: a picture is 4x2, but the banner is 2x4")
    expect read_file_bytes("views/eye-0001.png") is none
  })
}

test "the report is printed even if the views can't be written" with scenarios {
  with_tool(() => {
    write_file("narrow", narrow_wiring)
    write_file("show", ppm_file(2, 4, narrow_red, 126))
    result = run_command("narrow show --out narrow")
    expect result.exit_code == 3 and result.stderr.starts_with("banner: narrow: ")
    expect result.stdout == narrow_report
  })
}

test "it says when it can't write a view" with scenarios {
  with_tool(() => {
    write_file("good", ppm_file(1, 2, "abcdef"))
    result = run_command("tiny good -o club")
    expect result.exit_code == 3 and result.stderr.starts_with("banner: club: ")
  })
}

test "a reader that goes away ends the tool with 141" with scenarios {
  with_tool(() => {
    process = start_command("club")
    process.close_output()
    expect process.wait_for_exit(1m) == 141
  })
}
