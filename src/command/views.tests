// The files that a show writes, and what an eye sees in them.
import server/scenarios { CommandResult, read_file_bytes, run_command, write_file }
import ../images { gray_ppm, png_file, ppm_file }
import ../main { with_tool }

test "it writes an eye's view of each picture of each file, in order" with scenarios {
  with_tool(() => {
    write_file("two", ppm_file(1, 2, "abcdef") + ppm_file(1, 2, "ghijkl"))
    write_file("one", ppm_file(1, 2, "mnopqr"))
    expect run_command("tiny two one -o views/new --slices 4").exit_code == 0
    expect read_file_bytes("views/new/eye-0001.png") == png_file(1, "abcdef")
    expect read_file_bytes("views/new/eye-0002.png") == png_file(1, "ghijkl")
    expect read_file_bytes("views/new/eye-0003.png") == png_file(1, "mnopqr")
  })
}

test "pictures that get one frame each lend each other no light" with scenarios {
  stdout = """
    banner    8x4, 1 panel, 2 row groups, 8 ticks a load
    depth     3 bits, with the top plane in 4 slices
    refresh   100.00 Hz, 126 ticks a frame
    light     6 ticks a step, and 42 ticks a frame at full value
    camera    at 1/200 s, every row of a white picture gets at least 85% of its light

    """
  with_tool(() => {
    write_file("small", "panel 8x4\ngroups 2\nclock 12600\nsettle 1\nchain 1\n")
    (black, white) = (gray_ppm(8, 4, 0, max_sample: 126), gray_ppm(8, 4, 126, max_sample: 126))
    write_file("blink", black + white + black)
    expect run_command("small blink --out views --fps 100 --refresh 100 --shutter 200")
      == CommandResult { stdout }
    expect read_file_bytes("views/eye-0002.png") == png_file(8, [u8(255); 96])
    for name in ["eye-0001", "camera-0001", "eye-0003", "camera-0003"] {
      expect read_file_bytes("views/{name}.png") == png_file(8, [u8(0); 96])
    }
  })
}

test "--zoom enlarges each pixel in its own place" with scenarios {
  with_tool(() => {
    write_file("one", ppm_file(1, 2, "abcdef"))
    expect run_command("tiny one -o views --slices 4 --zoom 2").exit_code == 0
    expect read_file_bytes("views/eye-0001.png") == png_file(2, "abcabcabcabcdefdefdefdef")
  })
}

test "a run removes none of an earlier run's views" with scenarios {
  with_tool(() => {
    write_file("two", ppm_file(1, 2, "abcdef") + ppm_file(1, 2, "ghijkl"))
    write_file("one", ppm_file(1, 2, "mnopqr"))
    expect run_command("tiny two -o views --slices 4").exit_code == 0
    expect run_command("tiny one -o views --slices 4").exit_code == 0
    expect read_file_bytes("views/eye-0001.png") == png_file(1, "mnopqr")
    expect read_file_bytes("views/eye-0002.png") == png_file(1, "ghijkl")
  })
}
