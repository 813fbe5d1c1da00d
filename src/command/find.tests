// The option --find.
import server/scenarios { CommandResult, read_file_bytes, run_command, write_file }
import ../images { grid_samples, png_file, ppm_file }
import ../main { with_tool }

test "uneven chains show the picture, and --find counts a short one's filler" with scenarios {
  uneven = """
    panel 4x4
    groups 2
    clock 1000000
    settle 2
    colors gbr
    chain a3 a2 a1
    chain d2u d1u b1
    """
  pixels = """
    110 100 001 101 000 011 010 001 000 000 001 100
    001 101 100 101 101 011 111 011 001 011 011 101
    000 001 111 101 101 001 101 101 110 001 100 010
    011 110 001 100 010 011 001 101 011 111 111 001
    011 001 110 101 111 111 001 111 111 111 110 111
    000 111 010 111 000 100 001 000 001 010 011 110
    001 011 110 101 011 110 111 100 110 001 010 101
    111 011 111 011 111 011 110 100 101 001 011 010
    """
  stdout = """
    banner    12x8, 6 panels, 2 row groups, 12 ticks a load
    chains    a has 3 panels, b has 1 panel, d has 2 panels
    depth     10 bits, with the top plane in 32 slices
    refresh   381.09 Hz, 2,624 ticks a frame
    light     1 tick a step, and 1,023 ticks a frame at full value
    camera    at 1/1000 s, every row of a white picture gets at least 96% of its light
    pixel     5,6 is on panel d1, group 1, upper half, word 11 of 12

    """
  with_tool(() => {
    write_file("uneven", uneven)
    write_file("show", ppm_file(12, 8, grid_samples(pixels, 126), max_sample: 126))
    expect run_command("uneven show --out views --find 5,6") == CommandResult { stdout }
    expect read_file_bytes("views/eye-0001.png") == png_file(12, grid_samples(pixels, 255))
  })
}

test "--find names a panel as --chains does, and comes before its lines" with scenarios {
  stdout = """
    banner    128x32, 8 panels, 8 row groups, 96 ticks a load
    chains    a has 3 panels, b has 3 panels, c has 2 panels
    depth     13 bits, with the top plane in 32 slices
    refresh   266.72 Hz, 74,984 ticks a frame
    light     1 tick a step, and 8,191 ticks a frame at full value
    camera    at 1/1000 s, every row of a white picture gets at least 93% of its light
    pixel     127,31 is on panel c2, group 0, upper half, word 33 of 96

    chain b1 a3 a2 a1
    chain b2u b3u c1u c2u

    """
  with_tool(() => {
    expect run_command("club --chains 3 --find 127,31") == CommandResult { stdout }
  })
}

test "--find follows a zigzag on an upside-down panel with no letter" with scenarios {
  snake = """
    panel 32x16
    groups 2
    clock 20000000
    settle 8
    zigzag 8
    chain 5 4 3 2 1
    chain 6u 7u 8u 9u 10u
    chain 15 14 13 12 11
    """
  stdout = """
    banner    160x48, 15 panels, 2 row groups, 1,920 ticks a load
    depth     14 bits, with the top plane in 4 slices
    refresh   281.39 Hz, 71,074 ticks a frame
    light     1 tick a step, and 16,383 ticks a frame at full value
    camera    at 1/1000 s, every row of a white picture gets at least 66% of its light
    pixel     10,19 is on panel 6, group 0, lower half, word 1,238 of 1,920

    """
  with_tool(() => {
    write_file("snake", snake)
    expect run_command("snake --find 10,19") == CommandResult { stdout }
  })
}
