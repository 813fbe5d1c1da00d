// Banners on several chains, and the option --chains.
import server/scenarios { CommandResult, read_file_bytes, run_command, write_file }
import ../banners { Shape }
import ../main { wide_panels, with_tool }
import ../wiring

test "twelve chains give a large banner its depth" with scenarios {
  chains = """
    chain a2 a1 b1 b2 c2 c1 d1 d2
    chain e2u e1u f1u f2u g2u g1u h1u h2u
    chain i2 i1 j1 j2 k2 k1 l1 l2
    """
  lengths = "abcdefghijkl".char_list().map(letter => "{letter} has 2 panels").join(", ")
  stdout = """
    banner    512x96, 24 panels, 16 row groups, 128 ticks a load
    chains    {lengths}
    depth     12 bits, with the top plane in 16 slices
    refresh   241.26 Hz, 82,896 ticks a frame
    light     1 tick a step, and 4,095 ticks a frame at full value
    camera    at 1/1000 s, every row of a white picture gets at least 90% of its light

    """
  with_tool(() => {
    write_file("twelve", wide_panels + chains)
    expect run_command("twelve") == CommandResult { stdout }
  })
}

test "--chains ends with the new lines, and a shorter load may cost a bit" with scenarios {
  lengths = "abcdefgh".char_list().map(letter => "{letter} has 1 panel").join(", ")
  stdout = """
    banner    128x32, 8 panels, 8 row groups, 32 ticks a load
    chains    {lengths}
    depth     12 bits, with the top plane in 64 slices
    refresh   454.62 Hz, 43,992 ticks a frame
    light     1 tick a step, and 4,095 ticks a frame at full value
    camera    at 1/1000 s, every row of a white picture gets at least 98% of its light

    chain d1 c1 b1 a1
    chain e1u f1u g1u h1u

    """
  with_tool(() => {
    expect run_command("club --refresh 240 --chains 8") == CommandResult { stdout }
    expect run_command("club --chains 1").stdout
      == run_command("club").stdout + "\nchain a4 a3 a2 a1\nchain a5u a6u a7u a8u\n"
  })
}

test "--chains 1 gives a lettered chain the letter a" with scenarios {
  stdout = """
    banner    64x16, 2 panels, 4 row groups, 128 ticks a load
    depth     14 bits, with the top plane in 64 slices
    refresh   271.31 Hz, 73,716 ticks a frame
    light     1 tick a step, and 16,383 ticks a frame at full value
    camera    at 1/1000 s, every row of a white picture gets at least 97% of its light
    pixel     0,0 is on panel a1, group 0, upper half, word 65 of 128

    chain a1 a2u

    """
  with_tool(() => {
    write_file("c", "panel 32x16\ngroups 4\nclock 20000000\nsettle 8\nzigzag 4\nchain c1 c2u\n")
    expect run_command("c --chains 1 --find 0,0") == CommandResult { stdout }
    expect run_command("c --find 0,0").stdout.contains("0,0 is on panel c1, group 0")
  })
}

test "pasting the lines from --chains gives the same report and views" (shape: Shape, drawn: u8)
    with scenarios {
  uncut = Shape { ..shape, cuts: [] }
  count = 1 + Int(drawn) % (shape.columns * shape.rows)
  text = banners.wiring_text(uncut)
  with_tool(() => {
    write_file("old", text)
    write_file("show", banners.noise(wiring.parse(text), 1) + banners.noise(wiring.parse(text), 2))
    tried = run_command("old show -o tried --refresh 50 --fps 50 --chains {count}")
    (stdout, some(lines)) = tried.stdout.cut_text("\n\n") else panic("there's an empty line")

    write_file("new", text.cut_text("chain").0 + lines)
    expect run_command("new show -o pasted --refresh 50 --fps 50")
      == CommandResult { stdout: "{stdout}\n" }
    for name in ["eye-0001", "camera-0001", "eye-0002", "camera-0002"] {
      view = read_file_bytes("tried/{name}.png")
      expect view is not none and view == read_file_bytes("pasted/{name}.png")
    }
  })
}
