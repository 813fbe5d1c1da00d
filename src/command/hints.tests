// The hint at more slices, when the camera would see a dark band.
import server/scenarios { CommandResult, run_command, write_file }
import ../main { wide_panels, with_tool }
import ../ranges { OneTo3, OneTo8 }

// The number that comes just before these words in a report.
fn number_before(words: Str, report: Str) -> Int {
  report.cut_text(words).0.words().last()?.to_int() else panic("the report has it")
}

// At one frame a second, these keep a frame to 1,500 ticks, and the shutter to a small part of it.
type SlowClock = Int where 200 <= it <= 1500
type SlowShutter = Int where 8 <= it <= 40

test "a black band that more slices would cure gets a hint" with scenarios {
  six = """
    banner    384x32, 6 panels, 16 row groups, 384 ticks a load
    depth     12 bits, with the top plane in 4 slices
    refresh   175.58 Hz, 113,904 ticks a frame
    light     1 tick a step, and 4,095 ticks a frame at full value
    camera    at 1/1000 s, every row of a white picture gets at least 0% of its light
    hint      --slices 8 keeps this depth, and gets 66% on camera
    pixel     70,20 is on panel 2, group 4, lower half, word 263 of 384

    """
  one = """
    banner    64x32, 1 panel, 16 row groups, 64 ticks a load
    depth     12 bits, with the top plane in 1 slice
    refresh   278.89 Hz, 71,712 ticks a frame
    light     1 tick a step, and 4,095 ticks a frame at full value
    camera    at 1/1000 s, every row of a white picture gets at least 0% of its light
    hint      --slices 16 keeps this depth, and gets 95% on camera

    """
  with_tool(() => {
    write_file("six", "{wide_panels}chain 1 2 3 4 5 6\n")
    write_file("one", "{wide_panels}chain 1\n")
    expect run_command("six --refresh 120 --find 70,20") == CommandResult { stdout: six }
    expect run_command("one --slices 1") == CommandResult { stdout: one }
  })
}

test "a hint takes the camera from under 10% to 10% or more" with scenarios {
  with_tool(() => {
    for (chain, options, ending) in [
      ("1 2 3 4", "-r 10 --shutter 74 --slices 2", "128 keeps this depth, and gets 98% on camera"),
      ("1", "-r 60 --shutter 292 --slices 2", "at least 10% of its light"),
      (
        "1 2 3 4",
        "-r 10 --shutter 2450 --slices 4",
        "128 keeps this depth, and gets 10% on camera",
      ),
      ("1 2 3", "-r 60 --shutter 2807 --slices 4", "at least 0% of its light"),  // 32 get 9%.
    ] {
      write_file("wide", "{wide_panels}chain {chain}\n")
      expect run_command("wide {options}").stdout.ends_with(" {ending}\n")
    }
  })
}

test "a hint is given just when it would help, and is the best that can be followed" (
  groups: OneTo3,
  load: OneTo8,
  settle: OneTo3,
  shortest: OneTo3,
  clock: SlowClock,
  shutter: SlowShutter,
) with scenarios {
  timing = "clock {clock}\nsettle {settle - 1}\nshortest {shortest}"
  command = "drawn --refresh 1 --shutter {shutter}"
  with_tool(() => {
    write_file("drawn", "panel {load * load}x{2 * groups}\ngroups {groups}\n{timing}\nchain 1")

    // What the command says when it's asked for each number of slices that could fit.
    tried = List.filled_by(10, cuts => run_command("{command} --slices {1 << cuts}").stdout)
    for report in tried + [run_command(command).stdout] {
      var hint = "", best = 9
      for cuts, other in tried {
        if number_before("%", report) < 10
            and 1 << cuts > number_before(" slice", report)
            and 1 << cuts == number_before(" slice", other)
            and number_before(" bit", other) == number_before(" bit", report)
            and number_before("%", other) > best {
          best = number_before("%", other)
          hint = "hint      --slices {1 << cuts} keeps this depth, and gets {best}% on camera\n"
        }
      }

      expect report.cut_text("of its light\n").1 == hint
    }
  })
}

test "a hint comes after the camera's line, and before those of --find and --chains"
    with scenarios {
  stdout = """
    banner    192x32, 3 panels, 16 row groups, 64 ticks a load
    chains    a has 1 panel, b has 1 panel, c has 1 panel
    depth     13 bits, with the top plane in 1 slice
    refresh   145.55 Hz, 137,408 ticks a frame
    light     1 tick a step, and 8,191 ticks a frame at full value
    camera    at 1/500 s, every row of a white picture gets at least 0% of its light
    hint      --slices 32 keeps this depth, and gets 97% on camera
    pixel     130,17 is on panel c1, group 1, lower half, word 3 of 64

    chain a1 b1 c1

    """
  with_tool(() => {
    write_file("three", "{wide_panels}chain 1 2 3\n")
    expect run_command("three --chains 3 --refresh 100 --shutter 500 --slices 1 --find 130,17")
      == CommandResult { stdout }
  })
}
