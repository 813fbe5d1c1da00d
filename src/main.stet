// The command. Only this module reads, writes or prints.
import cli
import io
import system
import ./report
import ./schedule { Hertz, Schedule, Slices }
import ./wiring { Wiring }

// Drives a simulated banner of light panels, and reports its color depth and refresh rate.
data Options {
  wiring: cli.File,
  refresh: Hertz = 200,  // the fewest frames a second that will do
  slices: Slices?,       // cut the longest flash into this many, where 1 leaves it whole
}

Options is cli.Cli { wiring as "WIRING", refresh as "-r --refresh HZ" }

// Each case holds the message for the user.
type Failure = too_slow(Text) | bad_input(Text) | write_failed(Text)

fn main() -> u8 {
  options = cli.read<Options>("banner") catch e { return cli.report(e) }
  run(options) catch failure {
    (exit_code, message) = match failure {
      :too_slow(text) => (u8(1), text)
      :bad_input(text) => (u8(2), text)
      :write_failed(text) => (u8(3), text)
    }

    return io.report(exit_code, "banner: {system.unquoted_line(message)}")
  }

  0
}

fn run(options: Options) {
  banner = read_wiring(options.wiring)
  plan = schedule.deepest(banner.hardware, options.refresh, options.slices) else {
    best = report.refresh_rate(Schedule.new(banner.hardware, 1, options.slices))
    fail Failure.too_slow("can't refresh at {options.refresh} Hz: even 1 bit only reaches {best}")
  }

  print(report.describe(banner, plan))
}

fn read_wiring(file: cli.File) -> Wiring {
  text = io.read_text(file.path()) catch e { fail Failure.bad_input(e.unquoted()) }
  wiring.parse(text) catch e { fail Failure.bad_input("{file.text()}: {e.message}") }
}

fn print(text: Str) {
  io.with_stdout(add => add(text)) catch e { fail Failure.write_failed(e.unquoted()) }
}
