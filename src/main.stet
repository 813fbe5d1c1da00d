// The command. Only this module reads, writes or prints.
import cli
import io
import system
import ./bands
import ./dots { Dot, Zoom }
import ./hints
import ./lights { Pixel, Route }
import ./panels { Panels }
import ./photo
import ./png
import ./ppm { Picture }
import ./report { Camera }
import ./schedule { Hertz, Schedule, Slices }
import ./show { View }
import ./wiring { ChainCount, Wiring }

// Drives a simulated banner of light panels, reports its color depth and refresh rate, and writes
// what an eye and a fast shutter would see of each picture.
data Options {
  wiring: cli.File,
  pictures: List<cli.File>,  // binary PPM files of the banner's size
  out: cli.File?,            // the folder for the views, which pictures need
  refresh: Hertz = 200,      // the fewest frames a second that will do
  asked_slices: Slices?,     // cut the longest flash into this many, where 1 leaves it whole
  fps: Hertz = 25,           // how many pictures to show in a second
  shutter: Hertz = 1000,     // the camera's speed, where 1000 means 1/1000 s
  zoom: Zoom = 1,            // draw each pixel as a lamp of this width
  chains: ChainCount?,       // try a wiring's one chain as this many, and print their lines
  find: Pixel?,              // say where this pixel's bits go, counting from 0,0 at the top left
} where pictures.is_empty() or out is not none, "pictures need --out"

Options is cli.Cli {
  wiring as "WIRING",
  pictures as "PICTURE",
  out as "-o --out FOLDER",
  refresh as "-r --refresh HZ",
  asked_slices as "--slices N",
  find as "--find X,Y"
}

// The ways that a run can fail. Each is its own type, so a proof knows which a function can give.
type TooSlow { message: Text }
type BadInput { message: Text }
type WriteFailed { message: Text }

fn main() -> u8 {
  options = cli.read<Options>("banner") catch e { return cli.report(e) }
  run(options) catch failure {
    (exit_code, message) = match failure {
      TooSlow(e) => (u8(1), e.message)
      BadInput(e) => (u8(2), e.message)
      WriteFailed(e) => (u8(3), e.message)
    }

    return io.report(exit_code, "banner: {system.unquoted_line(message)}")
  }

  0
}

fn run(options: Options) {
  // The panels are only driven by the player, which gets the user's rates and wiring.
  claim never uses Panels.play except [show.play]
  claim before show.play(pictures, positions, chain_sizes, plan, fps, _, _) {
    last read_wiring(file, chains) returned banner
      and identical(file, options.wiring)
      and chains == options.chains
      and fps == options.fps
      and lights.is_map_of(positions, banner)
      and chain_sizes == banner.chain_sizes()
      and follows_the_options(plan, banner, options)
      and pictures.all(picture => fits(picture, banner))
  }

  // The report is of that schedule too, and a rate is refused only if no depth meets it.
  claim before report.describe(banner, plan, _, _, _) { follows_the_options(plan, banner, options) }

  claim if fails TooSlow(_) {
    last read_wiring returned banner and no_depth_will_do(banner, options)
  }

  // Nor is the rate blamed while the pixel to find is outside the banner.
  claim if fails TooSlow(_) and options.find is some(pixel) {
    last read_wiring returned banner and pixel.x < banner.width and pixel.y < banner.height
  }

  // Each of these may refuse the run, so this is the order of the refusals. Only a view that's too
  // large for a PNG is refused later, after the report.
  banner = read_wiring(options.wiring, options.chains)
  route = options.find.map(pixel => find_route(banner, pixel))
  plan = choose_schedule(banner, options)
  shutter_ticks = time_shutter(banner, options.shutter)
  files = read_files(options.pictures)
  pictures = parse_files(options.pictures, files, banner)

  camera = try_camera(plan, shutter_ticks, options)
  print(report.describe(banner, plan, camera, route, is_cut: options.chains is not none))
  if options.out is some(folder) and not pictures.is_empty() {
    views = [show.eye(plan), show.camera(shutter_ticks)]
    write_views(folder.path(), pictures, banner, plan, views, options) catch io.Error(e) {
      fail WriteFailed { message: e.unquoted() }
    }
  }
}

fn read_wiring(file: cli.File, chains: ChainCount?) -> Wiring {
  text = io.read_text(file.path()) catch e { fail BadInput { message: e.unquoted() } }
  {
    written = wiring.parse(text)
    if chains is some(count) { written.cut(count) } else { written }
  } catch e {
    fail BadInput { message: "{file.text()}: {e.message}" }
  }
}

fn find_route(banner: Wiring, pixel: Pixel) -> Route {
  lights.route_to(banner, pixel) else fail BadInput {
    message: "--find {pixel} is outside the {banner.width}x{banner.height} banner",
  }
}

fn choose_schedule(banner: Wiring, options: Options) -> Schedule {
  claim if succeeds {
    follows_the_options(result, banner, options)
  } else {
    no_depth_will_do(banner, options)
  }

  schedule.deepest(banner.hardware, options.refresh, options.asked_slices) else {
    best = report.refresh_rate(Schedule.new(banner.hardware, 1, options.asked_slices))
    fail TooSlow {
      message: "can't refresh at {options.refresh} Hz: even 1 bit only reaches {best}",
    }
  }
}

// Returns the whole ticks for which the shutter is open.
fn time_shutter(banner: Wiring, shutter: Hertz) -> u32 {
  ticks = u32(banner.hardware.clock / shutter)
  if ticks == 0 {
    fail BadInput { message: "--shutter is faster than the panels' clock" }
  }

  ticks
}

fn read_files(names: [cli.File]) -> List<List<u8>> {
  var files = List<List<u8>>()
  for name in names {
    files.push(io.read(name.path()) catch e { fail BadInput { message: e.unquoted() } })
  }

  files
}

// Returns all the files' pictures in order. They borrow their samples from the files.
fn parse_files(names: [cli.File], files: [List<u8>], banner: Wiring) -> List<Picture> {
  claim if succeeds { result.all(picture => fits(picture, banner)) }

  var pictures = List<Picture>()
  for at, bytes in files {
    pictures.append(parse_pictures(names[at].text(), bytes, banner))
  }

  pictures
}

fn parse_pictures(name: Str, file: [u8], banner: Wiring) -> List<Picture> {
  claim if succeeds { result.all(picture => fits(picture, banner)) }

  pictures = ppm.parse(file) catch e { fail BadInput { message: "{name}: {e.message}" } }
  for picture in pictures {
    if (picture.width, picture.height) != (banner.width, banner.height) {
      sizes = "{picture.width}x{picture.height}, but the banner is {banner.width}x{banner.height}"
      fail BadInput { message: "{name}: a picture is {sizes}" }
    }
  }

  pictures
}

fn try_camera(plan: Schedule, shutter_ticks: u32, options: Options) -> Camera {
  percent = bands.white_percent(plan, shutter_ticks)
  hint = hints.suggest(plan, percent, options.refresh, shutter_ticks)
  Camera { shutter: options.shutter, percent, hint }
}

fn print(text: Str) {
  io.with_stdout(add => add(text)) catch e { fail WriteFailed { message: e.unquoted() } }
}

fn write_views(
  folder: Path,
  pictures: [Picture],
  banner: Wiring,
  plan: Schedule,
  views: [View],
  options: Options,
) {
  proved require plan.hardware == banner.hardware

  width = png.Side.of(banner.width * options.zoom) else fail too_large_for_png()
  height = png.Side.of(banner.height * options.zoom) else fail too_large_for_png()
  positions = lights.sample_positions(banner)
  dot = Dot.new(options.zoom)
  io.make_folders(folder)
  show.play(pictures, positions, banner.chain_sizes(), plan, options.fps, views, shot => {
    samples = photo.develop(shot.exposure, positions, plan)
    name = file_name(views[shot.view], shot.picture + 1, pictures.size)
    io.save_with("{folder}/{name}", durable: false, add => {
      png.write(
        width,
        height,
        (y, edit row) => dot.draw_row(samples, banner.width, y, edit row),
        add,
      )
    })
  })
}

// All of a run's numbers have as many digits, so that the names sort in order.
fn file_name(view: View, number: Int, last: Int) -> Text {
  digits = max("{last}".size, 4)
  "{view.name}-{number.zero_pad(digits)}.png"
}

fn too_large_for_png() -> BadInput {
  BadInput { message: "at this zoom, the banner is too large for a PNG" }
}

// The claims' terms follow.

spec fn follows_the_options(plan: Schedule, banner: Wiring, options: Options) -> Bool {
  slice_limit = schedule.choose_slice_limit(banner.hardware, options.refresh, options.asked_slices)
  schedule.is_deepest(plan, banner.hardware, options.refresh, slice_limit)
}

spec fn no_depth_will_do(banner: Wiring, options: Options) -> Bool {
  slice_limit = schedule.choose_slice_limit(banner.hardware, options.refresh, options.asked_slices)
  schedule.is_too_slow_above(0, banner.hardware, options.refresh, slice_limit)
}

spec fn fits(picture: Picture, banner: Wiring) -> Bool {
  picture.width == banner.width and picture.height == banner.height
}
