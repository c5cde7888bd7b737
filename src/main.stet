// Reads the command line, saves the picture and prints where condensation starts.
import cli
import io
import system { Disk }
import unix { Stderr }
import ./cells { Millimeters }
import ./combustion { BurnRate, Moisture }
import ./curves
import ./flue { Diameter, Flue, Height, Insulation, Liner, Stretch }
import ./out_option { PictureFile }
import ./palette { Scale }
import ./picture
import ./report
import ./scale_option
import ./section { Conditions, Section }
import ./stretch_option
import ./temperature { Celsius }

// Every answer comes from a section, and none is made of sizes that are likely a slip in units.
claim before Section.new(flue, conditions, _) {
  (every stretch in flue.stretches { stretch.diameter >= 50 })
    and 0 < flue.height() <= 100_000
    and 1 <= conditions.moisture < 100
}

// A section's stretches keep their limits too. There are at most eight below the top one, their
// tops rise, and no room is colder than the outside or above 50 °C.
claim before Section.new(flue, conditions, _) {
  flue.stretches.size <= 9 and every i, stretch in flue.stretches {
    (if i == 0 { 0 } else { flue.stretches[i - 1].top }) < stretch.top <= flue.height()
      and if stretch.air is :indoors(room) { conditions.outside <= room <= 50 }
  }
}

// Nothing is ever written under a name that makes a viewer expect another format.
claim before io.save_or_print(out, _) {
  if out is some(path) { not is_misleading(path.display()) }
}

claim never uses files except [io.save_or_print, io.is_same_file]

spec fn is_misleading(name: Str) -> Bool {
  any ending in [
    ".png", ".jpg", ".jpeg", ".gif", ".bmp", ".tif", ".tiff", ".webp", ".ppm", ".pdf",
  ] {
    name.lower_ascii().ends_with(ending)
  }
}

// Shows where creosote will form in a flue.
//
// The answer is for a steady fire, and holds only once the flue has warmed through. More of the
// flue can be wet for hours after lighting, or when the stove is turned down.
//
// For a flue that changes on the way up, give --stretch up to eight times, from the stove up:
//   --stretch 1.5,150,steel,0,20 --stretch 5.5,225,clay,0,outside
// A stretch runs from the one before it, or the stove, to TOP meters. BORE, LINER and INSULATION
// are like --diameter, --liner and --insulation. AIR is the word outside, or an indoor temperature
// from --outside to 50 °C. The rest of the flue, up to --height, stands outside, and is built as
// --diameter, --liner and --insulation say.
//
// To compare two pictures, give both the same --moisture and the same --scale:
//   --scale 10,120
// The darkest blue is then COLD and the darkest red is HOT, in °C, and a wall beyond either takes
// that color. The dew point stays pale, so it has to be between them. Without --scale, each picture
// picks its own colors.
data Options {
  height: Height,           // from the stove to the top, in meters
  diameter: Diameter,       // inside the liner
  liner: Liner,             // what the flue is made of
  insulation: Insulation,   // mineral wool around the liner, or 0 for none
  stretch: List<Text>,      // a part of the flue with its own build and air
  outside: Celsius,         // the outside air, in °C
  gas: Celsius,             // the gas as it leaves the stove, in °C
  moisture: Moisture,       // the water in the wood, as a share of its wet weight
  burn_rate: BurnRate = 2,  // the wood that's burned in an hour
  cell: Millimeters = 100,  // the height of each cell
  scale: Text?,             // the temperatures of the darkest blue and the darkest red, in °C
  out: PictureFile?,        // where to save the picture, as SVG (flue.svg by default)
} where gas >= outside, "--gas can't be colder than --outside"

Options is cli.Cli {
  height as "--height M",
  diameter as "--diameter MM",
  liner as "--liner",
  insulation as "--insulation MM",
  stretch as "--stretch TOP,BORE,LINER,INSULATION,AIR",
  outside as "--outside C",
  gas as "--gas C",
  moisture as "--moisture PERCENT",
  burn_rate as "--burn-rate KG",
  cell as "--cell MM",
  scale as "--scale COLD,HOT",
  out as "-o --out"
}

fn Options.flue(self) -> Flue {
  // Every option is used as it was given, and only a --stretch can keep them from making a flue.
  claim if succeeds {
    result.height() == @height.units
      and result.top_stretch().diameter == @diameter
      and result.top_stretch().liner == @liner
      and result.top_stretch().insulation == @insulation
      and result.top_stretch().air is :outside
      and result.stretches.size == @stretch.size + 1
      and result.has_one_stretch() == (@stretch.size == 0)
      and result.has_no_air_below(@outside)
  }

  claim if @stretch.size == 0 { succeeds }

  top = @height.units
  lower = stretch_option.read_all(@stretch, top, @outside)
  rest = Stretch { top, diameter: @diameter, liner: @liner, insulation: @insulation, air: :outside }
  Flue { stretches: lower + [rest] }
}

fn Options.section(self, flue: Flue) -> Section {
  require flue.has_no_air_below(@outside)

  // Every option is used as it was given.
  claim result.flue == flue
  claim result.conditions.outside == @outside and result.conditions.stove_gas == @gas
  claim result.conditions.moisture == @moisture and result.conditions.burn_rate == @burn_rate
  claim result.cell_height == @cell
  claim result.dew_point == @dew_point()
  claim terminates
  claim never panics except [curves.library_is_wrong]

  Section(
    flue,
    Conditions { outside: @outside, stove_gas: @gas, moisture: @moisture, burn_rate: @burn_rate },
    @cell,
  )
}

fn Options.shared_scale(self) -> Scale? {
  claim if @scale is none { succeeds }
  claim if succeeds { (result is none) == (@scale is none) }
  claim if succeeds and result is some(scale) { scale.dew_point == @dew_point() }

  scale_option.read(try @scale, @dew_point())
}

fn Options.dew_point(self) -> F64 { combustion.burn(@moisture, @burn_rate).dew_point }

// No other option has any effect on a shared scale.
pub proof fn same_scale_and_moisture_give_same_colors(one: Options, other: Options, wall: F64) {
  require one.scale == other.scale and one.moisture == other.moisture
  claim if one.shared_scale() returns some(a) and other.shared_scale() returns some(b) {
    identical(a.shade(wall), b.shade(wall))
  }
}

fn main() -> u8 {
  // The options that were read are the ones that are answered, once, and that sets the exit code.
  claim before answer(given, flue, scale) {
    (any cli.read<Options> returned accepted { accepted == given })
      and Options.flue(given) returned flue
      and Options.shared_scale(given) returned scale
  }

  claim after cli.read<Options> returned _ {
    Options.flue failed _ or Options.shared_scale failed _ or answer returned result
  }

  claim answer.calls.size <= 1
  claim never panics except [curves.library_is_wrong]

  options = cli.read<Options>("flue") catch e { return cli.report(e) }
  (flue, scale) = (options.flue(), options.shared_scale()) catch e {
    return cli.report(cli.invalid("flue", system.unquoted_line(e.reason)))
  }

  answer(options, flue, scale)
}

// Saves the picture, prints the summary and returns the exit code.
fn answer(options: Options, flue: Flue, scale: Scale?) -> u8 {
  require flue.has_no_air_below(options.outside)
  require if scale is some(given) { given.dew_point == options.dew_point() }

  // The picture and the words are of the same section, and the words only follow a saved picture.
  claim before save_picture(_, svg) { svg == picture.draw(options.section(flue), scale) }
  claim before print_words(_, words) {
    save_picture returned _ and words == report.summary(options.section(flue))
  }

  claim if result == 0 { print_words returned _ }
  claim print_words.calls.size <= 1
  claim never uses Stdout except [save_picture, print_words]

  // Accepted options get an answer, unless it can't be saved or printed.
  claim result == 0 or save_picture failed _ or print_words failed _

  section = options.section(flue)
  out: Path = options.out?.path() else "flue.svg"
  free_stream = save_picture(out, picture.draw(section, scale)) catch e {
    return io.report(1, "flue: couldn't save the picture: {e}")
  }

  print_words(free_stream, report.summary(section)) catch e {
    return io.report(1, "flue: couldn't print the result: {e}")
  }

  0
}

type Stream = stdout | stderr

// Returns the stream for the words, which mustn't end up in the picture.
fn save_picture(out: Path, svg: Str) -> Stream {
  // A claim can't name `add`, so these are about what the library does with the bytes that it gets.
  // Whatever it writes to a file or a pipe is the picture's bytes at that place.
  claim before Disk.write_at(_, at, data) { appears_at(svg.bytes, data, at) }

  // On standard output, it prints the whole picture and nothing else.
  claim before Stdout.write(data) { data == svg.bytes }
  claim if succeeds { io.with_stdout never called or io.printed() == svg.bytes }
  claim if succeeds { io.save_or_print returned _ }

  // This has to come first, since saving gives the name to a new file.
  takes_stdout = io.is_same_file(out, "/dev/stdout")
  io.save_or_print(out, add => add(svg))
  if takes_stdout { :stderr } else { :stdout }
}

fn print_words(stream: Stream, words: Str) {
  claim if succeeds {
    match stream {
      :stdout => io.printed() == words.bytes
      :stderr => Stderr.write(words.bytes) returned :done
    }
  }

  match stream {
    :stdout => io.write_stdout(words)
    :stderr => if Stderr.write(words) is :failed(reason) {
      fail io.Error { path: "standard error", reason }
    }
  }
}
