// The command that drives the library. It's the only module that touches files.
import cli
import io
import system
import ./firing { Firing }
import ./log_file { read_log }
import ./plan_files { read_cones, read_maturity, read_pieces, read_schedule, read_shelves }
import ./reading_limits { ReadingLimits, are_in_order }
import ./report { report }
import ./sheet { BadInput }
import ./shelves { no_shelves }
import ./tolerances { Percent, Tolerances }
import ./units { Margin, Speed, Temperature }
import ./verdict { judge }

const defaults = Tolerances {}

// Rates each piece in a kiln's load from four CSV files. Exits with 0 if all are in range, 1 if any
// isn't, and 2 if there's no verdict.
data Options {
  schedule: cli.File,  // name, ramp, target, hold
  log: cli.File,  // time, temperature
  maturity: cli.File,  // temperature, rate
  pieces: cli.File,  // name, min_heat, max_heat, cone, shelf, max_temperature, max_ramp, holds
  cones: cli.File?,  // a chart: cone, temperature, ramp
  shelves: cli.File?,  // name, offset, witness
  tolerance: Margin = defaults.temperature,  // this close to a target is on target
  timing: Percent = defaults.timing,  // this close to a stage's planned length is on time
  max_gap: Minutes = defaults.max_gap / 60,  // a longer time between readings is a gap
  near_peak: Margin = defaults.near_peak,  // a gap this close to the peak could hide anything
  max_overshoot: Margin = defaults.max_overshoot,  // time further above a hold doesn't confirm it
  cooling: Speed = defaults.cooling,  // degrees an hour of cooling after the log ends
  min_reading: Temperature?,  // a logged temperature below this is false
  max_reading: Temperature?,  // a logged temperature above this is false
} where are_in_order(min_reading, max_reading), "--min-reading is above --max-reading"

// The limit keeps it within Seconds.
type Minutes = Int where 1 <= it <= 10_000_000_000

Options is cli.Cli {
  schedule as "SCHEDULE", log as "LOG", maturity as "MATURITY", pieces as "PIECES"
  cones as "--cones FILE", shelves as "--shelves FILE"
  tolerance as "--tolerance DEGREES", timing as "--timing PERCENT"
  max_gap as "--max-gap MINUTES", near_peak as "--near-peak DEGREES"
  max_overshoot as "--max-overshoot DEGREES", cooling as "--cooling DEGREES"
  min_reading as "--min-reading DEGREES", max_reading as "--max-reading DEGREES"
}

data NoVerdict { message: Text }

fn load<T: Owned>(file: cli.File, parse: fn(Str) -> T fails BadInput) -> T fails NoVerdict {
  text = io.read_text(file.path()) catch e { fail NoVerdict { message: "{e.unquoted()}" } }
  parse(text) catch e { fail NoVerdict { message: "{file.text()}: {e}" } }
}

// Returns whether every piece is in range.
fn run(options: Options) -> Bool fails NoVerdict {
  tolerances = Tolerances {
    temperature: options.tolerance,
    timing: options.timing,
    max_gap: options.max_gap * 60,
    near_peak: options.near_peak,
    max_overshoot: options.max_overshoot,
    cooling: options.cooling,
  }

  limits = ReadingLimits { min: options.min_reading, max: options.max_reading }
  firing = Firing.new(
    load(options.schedule, read_schedule),
    load(options.log, text => read_log(text, limits, tolerances.max_gap)),
    load(options.maturity, read_maturity),
    tolerances,
  )
  chart = options.cones.map(file => load(file, text => read_cones(text, firing.rates)))
  shelves = options.shelves.map(file => load(file, text => read_shelves(text, firing, chart)))
    else no_shelves
  pieces = load(options.pieces, text => read_pieces(text, chart, shelves))
  verdicts = pieces.map(piece => judge(firing, piece, shelves)) catch e {
    fail NoVerdict { message: "{options.pieces.text()}: {e}" }
  }

  io.write_stdout(report(firing, verdicts, chart, shelves)) catch e {
    fail NoVerdict { message: "the report is incomplete: {e}" }
  }

  verdicts.all(verdict => verdict.rating == :in_range)
}

fn main() -> u8 {
  options = cli.read<Options>("kiln-verdict") catch e { return cli.report(e) }
  is_all_in_range = run(options) catch e {
    return io.report(2, "kiln-verdict: {system.unquoted_line(e.message)}")
  }

  if is_all_in_range { 0 } else { 1 }
}
