// The command: reads the options and the files, and prints the results.
import cli
import io
import system
import ./ascent { GapLimit, Reach }
import ./blend { Response }
import ./comparison { compare, tallies }
import ./input
import ./layers { Rise }
import ./pairing { Limits }
import ./prior { Priors }
import ./report
import ./scene { Criteria }
import ./site { Altitude, Latitude, Longitude, Site }
import ./tables
import ./units { Distance }

type Wait = Duration where it >= 0s, "can't be negative"
type MinResponse = Response where 0 <= it <= 1, "must be from 0 to 1"
type TableName = bias | heights | layers

// Compares weather balloon ascents with a ground instrument's temperature profiles.
data Options {
  balloon: cli.File,     // CSV of ascent, time, altitude_m, latitude, longitude, temperature_c
  ground: cli.File,      // CSV of time, height_m, temperature_c
  weights: cli.File,     // CSV of height_m, source_height_m, weight
  latitude: Latitude,    // the instrument's latitude, in degrees north
  longitude: Longitude,  // the instrument's longitude, in degrees east
  altitude: Altitude,    // the instrument's altitude above sea level
  prior: cli.File?,      // CSV of time, height_m, temperature_c, which makes the weights kernels
  // the least that a height's weights may sum to (0 to 1), with --prior
  min_response: MinResponse?,
  max_time: Wait = 10m,             // the longest time between the balloon and a ground reading
  max_distance: Distance = 20_000,  // the farthest that the balloon may have drifted
  max_gap: Distance = 100,          // the tallest gap in the balloon's record to interpolate across
  max_gap_time: Wait = 60s,         // the longest gap in the balloon's record to interpolate across
  launch_reach: Reach = 0,          // how far below the launch its reading may be used
  min_rise: Rise = 0.5,             // the least warming that makes a layer
  // the least warming that makes a ground layer (--min-rise by default, and no less)
  min_ground_rise: Rise?,
  tolerance: Distance = 100,  // how far a layer's centre may move and still be detected
  max_shift: Distance = 500,  // how far its middle may move and be displaced, not missed
  csv: TableName?,            // print this table as CSV, in place of the report
}
  where tolerance <= max_shift, "--tolerance is more than --max-shift",
    min_response is none or prior is not none, "--min-response needs --prior",
    (min_ground_rise else min_rise) >= min_rise, "--min-ground-rise is less than --min-rise"

Options is cli.Cli {
  balloon as "BALLOON"
  ground as "GROUND"
  weights as "WEIGHTS"
  latitude as "--latitude DEGREES"
  longitude as "--longitude DEGREES"
  altitude as "--altitude METRES"
  prior as "--prior FILE"
  min_response as "--min-response NUMBER"
  max_distance as "--max-distance METRES"
  max_gap as "--max-gap METRES"
  launch_reach as "--launch-reach METRES"
  min_rise as "--min-rise DEGREES"
  min_ground_rise as "--min-ground-rise DEGREES"
  tolerance as "--tolerance METRES"
  max_shift as "--max-shift METRES"
  csv as "--csv"
}

fn Options.site(self) -> Site {
  Site { latitude: @latitude, longitude: @longitude, altitude: @altitude }
}

fn Options.limits(self) -> Limits {
  Limits {
    time: @max_time,
    distance: @max_distance,
    gap: GapLimit { height: @max_gap, time: @max_gap_time, launch_reach: @launch_reach },
    min_response: @min_response,
  }
}

fn Options.criteria(self) -> Criteria {
  Criteria {
    min_rise: @min_rise,
    min_ground_rise: @min_ground_rise else @min_rise,
    tolerance: @tolerance,
    max_shift: @max_shift,
  }
}

fn run(options: Options) -> Text {
  has_prior = options.prior is not none
  priors = if options.prior is some(file) { input.read_priors(file.path()) } else { Priors {} }
  ascents = input.read_ascents(options.balloon.path(), options.site(), priors)
  levels = input.read_levels(options.ground.path(), options.weights.path(), has_prior)
  comparisons = ascents.map(ascent => compare(ascent, levels, options.limits(), options.criteria()))
  name = options.csv
    else return report.write(levels, comparisons, options.limits(), options.criteria(), has_prior)
  match name {
    :bias => {
      counted = tallies(levels, comparisons)
      tables.bias_by_height(levels, counted, tables.reason_columns(has_prior), has_prior).csv()
    }
    :heights => tables.heights(levels, comparisons, has_prior).csv()
    :layers => tables.layer_verdicts(comparisons).csv()
  }
}

fn main() -> u8 {
  options = cli.read<Options>("profile-match") catch e { return cli.report(e) }
  output = run(options) catch e {
    return io.report(1, "profile-match: {system.unquoted_line(e.message)}")
  }

  io.with_stdout(add => add(output)) catch e {
    return io.report(3, "profile-match: the output is incomplete: {e}")
  }

  0
}
