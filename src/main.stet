// The command: reads the options and the three files, and prints the results.
import cli
import io
import system
import ./ascent { GapLimit }
import ./input
import ./pairing { Exclusion, Limits, pair_levels }
import ./site { Altitude, Latitude, Longitude, Site }
import ./tables { Comparison }
import ./units { Metres }

type Length = Metres where it >= 0, "can't be negative"
type Wait = Duration where it >= 0s, "can't be negative"
type TableName = bias | heights

// Compares weather balloon ascents with a ground instrument's temperature profiles.
data Options {
  balloon: cli.File,  // CSV of ascent, time, altitude_m, latitude, longitude, temperature_c
  ground: cli.File,  // CSV of time, height_m, temperature_c
  weights: cli.File,  // CSV of height_m, source_height_m, weight
  latitude: Latitude,  // the instrument's latitude, in degrees north
  longitude: Longitude,  // the instrument's longitude, in degrees east
  altitude: Altitude,  // the instrument's altitude above sea level
  max_time: Wait = 10m,  // the longest time between the balloon and a ground reading
  max_distance: Length = 20_000,  // the farthest that the balloon may have drifted
  max_gap: Length = 100,  // the tallest gap in the balloon's record to interpolate across
  max_gap_time: Wait = 60s,  // the longest gap in the balloon's record to interpolate across
  csv: TableName = :heights,  // the table to print
}

Options is cli.Cli {
  balloon as "BALLOON"
  ground as "GROUND"
  weights as "WEIGHTS"
  latitude as "--latitude DEGREES"
  longitude as "--longitude DEGREES"
  altitude as "--altitude METRES"
  max_distance as "--max-distance METRES"
  max_gap as "--max-gap METRES"
  csv as "--csv"
}

fn Options.site(self) -> Site {
  Site { latitude: @latitude, longitude: @longitude, altitude: @altitude }
}

fn Options.limits(self) -> Limits {
  Limits {
    time: @max_time,
    distance: @max_distance,
    gap: GapLimit { height: @max_gap, time: @max_gap_time },
  }
}

fn run(options: Options) -> Text {
  ascents = input.read_ascents(options.balloon.path(), options.site())
  levels = input.read_levels(options.ground.path(), options.weights.path())
  comparisons = ascents.map(ascent => Comparison {
    ascent,
    outcomes: pair_levels(ascent, levels, options.limits()),
  })

  match options.csv {
    :bias => tables.bias_by_height(levels, tables.tallies(levels, comparisons), Exclusion.all).csv()
    :heights => tables.heights(levels, comparisons).csv()
  }
}

fn main() -> u8 {
  options = cli.read<Options>("profile-match") catch e { return cli.report(e) }
  output = run(options) catch e {
    return io.report(1, "profile-match: {system.unquoted_line(e.message)}")
  }

  io.with_stdout(add => add(output)) catch e {
    return io.report(3, "profile-match: the output is incomplete: {e}")
  }

  0
}
