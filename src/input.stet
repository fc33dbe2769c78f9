// Turns the researcher's files into ascents and levels.
import ./ascent { Ascent, Reading, max_dip }
import ./blend { Blend, Weight, max_size }
import ./ground { GroundReading, Series }
import ./pairing { Level, are_ascending }
import ./prior { DatedPrior, Node, Prior, Priors }
import ./repeats { sort_and_find_repeat }
import ./rows { InputError, Row, each_row, file_error }
import ./site { Altitude, Latitude, Longitude, Site }
import ./units { Degrees, Height, Metres, Temperature }

const balloon_columns: [Str] = [
  "ascent", "time", "altitude_m", "latitude", "longitude", "temperature_c",
]

const ground_columns: [Str] = ["time", "height_m", "temperature_c"]
const weights_columns: [Str] = ["height_m", "source_height_m", "weight"]

// Returns the ascents in the order that the file first names them.
pub fn read_ascents(path: Path, site: Site, priors: Priors) -> List<Ascent> {
  var flights = Map<Text, List<ascent.Row>>(), blank_times = Map<Text, List<Moment>>()
  each_row(path, balloon_columns, row => {
    name = row.text("ascent")
    if name.is_empty() { fail row.error("ascent", "is missing") }
    edit flight = flights.get_or_insert(name, [])
    time = row.time("time")
    reading = balloon_reading(row, site)
    if altitude(row) is some(found) {
      flight.push(ascent.Row { time, height: found - site.altitude, reading })
    } else {
      blank_times.get_or_insert(name, []).push(time)
    }
  })

  flights.map((name, flight) => {
    if flight.is_empty() {
      fail file_error(path, "ascent {name} has no row with an altitude")
    }

    var times = flight.map(row => row.time) + (blank_times.get(name) else [])
    if sort_and_find_repeat(edit times, time => time) is some(time) {
      fail file_error(path, "ascent {name} has two rows for {time}")
    }

    Ascent(name, flight.sorted_by(row => row.time), priors) catch again {
      fall = "falls more than {max_dip.to_int(:down)} m from its height at {again.peak}"
      fail file_error(path, "ascent {name} {fall}, and climbs again")
    }
  })
}

// Returns a level for each height that either file names, from the lowest up. With a prior, the
// weights are kernels.
pub fn read_levels(ground_path: Path, weights_path: Path, has_prior: Bool) -> List<Level> {
  claim if succeeds { are_ascending(result) }

  blends = read_blends(weights_path, has_prior)
  var readings = read_ground(ground_path)
  for height, _ in blends { _ = readings.get_or_insert(height, []) }

  heights = readings.keys().sorted()
  var levels = List<Level>()
  for at, height in heights {
    invariant levels.size == at and every i in 0..at { levels[i].height == heights[i] }

    found = readings.swap_remove(height) else panic("that's one of its keys")
    series = Series(found) catch repeated {
      fail repeated_reading(ground_path, height, repeated.time)
    }

    levels.push(Level { height, blend: blends.get(height), series })
  }

  levels
}

fn read_ground(path: Path) -> Map<Height, List<GroundReading>> {
  var readings = Map<Height, List<GroundReading>>(), blank_times = Map<Height, List<Moment>>()
  each_row(path, ground_columns, row => {
    time = row.time("time")
    level = height(row, "height_m")
    edit level_readings = readings.get_or_insert(level, [])
    if temperature(row) is some(found) {
      level_readings.push(GroundReading { time, temperature: found })
    } else {
      blank_times.get_or_insert(level, []).push(time)
    }
  })

  // A Series refuses a repeated time too, but it never sees a row with no temperature.
  for level, level_readings in readings {
    blanks = blank_times.get(level) else continue
    var times = level_readings.map(reading => reading.time) + blanks
    if sort_and_find_repeat(edit times, time => time) is some(time) {
      fail repeated_reading(path, level, time)
    }
  }

  readings
}

// A time whose temperatures are all missing is still a prior, so an older one doesn't take its
// place.
pub fn read_priors(path: Path) -> Priors {
  var profiles = Map<Moment, List<(Height, Temperature?)>>()
  each_row(path, ground_columns, row => {
    edit profile = profiles.get_or_insert(row.time("time"), [])
    profile.push((height(row, "height_m"), temperature(row)))
  })

  var dated = List<DatedPrior>()
  for time in profiles.keys().sorted() {
    var profile = profiles.swap_remove(time) else panic("that's one of its keys")
    if sort_and_find_repeat(edit profile, ((level, _)) => level) is some(level) {
      fail repeated_reading(path, level, time)
    }

    nodes = profile.filter_map(((level, found)) => Node { height: level, temperature: try found })
    dated.push(DatedPrior { time, prior: Prior { nodes } })
  }

  Priors { dated }
}

fn repeated_reading(path: Path, level: Height, time: Moment) -> InputError {
  file_error(path, "height {level} m has two readings for {time}")
}

fn read_blends(path: Path, has_prior: Bool) -> Map<Height, Blend> {
  var weights = Map<Height, List<Weight>>()
  each_row(path, weights_columns, row => {
    edit level = weights.get_or_insert(height(row, "height_m"), [])
    level.push(Weight { source: height(row, "source_height_m"), weight: row.number("weight") })
  })

  var blends = Map<Height, Blend>()
  for level, given in weights {
    blends[level] = (if has_prior {
      Blend.kernel(level, given)
    } else {
      Blend(given)
    }) catch problem {
      fail file_error(path, match problem {
        :repeated_source(source) => "height {level} m has two weights for {source} m"
        :no_positive_sum =>
          "the weights for height {level} m must have a positive sum, and not nearly cancel"
        :too_large =>
          "the sizes of the weights for height {level} m add to over {max_size.to_int(:down)}"
      })
    }
  }

  blends
}

// Every value that's present is checked, even if another is missing.
fn balloon_reading(row: Row, site: Site) -> Reading? {
  latitude = row.optional_number("latitude").map(number => {
    Latitude.of(number) else fail row.error("latitude", "must be from -90 to 90")
  })

  longitude = row.optional_number("longitude").map(number => {
    Longitude.of(number) else fail row.error("longitude", "must be from -180 to 360")
  })

  Reading {
    temperature: try temperature(row),
    distance: site.distance_to(try latitude, try longitude),
  }
}

fn temperature(row: Row) -> Temperature? {
  number = try row.optional_number("temperature_c")
  if Degrees.from_float(number, :half_even) is some(degrees)
      and Temperature.of(degrees) is some(valid) {
    return valid
  }

  fail row.error("temperature_c", "must be above -99 and below 99, or blank if it's missing")
}

fn altitude(row: Row) -> Altitude? {
  number = try row.optional_number("altitude_m")
  if Metres.from_float(number, :half_even) is some(metres) and Altitude.of(metres) is some(valid) {
    return valid
  }

  fail row.error("altitude_m", "must be from -500 to 90000, or blank if it's missing")
}

fn height(row: Row, column: Str) -> Height {
  number = row.number(column)
  if Metres.from_float(number, :half_even) is some(metres) and 0 <= metres <= 100_000 {
    return metres
  }

  fail row.error(column, "must be from 0 to 100000")
}
