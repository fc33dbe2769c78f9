import random
import system { FakeDisk }

with Fs, Disk, FileInfo, FileControl = FakeDisk.new()

const station = Site { latitude: 50.0, longitude: 8.0, altitude: 100 }
const noon = "2026-01-15T12:00:00Z"

fn put(name: Str, lines: [Str]) { Fs.files[name] = concat([lines.join("\n"), "\n"]) }

fn ascents_of(lines: [Str], priors: Priors = Priors {}) -> List<Ascent> {
  put("b.csv", [balloon_columns.join(","), lines.join("\n")])
  read_ascents("b.csv", station, priors)
}

fn priors_of(lines: Str) -> Priors {
  put("p.csv", [ground_columns.join(","), lines])
  read_priors("p.csv")
}

fn levels_of(ground_lines: Str, weight_lines: Str) -> List<Level> {
  put("g.csv", [ground_columns.join(","), ground_lines])
  put("w.csv", [weights_columns.join(","), weight_lines])
  read_levels("g.csv", "w.csv", has_prior: false)
}

fn refusal(read: fn() fails InputError) -> Text {
  read() catch e { return e.message }
  "accepted"
}

test "rows are grouped by ascent, put in order of time, and measured from the instrument" {
  ascents = ascents_of([
    "b,2026-01-15T13:00:10+01:00,150,50.001,8,-1.5",
    "a,{noon},100,50,8,3",
    "b,{noon}, 100 ,50,8,2e0",
  ])
  expect ascents.map(found => found.name) == ["b", "a"]
  expect ascents[0].samples.map(sample => (sample.height, sample.distance, sample.temperature))
    == [(0, 0, 2), (50, 111.195, -1.5)]
}

test "a missing value is a dropout" {
  cells = each(",50,8,1", "110,,8,1", "110,50,,1", "110,50,8,", "110,50,8,NaN")
  expect ascents_of(["a,{noon},100,50,8,3", "a,2026-01-15T12:00:02Z,{cells}"])[0].samples.size == 1
}

test "columns are found by name, in a file from a spreadsheet" {
  put("g.csv", [
    "\u{feff}note,temperature_c,height_m,time\r",
    "\"a,\r",
    "b\",4.5,10,{noon}\r",
    "\r",
  ])
  expect read_ground("g.csv").get(10)?.size == 1
}

test "a height in either file is a level" {
  levels = levels_of("{noon},20,1\n{noon},0.0,2\n{noon},30,", "10,0,1\n0,0,1")
  expect levels.map(level => (level.height, level.blend is not none, level.series.readings.size))
    == [(0, true, 1), (10, true, 0), (20, false, 1), (30, false, 0)]
}

test "a damaged balloon record is refused" {
  (lines, message) = each(
    ("", "there are no rows of data"),
    (",{noon},100,50,8,3", "line 2: ascent is missing"),
    (
      "a,2026-01-15T12:00:00,100,50,8,3",
      "line 2: time must be a time with its zone, such as 2026-01-15T11:00:00Z",
    ),
    (
      "a,{noon},-9999,50,8,3",
      "line 2: altitude_m must be from -500 to 90000, or blank if it's missing",
    ),
    ("a,{noon},100,91,8,", "line 2: latitude must be from -90 to 90"),
    ("a,{noon},100,,-181,3", "line 2: longitude must be from -180 to 360"),
    (
      "a,{noon},100,50,8,276.15",
      "line 2: temperature_c must be above -99 and below 99, or blank if it's missing",
    ),
    ("a,{noon},100,50,8,inf", "line 2: temperature_c must be a number"),
    ("a,{noon},,50,8,3", "ascent a has no row with an altitude"),
    (
      "a,{noon},100,50,8,3\na,{noon},110,50,8,3",
      "ascent a has two rows for 2026-01-15T12:00:00.000Z",
    ),
    ("a,{noon},100,50,8", "line 2: a row has a different number of cells than the header"),
    ("\"a,{noon},100,50,8,3", "line 2: a quote isn't closed"),
  )
  expect refusal(() => _ = ascents_of([lines])) == "b.csv: {message}"
}

test "a damaged ground record or table of weights is refused" {
  (ground_lines, weight_lines, message) = each(
    ("{noon},-1,1", "0,0,1", "g.csv: line 2: height_m must be from 0 to 100000"),
    (
      "{noon},0,1\n{noon},0,2",
      "0,0,1",
      "g.csv: height 0.000 m has two readings for 2026-01-15T12:00:00.000Z",
    ),
    ("{noon},0,1", "0,0,", "w.csv: line 2: weight is missing"),
    ("{noon},0,1", "0,5,1\n0,5,1", "w.csv: height 0.000 m has two weights for 5.000 m"),
    (
      "{noon},0,1",
      "0,5,0",
      "w.csv: the weights for height 0.000 m must have a positive sum, and not nearly cancel",
    ),
  )
  expect refusal(() => _ = levels_of(ground_lines, weight_lines)) == message
}

test "a missing column or file is refused" {
  put("g.csv", ["time,height_m,temperature_k", "{noon},0,280"])
  expect refusal(() => _ = read_ground("g.csv")) == "g.csv: there's no column called temperature_c"
  expect refusal(() => _ = read_ground("x.csv")) == "x.csv: no such file or folder"
}

test "a repeated row is refused even if one of the two, or both, lacks its measurement" {
  (first, second) = each(("90", ""), ("", "90"), ("", ""))
  later = "a,2026-01-15T12:00:02Z,110,50,8,3"
  expect refusal(() => _ =
      ascents_of(["a,{noon},{first},50,8,3", later, "a,{noon},{second},50,8,3"]))
    == "b.csv: ascent a has two rows for 2026-01-15T12:00:00.000Z"
  expect refusal(() => _ = levels_of("{noon},0,{first}\n{noon},10,1\n{noon},0,{second}", "0,0,1"))
    == "g.csv: height 0.000 m has two readings for 2026-01-15T12:00:00.000Z"
}

// One row a second, at these altitudes.
fn flight_at(altitudes: [Int]) -> Text {
  List.filled_by(altitudes.size, i => "a,{Moment.from_seconds(i)},{altitudes[i]},50,8,3").join("\n")
}

// A slow model of rule 9 in NOTES.md. Returns the position of the row that a refusal names.
fn model_peak(altitudes: [Int]) -> Int? {
  remaining = List.filled_by(altitudes.size, i => i).filter(i => {
    i == 0
      or i == altitudes.size - 1
      or min(altitudes[i - 1], altitudes[i + 1]) - altitudes[i] <= 1000
  })

  low = try remaining.first_where(i => {
    above = remaining.filter(other => altitudes[other] - altitudes[i] > 1000)
    above.any(other => other < i) and above.any(other => other > i)
  })

  remaining.filter(i => i < low).max_by(i => altitudes[i])
}

// Steps of 500 m, give or take a metre, make ties and falls that are right on the limit common.
test "an ascent is refused exactly when it falls and climbs again" (seed: u32) {
  var rng = random.new(seed)
  for _ in 0..20 {
    altitudes = List.filled_by(rng.between(1, 10), _ => 500 * rng.below(7) + rng.below(2))
    expect refusal(() => _ = ascents_of([flight_at(altitudes)]))
      == if model_peak(altitudes) is some(peak) {
        "b.csv: ascent a falls more than 1000 m from its height at {Moment.from_seconds(peak)}, and climbs again"
      } else {
        "accepted"
      }
  }
}

test "no two flights of 1,500 m or more are taken for one" (seed: u32) {
  var rng = random.new(seed), altitudes = List<Int>()
  for _ in 0..2 {
    var altitude = rng.between(0, 200)
    burst = rng.between(1500, 5000)
    while altitude < burst {
      altitudes.push(altitude)
      altitude += rng.between(-20, 100)
    }

    // Some of the fall may be recorded too.
    for i in 0..rng.below(15) { altitudes.push(burst - i * burst / 14) }
  }

  expect refusal(() => _ = ascents_of([flight_at(altitudes)])).ends_with("climbs again")
}

test "a temperature in either record is used just when it's above -99 and below 99" (drawn: i16) {
  thousandths = each(-1, 1) * each(98_999, 99_000, 99_900, 99_990, 100_000, 5 * Int(drawn))
  cell = "{thousandths}e-3"
  if thousandths.abs() < 99_000 {
    expect ascents_of(["a,{noon},100,50,8,{cell}"])[0].samples[0].temperature.units == thousandths
    expect levels_of("{noon},0,{cell}", "0,0,1")[0].series.readings[0].temperature.units
      == thousandths
  } else {
    problem = "line 2: temperature_c must be above -99 and below 99, or blank if it's missing"
    expect refusal(() => _ = ascents_of(["a,{noon},100,50,8,{cell}"])) == "b.csv: {problem}"
    expect refusal(() => _ = ascents_of(["a,{noon},,,,{cell}"])) == "b.csv: {problem}"
    expect refusal(() => _ = levels_of("{noon},0,{cell}", "0,0,1")) == "g.csv: {problem}"
  }
}

test "an ascent takes the latest prior at or before its first row with an altitude" {
  rows = ["20,100,2", "40,0,", "10,0,1", "20,50,NaN", "30,0,3", "20,0,4"].map(row => {
    "1970-01-01T00:00:{row[..2]}Z{row[2..]}"
  })

  (launch, expected) = each((9, ""), (10, "1"), (19, "1"), (20, "4 2"), (39, "3"), (40, ""))

  // The first row has no altitude, and the second has no reading.
  flight = [
    "a,{Moment.from_seconds(launch - 5)},,50,8,3",
    "a,{Moment.from_seconds(launch)},100,50,8,",
    "a,{Moment.from_seconds(launch + 5)},110,50,8,3",
  ]
  nodes = ascents_of([flight.join("\n")], priors_of(rows.join("\n")))[0].prior.nodes
  expect nodes.map(node => "{node.temperature.to_int(:down)}").join(" ") == expected
}

test "a prior is refused for whatever a ground record is" {
  lines = each(
    "",
    "2026-01-15,0,1",
    "{noon},,1",
    "{noon},-1,1",
    "{noon},0,-99",
    "{noon},0,warm",
    "{noon},0",
    "{noon},0,1\n{noon},10,1\n{noon},0.0001,2",
    "{noon},0,\n2026-01-15T13:00:00+01:00,0,",
  )
  message = refusal(() => _ = priors_of(lines))
  expect message.starts_with("p.csv: ")
  expect message.replace("p.csv", "g.csv") == refusal(() => _ = levels_of(lines, "0,0,1"))
}
