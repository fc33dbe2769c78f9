// These tests run the real main on a simulated machine.
import random
import tasks
import server/scenarios { CommandResult, start_command }
import ./records {
  Records, ascent_rows, confused, day, every_100_m, hidden, near_excluded, own_weights,
  profile_rows, run_on, sample, scan_rows, unblurred,
}

pub fn with_files(files: Map<Text, List<u8>>, actions: fn()) {
  scenarios.run(
    main,
    autostart: false,
    files: files.map((name, contents) => (name, contents[..])),
    actions,
  )
}

fn statuses(records: Records, options: Str) -> Text {
  rows = records.run("--csv heights {options}").stdout.lines()
  rows[1..].filter_map(row => row.split(',').get(2)).join(" ")
}

test "every height is listed, with its pair or its reason" with scenarios {
  expect sample.run("--csv heights") == CommandResult {
    stdout: """
      ascent,height_m,status,balloon_time,ground_time,distance_m,balloon_c,blurred_c,ground_c,bias_c
      a,0,compared,2026-01-15T12:00:00.000Z,2026-01-15T12:00:30.000Z,0,10.000,10.000,10.500,0.500
      a,100,compared,2026-01-15T12:00:20.000Z,2026-01-15T12:00:30.000Z,0,8.000,10.000,10.000,0.000
      a,200,compared,2026-01-15T12:00:40.000Z,2026-01-15T12:00:30.000Z,111,14.000,12.000,11.750,-0.250
      a,300,blend_above_burst,,,,,,,
      a,400,above_burst,,,,,,,

      """,
  }
}

test "bias by height counts every ascent at every height" with scenarios {
  records = Records { ..sample, balloon: "{sample.balloon} b,2026-01-15T12:05:00Z,50,-34,151,9" }
  expect records.run("--csv bias").stdout.lines()[1..] == [
    "0,2,0,1.000,0.707,0.000,1.000,0,0,0,0,0,0,0,0,0",
    "100,1,1,0.000,,2.000,2.000,0,0,1,0,0,0,0,0,0",
    "200,1,1,-0.250,,-2.000,-2.250,0,0,1,0,0,0,0,0,0",
    "300,0,2,,,,,0,0,1,0,0,0,0,0,1",
    "400,0,2,,,,,0,0,2,0,0,0,0,0,0",
  ]
}

test "layers are listed, and each criterion is an option" with scenarios {
  var records = Records { ..sample, ground: sample.ground.replace(",100,10", ",100,11") }
  expect records.layer_rows() == ["a,detected,,100,200,6.000,100,200,2.000,0,200,1.250,-40"]
  expect records.layer_rows("--tolerance 39")[0].starts_with("a,displaced,")
  expect records.layer_rows("--min-rise 1.5")
    == ["a,not_assessed,nearby heights were excluded,100,200,6.000,100,200,2.000,,,,"]
  expect records.layer_rows("--min-rise 3")
    == ["a,too_thin,vanishes when blurred,100,200,6.000,,,,,,,"]
  expect records.layer_rows("--min-rise 7") == []
  expect records.run("{each("--min-rise 0", "--tolerance 501")}").exit_code == 2

  // A miss needs both profiles to be seen to cool again, below the excluded height.
  records.ground = records.ground.replace(",300,11", ",300,9")
  records.weights = records.weights.replace("300,400,1", "300,100,1")
  expect records.layer_rows("--min-rise 1.5")[0].starts_with("a,not_assessed,")
  expect records.layer_rows("--min-rise 1.5 --max-shift 100")[0].starts_with("a,missed,")
}

test "the report says so when nothing could be compared" with scenarios {
  printed = sample.run("--max-time 0s --min-rise 7").stdout
  expect printed.contains("Of 5 heights: 0 compared, 5 excluded.")
  expect printed.ends_with("0 detected, 0 displaced, 0 missed, 0 too_thin, 0 not_assessed.\n")
}

test "the report counts the layers above the instrument, without listing them" with scenarios {
  records = Records { ..sample, ground: "2026-01-15T12:00:30Z,0,10", weights: "0,0,1" }
  expect records.run().stdout.ends_with(
    "1 not_assessed.\nAnd 1 above the instrument's highest height, which --csv layers lists.\n"
  )
  expect records.layer_rows()
    == ["a,not_assessed,beyond the instrument's heights,100,200,6.000,,,,,,,"]
}

test "the report lists a layer that starts below the instrument's highest height" with scenarios {
  records = Records { ..sample, ground: "2026-01-15T12:00:30Z,150,10", weights: "150,150,1" }
  expect records.run().stdout.ends_with("  beyond the instrument's heights\n")
}

test "a sliver inside a missed layer is printed as too thin" with scenarios {
  sliver = """
    a,2026-01-15T12:00:42Z,260,-34,151,13
    a,2026-01-15T12:00:44Z,270,-34,151,13.6
    a,2026-01-15T12:00:46Z,280,-34,151,13
    """
  time = "2026-01-15T12:00:30Z"
  records = Records {
    ..sample,
    balloon: "{sample.balloon} {sliver}",
    ground: "{time},100,10 {time},200,9 {time},300,9",
    weights: "100,100,1 200,150,1 300,300,1",
  }

  expect records.layer_rows("--max-shift 100") == [
    "a,missed,,100,200,6.000,100,300,4.000,,,,",
    "a,too_thin,blurs into other layers,210,220,0.600,,,,,,,",
  ]
}

test "layers that only survive together are listed again, as one" with scenarios {
  // The air warms by 1.8 degrees and cools by 1, in turn. Each blend covers 110 m of that.
  var balloon = "", weights = ""
  for i in 0..16 {
    tenths = 4 * i + 14 * (i % 2)
    balloon += "a,2026-01-15T12:00:{10 + i}Z,{50 + 10 * i},-34,151,{tenths}e-1\n"
    if i < 12 { weights += "0,{10 * i},1\n100,{40 + 10 * i},1\n" }
  }

  time = "2026-01-15T12:00:30Z"
  var records = Records { ..sample, balloon, ground: "{time},0,4 {time},100,3", weights }
  rows = records.layer_rows("--min-rise 1")
  expect rows.count(row => row.starts_with("a,too_thin,")) == 5
  expect rows[8..] == ["a,missed,joins several thin layers,20,130,5.800,0,100,1.600,,,,"]
  expect records.run("--min-rise 1").stdout.contains("  joins several thin layers\n")
  expect records.layer_rows("--min-rise 1 --min-ground-rise 2")[8..]
    == ["a,{hidden},20,130,5.800,0,100,1.600,,,,"]

  // Each height now has its own scan, and both scans warm with height.
  (first, second) = ("2026-01-15T12:00:10Z", "2026-01-15T12:00:20Z")
  records.ground = "{first},0,4 {first},100,6 {second},0,1 {second},100,3"
  expect records.layer_rows("--min-rise 1")[8..]
    == ["a,not_assessed,paired with more than one scan,20,130,5.800,0,100,1.600,,,,"]
}

test "each limit on pairing is an option" with scenarios {
  expect statuses(sample, "--max-time 10s")
    == "no_ground_reading compared compared no_ground_reading above_burst"
  expect statuses(sample, "--max-distance 100") == "compared compared too_far too_far above_burst"

  records = Records { ..sample, weights: "0,50,1" }
  expect statuses(records, "").starts_with("compared")
  expect statuses(records, "--max-gap 99").starts_with("blend_in_gap")
  expect statuses(records, "--max-gap-time 19s").starts_with("blend_in_gap")
}

test "bad input exits with 1, and a bad option with 2" with scenarios {
  expect sample.run("--max-gap -1").exit_code == 2
  expect sample.run("--max-shift 9223372036854775").exit_code == 2
  expect run_on(sample.files(), "b g w --latitude 91 --longitude 0 --altitude 0").exit_code == 2
  expect run_on(sample.files(), "b g w --latitude 0 --longitude 0").exit_code == 2

  records = Records { ..sample, ground: "2026-01-15T12:00:30Z,0,warm" }
  expect records.run() == CommandResult {
    exit_code: 1,
    stderr: "profile-match: g: line 2: temperature_c must be a number\n",
  }
}

test "the order of the rows and the columns makes no difference" (seed: u32) with scenarios {
  var rng = random.new(seed), files = sample.files()
  for _, edit contents in files {
    text = contents.utf8_lossy()
    var rows = text.lines().map(line => line.split(',').list())
    var order = List.filled_by(rows[0].size, i => i)
    rng.shuffle(edit rows[1..])
    rng.shuffle(edit order)
    contents = rows.map(row => order.map(i => row[i]).join(",")).join("\n").into_bytes()
  }

  expected = sample.run()
  expect expected.exit_code == 0 and run_on(files, sample.arguments()) == expected
}

test "a damaged file is used or refused, and never crashes the program" (
  position: u16,
  new_byte: u8?,
) with scenarios {
  with_prior = Records { ..sample, prior: sample.ground.replace("12:00:30", "12:00:00") }
  (records, name) =
    each((sample, "b"), (sample, "g"), (sample, "w"), (with_prior, "w"), (with_prior, "p"))
  var files = records.files()
  edit contents = files.get(name) else panic("the records have that file")
  index = Int(position) % contents.size
  if new_byte is some(byte) { contents[index] = byte } else { contents.truncate(index) }

  run = run_on(files, records.arguments())
  if run.exit_code == 0 {
    expect run.stderr == ""
  } else {
    expect run.exit_code == 1 and run.stdout == ""
    expect run.stderr.starts_with("profile-match: {name}: ")
  }
}

test "a reader that goes away ends the tool with 141" with scenarios {
  with_files(sample.files(), () => {
    process = start_command(sample.arguments())
    process.close_output()
    expect process.wait_for_exit(1m) == 141
  })
}

// Returns a point every 20 s at these altitudes, in air that cools by 0.5 degrees in every 100 m.
fn cooling_from(ground_c: Int, altitudes: [Int]) -> Text {
  List
    .filled_by(altitudes.size, i => {
      "{20 * i},{altitudes[i]},{1000 * ground_c - 5 * altitudes[i]}e-3"
    })
    .join(" ")
}

fn climb(low: Int, high: Int) -> List<Int> {
  List.filled_by((high - low) / 100 + 1, i => low + 100 * i)
}

// A perfect instrument sees air that's 10 degrees at the ground at midnight, and 18 at noon.
fn seen_perfectly(balloon: Str) -> Records {
  var ground = "", weights = ""
  for height in [1000, 1500, 2000] {
    ground += profile_rows(300, "{height},{10_000 - 5 * height}e-3")
    ground += profile_rows(day / 2 + 300, "{height},{18_000 - 5 * height}e-3")
    for source in climb(height - 100, height + 100) { weights += "{height},{source},1\n" }
  }

  Records { balloon, ground, weights }
}

fn climbs_again_after(time: Str) -> CommandResult {
  CommandResult {
    exit_code: 1,
    stderr: "profile-match: b: ascent a falls more than 1000 m from its height at {time}, and climbs again\n",
  }
}

test "two flights under one name are refused" with scenarios {
  rows = ascent_rows("a", 0, cooling_from(10, climb(0, 1500)))
    + ascent_rows("a", day / 2, cooling_from(18, climb(0, 2500)))
  expect seen_perfectly(each(rows, rows.lines().reversed().join("\n"))).run("--csv heights")
    == climbs_again_after("2026-01-01T00:05:00.000Z")
}

test "a false high altitude is refused, even in a row with no temperature" with scenarios {
  points =
    cooling_from(10, climb(0, 2100)).replace(" 100,500,7500e-3", " 100,30000,{each("7.5", "")}")
  expect seen_perfectly(ascent_rows("a", 0, points)).run("--csv heights")
    == climbs_again_after("2026-01-01T00:01:40.000Z")
}

test "a false low altitude, a dip of 1,000 m and the final fall are harmless" with scenarios {
  altitudes = climb(0, 1200) + [0, 1300, 1400, 1500, 1000, 500, 1000] + climb(1600, 2100)
  rows = ascent_rows("a", 0, cooling_from(10, altitudes + [1200, 300, 0]))
  expect seen_perfectly(rows).run("--csv heights") == CommandResult {
    stdout: """
      ascent,height_m,status,balloon_time,ground_time,distance_m,balloon_c,blurred_c,ground_c,bias_c
      a,1000,compared,2026-01-01T00:03:20.000Z,2026-01-01T00:05:00.000Z,0,5.000,5.000,5.000,0.000
      a,1500,compared,2026-01-01T00:05:20.000Z,2026-01-01T00:05:00.000Z,0,2.500,2.500,2.500,0.000
      a,2000,compared,2026-01-01T00:08:00.000Z,2026-01-01T00:05:00.000Z,0,0.000,0.000,0.000,0.000

      """,
  }
}

test "a fill value of -99.9 is refused" with scenarios {
  expect unblurred("10,9,8,7,6,5,4", scan_rows(0, "10,9,8,-99.9,6,5,4")).run("--csv bias")
    == CommandResult {
      exit_code: 1,
      stderr: "profile-match: g: line 5: temperature_c must be above -99 and below 99, or blank if it's missing\n",
    }
}

// The heights up to 300 m are paired with a scan at -80 s, and the rest with one at 220 s.
const gentle_layer = "10,9,8,8.4,8.8,8,7"

test "a layer that both scans have isn't missed because the later is colder" with scenarios {
  scans = scan_rows(-80, gentle_layer) + scan_rows(220, "9.6,8.6,7.6,8,8.4,7.6,6.6")
  expect unblurred(gentle_layer, scans).layer_rows()
    == ["a,not_assessed,paired with more than one scan,200,400,0.800,200,400,0.800,,,,"]
}

test "a scan that's paired with none of a layer's heights doesn't excuse a miss" with scenarios {
  scans = scan_rows(-80, "10,9.5,9,8.5,8,7.5,7")
    + scan_rows(220, "9.6,9.1,8.6,8.1,7.6,7.1,6.6")
    + scan_rows(520, gentle_layer)
  expect unblurred(gentle_layer, scans).layer_rows()
    == ["a,missed,,200,400,0.800,200,400,0.800,,,,"]
}

test "one scan is enough, even if it has the layer elsewhere, but not across a blank"
    with scenarios {
  (later, verdict) = each(
    ("9,8,7,7.4,7.8,7,6", "not_assessed,paired with more than one scan"),
    ("8,9,8.5,8,7.5,7,6", "not_assessed,paired with more than one scan"),
    ("9,8,7,,7.8,7,6", "missed,"),
  )
  scans = scan_rows(-80, "10,9.5,9,8.5,8,7.5,7") + scan_rows(220, later)
  expect unblurred(gentle_layer, scans).layer_rows()
    == ["a,{verdict},200,400,0.800,200,400,0.800,,,,"]
}

// README.md gives this as a limit.
test "a scan's layer ends at an excluded height, so what's left may be too little" with scenarios {
  balloon = "{gentle_layer},6,5,4,3,2"
  (earlier, later, verdict) =
    each(("4.6", "1", "not_assessed,paired with more than one scan"), ("", "", "missed,"))
  scans = scan_rows(-80, "10,9,8,7,6,5,4,4.2,4.4,{earlier},4.8,3")
    + scan_rows(220, "10,9,8,7,6,5,4,3,2,{later},0,-1")
  expect unblurred(balloon, scans).layer_rows() == ["a,{verdict},200,400,0.800,200,400,0.800,,,,"]
}

test "an error of 0.01 degrees in the even air over a layer doesn't displace it" with scenarios {
  (options, verdict) =
    each(("", "detected"), ("--tolerance 1.661", "detected"), ("--tolerance 1.66", "displaced"))
  scan = scan_rows(0, "10,9,12,12,12,12,12,12.01,11,10")
  expect unblurred("10,9,12,12,12,12,12,12,11,10", scan).layer_rows(options)
    == ["a,{verdict},,100,200,3.000,100,200,3.000,100,700,3.010,1.661"]
}

test "a layer with the same ends is displaced if its warming is elsewhere" with scenarios {
  expect unblurred("10,9,12,12.2,12.4,13,12", scan_rows(0, "10,9,9.2,9.4,10,13,12")).layer_rows()
    == ["a,displaced,,100,500,4.000,100,500,4.000,100,500,4.000,200"]
}

test "a centre counts cooling against it, and is rounded to an even millimetre" with scenarios {
  (readings, shift) = each(
    ("0,1,0.6,2,0", "120"),
    ("0,63.999,64,0,0", "0.002"),
    ("0,7.999,8,0,0", "0.012"),
    ("0,7.997,8,0,0", "0.038"),
  )
  expect unblurred("0,8,0,0,0", scan_rows(0, readings)).layer_rows()[0].ends_with(",{shift}")
}

test "the launch's reading is used as far below it as the reach, if it has one" with scenarios {
  above = "10,50,6 20,100,8 40,200,7"
  records = Records {
    balloon: ascent_rows("on_the_limit", 0, "0,5,4 {above}")
      + ascent_rows("too_high", day, "0,5.001,4 {above}")
      + ascent_rows("no_reading", 2 * day, "0,2, {above}"),
    ground: List.filled_by(3, i => scan_rows(i * day, "7,7,7")).join(""),
    weights: "0,0,1 0,100,1 100,0,1 100,100,2 100,200,1 200,200,1",
  }

  expect records.run("--launch-reach 5 --csv heights") == CommandResult {
    stdout: """
      ascent,height_m,status,balloon_time,ground_time,distance_m,balloon_c,blurred_c,ground_c,bias_c
      on_the_limit,0,compared,2026-01-01T00:00:00.000Z,2026-01-01T00:00:00.000Z,0,4.000,6.000,7.000,1.000
      on_the_limit,100,compared,2026-01-01T00:00:20.000Z,2026-01-01T00:00:00.000Z,0,8.000,6.750,7.000,0.250
      on_the_limit,200,compared,2026-01-01T00:00:40.000Z,2026-01-01T00:00:00.000Z,0,7.000,7.000,7.000,0.000
      too_high,0,below_launch,,,,,,,
      too_high,100,blend_below_launch,,,,,,,
      too_high,200,compared,2026-01-02T00:00:40.000Z,2026-01-02T00:00:00.000Z,0,7.000,7.000,7.000,0.000
      no_reading,0,below_launch,,,,,,,
      no_reading,100,blend_below_launch,,,,,,,
      no_reading,200,compared,2026-01-03T00:00:40.000Z,2026-01-03T00:00:00.000Z,0,7.000,7.000,7.000,0.000

      """,
  }

  // The launch, the count of readings and the balloon's layers are as they were.
  printed = records.run("--launch-reach 5").stdout
  expect printed.lines()[2].words().list() == ["on_the_limit", "4", "5", "200", "3", "0"]
  expect printed.contains("5..100 m +4.000")
}

test "the reach is from 0 to 30 m, and the report states any that was allowed" with scenarios {
  expect sample.run("--launch-reach 0") == sample.run()
  expect sample.run("--launch-reach 30").stdout.contains("A launch reach of 30 m ")
  expect sample.run("--launch-reach {each("-0.001", "30.001")}").exit_code == 2
}

const cooling = "0,0,10 20,100,9.5 40,200,9 60,300,8.5"

test "with a prior, weights are used as given, and may sum to zero or less" with scenarios {
  records = Records {
    balloon: ascent_rows("a", 0, "{cooling} 80,400,8"),
    ground: scan_rows(0, "10.2,8.15,6,4.65,4"),
    weights: "0,0,0.75 0,100,0.25 100,0,0.1 100,100,0.3 100,200,0.1 200,200,0 300,200,0.1 300,400,-0.2 400,100,0.001",
    prior: profile_rows(0, "0,8 400,4"),
  }

  expect records.run("--csv heights") == CommandResult {
    stdout: """
      ascent,height_m,status,balloon_time,ground_time,distance_m,balloon_c,blurred_c,ground_c,bias_c,prior_c
      a,0,compared,2026-01-01T00:00:00.000Z,2026-01-01T00:00:00.000Z,0,10.000,10.125,10.200,0.075,8.000
      a,100,compared,2026-01-01T00:00:20.000Z,2026-01-01T00:00:00.000Z,0,9.500,8.250,8.150,-0.100,7.000
      a,200,compared,2026-01-01T00:00:40.000Z,2026-01-01T00:00:00.000Z,0,9.000,6.000,6.000,0.000,6.000
      a,300,compared,2026-01-01T00:01:00.000Z,2026-01-01T00:00:00.000Z,0,8.500,4.500,4.650,0.150,5.000
      a,400,compared,2026-01-01T00:01:20.000Z,2026-01-01T00:00:00.000Z,0,8.000,4.002,4.000,-0.002,4.000

      """,
  }

  // There's no limit on the response by default, and a limit of 0 only excludes a negative one.
  rows = records.run("--min-response 0 --csv bias").stdout
    .lines()[1..]
    .map(row => row.split(',').list().last_items(2).join(" "))
  expect rows == ["0 1.000", "0 0.500", "0 0.000", "1 -0.100", "0 0.001"]
}

test "an ascent uses the latest prior at or before its launch, as far as it spans" with scenarios {
  records = Records {
    balloon: [("early", 0), ("first", 2 * day - 10), ("second", 3 * day), ("third", 4 * day)]
      .map(((name, start)) => ascent_rows(name, start, cooling))
      .join(""),
    ground: [0, 2, 3, 4].map(days => profile_rows(days * day, "100,8 200,8 300,8")).join(""),
    weights: "100,100,0.5 100,300,0 200,100,0.25 200,300,0.25 300,200,0.5",
    prior: profile_rows(day, "0,8 300,5")
      + profile_rows(2 * day, "0,12 150, 300,9")
      + profile_rows(4 * day, "50,7 250,5 300,"),
  }

  expect records.run("--csv heights") == CommandResult {
    stdout: """
      ascent,height_m,status,balloon_time,ground_time,distance_m,balloon_c,blurred_c,ground_c,bias_c,prior_c
      early,100,no_prior,,,,,,,,
      early,200,no_prior,,,,,,,,
      early,300,no_prior,,,,,,,,
      first,100,compared,2026-01-03T00:00:10.000Z,2026-01-03T00:00:00.000Z,0,9.500,8.250,8.000,-0.250,7.000
      first,200,compared,2026-01-03T00:00:30.000Z,2026-01-03T00:00:00.000Z,0,9.000,7.500,8.000,0.500,6.000
      first,300,compared,2026-01-03T00:00:50.000Z,2026-01-03T00:00:00.000Z,0,8.500,6.500,8.000,1.500,5.000
      second,100,compared,2026-01-04T00:00:20.000Z,2026-01-04T00:00:00.000Z,0,9.500,10.250,8.000,-2.250,11.000
      second,200,compared,2026-01-04T00:00:40.000Z,2026-01-04T00:00:00.000Z,0,9.000,9.500,8.000,-1.500,10.000
      second,300,compared,2026-01-04T00:01:00.000Z,2026-01-04T00:00:00.000Z,0,8.500,8.500,8.000,-0.500,9.000
      third,100,compared,2026-01-05T00:00:20.000Z,2026-01-05T00:00:00.000Z,0,9.500,8.000,8.000,0.000,6.500
      third,200,no_prior,,,,,,,,
      third,300,no_prior,,,,,,,,

      """,
  }
}

test "the bias table and the report have the new reasons and the response" with scenarios {
  records = Records {
    balloon: ascent_rows("a", 0, cooling),
    ground: profile_rows(0, "0,9 100,9 200,9 400,9 500,9 700,9"),
    weights: "100,0,0.1 100,100,0.2 100,200,0.3 200,200,0.599 400,200,0.7 400,400,0.1 500,300,0.2 700,300,0.1",
    prior: profile_rows(0, "0,8 600,2"),
  }

  expect records.run("--min-response 0.6 --csv bias") == CommandResult {
    stdout: """
      height_m,compared,excluded,bias_c,spread_c,unseen_c,raw_bias_c,no_weights,below_launch,above_burst,in_gap,too_far,no_ground_reading,blend_below_launch,blend_in_gap,blend_above_burst,no_prior,weak_response,response
      0,0,1,,,,,1,0,0,0,0,0,0,0,0,0,0,
      100,1,0,0.400,,-0.900,-0.500,0,0,0,0,0,0,0,0,0,0,0,0.600
      200,0,1,,,,,0,0,0,0,0,0,0,0,0,0,1,0.599
      400,0,1,,,,,0,0,1,0,0,0,0,0,0,0,0,0.800
      500,0,1,,,,,0,0,0,0,0,0,0,0,0,0,1,0.200
      700,0,1,,,,,0,0,0,0,0,0,0,0,0,1,0,0.100

      """,
  }

  printed = records.run("--min-response 0.6").stdout
  lines = printed.lines().map(line => line.words().list().join(" "))
  expect printed.contains("The unseen part includes the prior's pull.")
  expect printed.contains("excluded if its response is below 0.6.")
  expect lines.has("100 1 0 0.400 -0.900 -0.500 0.600")
  expect lines.any(line => line.starts_with("no_prior 1 700 700 "))
  expect lines.any(line => line.starts_with("weak_response 2 200 500 "))
}

test "a rise that only the prior makes earns neither credit nor blame" with scenarios {
  spike = "0,0,10 10,50,9.75 20,100,9.5 30,150,9.25 40,200,9 50,250,8.75 56,280,8.6 60,300,11.5 "
    + "64,320,8.4 70,350,8.25 80,400,8 90,450,7.75 100,500,7.5 110,550,7.25 120,600,7"
  records = Records {
    balloon: ascent_rows("echoes", 0, spike) + ascent_rows("does_not", day, spike),
    ground: profile_rows(0, "100,9.5 200,8.688 300,9.75 400,10.812 500,10")
      + profile_rows(day, "100,9.5 200,9 300,8.5 400,8 500,7.5"),
    weights: [100, 200, 300, 400, 500]
      .map(at => "{at},{at - 50},0.25 {at},{at + 50},0.25")
      .join(" "),
    prior: profile_rows(0, "0,10 200,9 400,13 600,12"),
  }

  expect records.layer_rows() == [
    "echoes,too_thin,blurs into other layers,280,300,2.900,,,,,,,",
    "does_not,too_thin,blurs into other layers,280,300,2.900,,,,,,,",
  ]
}

test "a layer that the kernels damp is judged by what's left of it" with scenarios {
  below = "0,0,10 20,100,9.5 40,200,9"
  strong = "{below} 60,300,13 80,400,12.5 100,500,12"
  records = Records {
    balloon: ascent_rows("seen", 0, strong)
      + ascent_rows("unseen", day, strong)
      + ascent_rows("damped", 2 * day, "{below} 60,300,10.4 80,400,9.9 100,500,9.4"),
    ground: scan_rows(0, "10,9.5,9,10.75,10.25,9.75")
      + scan_rows(day, "10,9.5,9,8.5,8,7.5")
      + scan_rows(2 * day, "10,9.5,9,8.5,8,7.5"),
    weights: own_weights(6, "0.5"),
    prior: profile_rows(0, "0,10 500,7.5"),
  }

  expect records.layer_rows() == [
    "seen,detected,,200,300,4.000,200,300,1.750,200,300,1.750,0",
    "unseen,missed,,200,300,4.000,200,300,1.750,,,,",
    "damped,too_thin,vanishes when blurred,200,300,1.400,,,,,,,",
  ]
}

test "the reach lets kernels that touch the ground judge a layer at the launch" with scenarios {
  points = "0,2,2 20,100,6 40,200,5.5 60,300,5"
  records = Records {
    balloon: ascent_rows("seen", 0, points) + ascent_rows("unseen", day, points),
    ground: scan_rows(0, "3.2,5.7,5.05,4.4") + scan_rows(day, "7,6,5,4"),
    weights: "0,0,0.8 100,0,0.1 100,100,0.7 200,0,0.1 200,200,0.7 300,0,0.1 300,300,0.7",
    prior: profile_rows(0, "0,7 300,4"),
  }

  expect records.layer_rows("--launch-reach 2") == [
    "seen,detected,,2,100,4.000,0,100,2.500,0,100,2.500,0",
    "unseen,missed,,2,100,4.000,0,100,2.500,,,,",
  ]
}

test "a bad prior or kernel exits with 1, and a bad --min-response with 2" with scenarios {
  run = sample.run("--min-response 0.6")
  expect run.exit_code == 2 and run.stdout == "" and run.stderr.contains("needs --prior")

  records = Records { ..sample, prior: profile_rows(0, "0,8 400,4") }
  expect records.run("--min-response 1").exit_code == 0
  expect records.run("--min-response {each("-0.001", "1.001")}").exit_code == 2

  repeated = Records { ..sample, prior: profile_rows(0, "0,8 0,9") }
  expect repeated.run() == CommandResult {
    exit_code: 1,
    stderr: "profile-match: p: height 0.000 m has two readings for 2026-01-01T00:00:00.000Z\n",
  }

  too_large = Records { ..records, weights: "{sample.weights} 400,300,-99.001" }
  expect too_large.run() == CommandResult {
    exit_code: 1,
    stderr: "profile-match: w: the sizes of the weights for height 400.000 m add to over 100\n",
  }
}

// The air warms by 4 degrees from 200 to 400 m. One scan has only a wiggle of 0.6 there, and the
// other also has a real layer higher up.
const strong_layer = "10,9.5,9,11,13,12,11,10,9,8,7"
const wiggle = "10,9.5,9,9.6,9,8.5,8,7.5,7,6.5,6"
const wiggle_and_layer = "10,9.5,9,9.6,9,8,9.5,11,10,9,8"

const strict = "--min-ground-rise 1"

test "a ground layer has to warm by --min-ground-rise, and right on it counts" with scenarios {
  expect unblurred(strong_layer, scan_rows(0, "10,9.5,9,9.999,9,8,7.5,7,6.5,6,5.5"))
      .layer_rows(strict)
    == ["a,missed,,200,400,4.000,200,400,4.000,,,,"]
  expect unblurred(strong_layer, scan_rows(0, "10,9.5,9,10,9,8,7.5,7,6.5,6,5.5")).layer_rows(strict)
    == ["a,detected,,200,400,4.000,200,400,4.000,200,300,1.000,-50"]
}

test "a wiggle isn't matched in place of a real layer that's further off" with scenarios {
  expect unblurred(strong_layer, scan_rows(0, wiggle_and_layer)).layer_rows(strict)
    == ["a,displaced,,200,400,4.000,200,400,4.000,500,700,3.000,300"]
}

test "it takes as much cooling to end a ground layer" with scenarios {
  expect unblurred(strong_layer, scan_rows(0, "10,9,11,10.3,12,11,10,9,8,7,6")).layer_rows(strict)
    == ["a,detected,,200,400,4.000,200,400,4.000,100,400,3.000,-60"]
  expect unblurred(strong_layer, scan_rows(0, "10,9,11,10,12,11,10,9,8,7,6")).layer_rows(strict)
    == ["a,detected,,200,400,4.000,200,400,4.000,300,400,2.000,50"]
}

test "a wiggle in a scan that's taken alone doesn't excuse a miss" with scenarios {
  (peak, verdict) =
    each(("9.7", "missed,"), ("10.5", "not_assessed,paired with more than one scan"))
  scans = scan_rows(0, "10,9.5,9,{peak},9,8.5,8,7.5,7,6.5,6")
    + scan_rows(100, "9,8.5,8,7.5,7,6.5,6,5.5,5,4.5,4")
  expect unblurred(strong_layer, scans).layer_rows(strict)
    == ["a,{verdict},200,400,4.000,200,400,4.000,,,,"]
}

test "a retrieval's layers go by --min-ground-rise too" with scenarios {
  records = Records {
    balloon: ascent_rows("faint", 0, every_100_m(strong_layer))
      + ascent_rows("clear", day, every_100_m(strong_layer)),
    ground: scan_rows(0, wiggle) + scan_rows(day, "10,9.5,9,10,10.8,10,9,8,7,6.5,6"),
    weights: own_weights(11, "0.5"),
    prior: profile_rows(0, "0,10 1000,5"),
  }

  expect records.layer_rows("--min-ground-rise 1.2") == [
    "faint,missed,,200,400,4.000,200,400,1.500,,,,",
    "clear,detected,,200,400,4.000,200,400,1.500,200,400,1.800,-5.556",
  ]
}

test "the report states a --min-ground-rise that's above --min-rise" with scenarios {
  records = Records {
    balloon: ascent_rows("a", 0, every_100_m(strong_layer))
      + ascent_rows("b", day, every_100_m(strong_layer)),
    ground: scan_rows(0, wiggle) + scan_rows(day, wiggle_and_layer),
    weights: own_weights(11),
  }

  expect records.run("--min-ground-rise 1") == CommandResult {
    stdout: """
      ASCENTS
      ascent  readings_used  launch_m  burst_m  compared  excluded
      a                  11         0     1000        11         0
      b                  11         0     1000        11         0

      BIAS BY HEIGHT
      Paired within 600s and 20000 m, across gaps of at most 100 m and 60s.
      Bias is ground minus blurred balloon. Raw bias adds the detail that's unseen when blurred.
      height_m  compared  excluded  bias_c  spread_c  unseen_c  raw_bias_c
             0         2         0   0.000     0.000     0.000       0.000
           100         2         0   0.000     0.000     0.000       0.000
           200         2         0   0.000     0.000     0.000       0.000
           300         2         0  -1.400     0.000     0.000      -1.400
           400         2         0  -4.000     0.000     0.000      -4.000
           500         2         0  -3.750     0.354     0.000      -3.750
           600         2         0  -2.250     1.061     0.000      -2.250
           700         2         0  -0.750     2.475     0.000      -0.750
           800         2         0  -0.500     2.121     0.000      -0.500
           900         2         0  -0.250     1.768     0.000      -0.250
          1000         2         0   0.000     1.414     0.000       0.000

      EXCLUDED HEIGHTS
      Of 22 heights: 22 compared, 0 excluded.

      LAYERS WHERE TEMPERATURE RISES WITH HEIGHT
      A layer warms by 0.500 C or more. It's detected within 100 m, and displaced within 500 m.
      A ground layer has to warm by 1.000 C or more.
      Of 2 layers: 0 detected, 1 displaced, 1 missed, 0 too_thin, 0 not_assessed.
      ascent  verdict              balloon            blurred             ground  shift_m  reason
      a       missed     200..400 m +4.000  200..400 m +4.000
      b       displaced  200..400 m +4.000  200..400 m +4.000  500..700 m +3.000      300

      """,
  }
}

test "--min-ground-rise is --min-rise by default, and may not be less" with scenarios {
  records = unblurred(strong_layer, scan_rows(0, wiggle))
  expect records.layer_rows("--min-ground-rise 0.5")
    == ["a,detected,,200,400,4.000,200,400,4.000,200,300,0.600,-50"]

  rise = each("0.2", "0.5", "1")
  usual = records.run("--min-rise {rise}")
  expect usual.exit_code == 0 and not usual.stdout.contains("A ground layer")
  expect records.run("--min-rise {rise} --min-ground-rise {rise}") == usual

  for options in ["0.999 --min-rise 1", "0.499", "0", "-1", "warm"] {
    run = records.run("--min-ground-rise {options}")
    expect run.exit_code == 2 and run.stdout == ""
    expect run.stderr.lines()[0].contains("--min-ground-rise")
  }
}

test "--min-ground-rise changes no pair, exclusion or bias" with scenarios {
  table_option = "--csv {each("heights", "bias")}"
  expect sample.run("{table_option} --min-ground-rise 5") == sample.run(table_option)
}

test "a layer that blurs to less than --min-ground-rise isn't missed" with scenarios {
  readings = each(
    gentle_layer,
    "10.3,9.3,8.3,8.7,9.1,8.3,7.3",
    "10,9,8,8.4,8.8,8,7.001",
    "9,8,7,7.4,7.8,7,6",
    "10,9,8,7,6,5,4",
  )
  expect unblurred(gentle_layer, scan_rows(0, readings)).layer_rows(strict)
    == ["a,{hidden},200,400,0.800,200,400,0.800,,,,"]
}

test "it can still be detected, and one that's right on the limit can be missed" with scenarios {
  expect unblurred(gentle_layer, scan_rows(0, "10,9,8,8.6,9.2,8,7")).layer_rows(strict)
    == ["a,detected,,200,400,0.800,200,400,0.800,200,400,1.200,0"]
  expect unblurred("10,9,8,8.5,9,8,7", scan_rows(0, "10,9.5,9,8.5,8,7.5,7")).layer_rows(strict)
    == ["a,missed,,200,400,1.000,200,400,1.000,,,,"]
}

test "rounding doesn't make a perfect instrument miss such a layer" with scenarios {
  records = Records {
    balloon: ascent_rows("a", 0, "0,0,10 20,90,10.7 40,180,11.2"),
    ground: scan_rows(0, "10,10.811111"),
    weights: "0,0,1 100,100,1 100,120,1",
  }

  expect records.layer_rows(strict) == ["a,{hidden},0,180,1.200,0,100,0.812,,,,"]
}

test "layers aren't displaced because --min-ground-rise joins them in the blurred air"
    with scenarios {
  (shallow_dip, deep_dip) = ("10,9,11,10.7,10.3,13,12", "10,9,11,10.5,10,13,12")
  expect unblurred(shallow_dip, scan_rows(0, shallow_dip)).layer_rows(strict)
    == ["a,{hidden},100,200,2.000,100,200,2.000,,,,", "a,{hidden},400,500,2.700,400,500,2.700,,,,"]
  expect unblurred(shallow_dip, scan_rows(0, deep_dip)).layer_rows(strict) == [
    "a,detected,,100,200,2.000,100,200,2.000,100,200,2.000,0",
    "a,detected,,400,500,2.700,400,500,2.700,400,500,3.000,0",
  ]

  // Here it's the instrument's own error that joins them.
  expect unblurred(deep_dip, scan_rows(0, shallow_dip)).layer_rows(strict) == [
    "a,displaced,,100,200,2.000,100,200,2.000,100,500,4.000,175",
    "a,displaced,,400,500,3.000,400,500,3.000,100,500,4.000,-125",
  ]
}

// The air, the prior and the readings each have a temperature every 100 m.
fn retrieval(air: Str, prior: Str, weight: Str, readings: Str) -> Records {
  Records { ..unblurred(air, scan_rows(0, readings), weight), prior: scan_rows(0, prior) }
}

test "a layer isn't judged if the prior's own would be detected in its place" with scenarios {
  prior = "10,10,10,10,14"
  readings = each(prior, "10,10.6,10.55,10.5,10.45", "10,10,10,10,10", "10,10.6,10.55,10.5,12.45")

  // With a limit of 3 the layer is hidden too, but the prior's reason comes first.
  options = each("", "--min-ground-rise 3")
  expect retrieval("10,11.2,11.1,11,10.9", prior, "0.5", readings).layer_rows(options)
    == ["a,{confused},0,100,1.200,0,400,2.450,,,,"]
}

test "a prior's layer that's clear of the blurred one only confuses a match with it"
    with scenarios {
  (air, prior) = ("10,9.5,9,8.5,11.5,11,10.5,10", "10,12,11,10,9,8,7,6")
  (readings, verdict, ground) = each(
    (prior, confused, ",,,"),
    ("10,9.75,9.2,8.65,11.25,10.7,10.15,9.6", "detected,", "300,400,2.600,0"),
    ("10,10,10,10,10,10,10,10", "missed,", ",,,"),
    ("10,9.5,9,8.5,8,7.5,10,9.5", "displaced,", "500,600,2.500,200"),
    ("10,9,11,10,9,8,7,6", "displaced,", "100,200,2.000,-200"),
  )
  expect retrieval(air, prior, "0.9", readings).layer_rows()
    == ["a,{verdict},300,400,3.000,300,400,2.600,{ground}"]
}

test "a detection stands if the prior's layer would only be displaced" with scenarios {
  (air, prior) = ("10,16,15.8,15.6,15.4", "10,10,10,10,12")
  (readings, verdict, ground) = each(
    (prior, confused, ",,,"),
    ("10,13,12.9,12.8,12.7", "detected,", "0,100,3.000,-64.865"),
    ("10,10,10,10,10", confused, ",,,"),
  )
  expect retrieval(air, prior, "0.5", readings).layer_rows()
    == ["a,{verdict},0,100,6.000,0,400,3.700,{ground}"]
}

test "the prior's layers go by --min-ground-rise" with scenarios {
  (air, prior) = ("10,16,15.8,15.6,15.4", "10,10,10,10,12")
  (limit, verdict) = each(("2", confused), ("2.001", "missed,"))
  expect retrieval(air, prior, "0.5", "10,10,10,10,10").layer_rows("--min-ground-rise {limit}")
    == ["a,{verdict},0,100,6.000,0,400,3.700,,,,"]
}

test "a prior's layer that only touches the balloon's isn't the same layer" with scenarios {
  prior = "10,10,12,11,10"
  expect retrieval("10,14,13,12,11", prior, "0.5", prior).layer_rows()
    == ["a,{confused},0,100,4.000,0,200,2.500,,,,"]
}

test "nor is a layer judged by a far echo of it that the prior's layer swells" with scenarios {
  records = Records {
    balloon: ascent_rows("a", 0, "0,0,10 20,100,14 40,200,13 60,300,12 80,400,11"),
    ground: scan_rows(0, each("10,9,8,7,12", "10,13,12,7,7")),
    weights: "0,0,0.8 100,100,0.8 200,200,0.8 300,0,0.2 400,100,0.2",
    prior: profile_rows(0, "0,10 300,7 400,12"),
  }

  expect records.layer_rows() == ["a,{confused},0,100,4.000,300,400,6.000,,,,"]
}

test "a wiggle nearby is only matched if no ground layer overlaps the blurred one" with scenarios {
  air = "11,11,10,13,13,13,13,13,13,13,13"
  expect unblurred(air, scan_rows(0, "10.5,11,10,13,13,13,13,13,13,13,13.01")).layer_rows()
    == ["a,detected,,200,300,3.000,200,300,3.000,200,1000,3.010,2.326"]
  expect unblurred(air, scan_rows(0, "10.5,11,10,10,10,10,10,10,10,10,10")).layer_rows()
    == ["a,displaced,,200,300,3.000,200,300,3.000,0,100,0.500,-200"]
}

// The ground record has a height of 300 m, but the weights don't.
fn without_top_weights(points: Str, readings: Str) -> Records {
  Records {
    balloon: ascent_rows("a", 0, points),
    ground: scan_rows(0, readings),
    weights: "0,0,1 100,100,2 100,200,1 200,100,1 200,200,2",
  }
}

test "a layer isn't too thin because the height above it has no weights" with scenarios {
  points = "0,0,10 20,100,10 40,200,10.6 60,300,10.6"
  expect without_top_weights(points, "10,10.2,10.4,10.6").layer_rows(each("", "--max-shift 150"))
    == ["a,{near_excluded},100,200,0.600,,,,,,,"]
}

test "a height with no weights counts as far away as --max-shift, and no further" with scenarios {
  (spike, row) = each(
    ("28,140,10 30,150,11 32,160,10", "a,{near_excluded},140,150,1.000,,,,,,,"),
    ("27,139,10 29,149,11 31,159,10", "a,too_thin,vanishes when blurred,139,149,1.000,,,,,,,"),
  )
  points = "0,0,10 20,100,10 {spike} 40,200,10 60,300,10"
  expect without_top_weights(points, "10,10,10,10").layer_rows("--max-shift 150") == [row]
}
