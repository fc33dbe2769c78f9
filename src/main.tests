// These tests run the real main on a simulated machine.
import random
import tasks
import server/scenarios { CommandResult, run_command, start_command, write_file }

const balloon_csv = """
  ascent,time,altitude_m,latitude,longitude,temperature_c
  a,2026-01-15T12:00:00Z,50,-34,151,10
  a,2026-01-15T12:00:20Z,150,-34,151,8
  a,2026-01-15T12:00:40Z,250,-34.001,151,14
  a,2026-01-15T12:01:00Z,350,-34.002,151,12
  """

const ground_csv = """
  time,height_m,temperature_c
  2026-01-15T12:00:30Z,0,10.5
  2026-01-15T12:00:30Z,100,10
  2026-01-15T12:00:30Z,200,11.75
  2026-01-15T12:00:30Z,300,11
  2026-01-15T12:00:30Z,400,10
  """

const weights_csv = """
  height_m,source_height_m,weight
  0,0,1
  100,0,1
  100,100,2
  100,200,1
  200,100,1
  200,200,2
  200,300,1
  300,300,1
  300,400,1
  400,400,1
  """

const inputs = "b g w --latitude -34 --longitude 151 --altitude 50"

fn with_tool(scene: fn()) {
  files = [("b", balloon_csv), ("g", ground_csv), ("w", weights_csv)]
  scenarios.run(main, autostart: false, files: files.map(x => (x.0, x.1.bytes)), scene)
}

fn statuses(options: Str) -> Text {
  rows = run_command("{inputs} --csv heights {options}").stdout.lines()
  rows[1..].filter_map(row => row.split(',').get(2)).join(" ")
}

test "every height is listed, with its pair or its reason" with scenarios {
  with_tool(() => {
    expect run_command("{inputs} --csv heights") == CommandResult {
      stdout: """
        ascent,height_m,status,balloon_time,ground_time,distance_m,balloon_c,blurred_c,ground_c,bias_c
        a,0,compared,2026-01-15T12:00:00.000Z,2026-01-15T12:00:30.000Z,0,10.000,10.000,10.500,0.500
        a,100,compared,2026-01-15T12:00:20.000Z,2026-01-15T12:00:30.000Z,0,8.000,10.000,10.000,0.000
        a,200,compared,2026-01-15T12:00:40.000Z,2026-01-15T12:00:30.000Z,111,14.000,12.000,11.750,-0.250
        a,300,blend_above_burst,,,,,,,
        a,400,above_burst,,,,,,,

        """,
    }
  })
}

test "bias by height counts every ascent at every height" with scenarios {
  with_tool(() => {
    write_file("b", "{balloon_csv}\nb,2026-01-15T12:05:00Z,50,-34,151,9")
    expect run_command("{inputs} --csv bias").stdout.lines()[1..] == [
      "0,2,0,1.000,0.707,0.000,1.000,0,0,0,0,0,0,0,0,0",
      "100,1,1,0.000,,2.000,2.000,0,0,1,0,0,0,0,0,0",
      "200,1,1,-0.250,,-2.000,-2.250,0,0,1,0,0,0,0,0,0",
      "300,0,2,,,,,0,0,1,0,0,0,0,0,1",
      "400,0,2,,,,,0,0,2,0,0,0,0,0,0",
    ]
  })
}

fn layer_rows(options: Str) -> List<Text> {
  run_command("{inputs} --csv layers {options}").stdout.lines()[1..].map(line => "{line}")
}

test "layers are listed, and each criterion is an option" with scenarios {
  with_tool(() => {
    write_file("g", ground_csv.replace(",100,10", ",100,11"))
    expect layer_rows("") == ["a,detected,,100,200,6.000,100,200,2.000,0,200,1.250,-40"]
    expect layer_rows("--tolerance 39")[0].starts_with("a,displaced,")
    expect layer_rows("--min-rise 1.5")
      == ["a,not_assessed,nearby heights were excluded,100,200,6.000,100,200,2.000,,,,"]
    expect layer_rows("--min-rise 3") == ["a,too_thin,vanishes when blurred,100,200,6.000,,,,,,,"]
    expect layer_rows("--min-rise 7") == []
    expect run_command("{inputs} {each("--min-rise 0", "--tolerance 501")}").exit_code == 2

    // A miss needs both profiles to be seen to cool again, below the excluded height.
    write_file("g", ground_csv.replace(",100,10", ",100,11").replace(",300,11", ",300,9"))
    write_file("w", weights_csv.replace("300,400,1", "300,100,1"))
    expect layer_rows("--min-rise 1.5")[0].starts_with("a,not_assessed,")
    expect layer_rows("--min-rise 1.5 --max-shift 100")[0].starts_with("a,missed,")
  })
}

test "the report says so when nothing could be compared" with scenarios {
  with_tool(() => {
    printed = run_command("{inputs} --max-time 0s --min-rise 7").stdout
    expect printed.contains("Of 5 heights: 0 compared, 5 excluded.")
    expect printed.ends_with("0 detected, 0 displaced, 0 missed, 0 too_thin, 0 not_assessed.\n")
  })
}

test "the report counts the layers above the instrument, without listing them" with scenarios {
  with_tool(() => {
    write_file("g", "time,height_m,temperature_c\n2026-01-15T12:00:30Z,0,10")
    write_file("w", "height_m,source_height_m,weight\n0,0,1")
    expect run_command(inputs).stdout.ends_with(
      "1 not_assessed.\nAnd 1 above the instrument's highest height, which --csv layers lists.\n"
    )
    expect layer_rows("") == ["a,not_assessed,beyond the instrument's heights,100,200,6.000,,,,,,,"]
  })
}

test "the report lists a layer that starts below the instrument's highest height" with scenarios {
  with_tool(() => {
    write_file("g", "time,height_m,temperature_c\n2026-01-15T12:00:30Z,150,10")
    write_file("w", "height_m,source_height_m,weight\n150,150,1")
    expect run_command(inputs).stdout.ends_with("  beyond the instrument's heights\n")
  })
}

test "a sliver inside a missed layer is printed as too thin" with scenarios {
  with_tool(() => {
    sliver = """
      a,2026-01-15T12:00:42Z,260,-34,151,13
      a,2026-01-15T12:00:44Z,270,-34,151,13.6
      a,2026-01-15T12:00:46Z,280,-34,151,13
      """
    write_file("b", "{balloon_csv}\n{sliver}")
    time = "2026-01-15T12:00:30Z"
    write_file("g", "time,height_m,temperature_c\n{time},100,10\n{time},200,9\n{time},300,9")
    write_file("w", "height_m,source_height_m,weight\n100,100,1\n200,150,1\n300,300,1")
    expect layer_rows("--max-shift 100") == [
      "a,missed,,100,200,6.000,100,300,4.000,,,,",
      "a,too_thin,blurs into other layers,210,220,0.600,,,,,,,",
    ]
  })
}

test "layers that only survive together are listed again, as one" with scenarios {
  with_tool(() => {
    // The air warms by 1.8 degrees and cools by 1, in turn. Each blend covers 110 m of that.
    var steps = balloon_csv.lines()[0] + "\n", blends = weights_csv.lines()[0] + "\n"
    for i in 0..16 {
      tenths = 4 * i + 14 * (i % 2)
      steps += "a,2026-01-15T12:00:{10 + i}Z,{50 + 10 * i},-34,151,{tenths}e-1\n"
      if i < 12 { blends += "0,{10 * i},1\n100,{40 + 10 * i},1\n" }
    }

    time = "2026-01-15T12:00:30Z"
    write_file("b", steps)
    write_file("g", "time,height_m,temperature_c\n{time},0,4\n{time},100,3")
    write_file("w", blends)
    rows = layer_rows("--min-rise 1")
    expect rows.count(row => row.starts_with("a,too_thin,")) == 5
    expect rows[8..] == ["a,missed,joins several thin layers,20,130,5.800,0,100,1.600,,,,"]
    expect run_command("{inputs} --min-rise 1").stdout.contains("  joins several thin layers\n")
    expect layer_rows("--min-rise 1 --min-ground-rise 2")[8..]
      == ["a,{hidden},20,130,5.800,0,100,1.600,,,,"]

    // Each height now has its own scan, and both scans warm with height.
    (first, second) = ("2026-01-15T12:00:10Z", "2026-01-15T12:00:20Z")
    write_file(
      "g",
      "time,height_m,temperature_c\n{first},0,4\n{first},100,6\n{second},0,1\n{second},100,3",
    )
    expect layer_rows("--min-rise 1")[8..]
      == ["a,not_assessed,paired with more than one scan,20,130,5.800,0,100,1.600,,,,"]
  })
}

test "each limit on pairing is an option" with scenarios {
  with_tool(() => {
    expect statuses("--max-time 10s")
      == "no_ground_reading compared compared no_ground_reading above_burst"
    expect statuses("--max-distance 100") == "compared compared too_far too_far above_burst"

    write_file("w", "height_m,source_height_m,weight\n0,50,1")
    expect statuses("").starts_with("compared")
    expect statuses("--max-gap 99").starts_with("blend_in_gap")
    expect statuses("--max-gap-time 19s").starts_with("blend_in_gap")
  })
}

test "bad input exits with 1, and a bad option with 2" with scenarios {
  with_tool(() => {
    expect run_command("{inputs} --max-gap -1").exit_code == 2
    expect run_command("{inputs} --max-shift 9223372036854775").exit_code == 2
    expect run_command("b g w --latitude 91 --longitude 0 --altitude 0").exit_code == 2
    expect run_command("b g w --latitude 0 --longitude 0").exit_code == 2

    write_file("g", "time,height_m,temperature_c\n2026-01-15T12:00:30Z,0,warm")
    expect run_command(inputs) == CommandResult {
      exit_code: 1,
      stderr: "profile-match: g: line 2: temperature_c must be a number\n",
    }
  })
}

test "the order of the rows and the columns makes no difference" (seed: u32) with scenarios {
  with_tool(() => {
    var rng = random.new(seed)
    expected = run_command(inputs)
    for (name, text) in [("b", balloon_csv), ("g", ground_csv), ("w", weights_csv)] {
      var rows = text.lines().map(line => line.split(',').list())
      var order = List.filled_by(rows[0].size, i => i)
      rng.shuffle(edit rows[1..])
      rng.shuffle(edit order)
      write_file(name, rows.map(row => order.map(i => row[i]).join(",")).join("\n"))
    }

    expect expected.exit_code == 0 and run_command(inputs) == expected
  })
}

type InputFile = b | g | w

test "a damaged file is used or refused, and never crashes the program" (
  file: InputFile,
  position: u16,
  new_byte: u8?,
) with scenarios {
  var contents = copy (match file {
    :b => balloon_csv
    :g => ground_csv
    :w => weights_csv
  }).bytes

  index = Int(position) % contents.size
  if new_byte is some(byte) { contents[index] = byte } else { contents.truncate(index) }
  with_tool(() => {
    write_file(file.name, contents)
    run = run_command(inputs)
    if run.exit_code == 0 {
      expect run.stderr == ""
    } else {
      expect run.exit_code == 1 and run.stdout == ""
      expect run.stderr.starts_with("profile-match: {file.name}: ")
    }
  })
}

test "a reader that goes away ends the tool with 141" with scenarios {
  with_tool(() => {
    process = start_command(inputs)
    process.close_output()
    expect process.wait_for_exit(1m) == 141
  })
}

// The tests below are of an instrument at sea level, and a balloon that goes straight up from it.
const overhead = "b g w --latitude 50 --longitude 8 --altitude 0"

fn after_midnight(seconds: Int) -> Moment { Moment.from_seconds(1_767_225_600 + seconds) }

// A row every 20 s at these altitudes, in air that cools by 0.5 degrees in every 100 m.
fn flight_rows(launch: Int, altitudes: [Int], ground_c: Int) -> List<Text> {
  List.filled_by(altitudes.size, i => {
    thousandths = 1000 * ground_c - 5 * min(altitudes[i], 11_000)
    "a,{after_midnight(launch + 20 * i)},{altitudes[i]},50,8,{thousandths}e-3"
  })
}

fn climb(low: Int, high: Int) -> List<Int> {
  List.filled_by((high - low) / 100 + 1, i => low + 100 * i)
}

// A perfect instrument sees air that's 10 degrees at the ground at midnight, and 18 at noon.
fn compare_flights(rows: [Text]) -> CommandResult {
  var readings = ground_csv.lines()[0] + "\n", blends = weights_csv.lines()[0] + "\n"
  for height in [1000, 1500, 2000] {
    readings += "2026-01-01T00:05:00Z,{height},{10_000 - 5 * height}e-3\n"
    readings += "2026-01-01T12:05:00Z,{height},{18_000 - 5 * height}e-3\n"
    for source in climb(height - 100, height + 100) { blends += "{height},{source},1\n" }
  }

  write_file("b", "{balloon_csv.lines()[0]}\n{rows.join("\n")}")
  write_file("g", readings)
  write_file("w", blends)
  run_command("{overhead} --csv heights")
}

fn climbs_again_after(time: Str) -> CommandResult {
  CommandResult {
    exit_code: 1,
    stderr: "profile-match: b: ascent a falls more than 1000 m from its height at {time}, and climbs again\n",
  }
}

test "two flights under one name are refused" with scenarios {
  with_tool(() => {
    rows = flight_rows(0, climb(0, 1500), 10) + flight_rows(43_200, climb(0, 2500), 18)
    expect compare_flights(each(rows, rows.reversed()))
      == climbs_again_after("2026-01-01T00:05:00.000Z")
  })
}

test "a false high altitude is refused, even in a row with no temperature" with scenarios {
  with_tool(() => {
    var rows = flight_rows(0, climb(0, 2100), 10)
    rows[5] = "a,2026-01-01T00:01:40Z,30000,50,8,{each("7.5", "")}"
    expect compare_flights(rows) == climbs_again_after("2026-01-01T00:01:40.000Z")
  })
}

test "a false low altitude, a dip of 1,000 m and the final fall are harmless" with scenarios {
  with_tool(() => {
    altitudes = climb(0, 1200) + [0, 1300, 1400, 1500, 1000, 500, 1000] + climb(1600, 2100)
    expect compare_flights(flight_rows(0, altitudes + [1200, 300, 0], 10)) == CommandResult {
      stdout: """
        ascent,height_m,status,balloon_time,ground_time,distance_m,balloon_c,blurred_c,ground_c,bias_c
        a,1000,compared,2026-01-01T00:03:20.000Z,2026-01-01T00:05:00.000Z,0,5.000,5.000,5.000,0.000
        a,1500,compared,2026-01-01T00:05:20.000Z,2026-01-01T00:05:00.000Z,0,2.500,2.500,2.500,0.000
        a,2000,compared,2026-01-01T00:08:00.000Z,2026-01-01T00:05:00.000Z,0,0.000,0.000,0.000,0.000

        """,
    }
  })
}

// Returns the lines of a scan at these seconds after midnight, with a reading every 100 m.
fn scan_rows(seconds: Int, temperatures: Str) -> Text {
  cells = temperatures.split(',').list()
  List.filled_by(cells.size, i => "{after_midnight(seconds)},{100 * i},{cells[i]}").join("\n")
}

// The balloon has a reading every 100 m and 20 s from midnight, and each height weighs only itself.
fn compare_profiles(balloon: Str, scans: [Text], options: Str, weight: Str = "1") -> CommandResult {
  var flight = balloon_csv.lines()[0] + "\n", blends = weights_csv.lines()[0] + "\n"
  for i, temperature in balloon.split(',').list() {
    flight += "a,{after_midnight(20 * i)},{100 * i},50,8,{temperature}\n"
    blends += "{100 * i},{100 * i},{weight}\n"
  }

  write_file("b", flight)
  write_file("g", "{ground_csv.lines()[0]}\n{scans.join("\n")}")
  write_file("w", blends)
  run_command("{overhead} {options}")
}

test "a fill value of -99.9 is refused" with scenarios {
  with_tool(() => {
    expect compare_profiles("10,9,8,7,6,5,4", [scan_rows(0, "10,9,8,-99.9,6,5,4")], "--csv bias")
      == CommandResult {
        exit_code: 1,
        stderr: "profile-match: g: line 5: temperature_c must be above -99 and below 99, or blank if it's missing\n",
      }
  })
}

fn profile_verdicts(balloon: Str, scans: [Text], options: Str = "") -> List<Text> {
  run = compare_profiles(balloon, scans, "--csv layers {options}")
  run.stdout.lines()[1..].map(line => "{line}")
}

// The heights up to 300 m are paired with a scan at -80 s, and the rest with one at 220 s.
const gentle_layer = "10,9,8,8.4,8.8,8,7"

test "a layer that both scans have isn't missed because the later is colder" with scenarios {
  with_tool(() => {
    scans = [scan_rows(-80, gentle_layer), scan_rows(220, "9.6,8.6,7.6,8,8.4,7.6,6.6")]
    expect profile_verdicts(gentle_layer, scans)
      == ["a,not_assessed,paired with more than one scan,200,400,0.800,200,400,0.800,,,,"]
  })
}

test "a scan that's paired with none of a layer's heights doesn't excuse a miss" with scenarios {
  with_tool(() => {
    scans = [
      scan_rows(-80, "10,9.5,9,8.5,8,7.5,7"),
      scan_rows(220, "9.6,9.1,8.6,8.1,7.6,7.1,6.6"),
      scan_rows(520, gentle_layer),
    ]
    expect profile_verdicts(gentle_layer, scans) == ["a,missed,,200,400,0.800,200,400,0.800,,,,"]
  })
}

test "one scan is enough, even if it has the layer elsewhere, but not across a blank"
    with scenarios {
  with_tool(() => {
    (later, verdict) = each(
      ("9,8,7,7.4,7.8,7,6", "not_assessed,paired with more than one scan"),
      ("8,9,8.5,8,7.5,7,6", "not_assessed,paired with more than one scan"),
      ("9,8,7,,7.8,7,6", "missed,"),
    )
    scans = [scan_rows(-80, "10,9.5,9,8.5,8,7.5,7"), scan_rows(220, later)]
    expect profile_verdicts(gentle_layer, scans) == ["a,{verdict},200,400,0.800,200,400,0.800,,,,"]
  })
}

// README.md gives this as a limit.
test "a scan's layer ends at an excluded height, so what's left may be too little" with scenarios {
  with_tool(() => {
    balloon = "{gentle_layer},6,5,4,3,2"
    (earlier, later, verdict) =
      each(("4.6", "1", "not_assessed,paired with more than one scan"), ("", "", "missed,"))
    scans = [
      scan_rows(-80, "10,9,8,7,6,5,4,4.2,4.4,{earlier},4.8,3"),
      scan_rows(220, "10,9,8,7,6,5,4,3,2,{later},0,-1"),
    ]
    expect profile_verdicts(balloon, scans) == ["a,{verdict},200,400,0.800,200,400,0.800,,,,"]
  })
}

test "an error of 0.01 degrees in the even air over a layer doesn't displace it" with scenarios {
  with_tool(() => {
    (options, verdict) =
      each(("", "detected"), ("--tolerance 1.661", "detected"), ("--tolerance 1.66", "displaced"))
    scan = scan_rows(0, "10,9,12,12,12,12,12,12.01,11,10")
    expect profile_verdicts("10,9,12,12,12,12,12,12,11,10", [scan], options)
      == ["a,{verdict},,100,200,3.000,100,200,3.000,100,700,3.010,1.661"]
  })
}

test "a layer with the same ends is displaced if its warming is elsewhere" with scenarios {
  with_tool(() => {
    expect profile_verdicts("10,9,12,12.2,12.4,13,12", [scan_rows(0, "10,9,9.2,9.4,10,13,12")])
      == ["a,displaced,,100,500,4.000,100,500,4.000,100,500,4.000,200"]
  })
}

test "a centre counts cooling against it, and is rounded to an even millimetre" with scenarios {
  with_tool(() => {
    (readings, shift) = each(
      ("0,1,0.6,2,0", "120"),
      ("0,63.999,64,0,0", "0.002"),
      ("0,7.999,8,0,0", "0.012"),
      ("0,7.997,8,0,0", "0.038"),
    )
    expect profile_verdicts("0,8,0,0,0", [scan_rows(0, readings)])[0].ends_with(",{shift}")
  })
}

// Returns the rows of an ascent that starts so many seconds after midnight. Each point has its
// seconds from then, its altitude and its temperature, as in "0,5,4 10,50,6".
fn ascent_rows(name: Str, start: Int, points: Str) -> Text {
  var rows = ""
  for point in points.words() {
    cells = point.split(',').list()
    seconds = cells[0].to_int() else panic("that's a number")
    rows += "{name},{after_midnight(start + seconds)},{cells[1]},50,8,{cells[2]}\n"
  }

  rows
}

// The weights are rows with spaces between them.
fn write_records(ascents: [Text], scans: [Text], weights: Str) {
  write_file("b", "{balloon_csv.lines()[0]}\n{ascents.join("")}")
  write_file("g", "{ground_csv.lines()[0]}\n{scans.join("\n")}")
  write_file("w", "{weights_csv.lines()[0]}\n{weights.replace(" ", "\n")}")
}

const day = 86_400

test "the launch's reading is used as far below it as the reach, if it has one" with scenarios {
  with_tool(() => {
    above = "10,50,6 20,100,8 40,200,7"
    write_records(
      [
        ascent_rows("on_the_limit", 0, "0,5,4 {above}"),
        ascent_rows("too_high", day, "0,5.001,4 {above}"),
        ascent_rows("no_reading", 2 * day, "0,2, {above}"),
      ],
      List.filled_by(3, i => scan_rows(i * day, "7,7,7")),
      "0,0,1 0,100,1 100,0,1 100,100,2 100,200,1 200,200,1",
    )
    expect run_command("{overhead} --launch-reach 5 --csv heights") == CommandResult {
      stdout: """
        ascent,height_m,status,balloon_time,ground_time,distance_m,balloon_c,blurred_c,ground_c,bias_c
        on_the_limit,0,compared,2026-01-01T00:00:00.000Z,2026-01-01T00:00:00.000Z,0,4.000,6.000,7.000,1.000
        on_the_limit,100,compared,2026-01-01T00:00:20.000Z,2026-01-01T00:00:00.000Z,0,8.000,6.750,7.000,0.250
        on_the_limit,200,compared,2026-01-01T00:00:40.000Z,2026-01-01T00:00:00.000Z,0,7.000,7.000,7.000,0.000
        too_high,0,below_launch,,,,,,,
        too_high,100,blend_below_launch,,,,,,,
        too_high,200,compared,2026-01-02T00:00:40.000Z,2026-01-02T00:00:00.000Z,0,7.000,7.000,7.000,0.000
        no_reading,0,below_launch,,,,,,,
        no_reading,100,blend_below_launch,,,,,,,
        no_reading,200,compared,2026-01-03T00:00:40.000Z,2026-01-03T00:00:00.000Z,0,7.000,7.000,7.000,0.000

        """,
    }

    // The launch, the count of readings and the balloon's layers are as they were.
    printed = run_command("{overhead} --launch-reach 5").stdout
    expect printed.lines()[2].words().list() == ["on_the_limit", "4", "5", "200", "3", "0"]
    expect printed.contains("5..100 m +4.000")
  })
}

test "the reach is from 0 to 30 m, and the report states any that was allowed" with scenarios {
  with_tool(() => {
    expect run_command("{inputs} --launch-reach 0") == run_command(inputs)
    expect run_command("{inputs} --launch-reach 30").stdout.contains("A launch reach of 30 m ")
    expect run_command("{inputs} --launch-reach {each("-0.001", "30.001")}").exit_code == 2
  })
}

// Returns the lines of one time. Each point has its height and its temperature, as in "0,8 400,4".
fn profile_rows(seconds: Int, points: Str) -> Text {
  points.words().map(point => "{after_midnight(seconds)},{point}").join("\n")
}

fn with_priors(priors: [Text], options: Str) -> CommandResult {
  write_file("p", "{ground_csv.lines()[0]}\n{priors.join("\n")}")
  run_command("{overhead} --prior p {options}")
}

const cooling = "0,0,10 20,100,9.5 40,200,9 60,300,8.5"

test "with a prior, weights are used as given, and may sum to zero or less" with scenarios {
  with_tool(() => {
    write_records(
      [ascent_rows("a", 0, "{cooling} 80,400,8")],
      [scan_rows(0, "10.2,8.15,6,4.65,4")],
      "0,0,0.75 0,100,0.25 100,0,0.1 100,100,0.3 100,200,0.1 200,200,0 300,200,0.1 300,400,-0.2 400,100,0.001",
    )
    expect with_priors([profile_rows(0, "0,8 400,4")], "--csv heights") == CommandResult {
      stdout: """
        ascent,height_m,status,balloon_time,ground_time,distance_m,balloon_c,blurred_c,ground_c,bias_c,prior_c
        a,0,compared,2026-01-01T00:00:00.000Z,2026-01-01T00:00:00.000Z,0,10.000,10.125,10.200,0.075,8.000
        a,100,compared,2026-01-01T00:00:20.000Z,2026-01-01T00:00:00.000Z,0,9.500,8.250,8.150,-0.100,7.000
        a,200,compared,2026-01-01T00:00:40.000Z,2026-01-01T00:00:00.000Z,0,9.000,6.000,6.000,0.000,6.000
        a,300,compared,2026-01-01T00:01:00.000Z,2026-01-01T00:00:00.000Z,0,8.500,4.500,4.650,0.150,5.000
        a,400,compared,2026-01-01T00:01:20.000Z,2026-01-01T00:00:00.000Z,0,8.000,4.002,4.000,-0.002,4.000

        """,
    }

    // There's no limit on the response by default, and a limit of 0 only excludes a negative one.
    rows = run_command("{overhead} --prior p --min-response 0 --csv bias").stdout
      .lines()[1..]
      .map(row => row.split(',').list().last_items(2).join(" "))
    expect rows == ["0 1.000", "0 0.500", "0 0.000", "1 -0.100", "0 0.001"]
  })
}

test "an ascent uses the latest prior at or before its launch, as far as it spans" with scenarios {
  with_tool(() => {
    write_records(
      [("early", 0), ("first", 2 * day - 10), ("second", 3 * day), ("third", 4 * day)].map(
        ((name, start)) => ascent_rows(name, start, cooling)
      ),
      [0, 2, 3, 4].map(days => profile_rows(days * day, "100,8 200,8 300,8")),
      "100,100,0.5 100,300,0 200,100,0.25 200,300,0.25 300,200,0.5",
    )
    priors = [
      profile_rows(day, "0,8 300,5"),
      profile_rows(2 * day, "0,12 150, 300,9"),
      profile_rows(4 * day, "50,7 250,5 300,"),
    ]
    expect with_priors(priors, "--csv heights") == CommandResult {
      stdout: """
        ascent,height_m,status,balloon_time,ground_time,distance_m,balloon_c,blurred_c,ground_c,bias_c,prior_c
        early,100,no_prior,,,,,,,,
        early,200,no_prior,,,,,,,,
        early,300,no_prior,,,,,,,,
        first,100,compared,2026-01-03T00:00:10.000Z,2026-01-03T00:00:00.000Z,0,9.500,8.250,8.000,-0.250,7.000
        first,200,compared,2026-01-03T00:00:30.000Z,2026-01-03T00:00:00.000Z,0,9.000,7.500,8.000,0.500,6.000
        first,300,compared,2026-01-03T00:00:50.000Z,2026-01-03T00:00:00.000Z,0,8.500,6.500,8.000,1.500,5.000
        second,100,compared,2026-01-04T00:00:20.000Z,2026-01-04T00:00:00.000Z,0,9.500,10.250,8.000,-2.250,11.000
        second,200,compared,2026-01-04T00:00:40.000Z,2026-01-04T00:00:00.000Z,0,9.000,9.500,8.000,-1.500,10.000
        second,300,compared,2026-01-04T00:01:00.000Z,2026-01-04T00:00:00.000Z,0,8.500,8.500,8.000,-0.500,9.000
        third,100,compared,2026-01-05T00:00:20.000Z,2026-01-05T00:00:00.000Z,0,9.500,8.000,8.000,0.000,6.500
        third,200,no_prior,,,,,,,,
        third,300,no_prior,,,,,,,,

        """,
    }
  })
}

test "the bias table and the report have the new reasons and the response" with scenarios {
  with_tool(() => {
    write_records(
      [ascent_rows("a", 0, cooling)],
      [profile_rows(0, "0,9 100,9 200,9 400,9 500,9 700,9")],
      "100,0,0.1 100,100,0.2 100,200,0.3 200,200,0.599 400,200,0.7 400,400,0.1 500,300,0.2 700,300,0.1",
    )
    priors = [profile_rows(0, "0,8 600,2")]
    expect with_priors(priors, "--min-response 0.6 --csv bias") == CommandResult {
      stdout: """
        height_m,compared,excluded,bias_c,spread_c,unseen_c,raw_bias_c,no_weights,below_launch,above_burst,in_gap,too_far,no_ground_reading,blend_below_launch,blend_in_gap,blend_above_burst,no_prior,weak_response,response
        0,0,1,,,,,1,0,0,0,0,0,0,0,0,0,0,
        100,1,0,0.400,,-0.900,-0.500,0,0,0,0,0,0,0,0,0,0,0,0.600
        200,0,1,,,,,0,0,0,0,0,0,0,0,0,0,1,0.599
        400,0,1,,,,,0,0,1,0,0,0,0,0,0,0,0,0.800
        500,0,1,,,,,0,0,0,0,0,0,0,0,0,0,1,0.200
        700,0,1,,,,,0,0,0,0,0,0,0,0,0,1,0,0.100

        """,
    }

    printed = with_priors(priors, "--min-response 0.6").stdout
    lines = printed.lines().map(line => line.words().list().join(" "))
    expect printed.contains("The unseen part includes the prior's pull.")
    expect printed.contains("excluded if its response is below 0.6.")
    expect lines.has("100 1 0 0.400 -0.900 -0.500 0.600")
    expect lines.any(line => line.starts_with("no_prior 1 700 700 "))
    expect lines.any(line => line.starts_with("weak_response 2 200 500 "))
  })
}

fn verdicts_with_prior(prior: Str, options: Str = "") -> List<Text> {
  run = with_priors([profile_rows(0, prior)], "--csv layers {options}")
  run.stdout.lines()[1..].map(line => "{line}")
}

test "a rise that only the prior makes earns neither credit nor blame" with scenarios {
  with_tool(() => {
    spike = "0,0,10 10,50,9.75 20,100,9.5 30,150,9.25 40,200,9 50,250,8.75 56,280,8.6 60,300,11.5 "
      + "64,320,8.4 70,350,8.25 80,400,8 90,450,7.75 100,500,7.5 110,550,7.25 120,600,7"
    write_records(
      [ascent_rows("echoes", 0, spike), ascent_rows("does_not", day, spike)],
      [
        profile_rows(0, "100,9.5 200,8.688 300,9.75 400,10.812 500,10"),
        profile_rows(day, "100,9.5 200,9 300,8.5 400,8 500,7.5"),
      ],
      [100, 200, 300, 400, 500].map(at => "{at},{at - 50},0.25 {at},{at + 50},0.25").join(" "),
    )
    expect verdicts_with_prior("0,10 200,9 400,13 600,12") == [
      "echoes,too_thin,blurs into other layers,280,300,2.900,,,,,,,",
      "does_not,too_thin,blurs into other layers,280,300,2.900,,,,,,,",
    ]
  })
}

test "a layer that the kernels damp is judged by what's left of it" with scenarios {
  with_tool(() => {
    below = "0,0,10 20,100,9.5 40,200,9"
    strong = "{below} 60,300,13 80,400,12.5 100,500,12"
    write_records(
      [
        ascent_rows("seen", 0, strong),
        ascent_rows("unseen", day, strong),
        ascent_rows("damped", 2 * day, "{below} 60,300,10.4 80,400,9.9 100,500,9.4"),
      ],
      [
        scan_rows(0, "10,9.5,9,10.75,10.25,9.75"),
        scan_rows(day, "10,9.5,9,8.5,8,7.5"),
        scan_rows(2 * day, "10,9.5,9,8.5,8,7.5"),
      ],
      climb(0, 500).map(at => "{at},{at},0.5").join(" "),
    )
    expect verdicts_with_prior("0,10 500,7.5") == [
      "seen,detected,,200,300,4.000,200,300,1.750,200,300,1.750,0",
      "unseen,missed,,200,300,4.000,200,300,1.750,,,,",
      "damped,too_thin,vanishes when blurred,200,300,1.400,,,,,,,",
    ]
  })
}

test "the reach lets kernels that touch the ground judge a layer at the launch" with scenarios {
  with_tool(() => {
    points = "0,2,2 20,100,6 40,200,5.5 60,300,5"
    write_records(
      [ascent_rows("seen", 0, points), ascent_rows("unseen", day, points)],
      [scan_rows(0, "3.2,5.7,5.05,4.4"), scan_rows(day, "7,6,5,4")],
      "0,0,0.8 100,0,0.1 100,100,0.7 200,0,0.1 200,200,0.7 300,0,0.1 300,300,0.7",
    )
    expect verdicts_with_prior("0,7 300,4", "--launch-reach 2") == [
      "seen,detected,,2,100,4.000,0,100,2.500,0,100,2.500,0",
      "unseen,missed,,2,100,4.000,0,100,2.500,,,,",
    ]
  })
}

test "a bad prior or kernel exits with 1, and a bad --min-response with 2" with scenarios {
  with_tool(() => {
    run = run_command("{inputs} --min-response 0.6")
    expect run.exit_code == 2 and run.stdout == "" and run.stderr.contains("needs --prior")

    priors = [profile_rows(0, "0,8 400,4")]
    expect with_priors(priors, "--min-response 1").exit_code == 0
    expect with_priors(priors, "--min-response {each("-0.001", "1.001")}").exit_code == 2
    expect with_priors([profile_rows(0, "0,8 0,9")], "") == CommandResult {
      exit_code: 1,
      stderr: "profile-match: p: height 0.000 m has two readings for 2026-01-01T00:00:00.000Z\n",
    }

    write_file("w", "{weights_csv}\n400,300,-99.001")
    expect with_priors(priors, "") == CommandResult {
      exit_code: 1,
      stderr: "profile-match: w: the sizes of the weights for height 400.000 m add to over 100\n",
    }
  })
}

test "damaged kernels or priors are used or refused, and never crash the program" (
  is_prior: Bool,
  position: u16,
  new_byte: u8?,
) with scenarios {
  prior_csv = ground_csv.replace("12:00:30", "12:00:00")
  (name, text) = if is_prior { ("p", prior_csv) } else { ("w", "{weights_csv}") }
  var contents = copy text.bytes
  index = Int(position) % contents.size
  if new_byte is some(byte) { contents[index] = byte } else { contents.truncate(index) }
  with_tool(() => {
    write_file("p", prior_csv)
    write_file(name, contents)
    run = run_command("{inputs} --prior p")
    if run.exit_code == 0 {
      expect run.stderr == ""
    } else {
      expect run.exit_code == 1 and run.stdout == ""
      expect run.stderr.starts_with("profile-match: {name}: ")
    }
  })
}

// The air warms by 4 degrees from 200 to 400 m. One scan has only a wiggle of 0.6 there, and the
// other also has a real layer higher up.
const strong_layer = "10,9.5,9,11,13,12,11,10,9,8,7"
const wiggle = "10,9.5,9,9.6,9,8.5,8,7.5,7,6.5,6"
const wiggle_and_layer = "10,9.5,9,9.6,9,8,9.5,11,10,9,8"

fn strict_verdicts(balloon: Str, scans: [Text]) -> List<Text> {
  profile_verdicts(balloon, scans, "--min-ground-rise 1")
}

test "a ground layer has to warm by --min-ground-rise, and right on it counts" with scenarios {
  with_tool(() => {
    expect strict_verdicts(strong_layer, [scan_rows(0, "10,9.5,9,9.999,9,8,7.5,7,6.5,6,5.5")])
      == ["a,missed,,200,400,4.000,200,400,4.000,,,,"]
    expect strict_verdicts(strong_layer, [scan_rows(0, "10,9.5,9,10,9,8,7.5,7,6.5,6,5.5")])
      == ["a,detected,,200,400,4.000,200,400,4.000,200,300,1.000,-50"]
  })
}

test "a wiggle isn't matched in place of a real layer that's further off" with scenarios {
  with_tool(() => {
    expect strict_verdicts(strong_layer, [scan_rows(0, wiggle_and_layer)])
      == ["a,displaced,,200,400,4.000,200,400,4.000,500,700,3.000,300"]
  })
}

test "it takes as much cooling to end a ground layer" with scenarios {
  with_tool(() => {
    expect strict_verdicts(strong_layer, [scan_rows(0, "10,9,11,10.3,12,11,10,9,8,7,6")])
      == ["a,detected,,200,400,4.000,200,400,4.000,100,400,3.000,-60"]
    expect strict_verdicts(strong_layer, [scan_rows(0, "10,9,11,10,12,11,10,9,8,7,6")])
      == ["a,detected,,200,400,4.000,200,400,4.000,300,400,2.000,50"]
  })
}

test "a wiggle in a scan that's taken alone doesn't excuse a miss" with scenarios {
  with_tool(() => {
    (peak, verdict) =
      each(("9.7", "missed,"), ("10.5", "not_assessed,paired with more than one scan"))
    scans = [
      scan_rows(0, "10,9.5,9,{peak},9,8.5,8,7.5,7,6.5,6"),
      scan_rows(100, "9,8.5,8,7.5,7,6.5,6,5.5,5,4.5,4"),
    ]
    expect strict_verdicts(strong_layer, scans) == ["a,{verdict},200,400,4.000,200,400,4.000,,,,"]
  })
}

// The balloon has a reading every 100 m and 20 s, from midnight on this day.
fn strong_ascent(name: Str, days: Int) -> Text {
  cells = strong_layer.split(',').list()
  points = List.filled_by(cells.size, i => "{20 * i},{100 * i},{cells[i]}")
  ascent_rows(name, days * day, points.join(" "))
}

test "a retrieval's layers go by --min-ground-rise too" with scenarios {
  with_tool(() => {
    write_records(
      [strong_ascent("faint", 0), strong_ascent("clear", 1)],
      [scan_rows(0, wiggle), scan_rows(day, "10,9.5,9,10,10.8,10,9,8,7,6.5,6")],
      climb(0, 1000).map(at => "{at},{at},0.5").join(" "),
    )
    expect verdicts_with_prior("0,10 1000,5", "--min-ground-rise 1.2") == [
      "faint,missed,,200,400,4.000,200,400,1.500,,,,",
      "clear,detected,,200,400,4.000,200,400,1.500,200,400,1.800,-5.556",
    ]
  })
}

test "the report states a --min-ground-rise that's above --min-rise" with scenarios {
  with_tool(() => {
    write_records(
      [strong_ascent("a", 0), strong_ascent("b", 1)],
      [scan_rows(0, wiggle), scan_rows(day, wiggle_and_layer)],
      climb(0, 1000).map(at => "{at},{at},1").join(" "),
    )
    expect run_command("{overhead} --min-ground-rise 1") == CommandResult {
      stdout: """
        ASCENTS
        ascent  readings_used  launch_m  burst_m  compared  excluded
        a                  11         0     1000        11         0
        b                  11         0     1000        11         0

        BIAS BY HEIGHT
        Paired within 600s and 20000 m, across gaps of at most 100 m and 60s.
        Bias is ground minus blurred balloon. Raw bias adds the detail that's unseen when blurred.
        height_m  compared  excluded  bias_c  spread_c  unseen_c  raw_bias_c
               0         2         0   0.000     0.000     0.000       0.000
             100         2         0   0.000     0.000     0.000       0.000
             200         2         0   0.000     0.000     0.000       0.000
             300         2         0  -1.400     0.000     0.000      -1.400
             400         2         0  -4.000     0.000     0.000      -4.000
             500         2         0  -3.750     0.354     0.000      -3.750
             600         2         0  -2.250     1.061     0.000      -2.250
             700         2         0  -0.750     2.475     0.000      -0.750
             800         2         0  -0.500     2.121     0.000      -0.500
             900         2         0  -0.250     1.768     0.000      -0.250
            1000         2         0   0.000     1.414     0.000       0.000

        EXCLUDED HEIGHTS
        Of 22 heights: 22 compared, 0 excluded.

        LAYERS WHERE TEMPERATURE RISES WITH HEIGHT
        A layer warms by 0.500 C or more. It's detected within 100 m, and displaced within 500 m.
        A ground layer has to warm by 1.000 C or more.
        Of 2 layers: 0 detected, 1 displaced, 1 missed, 0 too_thin, 0 not_assessed.
        ascent  verdict              balloon            blurred             ground  shift_m  reason
        a       missed     200..400 m +4.000  200..400 m +4.000
        b       displaced  200..400 m +4.000  200..400 m +4.000  500..700 m +3.000      300

        """,
    }
  })
}

test "--min-ground-rise is --min-rise by default, and may not be less" with scenarios {
  with_tool(() => {
    expect profile_verdicts(strong_layer, [scan_rows(0, wiggle)], "--min-ground-rise 0.5")
      == ["a,detected,,200,400,4.000,200,400,4.000,200,300,0.600,-50"]

    rise = each("0.2", "0.5", "1")
    usual = run_command("{overhead} --min-rise {rise}")
    expect usual.exit_code == 0 and not usual.stdout.contains("A ground layer")
    expect run_command("{overhead} --min-rise {rise} --min-ground-rise {rise}") == usual

    for options in ["0.999 --min-rise 1", "0.499", "0", "-1", "warm"] {
      run = run_command("{overhead} --min-ground-rise {options}")
      expect run.exit_code == 2 and run.stdout == ""
      expect run.stderr.lines()[0].contains("--min-ground-rise")
    }
  })
}

test "--min-ground-rise changes no pair, exclusion or bias" with scenarios {
  with_tool(() => {
    command = "{inputs} --csv {each("heights", "bias")}"
    expect run_command("{command} --min-ground-rise 5") == run_command(command)
  })
}

const hidden = "not_assessed,hidden by --min-ground-rise"

test "a layer that blurs to less than --min-ground-rise isn't missed" with scenarios {
  with_tool(() => {
    readings = each(
      gentle_layer,
      "10.3,9.3,8.3,8.7,9.1,8.3,7.3",
      "10,9,8,8.4,8.8,8,7.001",
      "9,8,7,7.4,7.8,7,6",
      "10,9,8,7,6,5,4",
    )
    expect strict_verdicts(gentle_layer, [scan_rows(0, readings)])
      == ["a,{hidden},200,400,0.800,200,400,0.800,,,,"]
  })
}

test "it can still be detected, and one that's right on the limit can be missed" with scenarios {
  with_tool(() => {
    expect strict_verdicts(gentle_layer, [scan_rows(0, "10,9,8,8.6,9.2,8,7")])
      == ["a,detected,,200,400,0.800,200,400,0.800,200,400,1.200,0"]
    expect strict_verdicts("10,9,8,8.5,9,8,7", [scan_rows(0, "10,9.5,9,8.5,8,7.5,7")])
      == ["a,missed,,200,400,1.000,200,400,1.000,,,,"]
  })
}

test "rounding doesn't make a perfect instrument miss such a layer" with scenarios {
  with_tool(() => {
    write_records(
      [ascent_rows("a", 0, "0,0,10 20,90,10.7 40,180,11.2")],
      [scan_rows(0, "10,10.811111")],
      "0,0,1 100,100,1 100,120,1",
    )
    expect run_command("{overhead} --min-ground-rise 1 --csv layers").stdout.lines()[1..]
      == ["a,{hidden},0,180,1.200,0,100,0.812,,,,"]
  })
}

test "layers aren't displaced because --min-ground-rise joins them in the blurred air"
    with scenarios {
  with_tool(() => {
    (shallow_dip, deep_dip) = ("10,9,11,10.7,10.3,13,12", "10,9,11,10.5,10,13,12")
    expect strict_verdicts(shallow_dip, [scan_rows(0, shallow_dip)]) == [
      "a,{hidden},100,200,2.000,100,200,2.000,,,,",
      "a,{hidden},400,500,2.700,400,500,2.700,,,,",
    ]
    expect strict_verdicts(shallow_dip, [scan_rows(0, deep_dip)]) == [
      "a,detected,,100,200,2.000,100,200,2.000,100,200,2.000,0",
      "a,detected,,400,500,2.700,400,500,2.700,400,500,3.000,0",
    ]

    // Here it's the instrument's own error that joins them.
    expect strict_verdicts(deep_dip, [scan_rows(0, shallow_dip)]) == [
      "a,displaced,,100,200,2.000,100,200,2.000,100,500,4.000,175",
      "a,displaced,,400,500,3.000,400,500,3.000,100,500,4.000,-125",
    ]
  })
}

// The air, the prior and the readings each have a temperature every 100 m.
fn retrieval_verdicts(
  air: Str,
  prior: Str,
  weight: Str,
  readings: Str,
  options: Str = "",
) -> List<Text> {
  write_file("p", "{ground_csv.lines()[0]}\n{scan_rows(0, prior)}")
  run = compare_profiles(air, [scan_rows(0, readings)], "--prior p --csv layers {options}", weight)
  run.stdout.lines()[1..].map(line => "{line}")
}

const confused = "not_assessed,confused with a layer in the prior"

test "a layer isn't judged if the prior's own would be detected in its place" with scenarios {
  with_tool(() => {
    prior = "10,10,10,10,14"
    readings = each(prior, "10,10.6,10.55,10.5,10.45", "10,10,10,10,10", "10,10.6,10.55,10.5,12.45")

    // With a limit of 3 the layer is hidden too, but the prior's reason comes first.
    options = each("", "--min-ground-rise 3")
    expect retrieval_verdicts("10,11.2,11.1,11,10.9", prior, "0.5", readings, options)
      == ["a,{confused},0,100,1.200,0,400,2.450,,,,"]
  })
}

test "a prior's layer that's clear of the blurred one only confuses a match with it"
    with scenarios {
  with_tool(() => {
    (air, prior) = ("10,9.5,9,8.5,11.5,11,10.5,10", "10,12,11,10,9,8,7,6")
    (readings, verdict, ground) = each(
      (prior, confused, ",,,"),
      ("10,9.75,9.2,8.65,11.25,10.7,10.15,9.6", "detected,", "300,400,2.600,0"),
      ("10,10,10,10,10,10,10,10", "missed,", ",,,"),
      ("10,9.5,9,8.5,8,7.5,10,9.5", "displaced,", "500,600,2.500,200"),
      ("10,9,11,10,9,8,7,6", "displaced,", "100,200,2.000,-200"),
    )
    expect retrieval_verdicts(air, prior, "0.9", readings)
      == ["a,{verdict},300,400,3.000,300,400,2.600,{ground}"]
  })
}

test "a detection stands if the prior's layer would only be displaced" with scenarios {
  with_tool(() => {
    (air, prior) = ("10,16,15.8,15.6,15.4", "10,10,10,10,12")
    (readings, verdict, ground) = each(
      (prior, confused, ",,,"),
      ("10,13,12.9,12.8,12.7", "detected,", "0,100,3.000,-64.865"),
      ("10,10,10,10,10", confused, ",,,"),
    )
    expect retrieval_verdicts(air, prior, "0.5", readings)
      == ["a,{verdict},0,100,6.000,0,400,3.700,{ground}"]
  })
}

test "the prior's layers go by --min-ground-rise" with scenarios {
  with_tool(() => {
    (air, prior) = ("10,16,15.8,15.6,15.4", "10,10,10,10,12")
    (limit, verdict) = each(("2", confused), ("2.001", "missed,"))
    expect retrieval_verdicts(air, prior, "0.5", "10,10,10,10,10", "--min-ground-rise {limit}")
      == ["a,{verdict},0,100,6.000,0,400,3.700,,,,"]
  })
}

test "a prior's layer that only touches the balloon's isn't the same layer" with scenarios {
  with_tool(() => {
    prior = "10,10,12,11,10"
    expect retrieval_verdicts("10,14,13,12,11", prior, "0.5", prior)
      == ["a,{confused},0,100,4.000,0,200,2.500,,,,"]
  })
}

test "nor is a layer judged by a far echo of it that the prior's layer swells" with scenarios {
  with_tool(() => {
    write_records(
      [ascent_rows("a", 0, "0,0,10 20,100,14 40,200,13 60,300,12 80,400,11")],
      [scan_rows(0, each("10,9,8,7,12", "10,13,12,7,7"))],
      "0,0,0.8 100,100,0.8 200,200,0.8 300,0,0.2 400,100,0.2",
    )
    expect verdicts_with_prior("0,10 300,7 400,12")
      == ["a,{confused},0,100,4.000,300,400,6.000,,,,"]
  })
}

test "a wiggle nearby is only matched if no ground layer overlaps the blurred one" with scenarios {
  with_tool(() => {
    air = "11,11,10,13,13,13,13,13,13,13,13"
    expect profile_verdicts(air, [scan_rows(0, "10.5,11,10,13,13,13,13,13,13,13,13.01")])
      == ["a,detected,,200,300,3.000,200,300,3.000,200,1000,3.010,2.326"]
    expect profile_verdicts(air, [scan_rows(0, "10.5,11,10,10,10,10,10,10,10,10,10")])
      == ["a,displaced,,200,300,3.000,200,300,3.000,0,100,0.500,-200"]
  })
}

const near_excluded = "not_assessed,nearby heights were excluded"

// The ground record has a height of 300 m, but the weights don't.
fn verdicts_without_weights(points: Str, readings: Str, options: Str) -> List<Text> {
  weights = "0,0,1 100,100,2 100,200,1 200,100,1 200,200,2"
  write_records([ascent_rows("a", 0, points)], [scan_rows(0, readings)], weights)
  run_command("{overhead} --csv layers {options}").stdout.lines()[1..].map(line => "{line}")
}

test "a layer isn't too thin because the height above it has no weights" with scenarios {
  with_tool(() => {
    points = "0,0,10 20,100,10 40,200,10.6 60,300,10.6"
    expect verdicts_without_weights(points, "10,10.2,10.4,10.6", each("", "--max-shift 150"))
      == ["a,{near_excluded},100,200,0.600,,,,,,,"]
  })
}

test "a height with no weights counts as far away as --max-shift, and no further" with scenarios {
  with_tool(() => {
    (spike, row) = each(
      ("28,140,10 30,150,11 32,160,10", "a,{near_excluded},140,150,1.000,,,,,,,"),
      ("27,139,10 29,149,11 31,159,10", "a,too_thin,vanishes when blurred,139,149,1.000,,,,,,,"),
    )
    points = "0,0,10 20,100,10 {spike} 40,200,10 60,300,10"
    expect verdicts_without_weights(points, "10,10,10,10", "--max-shift 150") == [row]
  })
}
