// These tests run the real main on a simulated machine.
import random
import tasks
import server/scenarios { CommandResult, run_command, start_command, write_file }

const balloon_csv = """
  ascent,time,altitude_m,latitude,longitude,temperature_c
  a,2026-01-15T12:00:00Z,50,-34,151,10
  a,2026-01-15T12:00:20Z,150,-34,151,8
  a,2026-01-15T12:00:40Z,250,-34.001,151,14
  a,2026-01-15T12:01:00Z,350,-34.002,151,12
  """

const ground_csv = """
  time,height_m,temperature_c
  2026-01-15T12:00:30Z,0,10.5
  2026-01-15T12:00:30Z,100,10
  2026-01-15T12:00:30Z,200,11.75
  2026-01-15T12:00:30Z,300,11
  2026-01-15T12:00:30Z,400,10
  """

const weights_csv = """
  height_m,source_height_m,weight
  0,0,1
  100,0,1
  100,100,2
  100,200,1
  200,100,1
  200,200,2
  200,300,1
  300,300,1
  300,400,1
  400,400,1
  """

const inputs = "b g w --latitude -34 --longitude 151 --altitude 50"

fn with_tool(scene: fn()) {
  files = [("b", balloon_csv), ("g", ground_csv), ("w", weights_csv)]
  scenarios.run(main, autostart: false, files: files.map(x => (x.0, x.1.bytes)), scene)
}

fn statuses(options: Str) -> Text {
  rows = run_command("{inputs} --csv heights {options}").stdout.lines()
  rows[1..].filter_map(row => row.split(',').get(2)).join(" ")
}

test "every height is listed, with its pair or its reason" with scenarios {
  with_tool(() => {
    expect run_command("{inputs} --csv heights") == CommandResult {
      stdout: """
        ascent,height_m,status,balloon_time,ground_time,distance_m,balloon_c,blurred_c,ground_c,bias_c
        a,0,compared,2026-01-15T12:00:00.000Z,2026-01-15T12:00:30.000Z,0,10.000,10.000,10.500,0.500
        a,100,compared,2026-01-15T12:00:20.000Z,2026-01-15T12:00:30.000Z,0,8.000,10.000,10.000,0.000
        a,200,compared,2026-01-15T12:00:40.000Z,2026-01-15T12:00:30.000Z,111,14.000,12.000,11.750,-0.250
        a,300,blend_above_burst,,,,,,,
        a,400,above_burst,,,,,,,

        """,
    }
  })
}

test "bias by height counts every ascent at every height" with scenarios {
  with_tool(() => {
    write_file("b", "{balloon_csv}\nb,2026-01-15T12:05:00Z,50,-34,151,9")
    expect run_command("{inputs} --csv bias").stdout.lines()[1..] == [
      "0,2,0,1.000,0.707,0.000,1.000,0,0,0,0,0,0,0,0,0",
      "100,1,1,0.000,,2.000,2.000,0,0,1,0,0,0,0,0,0",
      "200,1,1,-0.250,,-2.000,-2.250,0,0,1,0,0,0,0,0,0",
      "300,0,2,,,,,0,0,1,0,0,0,0,0,1",
      "400,0,2,,,,,0,0,2,0,0,0,0,0,0",
    ]
  })
}

fn layer_rows(options: Str) -> List<Text> {
  run_command("{inputs} --csv layers {options}").stdout.lines()[1..].map(line => "{line}")
}

test "layers are listed, and each criterion is an option" with scenarios {
  with_tool(() => {
    write_file("g", ground_csv.replace(",100,10", ",100,11"))
    expect layer_rows("") == ["a,detected,,100,200,6.000,100,200,2.000,0,200,1.250,-40"]
    expect layer_rows("--tolerance 39")[0].starts_with("a,displaced,")
    expect layer_rows("--min-rise 1.5")
      == ["a,not_assessed,nearby heights were excluded,100,200,6.000,100,200,2.000,,,,"]
    expect layer_rows("--min-rise 3") == ["a,too_thin,vanishes when blurred,100,200,6.000,,,,,,,"]
    expect layer_rows("--min-rise 7") == []
    expect run_command("{inputs} {each("--min-rise 0", "--tolerance 501")}").exit_code == 2

    // A miss needs both profiles to be seen to cool again, below the excluded height.
    write_file("g", ground_csv.replace(",100,10", ",100,11").replace(",300,11", ",300,9"))
    write_file("w", weights_csv.replace("300,400,1", "300,100,1"))
    expect layer_rows("--min-rise 1.5")[0].starts_with("a,not_assessed,")
    expect layer_rows("--min-rise 1.5 --max-shift 100")[0].starts_with("a,missed,")
  })
}

test "the report says so when nothing could be compared" with scenarios {
  with_tool(() => {
    printed = run_command("{inputs} --max-time 0s --min-rise 7").stdout
    expect printed.contains("Of 5 heights: 0 compared, 5 excluded.")
    expect printed.ends_with("0 detected, 0 displaced, 0 missed, 0 too_thin, 0 not_assessed.\n")
  })
}

test "the report counts the layers above the instrument, without listing them" with scenarios {
  with_tool(() => {
    write_file("g", "time,height_m,temperature_c\n2026-01-15T12:00:30Z,0,10")
    write_file("w", "height_m,source_height_m,weight\n0,0,1")
    expect run_command(inputs).stdout.ends_with(
      "1 not_assessed.\nAnd 1 above the instrument's highest height, which --csv layers lists.\n"
    )
    expect layer_rows("") == ["a,not_assessed,beyond the instrument's heights,100,200,6.000,,,,,,,"]
  })
}

test "the report lists a layer that starts below the instrument's highest height" with scenarios {
  with_tool(() => {
    write_file("g", "time,height_m,temperature_c\n2026-01-15T12:00:30Z,150,10")
    write_file("w", "height_m,source_height_m,weight\n150,150,1")
    expect run_command(inputs).stdout.ends_with("  beyond the instrument's heights\n")
  })
}

test "a sliver inside a missed layer is printed as too thin" with scenarios {
  with_tool(() => {
    sliver = """
      a,2026-01-15T12:00:42Z,260,-34,151,13
      a,2026-01-15T12:00:44Z,270,-34,151,13.6
      a,2026-01-15T12:00:46Z,280,-34,151,13
      """
    write_file("b", "{balloon_csv}\n{sliver}")
    time = "2026-01-15T12:00:30Z"
    write_file("g", "time,height_m,temperature_c\n{time},100,10\n{time},200,9\n{time},300,9")
    write_file("w", "height_m,source_height_m,weight\n100,100,1\n200,150,1\n300,300,1")
    expect layer_rows("--max-shift 100") == [
      "a,missed,,100,200,6.000,100,300,4.000,,,,",
      "a,too_thin,blurs into other layers,210,220,0.600,,,,,,,",
    ]
  })
}

test "layers that only survive together are listed again, as one" with scenarios {
  with_tool(() => {
    // The air warms by 1.8 degrees and cools by 1, in turn. Each blend covers 110 m of that.
    var steps = balloon_csv.lines()[0] + "\n", blends = weights_csv.lines()[0] + "\n"
    for i in 0..16 {
      tenths = 4 * i + 14 * (i % 2)
      steps += "a,2026-01-15T12:00:{10 + i}Z,{50 + 10 * i},-34,151,{tenths}e-1\n"
      if i < 12 { blends += "0,{10 * i},1\n100,{40 + 10 * i},1\n" }
    }

    time = "2026-01-15T12:00:30Z"
    write_file("b", steps)
    write_file("g", "time,height_m,temperature_c\n{time},0,4\n{time},100,3")
    write_file("w", blends)
    rows = layer_rows("--min-rise 1")
    expect rows.count(row => row.starts_with("a,too_thin,")) == 5
    expect rows[8..] == ["a,missed,joins several thin layers,20,130,5.800,0,100,1.600,,,,"]
    expect run_command("{inputs} --min-rise 1").stdout.contains("  joins several thin layers\n")

    // Each height now has its own scan, and both scans warm with height.
    (first, second) = ("2026-01-15T12:00:10Z", "2026-01-15T12:00:20Z")
    write_file(
      "g",
      "time,height_m,temperature_c\n{first},0,4\n{first},100,6\n{second},0,1\n{second},100,3",
    )
    expect layer_rows("--min-rise 1")[8..]
      == ["a,not_assessed,paired with more than one scan,20,130,5.800,0,100,1.600,,,,"]
  })
}

test "each limit on pairing is an option" with scenarios {
  with_tool(() => {
    expect statuses("--max-time 10s")
      == "no_ground_reading compared compared no_ground_reading above_burst"
    expect statuses("--max-distance 100") == "compared compared too_far too_far above_burst"

    write_file("w", "height_m,source_height_m,weight\n0,50,1")
    expect statuses("").starts_with("compared")
    expect statuses("--max-gap 99").starts_with("blend_in_gap")
    expect statuses("--max-gap-time 19s").starts_with("blend_in_gap")
  })
}

test "bad input exits with 1, and a bad option with 2" with scenarios {
  with_tool(() => {
    expect run_command("{inputs} --max-gap -1").exit_code == 2
    expect run_command("{inputs} --max-shift 9223372036854775").exit_code == 2
    expect run_command("b g w --latitude 91 --longitude 0 --altitude 0").exit_code == 2
    expect run_command("b g w --latitude 0 --longitude 0").exit_code == 2

    write_file("g", "time,height_m,temperature_c\n2026-01-15T12:00:30Z,0,warm")
    expect run_command(inputs) == CommandResult {
      exit_code: 1,
      stderr: "profile-match: g: line 2: temperature_c must be a number\n",
    }
  })
}

test "the order of the rows and the columns makes no difference" (seed: u32) with scenarios {
  with_tool(() => {
    var rng = random.new(seed)
    expected = run_command(inputs)
    for (name, text) in [("b", balloon_csv), ("g", ground_csv), ("w", weights_csv)] {
      var rows = text.lines().map(line => line.split(',').list())
      var order = List.filled_by(rows[0].size, i => i)
      rng.shuffle(edit rows[1..])
      rng.shuffle(edit order)
      write_file(name, rows.map(row => order.map(i => row[i]).join(",")).join("\n"))
    }

    expect expected.exit_code == 0 and run_command(inputs) == expected
  })
}

type InputFile = b | g | w

test "a damaged file is used or refused, and never crashes the program" (
  file: InputFile,
  position: u16,
  new_byte: u8?,
) with scenarios {
  var contents = copy (match file {
    :b => balloon_csv
    :g => ground_csv
    :w => weights_csv
  }).bytes

  index = Int(position) % contents.size
  if new_byte is some(byte) { contents[index] = byte } else { contents.truncate(index) }
  with_tool(() => {
    write_file(file.name, contents)
    run = run_command(inputs)
    if run.exit_code == 0 {
      expect run.stderr == ""
    } else {
      expect run.exit_code == 1 and run.stdout == ""
      expect run.stderr.starts_with("profile-match: {file.name}: ")
    }
  })
}

test "a reader that goes away ends the tool with 141" with scenarios {
  with_tool(() => {
    process = start_command(inputs)
    process.close_output()
    expect process.wait_for_exit(1m) == 141
  })
}

// The tests below are of an instrument at sea level, and a balloon that goes straight up from it.
const overhead = "b g w --latitude 50 --longitude 8 --altitude 0"

fn after_midnight(seconds: Int) -> Moment { Moment.from_seconds(1_767_225_600 + seconds) }

// A row every 20 s at these altitudes, in air that cools by 0.5 degrees in every 100 m.
fn flight_rows(launch: Int, altitudes: [Int], ground_c: Int) -> List<Text> {
  List.filled_by(altitudes.size, i => {
    thousandths = 1000 * ground_c - 5 * min(altitudes[i], 11_000)
    "a,{after_midnight(launch + 20 * i)},{altitudes[i]},50,8,{thousandths}e-3"
  })
}

fn climb(low: Int, high: Int) -> List<Int> {
  List.filled_by((high - low) / 100 + 1, i => low + 100 * i)
}

// A perfect instrument sees air that's 10 degrees at the ground at midnight, and 18 at noon.
fn compare_flights(rows: [Text]) -> CommandResult {
  var readings = ground_csv.lines()[0] + "\n", blends = weights_csv.lines()[0] + "\n"
  for height in [1000, 1500, 2000] {
    readings += "2026-01-01T00:05:00Z,{height},{10_000 - 5 * height}e-3\n"
    readings += "2026-01-01T12:05:00Z,{height},{18_000 - 5 * height}e-3\n"
    for source in climb(height - 100, height + 100) { blends += "{height},{source},1\n" }
  }

  write_file("b", "{balloon_csv.lines()[0]}\n{rows.join("\n")}")
  write_file("g", readings)
  write_file("w", blends)
  run_command("{overhead} --csv heights")
}

fn climbs_again_after(time: Str) -> CommandResult {
  CommandResult {
    exit_code: 1,
    stderr: "profile-match: b: ascent a falls more than 1000 m from its height at {time}, and climbs again\n",
  }
}

test "two flights under one name are refused" with scenarios {
  with_tool(() => {
    rows = flight_rows(0, climb(0, 1500), 10) + flight_rows(43_200, climb(0, 2500), 18)
    expect compare_flights(each(rows, rows.reversed()))
      == climbs_again_after("2026-01-01T00:05:00.000Z")
  })
}

test "a false high altitude is refused, even in a row with no temperature" with scenarios {
  with_tool(() => {
    var rows = flight_rows(0, climb(0, 2100), 10)
    rows[5] = "a,2026-01-01T00:01:40Z,30000,50,8,{each("7.5", "")}"
    expect compare_flights(rows) == climbs_again_after("2026-01-01T00:01:40.000Z")
  })
}

test "a false low altitude, a dip of 1,000 m and the final fall are harmless" with scenarios {
  with_tool(() => {
    altitudes = climb(0, 1200) + [0, 1300, 1400, 1500, 1000, 500, 1000] + climb(1600, 2100)
    expect compare_flights(flight_rows(0, altitudes + [1200, 300, 0], 10)) == CommandResult {
      stdout: """
        ascent,height_m,status,balloon_time,ground_time,distance_m,balloon_c,blurred_c,ground_c,bias_c
        a,1000,compared,2026-01-01T00:03:20.000Z,2026-01-01T00:05:00.000Z,0,5.000,5.000,5.000,0.000
        a,1500,compared,2026-01-01T00:05:20.000Z,2026-01-01T00:05:00.000Z,0,2.500,2.500,2.500,0.000
        a,2000,compared,2026-01-01T00:08:00.000Z,2026-01-01T00:05:00.000Z,0,0.000,0.000,0.000,0.000

        """,
    }
  })
}

// Returns the lines of a scan at these seconds after midnight, with a reading every 100 m.
fn scan_rows(seconds: Int, temperatures: Str) -> Text {
  cells = temperatures.split(',').list()
  List.filled_by(cells.size, i => "{after_midnight(seconds)},{100 * i},{cells[i]}").join("\n")
}

// The balloon has a reading every 100 m and 20 s from midnight, and the weights don't blur.
fn compare_profiles(balloon: Str, scans: [Text], options: Str) -> CommandResult {
  var flight = balloon_csv.lines()[0] + "\n", blends = weights_csv.lines()[0] + "\n"
  for i, temperature in balloon.split(',').list() {
    flight += "a,{after_midnight(20 * i)},{100 * i},50,8,{temperature}\n"
    blends += "{100 * i},{100 * i},1\n"
  }

  write_file("b", flight)
  write_file("g", "{ground_csv.lines()[0]}\n{scans.join("\n")}")
  write_file("w", blends)
  run_command("{overhead} {options}")
}

test "a fill value of -99.9 is refused" with scenarios {
  with_tool(() => {
    expect compare_profiles("10,9,8,7,6,5,4", [scan_rows(0, "10,9,8,-99.9,6,5,4")], "--csv bias")
      == CommandResult {
        exit_code: 1,
        stderr: "profile-match: g: line 5: temperature_c must be above -99 and below 99, or blank if it's missing\n",
      }
  })
}

fn profile_verdicts(balloon: Str, scans: [Text], options: Str = "") -> List<Text> {
  run = compare_profiles(balloon, scans, "--csv layers {options}")
  run.stdout.lines()[1..].map(line => "{line}")
}

// The heights up to 300 m are paired with a scan at -80 s, and the rest with one at 220 s.
const gentle_layer = "10,9,8,8.4,8.8,8,7"

test "a layer that both scans have isn't missed because the later is colder" with scenarios {
  with_tool(() => {
    scans = [scan_rows(-80, gentle_layer), scan_rows(220, "9.6,8.6,7.6,8,8.4,7.6,6.6")]
    expect profile_verdicts(gentle_layer, scans)
      == ["a,not_assessed,paired with more than one scan,200,400,0.800,200,400,0.800,,,,"]
  })
}

test "a scan that's paired with none of a layer's heights doesn't excuse a miss" with scenarios {
  with_tool(() => {
    scans = [
      scan_rows(-80, "10,9.5,9,8.5,8,7.5,7"),
      scan_rows(220, "9.6,9.1,8.6,8.1,7.6,7.1,6.6"),
      scan_rows(520, gentle_layer),
    ]
    expect profile_verdicts(gentle_layer, scans) == ["a,missed,,200,400,0.800,200,400,0.800,,,,"]
  })
}

test "one scan is enough, even if it has the layer elsewhere, but not across a blank"
    with scenarios {
  with_tool(() => {
    (later, verdict) = each(
      ("9,8,7,7.4,7.8,7,6", "not_assessed,paired with more than one scan"),
      ("8,9,8.5,8,7.5,7,6", "not_assessed,paired with more than one scan"),
      ("9,8,7,,7.8,7,6", "missed,"),
    )
    scans = [scan_rows(-80, "10,9.5,9,8.5,8,7.5,7"), scan_rows(220, later)]
    expect profile_verdicts(gentle_layer, scans) == ["a,{verdict},200,400,0.800,200,400,0.800,,,,"]
  })
}

// NOTES.md asks the owner about this.
test "a scan's layer ends at an excluded height, so what's left may be too little" with scenarios {
  with_tool(() => {
    balloon = "{gentle_layer},6,5,4,3,2"
    (earlier, later, verdict) =
      each(("4.6", "1", "not_assessed,paired with more than one scan"), ("", "", "missed,"))
    scans = [
      scan_rows(-80, "10,9,8,7,6,5,4,4.2,4.4,{earlier},4.8,3"),
      scan_rows(220, "10,9,8,7,6,5,4,3,2,{later},0,-1"),
    ]
    expect profile_verdicts(balloon, scans) == ["a,{verdict},200,400,0.800,200,400,0.800,,,,"]
  })
}

test "an error of 0.01 degrees in the even air over a layer doesn't displace it" with scenarios {
  with_tool(() => {
    (options, verdict) =
      each(("", "detected"), ("--tolerance 1.661", "detected"), ("--tolerance 1.66", "displaced"))
    scan = scan_rows(0, "10,9,12,12,12,12,12,12.01,11,10")
    expect profile_verdicts("10,9,12,12,12,12,12,12,11,10", [scan], options)
      == ["a,{verdict},,100,200,3.000,100,200,3.000,100,700,3.010,1.661"]
  })
}

test "a layer with the same ends is displaced if its warming is elsewhere" with scenarios {
  with_tool(() => {
    expect profile_verdicts("10,9,12,12.2,12.4,13,12", [scan_rows(0, "10,9,9.2,9.4,10,13,12")])
      == ["a,displaced,,100,500,4.000,100,500,4.000,100,500,4.000,200"]
  })
}

test "a centre counts cooling against it, and is rounded to an even millimetre" with scenarios {
  with_tool(() => {
    (readings, shift) = each(
      ("0,1,0.6,2,0", "120"),
      ("0,63.999,64,0,0", "0.002"),
      ("0,7.999,8,0,0", "0.012"),
      ("0,7.997,8,0,0", "0.038"),
    )
    expect profile_verdicts("0,8,0,0,0", [scan_rows(0, readings)])[0].ends_with(",{shift}")
  })
}

// Returns the rows of an ascent that starts so many seconds after midnight. Each point has its
// seconds from then, its altitude and its temperature, as in "0,5,4 10,50,6".
fn ascent_rows(name: Str, start: Int, points: Str) -> Text {
  var rows = ""
  for point in points.words() {
    cells = point.split(',').list()
    seconds = cells[0].to_int() else panic("that's a number")
    rows += "{name},{after_midnight(start + seconds)},{cells[1]},50,8,{cells[2]}\n"
  }

  rows
}

// The weights are rows with spaces between them.
fn write_records(ascents: [Text], scans: [Text], weights: Str) {
  write_file("b", "{balloon_csv.lines()[0]}\n{ascents.join("")}")
  write_file("g", "{ground_csv.lines()[0]}\n{scans.join("\n")}")
  write_file("w", "{weights_csv.lines()[0]}\n{weights.replace(" ", "\n")}")
}

const day = 86_400

test "the launch's reading is used as far below it as the reach, if it has one" with scenarios {
  with_tool(() => {
    above = "10,50,6 20,100,8 40,200,7"
    write_records(
      [
        ascent_rows("on_the_limit", 0, "0,5,4 {above}"),
        ascent_rows("too_high", day, "0,5.001,4 {above}"),
        ascent_rows("no_reading", 2 * day, "0,2, {above}"),
      ],
      List.filled_by(3, i => scan_rows(i * day, "7,7,7")),
      "0,0,1 0,100,1 100,0,1 100,100,2 100,200,1 200,200,1",
    )
    expect run_command("{overhead} --launch-reach 5 --csv heights") == CommandResult {
      stdout: """
        ascent,height_m,status,balloon_time,ground_time,distance_m,balloon_c,blurred_c,ground_c,bias_c
        on_the_limit,0,compared,2026-01-01T00:00:00.000Z,2026-01-01T00:00:00.000Z,0,4.000,6.000,7.000,1.000
        on_the_limit,100,compared,2026-01-01T00:00:20.000Z,2026-01-01T00:00:00.000Z,0,8.000,6.750,7.000,0.250
        on_the_limit,200,compared,2026-01-01T00:00:40.000Z,2026-01-01T00:00:00.000Z,0,7.000,7.000,7.000,0.000
        too_high,0,below_launch,,,,,,,
        too_high,100,blend_below_launch,,,,,,,
        too_high,200,compared,2026-01-02T00:00:40.000Z,2026-01-02T00:00:00.000Z,0,7.000,7.000,7.000,0.000
        no_reading,0,below_launch,,,,,,,
        no_reading,100,blend_below_launch,,,,,,,
        no_reading,200,compared,2026-01-03T00:00:40.000Z,2026-01-03T00:00:00.000Z,0,7.000,7.000,7.000,0.000

        """,
    }

    // The launch, the count of readings and the balloon's layers are as they were.
    printed = run_command("{overhead} --launch-reach 5").stdout
    expect printed.lines()[2].words().list() == ["on_the_limit", "4", "5", "200", "3", "0"]
    expect printed.contains("5..100 m +4.000")
  })
}

test "the reach is from 0 to 30 m, and the report states any that was allowed" with scenarios {
  with_tool(() => {
    expect run_command("{inputs} --launch-reach 0") == run_command(inputs)
    expect run_command("{inputs} --launch-reach 30").stdout.contains("A launch reach of 30 m ")
    expect run_command("{inputs} --launch-reach {each("-0.001", "30.001")}").exit_code == 2
  })
}
