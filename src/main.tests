// Runs the real main on a simulated machine, to test what it accepts and refuses. The other main_
// files test what it prints, and records.tests has the helpers for all of them.
import random
import tasks
import server/scenarios { CommandResult, start_command }
import ./records { Records, ascent_rows, day, profile_rows, run_on, sample, scan_rows, unblurred }

pub fn with_files(files: Map<Text, List<u8>>, actions: fn()) {
  scenarios.run(
    main,
    autostart: false,
    files: files.map((name, contents) => (name, contents[..])),
    actions,
  )
}

// Options and exit codes.

test "bad input exits with 1, and a bad option with 2" with scenarios {
  expect sample.run("--max-gap -1").exit_code == 2
  expect sample.run("--max-shift 9223372036854775").exit_code == 2
  expect run_on(sample.files(), "b g w --latitude 91 --longitude 0 --altitude 0").exit_code == 2
  expect run_on(sample.files(), "b g w --latitude 0 --longitude 0").exit_code == 2

  records = Records { ..sample, ground: "2026-01-15T12:00:30Z,0,warm" }
  expect records.run() == CommandResult {
    exit_code: 1,
    stderr: "profile-match: g: line 2: temperature_c must be a number\n",
  }
}

test "a bad prior or kernel exits with 1, and a bad --min-response with 2" with scenarios {
  run = sample.run("--min-response 0.6")
  expect run.exit_code == 2 and run.stdout == "" and run.stderr.contains("needs --prior")

  records = Records { ..sample, prior: profile_rows(0, "0,8 400,4") }
  expect records.run("--min-response 1").exit_code == 0
  expect records.run("--min-response {each("-0.001", "1.001")}").exit_code == 2

  repeated = Records { ..sample, prior: profile_rows(0, "0,8 0,9") }
  expect repeated.run() == CommandResult {
    exit_code: 1,
    stderr: "profile-match: p: height 0.000 m has two readings for 2026-01-01T00:00:00.000Z\n",
  }

  too_large = Records { ..records, weights: "{sample.weights} 400,300,-99.001" }
  expect too_large.run() == CommandResult {
    exit_code: 1,
    stderr: "profile-match: w: the sizes of the weights for height 400.000 m add to over 100\n",
  }
}

test "--launch-reach is from 0 to 30 m, and the report states any that was allowed" with scenarios {
  expect sample.run("--launch-reach 0") == sample.run()
  expect sample.run("--launch-reach 30").stdout.contains("A launch reach of 30 m ")
  expect sample.run("--launch-reach {each("-0.001", "30.001")}").exit_code == 2
}

test "a reader that goes away ends the tool with 141" with scenarios {
  with_files(sample.files(), () => {
    process = start_command(sample.arguments())
    process.close_output()
    expect process.wait_for_exit(1m) == 141
  })
}

// The files.

test "the order of the rows and the columns makes no difference" (seed: u32) with scenarios {
  var rng = random.new(seed), files = sample.files()
  for _, edit contents in files {
    text = contents.utf8_lossy()
    var rows = text.lines().map(line => line.split(',').list())
    var order = List.filled_by(rows[0].size, i => i)
    rng.shuffle(edit rows[1..])
    rng.shuffle(edit order)
    contents = rows.map(row => order.map(i => row[i]).join(",")).join("\n").into_bytes()
  }

  expected = sample.run()
  expect expected.exit_code == 0 and run_on(files, sample.arguments()) == expected
}

test "a file may have other columns, times in any zone, and a missing temperature" with scenarios {
  balloon = """
    temperature_c,humidity,longitude,latitude,altitude_m,time,ascent
    7,80,8,50,310,2026-01-01T00:00:40Z,a
    8,85,8,50,210,2026-01-01T01:00:20+01:00,a
    NaN,82,8,50,260,2026-01-01T00:00:30Z,a
    10,90,8,50,110,2026-01-01T00:00:00Z,a

    """
  ground = """
    height_m,temperature_c,time
    150,7.1,2026-01-01T00:00:40Z
    100,8.1,2026-01-01T00:00:40Z
    25,9.1,2026-01-01T00:00:40Z
    25,9.7,2025-12-31T19:00:00-05:00
    100,8.7,2026-01-01T00:00:00Z
    150,7.7,2026-01-01T00:00:00Z

    """
  weights = "weight,source_height_m,height_m\n1,150,150\n1,200,100\n3,100,100\n1,25,25\n"
  var files = Map<Text, List<u8>>()
  for (name, text) in [("b", balloon), ("g", ground), ("w", weights)] {
    files[name] = copy text.bytes
  }

  expect run_on(files, "b g w --latitude 50 --longitude 8 --altitude 110 --csv heights")
    == CommandResult {
      stdout: """
        ascent,height_m,status,balloon_time,ground_time,distance_m,balloon_c,blurred_c,ground_c,bias_c
        a,25,compared,2026-01-01T00:00:05.000Z,2026-01-01T00:00:00.000Z,0,9.500,9.500,9.700,0.200
        a,100,compared,2026-01-01T00:00:20.000Z,2026-01-01T00:00:00.000Z,0,8.000,7.750,8.700,0.950
        a,150,compared,2026-01-01T00:00:30.000Z,2026-01-01T00:00:40.000Z,0,7.500,7.500,7.100,-0.400

        """,
    }
}

test "a ground reading can't be repeated, even in another zone and with no temperature"
    with scenarios {
  ground = scan_rows(0, "10,9,8") + "2026-01-01T01:00:00+01:00,100,"
  expect unblurred("10,9,8", ground).run("--csv bias") == CommandResult {
    exit_code: 1,
    stderr: "profile-match: g: height 100.000 m has two readings for 2026-01-01T00:00:00.000Z\n",
  }
}

test "a fill value of -99.9 is refused" with scenarios {
  expect unblurred("10,9,8,7,6,5,4", scan_rows(0, "10,9,8,-99.9,6,5,4")).run("--csv bias")
    == CommandResult {
      exit_code: 1,
      stderr: "profile-match: g: line 5: temperature_c must be above -99 and below 99, or blank if it's missing\n",
    }
}

test "a damaged file is used or refused, and never crashes the program" (
  position: u16,
  new_byte: u8?,
) with scenarios {
  with_prior = Records { ..sample, prior: sample.ground.replace("12:00:30", "12:00:00") }
  (records, name) =
    each((sample, "b"), (sample, "g"), (sample, "w"), (with_prior, "w"), (with_prior, "p"))
  var files = records.files()
  edit contents = files.get(name) else panic("the records have that file")
  index = Int(position) % contents.size
  if new_byte is some(byte) { contents[index] = byte } else { contents.truncate(index) }

  run = run_on(files, records.arguments())
  if run.exit_code == 0 {
    expect run.stderr == ""
  } else {
    expect run.exit_code == 1 and run.stdout == ""
    expect run.stderr.starts_with("profile-match: {name}: ")
  }
}

// Flights that fall and climb again.

fn climb(low: Int, high: Int) -> List<Int> {
  List.filled_by((high - low) / 100 + 1, i => low + 100 * i)
}

// Returns a point every 20 s at these altitudes, in air that cools by 0.5 degrees in every 100 m.
fn cooling_from(ground_c: Int, altitudes: [Int]) -> Text {
  var points = ""
  for i, altitude in altitudes {
    points += "{20 * i},{altitude},{1000 * ground_c - 5 * altitude}e-3 "
  }

  points
}

// A perfect instrument sees air that's 10 degrees at the ground at midnight, and 18 at noon.
fn seen_perfectly(balloon: Str) -> Records {
  var ground = "", weights = ""
  for height in [1000, 1500, 2000] {
    ground += profile_rows(300, "{height},{10_000 - 5 * height}e-3")
    ground += profile_rows(day / 2 + 300, "{height},{18_000 - 5 * height}e-3")
    for source in climb(height - 100, height + 100) { weights += "{height},{source},1\n" }
  }

  Records { balloon, ground, weights }
}

fn climbs_again_after(time: Str) -> CommandResult {
  CommandResult {
    exit_code: 1,
    stderr: "profile-match: b: ascent a falls more than 1000 m from its height at {time}, and climbs again\n",
  }
}

test "two flights under one name are refused" with scenarios {
  rows = ascent_rows("a", 0, cooling_from(10, climb(0, 1500)))
    + ascent_rows("a", day / 2, cooling_from(18, climb(0, 2500)))
  expect seen_perfectly(each(rows, rows.lines().reversed().join("\n"))).run("--csv heights")
    == climbs_again_after("2026-01-01T00:05:00.000Z")
}

test "a false high altitude is refused, even in a row with no temperature" with scenarios {
  points =
    cooling_from(10, climb(0, 2100)).replace(" 100,500,7500e-3", " 100,30000,{each("7.5", "")}")
  expect seen_perfectly(ascent_rows("a", 0, points)).run("--csv heights")
    == climbs_again_after("2026-01-01T00:01:40.000Z")
}

test "a false low altitude, a dip of 1,000 m and the final fall are harmless" with scenarios {
  altitudes = climb(0, 1200) + [0, 1300, 1400, 1500, 1000, 500, 1000] + climb(1600, 2100)
  rows = ascent_rows("a", 0, cooling_from(10, altitudes + [1200, 300, 0]))
  expect seen_perfectly(rows).run("--csv heights") == CommandResult {
    stdout: """
      ascent,height_m,status,balloon_time,ground_time,distance_m,balloon_c,blurred_c,ground_c,bias_c
      a,1000,compared,2026-01-01T00:03:20.000Z,2026-01-01T00:05:00.000Z,0,5.000,5.000,5.000,0.000
      a,1500,compared,2026-01-01T00:05:20.000Z,2026-01-01T00:05:00.000Z,0,2.500,2.500,2.500,0.000
      a,2000,compared,2026-01-01T00:08:00.000Z,2026-01-01T00:05:00.000Z,0,0.000,0.000,0.000,0.000

      """,
  }
}
