// Tests what the command prints of each height: its pair or its reason, and its bias.
import server/scenarios { CommandResult }
import ./records { Records, ascent_rows, day, every_100_m, profile_rows, sample, scan_rows }

test "every height is listed, with its pair or its reason" with scenarios {
  expect sample.run("--csv heights") == CommandResult {
    stdout: """
      ascent,height_m,status,balloon_time,ground_time,distance_m,balloon_c,blurred_c,ground_c,bias_c
      a,0,compared,2026-01-15T12:00:00.000Z,2026-01-15T12:00:30.000Z,0,10.000,10.000,10.500,0.500
      a,100,compared,2026-01-15T12:00:20.000Z,2026-01-15T12:00:30.000Z,0,8.000,10.000,10.000,0.000
      a,200,compared,2026-01-15T12:00:40.000Z,2026-01-15T12:00:30.000Z,111,14.000,12.000,11.750,-0.250
      a,300,blend_above_burst,,,,,,,
      a,400,above_burst,,,,,,,

      """,
  }
}

test "one ascent's heights can each be excluded for a different reason" with scenarios {
  records = Records {
    balloon: """
      a,2026-01-01T00:00:00Z,0,50,8,10
      a,2026-01-01T00:00:20Z,100,50,8,9
      a,2026-01-01T00:00:40Z,200,50,8,8
      a,2026-01-01T00:01:20Z,400,50,8,6
      a,2026-01-01T00:01:40Z,500,50,8,5
      a,2026-01-01T00:02:00Z,600,50,8.1,4
      a,2026-01-01T00:02:20Z,700,50,8,3
      """,
    ground: scan_rows(0, "10.5,9,8,7,,5,4,2.75,2"),
    weights: "0,0,1 200,200,1 200,250,1 300,300,1 400,400,1 500,500,1 500,701,0.001 600,600,1 700,700,1 800,800,1",
  }

  expect records.run("--max-distance 7000 --max-time 140s --max-gap 199 --csv heights")
    == CommandResult {
      stdout: """
        ascent,height_m,status,balloon_time,ground_time,distance_m,balloon_c,blurred_c,ground_c,bias_c
        a,0,compared,2026-01-01T00:00:00.000Z,2026-01-01T00:00:00.000Z,0,10.000,10.000,10.500,0.500
        a,100,no_weights,,,,,,,
        a,200,blend_in_gap,,,,,,,
        a,300,in_gap,,,,,,,
        a,400,no_ground_reading,,,,,,,
        a,500,blend_above_burst,,,,,,,
        a,600,too_far,,,,,,,
        a,700,compared,2026-01-01T00:02:20.000Z,2026-01-01T00:00:00.000Z,0,3.000,3.000,2.750,-0.250
        a,800,above_burst,,,,,,,

        """,
    }
}

test "a wait on the ground isn't a gap, but a step that's over --max-gap-time is" with scenarios {
  points = "0,0,15 900,0,10 920,100,9 1010,200,8 1101,300,7 1121,400,6 1141,350,20"
  records = Records {
    balloon: ascent_rows("a", 0, points),
    ground: profile_rows(960, "0,10 50,9.5 150,8.5 250,7.5 350,6.5"),
    weights: "0,0,1 50,50,1 150,150,1 250,250,1 350,350,1",
  }

  expect records.run("--max-gap-time 90s --csv heights") == CommandResult {
    stdout: """
      ascent,height_m,status,balloon_time,ground_time,distance_m,balloon_c,blurred_c,ground_c,bias_c
      a,0,compared,2026-01-01T00:15:00.000Z,2026-01-01T00:16:00.000Z,0,10.000,10.000,10.000,0.000
      a,50,compared,2026-01-01T00:15:10.000Z,2026-01-01T00:16:00.000Z,0,9.500,9.500,9.500,0.000
      a,150,compared,2026-01-01T00:16:05.000Z,2026-01-01T00:16:00.000Z,0,8.500,8.500,8.500,0.000
      a,250,in_gap,,,,,,,
      a,350,compared,2026-01-01T00:18:31.000Z,2026-01-01T00:16:00.000Z,0,6.500,6.500,6.500,0.000

      """,
  }
}

test "bias by height counts every ascent at every height" with scenarios {
  records = Records { ..sample, balloon: "{sample.balloon} b,2026-01-15T12:05:00Z,50,-34,151,9" }
  expect records.run("--csv bias").stdout.lines()[1..] == [
    "0,2,0,1.000,0.707,0.000,1.000,0,0,0,0,0,0,0,0,0",
    "100,1,1,0.000,,2.000,2.000,0,0,1,0,0,0,0,0,0",
    "200,1,1,-0.250,,-2.000,-2.250,0,0,1,0,0,0,0,0,0",
    "300,0,2,,,,,0,0,1,0,0,0,0,0,1",
    "400,0,2,,,,,0,0,2,0,0,0,0,0,0",
  ]
}

test "the bias and its spread are over the ascents that were compared, with any weights"
    with scenarios {
  records = Records {
    balloon: ascent_rows("a", 0, every_100_m("10,10,8"))
      + ascent_rows("b", day, every_100_m("10,9,8"))
      + ascent_rows("c", 2 * day, every_100_m("10,7,8"))
      + ascent_rows("d", 3 * day, every_100_m("10,9")),
    ground: scan_rows(0, "10,11.5")
      + scan_rows(day, "10.3,10")
      + scan_rows(2 * day, "10.6,6.5")
      + scan_rows(3 * day, "9.9,9"),
    weights: "0,0,1 100,0,-1 100,100,4 100,200,-1",
  }

  expect records.run("--csv bias") == CommandResult {
    stdout: """
      height_m,compared,excluded,bias_c,spread_c,unseen_c,raw_bias_c,no_weights,below_launch,above_burst,in_gap,too_far,no_ground_reading,blend_below_launch,blend_in_gap,blend_above_burst
      0,4,0,0.200,0.316,0.000,0.200,0,0,0,0,0,0,0,0,0
      100,3,1,1.000,0.500,-0.333,0.667,0,0,0,0,0,0,0,0,1

      """,
  }
}

test "the report says so when nothing could be compared" with scenarios {
  printed = sample.run("--max-time 0s --min-rise 7").stdout
  expect printed.contains("Of 5 heights: 0 compared, 5 excluded.")
  expect printed.ends_with("0 detected, 0 displaced, 0 missed, 0 too_thin, 0 not_assessed.\n")
}

fn statuses(records: Records, options: Str) -> Text {
  rows = records.run("--csv heights {options}").stdout.lines()
  rows[1..].filter_map(row => row.split(',').get(2)).join(" ")
}

test "each limit on pairing is an option" with scenarios {
  expect statuses(sample, "--max-time 10s")
    == "no_ground_reading compared compared no_ground_reading above_burst"
  expect statuses(sample, "--max-distance 100") == "compared compared too_far too_far above_burst"

  records = Records { ..sample, weights: "0,50,1" }
  expect statuses(records, "").starts_with("compared")
  expect statuses(records, "--max-gap 99").starts_with("blend_in_gap")
  expect statuses(records, "--max-gap-time 19s").starts_with("blend_in_gap")
}

test "the launch's reading is used as far below it as the reach, if it has one" with scenarios {
  above = "10,50,6 20,100,8 40,200,7"
  records = Records {
    balloon: ascent_rows("on_the_limit", 0, "0,5,4 {above}")
      + ascent_rows("too_high", day, "0,5.001,4 {above}")
      + ascent_rows("no_reading", 2 * day, "0,2, {above}"),
    ground: List.filled_by(3, i => scan_rows(i * day, "7,7,7")).join(""),
    weights: "0,0,1 0,100,1 100,0,1 100,100,2 100,200,1 200,200,1",
  }

  expect records.run("--launch-reach 5 --csv heights") == CommandResult {
    stdout: """
      ascent,height_m,status,balloon_time,ground_time,distance_m,balloon_c,blurred_c,ground_c,bias_c
      on_the_limit,0,compared,2026-01-01T00:00:00.000Z,2026-01-01T00:00:00.000Z,0,4.000,6.000,7.000,1.000
      on_the_limit,100,compared,2026-01-01T00:00:20.000Z,2026-01-01T00:00:00.000Z,0,8.000,6.750,7.000,0.250
      on_the_limit,200,compared,2026-01-01T00:00:40.000Z,2026-01-01T00:00:00.000Z,0,7.000,7.000,7.000,0.000
      too_high,0,below_launch,,,,,,,
      too_high,100,blend_below_launch,,,,,,,
      too_high,200,compared,2026-01-02T00:00:40.000Z,2026-01-02T00:00:00.000Z,0,7.000,7.000,7.000,0.000
      no_reading,0,below_launch,,,,,,,
      no_reading,100,blend_below_launch,,,,,,,
      no_reading,200,compared,2026-01-03T00:00:40.000Z,2026-01-03T00:00:00.000Z,0,7.000,7.000,7.000,0.000

      """,
  }

  // The launch, the count of readings and the balloon's layers are as they were.
  printed = records.run("--launch-reach 5").stdout
  expect printed.lines()[2].words().list() == ["on_the_limit", "4", "5", "200", "3", "0"]
  expect printed.contains("5..100 m +4.000")
}

test "--min-ground-rise changes no pair, exclusion or bias" with scenarios {
  table_option = "--csv {each("heights", "bias")}"
  expect sample.run("{table_option} --min-ground-rise 5") == sample.run(table_option)
}

// With a prior.

const cooling = "0,0,10 20,100,9.5 40,200,9 60,300,8.5"

test "with a prior, weights are used as given, and may sum to zero or less" with scenarios {
  records = Records {
    balloon: ascent_rows("a", 0, "{cooling} 80,400,8"),
    ground: scan_rows(0, "10.2,8.15,6,4.65,4"),
    weights: "0,0,0.75 0,100,0.25 100,0,0.1 100,100,0.3 100,200,0.1 200,200,0 300,200,0.1 300,400,-0.2 400,100,0.001",
    prior: profile_rows(0, "0,8 400,4"),
  }

  expect records.run("--csv heights") == CommandResult {
    stdout: """
      ascent,height_m,status,balloon_time,ground_time,distance_m,balloon_c,blurred_c,ground_c,bias_c,prior_c
      a,0,compared,2026-01-01T00:00:00.000Z,2026-01-01T00:00:00.000Z,0,10.000,10.125,10.200,0.075,8.000
      a,100,compared,2026-01-01T00:00:20.000Z,2026-01-01T00:00:00.000Z,0,9.500,8.250,8.150,-0.100,7.000
      a,200,compared,2026-01-01T00:00:40.000Z,2026-01-01T00:00:00.000Z,0,9.000,6.000,6.000,0.000,6.000
      a,300,compared,2026-01-01T00:01:00.000Z,2026-01-01T00:00:00.000Z,0,8.500,4.500,4.650,0.150,5.000
      a,400,compared,2026-01-01T00:01:20.000Z,2026-01-01T00:00:00.000Z,0,8.000,4.002,4.000,-0.002,4.000

      """,
  }

  // There's no limit on the response by default, and a limit of 0 only excludes a negative one.
  rows = records.run("--min-response 0 --csv bias").stdout
    .lines()[1..]
    .map(row => row.split(',').list().last_items(2).join(" "))
  expect rows == ["0 1.000", "0 0.500", "0 0.000", "1 -0.100", "0 0.001"]
}

test "an ascent uses the latest prior at or before its launch, as far as it spans" with scenarios {
  records = Records {
    balloon: [("early", 0), ("first", 2 * day - 10), ("second", 3 * day), ("third", 4 * day)]
      .map(((name, start)) => ascent_rows(name, start, cooling))
      .join(""),
    ground: [0, 2, 3, 4].map(days => profile_rows(days * day, "100,8 200,8 300,8")).join(""),
    weights: "100,100,0.5 100,300,0 200,100,0.25 200,300,0.25 300,200,0.5",
    prior: profile_rows(day, "0,8 300,5")
      + profile_rows(2 * day, "0,12 150, 300,9")
      + profile_rows(4 * day, "50,7 250,5 300,"),
  }

  expect records.run("--csv heights") == CommandResult {
    stdout: """
      ascent,height_m,status,balloon_time,ground_time,distance_m,balloon_c,blurred_c,ground_c,bias_c,prior_c
      early,100,no_prior,,,,,,,,
      early,200,no_prior,,,,,,,,
      early,300,no_prior,,,,,,,,
      first,100,compared,2026-01-03T00:00:10.000Z,2026-01-03T00:00:00.000Z,0,9.500,8.250,8.000,-0.250,7.000
      first,200,compared,2026-01-03T00:00:30.000Z,2026-01-03T00:00:00.000Z,0,9.000,7.500,8.000,0.500,6.000
      first,300,compared,2026-01-03T00:00:50.000Z,2026-01-03T00:00:00.000Z,0,8.500,6.500,8.000,1.500,5.000
      second,100,compared,2026-01-04T00:00:20.000Z,2026-01-04T00:00:00.000Z,0,9.500,10.250,8.000,-2.250,11.000
      second,200,compared,2026-01-04T00:00:40.000Z,2026-01-04T00:00:00.000Z,0,9.000,9.500,8.000,-1.500,10.000
      second,300,compared,2026-01-04T00:01:00.000Z,2026-01-04T00:00:00.000Z,0,8.500,8.500,8.000,-0.500,9.000
      third,100,compared,2026-01-05T00:00:20.000Z,2026-01-05T00:00:00.000Z,0,9.500,8.000,8.000,0.000,6.500
      third,200,no_prior,,,,,,,,
      third,300,no_prior,,,,,,,,

      """,
  }
}

test "with a prior, the bias table and the report count no_prior and weak_response, and give the response"
    with scenarios {
  records = Records {
    balloon: ascent_rows("a", 0, cooling),
    ground: profile_rows(0, "0,9 100,9 200,9 400,9 500,9 700,9"),
    weights: "100,0,0.1 100,100,0.2 100,200,0.3 200,200,0.599 400,200,0.7 400,400,0.1 500,300,0.2 700,300,0.1",
    prior: profile_rows(0, "0,8 600,2"),
  }

  expect records.run("--min-response 0.6 --csv bias") == CommandResult {
    stdout: """
      height_m,compared,excluded,bias_c,spread_c,unseen_c,raw_bias_c,no_weights,below_launch,above_burst,in_gap,too_far,no_ground_reading,blend_below_launch,blend_in_gap,blend_above_burst,no_prior,weak_response,response
      0,0,1,,,,,1,0,0,0,0,0,0,0,0,0,0,
      100,1,0,0.400,,-0.900,-0.500,0,0,0,0,0,0,0,0,0,0,0,0.600
      200,0,1,,,,,0,0,0,0,0,0,0,0,0,0,1,0.599
      400,0,1,,,,,0,0,1,0,0,0,0,0,0,0,0,0.800
      500,0,1,,,,,0,0,0,0,0,0,0,0,0,0,1,0.200
      700,0,1,,,,,0,0,0,0,0,0,0,0,0,1,0,0.100

      """,
  }

  printed = records.run("--min-response 0.6").stdout
  lines = printed.lines().map(line => line.words().list().join(" "))
  expect printed.contains("The unseen part includes the prior's pull.")
  expect printed.contains("excluded if its response is below 0.6.")
  expect lines.has("100 1 0 0.400 -0.900 -0.500 0.600")
  expect lines.any(line => line.starts_with("no_prior 1 700 700 "))
  expect lines.any(line => line.starts_with("weak_response 2 200 500 "))
}
