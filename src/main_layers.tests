// Tests the verdicts that the command prints, with no prior.
import server/scenarios { CommandResult }
import ./records {
  Records, ascent_rows, day, every_100_m, gentle_layer, hidden, near_excluded, own_weights, sample,
  scan_rows, unblurred,
}

test "layers are listed, and each criterion is an option" with scenarios {
  var records = Records { ..sample, ground: sample.ground.replace(",100,10", ",100,11") }
  expect records.layer_rows() == ["a,detected,,100,200,6.000,100,200,2.000,0,200,1.250,-40"]
  expect records.layer_rows("--tolerance 39")[0].starts_with("a,displaced,")
  expect records.layer_rows("--min-rise 1.5")
    == ["a,not_assessed,nearby heights were excluded,100,200,6.000,100,200,2.000,,,,"]
  expect records.layer_rows("--min-rise 3")
    == ["a,too_thin,vanishes when blurred,100,200,6.000,,,,,,,"]
  expect records.layer_rows("--min-rise 7") == []
  expect records.run("{each("--min-rise 0", "--tolerance 501")}").exit_code == 2

  // A miss needs both profiles to be seen to cool again, below the excluded height.
  records.ground = records.ground.replace(",300,11", ",300,9")
  records.weights = records.weights.replace("300,400,1", "300,100,1")
  expect records.layer_rows("--min-rise 1.5")[0].starts_with("a,not_assessed,")
  expect records.layer_rows("--min-rise 1.5 --max-shift 100")[0].starts_with("a,missed,")
}

test "the report counts the layers above the instrument, without listing them" with scenarios {
  records = Records { ..sample, ground: "2026-01-15T12:00:30Z,0,10", weights: "0,0,1" }
  expect records.run().stdout.ends_with(
    "1 not_assessed.\nAnd 1 above the instrument's highest height, which --csv layers lists.\n"
  )
  expect records.layer_rows()
    == ["a,not_assessed,beyond the instrument's heights,100,200,6.000,,,,,,,"]
}

test "the report lists a layer that starts below the instrument's highest height" with scenarios {
  records = Records { ..sample, ground: "2026-01-15T12:00:30Z,150,10", weights: "150,150,1" }
  expect records.run().stdout.ends_with("  beyond the instrument's heights\n")
}

test "the report counts a layer across the top of the instrument's heights, and one above it"
    with scenarios {
  records = Records {
    balloon: ascent_rows("a", 0, every_100_m("10,9,9.2,11,10,12,11")),
    ground: scan_rows(0, "10,9,9.5"),
    weights: own_weights(3),
  }

  expect records.run() == CommandResult {
    stdout: """
      ASCENTS
      ascent  readings_used  launch_m  burst_m  compared  excluded
      a                   7         0      600         3         0

      BIAS BY HEIGHT
      Paired within 600s and 20000 m, across gaps of at most 100 m and 60s.
      Bias is ground minus blurred balloon. Raw bias adds the detail that's unseen when blurred.
      height_m  compared  excluded  bias_c  spread_c  unseen_c  raw_bias_c
             0         1         0   0.000               0.000       0.000
           100         1         0   0.000               0.000       0.000
           200         1         0   0.300               0.000       0.300

      EXCLUDED HEIGHTS
      Of 3 heights: 3 compared, 0 excluded.

      LAYERS WHERE TEMPERATURE RISES WITH HEIGHT
      A layer warms by 0.500 C or more. It's detected within 100 m, and displaced within 500 m.
      Of 2 layers: 0 detected, 0 displaced, 0 missed, 0 too_thin, 2 not_assessed.
      ascent  verdict                 balloon  blurred  ground  shift_m  reason
      a       not_assessed  100..300 m +2.000                            beyond the instrument's heights
      And 1 above the instrument's highest height, which --csv layers lists.

      """,
  }
}

// Layers that are too thin, or would be.

test "a sliver inside a missed layer is printed as too thin" with scenarios {
  sliver = """
    a,2026-01-15T12:00:42Z,260,-34,151,13
    a,2026-01-15T12:00:44Z,270,-34,151,13.6
    a,2026-01-15T12:00:46Z,280,-34,151,13
    """
  time = "2026-01-15T12:00:30Z"
  records = Records {
    ..sample,
    balloon: "{sample.balloon} {sliver}",
    ground: "{time},100,10 {time},200,9 {time},300,9",
    weights: "100,100,1 200,150,1 300,300,1",
  }

  expect records.layer_rows("--max-shift 100") == [
    "a,missed,,100,200,6.000,100,300,4.000,,,,",
    "a,too_thin,blurs into other layers,210,220,0.600,,,,,,,",
  ]
}

test "layers that only survive together are listed again, as one" with scenarios {
  // The air warms by 1.8 degrees and cools by 1, in turn. Each blend covers 110 m of that.
  var balloon = "", weights = ""
  for i in 0..16 {
    tenths = 4 * i + 14 * (i % 2)
    balloon += "a,2026-01-15T12:00:{10 + i}Z,{50 + 10 * i},-34,151,{tenths}e-1\n"
    if i < 12 { weights += "0,{10 * i},1\n100,{40 + 10 * i},1\n" }
  }

  time = "2026-01-15T12:00:30Z"
  var records = Records { ..sample, balloon, ground: "{time},0,4 {time},100,3", weights }
  rows = records.layer_rows("--min-rise 1")
  expect rows.count(row => row.starts_with("a,too_thin,")) == 5
  expect rows[8..] == ["a,missed,joins several thin layers,20,130,5.800,0,100,1.600,,,,"]
  expect records.run("--min-rise 1").stdout.contains("  joins several thin layers\n")
  expect records.layer_rows("--min-rise 1 --min-ground-rise 2")[8..]
    == ["a,{hidden},20,130,5.800,0,100,1.600,,,,"]

  // Each height now has its own scan, and both scans warm with height.
  (first, second) = ("2026-01-15T12:00:10Z", "2026-01-15T12:00:20Z")
  records.ground = "{first},0,4 {first},100,6 {second},0,1 {second},100,3"
  expect records.layer_rows("--min-rise 1")[8..]
    == ["a,not_assessed,paired with more than one scan,20,130,5.800,0,100,1.600,,,,"]
}

test "thin layers that are joined can be detected" with scenarios {
  records = Records {
    balloon: ascent_rows("a", 0, "0,0,10 6,30,11.6 12,60,11.1 20,100,12.7"),
    ground: scan_rows(0, "10,10.7"),
    weights: "0,0,1 100,0,3 100,100,1",
  }

  expect records.layer_rows() == [
    "a,too_thin,blurs into other layers,0,30,1.600,,,,,,,",
    "a,too_thin,blurs into other layers,60,100,1.600,,,,,,,",
    "a,detected,joins several thin layers,0,100,2.700,0,100,0.675,0,100,0.700,0",
  ]
}

// The ground record has a height of 300 m, but the weights don't.
fn without_top_weights(points: Str, readings: Str) -> Records {
  Records {
    balloon: ascent_rows("a", 0, points),
    ground: scan_rows(0, readings),
    weights: "0,0,1 100,100,2 100,200,1 200,100,1 200,200,2",
  }
}

test "a layer isn't too thin because the height above it has no weights" with scenarios {
  points = "0,0,10 20,100,10 40,200,10.6 60,300,10.6"
  expect without_top_weights(points, "10,10.2,10.4,10.6").layer_rows(each("", "--max-shift 150"))
    == ["a,{near_excluded},100,200,0.600,,,,,,,"]
}

test "a height with no weights counts as far away as --max-shift, and no further" with scenarios {
  (spike, row) = each(
    ("28,140,10 30,150,11 32,160,10", "a,{near_excluded},140,150,1.000,,,,,,,"),
    ("27,139,10 29,149,11 31,159,10", "a,too_thin,vanishes when blurred,139,149,1.000,,,,,,,"),
  )
  points = "0,0,10 20,100,10 {spike} 40,200,10 60,300,10"
  expect without_top_weights(points, "10,10,10,10").layer_rows("--max-shift 150") == [row]
}

// Matching, and the shift.

test "a layer that has moved by just --tolerance is detected, and by --max-shift displaced"
    with scenarios {
  points = every_100_m("10,9,8,10,9,8,7,6,5,4")
  records = Records {
    balloon: ascent_rows("a", 0, points)
      + ascent_rows("b", day, points)
      + ascent_rows("c", 2 * day, points),
    ground: scan_rows(0, "10,9,8,7,6,8,7,6,5,4")
      + scan_rows(day, "10,9,8,7,6,5,7,6,5,4")
      + scan_rows(2 * day, "10,9,8,7,6,5,4,6,5,4"),
    weights: own_weights(10),
  }

  expect records.layer_rows("--tolerance 200 --max-shift 300") == [
    "a,detected,,200,300,2.000,200,300,2.000,400,500,2.000,200",
    "b,displaced,,200,300,2.000,200,300,2.000,500,600,2.000,300",
    "c,missed,,200,300,2.000,200,300,2.000,,,,",
  ]
}

test "a wiggle nearby is only matched if no ground layer overlaps the blurred one" with scenarios {
  air = "11,11,10,13,13,13,13,13,13,13,13"
  expect unblurred(air, scan_rows(0, "10.5,11,10,13,13,13,13,13,13,13,13.01")).layer_rows()
    == ["a,detected,,200,300,3.000,200,300,3.000,200,1000,3.010,2.326"]
  expect unblurred(air, scan_rows(0, "10.5,11,10,10,10,10,10,10,10,10,10")).layer_rows()
    == ["a,displaced,,200,300,3.000,200,300,3.000,0,100,0.500,-200"]
}

test "an error of 0.01 degrees in the even air over a layer doesn't displace it" with scenarios {
  (options, verdict) =
    each(("", "detected"), ("--tolerance 1.661", "detected"), ("--tolerance 1.66", "displaced"))
  scan = scan_rows(0, "10,9,12,12,12,12,12,12.01,11,10")
  expect unblurred("10,9,12,12,12,12,12,12,11,10", scan).layer_rows(options)
    == ["a,{verdict},,100,200,3.000,100,200,3.000,100,700,3.010,1.661"]
}

test "a layer with the same ends is displaced if its warming is elsewhere" with scenarios {
  expect unblurred("10,9,12,12.2,12.4,13,12", scan_rows(0, "10,9,9.2,9.4,10,13,12")).layer_rows()
    == ["a,displaced,,100,500,4.000,100,500,4.000,100,500,4.000,200"]
}

test "a centre counts cooling against it, and is rounded to an even millimetre" with scenarios {
  (readings, shift) = each(
    ("0,1,0.6,2,0", "120"),
    ("0,63.999,64,0,0", "0.002"),
    ("0,7.999,8,0,0", "0.012"),
    ("0,7.997,8,0,0", "0.038"),
  )
  expect unblurred("0,8,0,0,0", scan_rows(0, readings)).layer_rows()[0].ends_with(",{shift}")
}

// Layers that are paired with more than one scan. The heights up to 300 m are paired with a scan at
// -80 s, and the rest with one at 220 s.

test "a layer that both scans have isn't missed because the later is colder" with scenarios {
  scans = scan_rows(-80, gentle_layer) + scan_rows(220, "9.6,8.6,7.6,8,8.4,7.6,6.6")
  expect unblurred(gentle_layer, scans).layer_rows()
    == ["a,not_assessed,paired with more than one scan,200,400,0.800,200,400,0.800,,,,"]
}

test "a scan that's paired with none of a layer's heights doesn't excuse a miss" with scenarios {
  scans = scan_rows(-80, "10,9.5,9,8.5,8,7.5,7")
    + scan_rows(220, "9.6,9.1,8.6,8.1,7.6,7.1,6.6")
    + scan_rows(520, gentle_layer)
  expect unblurred(gentle_layer, scans).layer_rows()
    == ["a,missed,,200,400,0.800,200,400,0.800,,,,"]
}

test "one paired scan that has a layer excuses a miss, even elsewhere, but not across a blank"
    with scenarios {
  (later, verdict) = each(
    ("9,8,7,7.4,7.8,7,6", "not_assessed,paired with more than one scan"),
    ("8,9,8.5,8,7.5,7,6", "not_assessed,paired with more than one scan"),
    ("9,8,7,,7.8,7,6", "missed,"),
  )
  scans = scan_rows(-80, "10,9.5,9,8.5,8,7.5,7") + scan_rows(220, later)
  expect unblurred(gentle_layer, scans).layer_rows()
    == ["a,{verdict},200,400,0.800,200,400,0.800,,,,"]
}

// README.md gives this as a limit.
test "a scan's layer ends at an excluded height, so what's left may be too little" with scenarios {
  balloon = "{gentle_layer},6,5,4,3,2"
  (earlier, later, verdict) =
    each(("4.6", "1", "not_assessed,paired with more than one scan"), ("", "", "missed,"))
  scans = scan_rows(-80, "10,9,8,7,6,5,4,4.2,4.4,{earlier},4.8,3")
    + scan_rows(220, "10,9,8,7,6,5,4,3,2,{later},0,-1")
  expect unblurred(balloon, scans).layer_rows() == ["a,{verdict},200,400,0.800,200,400,0.800,,,,"]
}
