// Tests what --min-ground-rise does to the verdicts that the command prints.
import server/scenarios { CommandResult }
import ./records {
  Records, ascent_rows, day, every_100_m, gentle_layer, hidden, own_weights, profile_rows,
  scan_rows, unblurred,
}

const strict = "--min-ground-rise 1"

// The air warms by 4 degrees from 200 to 400 m. One scan has only a wiggle of 0.6 there, and the
// other also has a real layer higher up.
const strong_layer = "10,9.5,9,11,13,12,11,10,9,8,7"
const wiggle = "10,9.5,9,9.6,9,8.5,8,7.5,7,6.5,6"
const wiggle_and_layer = "10,9.5,9,9.6,9,8,9.5,11,10,9,8"

test "--min-ground-rise is --min-rise by default, and may not be less" with scenarios {
  records = unblurred(strong_layer, scan_rows(0, wiggle))
  expect records.layer_rows("--min-ground-rise 0.5")
    == ["a,detected,,200,400,4.000,200,400,4.000,200,300,0.600,-50"]

  rise = each("0.2", "0.5", "1")
  usual = records.run("--min-rise {rise}")
  expect usual.exit_code == 0 and not usual.stdout.contains("A ground layer")
  expect records.run("--min-rise {rise} --min-ground-rise {rise}") == usual

  for options in ["0.999 --min-rise 1", "0.499", "0", "-1", "warm"] {
    run = records.run("--min-ground-rise {options}")
    expect run.exit_code == 2 and run.stdout == ""
    expect run.stderr.lines()[0].contains("--min-ground-rise")
  }
}

test "the report states a --min-ground-rise that's above --min-rise" with scenarios {
  records = Records {
    balloon: ascent_rows("a", 0, every_100_m(strong_layer))
      + ascent_rows("b", day, every_100_m(strong_layer)),
    ground: scan_rows(0, wiggle) + scan_rows(day, wiggle_and_layer),
    weights: own_weights(11),
  }

  expect records.run("--min-ground-rise 1") == CommandResult {
    stdout: """
      ASCENTS
      ascent  readings_used  launch_m  burst_m  compared  excluded
      a                  11         0     1000        11         0
      b                  11         0     1000        11         0

      BIAS BY HEIGHT
      Paired within 600s and 20000 m, across gaps of at most 100 m and 60s.
      Bias is ground minus blurred balloon. Raw bias adds the detail that's unseen when blurred.
      height_m  compared  excluded  bias_c  spread_c  unseen_c  raw_bias_c
             0         2         0   0.000     0.000     0.000       0.000
           100         2         0   0.000     0.000     0.000       0.000
           200         2         0   0.000     0.000     0.000       0.000
           300         2         0  -1.400     0.000     0.000      -1.400
           400         2         0  -4.000     0.000     0.000      -4.000
           500         2         0  -3.750     0.354     0.000      -3.750
           600         2         0  -2.250     1.061     0.000      -2.250
           700         2         0  -0.750     2.475     0.000      -0.750
           800         2         0  -0.500     2.121     0.000      -0.500
           900         2         0  -0.250     1.768     0.000      -0.250
          1000         2         0   0.000     1.414     0.000       0.000

      EXCLUDED HEIGHTS
      Of 22 heights: 22 compared, 0 excluded.

      LAYERS WHERE TEMPERATURE RISES WITH HEIGHT
      A layer warms by 0.500 C or more. It's detected within 100 m, and displaced within 500 m.
      A ground layer has to warm by 1.000 C or more.
      Of 2 layers: 0 detected, 1 displaced, 1 missed, 0 too_thin, 0 not_assessed.
      ascent  verdict              balloon            blurred             ground  shift_m  reason
      a       missed     200..400 m +4.000  200..400 m +4.000
      b       displaced  200..400 m +4.000  200..400 m +4.000  500..700 m +3.000      300

      """,
  }
}

test "a ground layer has to warm by --min-ground-rise, and right on it counts" with scenarios {
  expect unblurred(strong_layer, scan_rows(0, "10,9.5,9,9.999,9,8,7.5,7,6.5,6,5.5"))
      .layer_rows(strict)
    == ["a,missed,,200,400,4.000,200,400,4.000,,,,"]
  expect unblurred(strong_layer, scan_rows(0, "10,9.5,9,10,9,8,7.5,7,6.5,6,5.5")).layer_rows(strict)
    == ["a,detected,,200,400,4.000,200,400,4.000,200,300,1.000,-50"]
}

test "a ground layer only ends when the readings have cooled by --min-ground-rise" with scenarios {
  expect unblurred(strong_layer, scan_rows(0, "10,9,11,10.3,12,11,10,9,8,7,6")).layer_rows(strict)
    == ["a,detected,,200,400,4.000,200,400,4.000,100,400,3.000,-60"]
  expect unblurred(strong_layer, scan_rows(0, "10,9,11,10,12,11,10,9,8,7,6")).layer_rows(strict)
    == ["a,detected,,200,400,4.000,200,400,4.000,300,400,2.000,50"]
}

test "a wiggle under --min-ground-rise isn't matched in place of a real layer that's further off"
    with scenarios {
  expect unblurred(strong_layer, scan_rows(0, wiggle_and_layer)).layer_rows(strict)
    == ["a,displaced,,200,400,4.000,200,400,4.000,500,700,3.000,300"]
}

test "a wiggle in a scan that's taken alone doesn't excuse a miss" with scenarios {
  (peak, verdict) =
    each(("9.7", "missed,"), ("10.5", "not_assessed,paired with more than one scan"))
  scans = scan_rows(0, "10,9.5,9,{peak},9,8.5,8,7.5,7,6.5,6")
    + scan_rows(100, "9,8.5,8,7.5,7,6.5,6,5.5,5,4.5,4")
  expect unblurred(strong_layer, scans).layer_rows(strict)
    == ["a,{verdict},200,400,4.000,200,400,4.000,,,,"]
}

test "a retrieval's layers go by --min-ground-rise" with scenarios {
  records = Records {
    balloon: ascent_rows("faint", 0, every_100_m(strong_layer))
      + ascent_rows("clear", day, every_100_m(strong_layer)),
    ground: scan_rows(0, wiggle) + scan_rows(day, "10,9.5,9,10,10.8,10,9,8,7,6.5,6"),
    weights: own_weights(11, "0.5"),
    prior: profile_rows(0, "0,10 1000,5"),
  }

  expect records.layer_rows("--min-ground-rise 1.2") == [
    "faint,missed,,200,400,4.000,200,400,1.500,,,,",
    "clear,detected,,200,400,4.000,200,400,1.500,200,400,1.800,-5.556",
  ]
}

// Layers that it hides.

test "a layer that blurs to less than --min-ground-rise isn't missed" with scenarios {
  readings = each(
    gentle_layer,
    "10.3,9.3,8.3,8.7,9.1,8.3,7.3",
    "10,9,8,8.4,8.8,8,7.001",
    "9,8,7,7.4,7.8,7,6",
    "10,9,8,7,6,5,4",
  )
  expect unblurred(gentle_layer, scan_rows(0, readings)).layer_rows(strict)
    == ["a,{hidden},200,400,0.800,200,400,0.800,,,,"]
}

test "a layer under --min-ground-rise can still be detected, and one that's right on it can be missed"
    with scenarios {
  expect unblurred(gentle_layer, scan_rows(0, "10,9,8,8.6,9.2,8,7")).layer_rows(strict)
    == ["a,detected,,200,400,0.800,200,400,0.800,200,400,1.200,0"]
  expect unblurred("10,9,8,8.5,9,8,7", scan_rows(0, "10,9.5,9,8.5,8,7.5,7")).layer_rows(strict)
    == ["a,missed,,200,400,1.000,200,400,1.000,,,,"]
}

test "rounding doesn't make a perfect instrument miss a layer that's under --min-ground-rise"
    with scenarios {
  records = Records {
    balloon: ascent_rows("a", 0, "0,0,10 20,90,10.7 40,180,11.2"),
    ground: scan_rows(0, "10,10.811111"),
    weights: "0,0,1 100,100,1 100,120,1",
  }

  expect records.layer_rows(strict) == ["a,{hidden},0,180,1.200,0,100,0.812,,,,"]
}

test "layers aren't displaced because --min-ground-rise joins them in the blurred air"
    with scenarios {
  (shallow_dip, deep_dip) = ("10,9,11,10.7,10.3,13,12", "10,9,11,10.5,10,13,12")
  expect unblurred(shallow_dip, scan_rows(0, shallow_dip)).layer_rows(strict)
    == ["a,{hidden},100,200,2.000,100,200,2.000,,,,", "a,{hidden},400,500,2.700,400,500,2.700,,,,"]
  expect unblurred(shallow_dip, scan_rows(0, deep_dip)).layer_rows(strict) == [
    "a,detected,,100,200,2.000,100,200,2.000,100,200,2.000,0",
    "a,detected,,400,500,2.700,400,500,2.700,400,500,3.000,0",
  ]

  // Here it's the instrument's own error that joins them.
  expect unblurred(deep_dip, scan_rows(0, shallow_dip)).layer_rows(strict) == [
    "a,displaced,,100,200,2.000,100,200,2.000,100,500,4.000,175",
    "a,displaced,,400,500,3.000,400,500,3.000,100,500,4.000,-125",
  ]
}
