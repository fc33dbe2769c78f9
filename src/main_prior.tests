// Tests the verdicts that the command prints for a retrieval, which has kernels and a prior.
import server/scenarios
import ./records {
  Records, ascent_rows, confused, day, own_weights, profile_rows, scan_rows, unblurred,
}

test "a rise that only the prior makes earns neither credit nor blame" with scenarios {
  spike = "0,0,10 10,50,9.75 20,100,9.5 30,150,9.25 40,200,9 50,250,8.75 56,280,8.6 60,300,11.5 "
    + "64,320,8.4 70,350,8.25 80,400,8 90,450,7.75 100,500,7.5 110,550,7.25 120,600,7"
  records = Records {
    balloon: ascent_rows("echoes", 0, spike) + ascent_rows("does_not", day, spike),
    ground: profile_rows(0, "100,9.5 200,8.688 300,9.75 400,10.812 500,10")
      + profile_rows(day, "100,9.5 200,9 300,8.5 400,8 500,7.5"),
    weights: [100, 200, 300, 400, 500]
      .map(at => "{at},{at - 50},0.25 {at},{at + 50},0.25")
      .join(" "),
    prior: profile_rows(0, "0,10 200,9 400,13 600,12"),
  }

  expect records.layer_rows() == [
    "echoes,too_thin,blurs into other layers,280,300,2.900,,,,,,,",
    "does_not,too_thin,blurs into other layers,280,300,2.900,,,,,,,",
  ]
}

test "a layer that the kernels damp is judged by what's left of it" with scenarios {
  below = "0,0,10 20,100,9.5 40,200,9"
  strong = "{below} 60,300,13 80,400,12.5 100,500,12"
  records = Records {
    balloon: ascent_rows("seen", 0, strong)
      + ascent_rows("unseen", day, strong)
      + ascent_rows("damped", 2 * day, "{below} 60,300,10.4 80,400,9.9 100,500,9.4"),
    ground: scan_rows(0, "10,9.5,9,10.75,10.25,9.75")
      + scan_rows(day, "10,9.5,9,8.5,8,7.5")
      + scan_rows(2 * day, "10,9.5,9,8.5,8,7.5"),
    weights: own_weights(6, "0.5"),
    prior: profile_rows(0, "0,10 500,7.5"),
  }

  expect records.layer_rows() == [
    "seen,detected,,200,300,4.000,200,300,1.750,200,300,1.750,0",
    "unseen,missed,,200,300,4.000,200,300,1.750,,,,",
    "damped,too_thin,vanishes when blurred,200,300,1.400,,,,,,,",
  ]
}

test "--launch-reach lets kernels that touch the ground judge a layer at the launch"
    with scenarios {
  points = "0,2,2 20,100,6 40,200,5.5 60,300,5"
  records = Records {
    balloon: ascent_rows("seen", 0, points) + ascent_rows("unseen", day, points),
    ground: scan_rows(0, "3.2,5.7,5.05,4.4") + scan_rows(day, "7,6,5,4"),
    weights: "0,0,0.8 100,0,0.1 100,100,0.7 200,0,0.1 200,200,0.7 300,0,0.1 300,300,0.7",
    prior: profile_rows(0, "0,7 300,4"),
  }

  expect records.layer_rows("--launch-reach 2") == [
    "seen,detected,,2,100,4.000,0,100,2.500,0,100,2.500,0",
    "unseen,missed,,2,100,4.000,0,100,2.500,,,,",
  ]
}

// Layers that are confused with one in the prior.

// The air, the prior and the readings each have a temperature every 100 m.
fn retrieval(air: Str, prior: Str, weight: Str, readings: Str) -> Records {
  Records { ..unblurred(air, scan_rows(0, readings), weight), prior: scan_rows(0, prior) }
}

test "a layer isn't judged if the prior's own would be detected in its place" with scenarios {
  prior = "10,10,10,10,14"
  readings = each(prior, "10,10.6,10.55,10.5,10.45", "10,10,10,10,10", "10,10.6,10.55,10.5,12.45")

  // With a limit of 3 the layer is hidden too, but the prior's reason comes first.
  options = each("", "--min-ground-rise 3")
  expect retrieval("10,11.2,11.1,11,10.9", prior, "0.5", readings).layer_rows(options)
    == ["a,{confused},0,100,1.200,0,400,2.450,,,,"]
}

test "a prior's layer that's clear of the blurred one only confuses a match with it"
    with scenarios {
  (air, prior) = ("10,9.5,9,8.5,11.5,11,10.5,10", "10,12,11,10,9,8,7,6")
  (readings, verdict, ground) = each(
    (prior, confused, ",,,"),
    ("10,9.75,9.2,8.65,11.25,10.7,10.15,9.6", "detected,", "300,400,2.600,0"),
    ("10,10,10,10,10,10,10,10", "missed,", ",,,"),
    ("10,9.5,9,8.5,8,7.5,10,9.5", "displaced,", "500,600,2.500,200"),
    ("10,9,11,10,9,8,7,6", "displaced,", "100,200,2.000,-200"),
  )
  expect retrieval(air, prior, "0.9", readings).layer_rows()
    == ["a,{verdict},300,400,3.000,300,400,2.600,{ground}"]
}

test "a detection stands if the prior's layer would only be displaced" with scenarios {
  (air, prior) = ("10,16,15.8,15.6,15.4", "10,10,10,10,12")
  (readings, verdict, ground) = each(
    (prior, confused, ",,,"),
    ("10,13,12.9,12.8,12.7", "detected,", "0,100,3.000,-64.865"),
    ("10,10,10,10,10", confused, ",,,"),
  )
  expect retrieval(air, prior, "0.5", readings).layer_rows()
    == ["a,{verdict},0,100,6.000,0,400,3.700,{ground}"]
}

test "the prior's layers go by --min-ground-rise" with scenarios {
  (air, prior) = ("10,16,15.8,15.6,15.4", "10,10,10,10,12")
  (limit, verdict) = each(("2", confused), ("2.001", "missed,"))
  expect retrieval(air, prior, "0.5", "10,10,10,10,10").layer_rows("--min-ground-rise {limit}")
    == ["a,{verdict},0,100,6.000,0,400,3.700,,,,"]
}

test "a prior's layer that only touches the balloon's isn't the same layer" with scenarios {
  prior = "10,10,12,11,10"
  expect retrieval("10,14,13,12,11", prior, "0.5", prior).layer_rows()
    == ["a,{confused},0,100,4.000,0,200,2.500,,,,"]
}

test "a layer isn't judged by a far echo of it that the prior's layer swells" with scenarios {
  records = Records {
    balloon: ascent_rows("a", 0, "0,0,10 20,100,14 40,200,13 60,300,12 80,400,11"),
    ground: scan_rows(0, each("10,9,8,7,12", "10,13,12,7,7")),
    weights: "0,0,0.8 100,100,0.8 200,200,0.8 300,0,0.2 400,100,0.2",
    prior: profile_rows(0, "0,10 300,7 400,12"),
  }

  expect records.layer_rows() == ["a,{confused},0,100,4.000,300,400,6.000,,,,"]
}
