const gap = GapLimit { height: 100, time: 60s }

fn row(seconds: Int, height: Height, temperature: Temperature?) -> Row {
  reading = temperature.map(degrees => Reading {
    distance: Metres.units(seconds * 10_000),
    temperature: degrees,
  })

  Row { time: Moment.from_seconds(seconds), height, reading }
}

fn heights(ascent: Ascent) -> List<Height> { ascent.samples.map(sample => sample.height) }

test "time, distance and temperature are interpolated between samples" {
  ascent = Ascent("a", [row(0, 0, 10), row(20, 100, 8)])
  expect ascent.at(25, gap)
    == Sample { time: Moment.from_seconds(5), height: 25, distance: 50, temperature: 9.5 }
}

test "nothing is known below the launch or above the burst" {
  ascent = Ascent("a", [row(0, 10, 10), row(20, 100, 8)])
  expect ascent.at(10, gap).temperature == 10
  expect ascent.at(100, gap).temperature == 8
  expect ascent.at(9.999, gap) fails :below_launch
  expect ascent.at(100.001, gap) fails :above_burst
}

test "a gap can be too long in height or in time, but its ends were measured" {
  ascent = Ascent("a", [row(0, 0, 10), row(60, 100, 9), row(70, 200.001, 8), row(131, 210, 7)])
  expect ascent.at(50, gap).temperature == 9.5
  expect ascent.at(150, gap) fails :in_gap
  expect ascent.at(205, gap) fails :in_gap
  expect ascent.at(200.001, gap).temperature == 8
}

test "dips and the fall after the burst are left out" {
  ascent = Ascent("a", [row(0, 0, 9), row(1, 20, 8), row(2, 15, 7), row(3, 30, 6), row(4, 25, 5)])
  expect heights(ascent) == [0, 20, 30]
  expect ascent.burst == 30
}

test "the fall doesn't fill in for a dropout before the burst" {
  ascent = Ascent("a", [row(0, 0, 9), row(1, 20, 8), row(2, 40, none), row(3, 30, 6)])
  expect ascent.at(30, gap) fails :in_gap
  expect ascent.at(41, gap) fails :above_burst
}

test "a wait on the ground isn't a gap" {
  ascent = Ascent("a", [row(0, 0, 15), row(900, 0, 10), row(910, 50, 9)])
  expect ascent.at(25, gap).temperature == 9.5
}

test "an ascent with no readings is one long gap" {
  expect Ascent("a", [row(0, 0, none), row(10, 50, none)]).at(each(0, 25, 50), gap) fails :in_gap
}

const reaching = GapLimit { ..gap, launch_reach: 5 }

test "a height within reach below the launch takes the last reading there" {
  ascent = Ascent("a", [row(0, 10, 15), row(7, 10, 10), row(20, 100, 8)])
  height: Height = each(5, 9.999)
  expect ascent.at(height, reaching)
    == Sample { time: Moment.from_seconds(7), height, distance: 70, temperature: 10 }
  expect ascent.at(4.999, reaching) fails :below_launch
  expect ascent.at(100.001, reaching) fails :above_burst
}

test "the launch reach is no help if the launch has no reading, however near the next one is" {
  ascent = Ascent("a", [row(0, 10, none), row(1, 11, each(some(8), none))])
  expect ascent.at(9, reaching) fails :below_launch
  expect ascent.at(10, reaching) fails :in_gap
}
