fn reading(seconds: Int, temperature: Temperature) -> GroundReading {
  GroundReading { time: Moment.from_seconds(seconds), temperature }
}

test "the nearest reading is found in an unsorted record, and the earlier one wins a tie" {
  series = Series([reading(200, 3), reading(0, 1), reading(100, 2)])
  found = [-500, 50, 51, 100, 900].map(at => series.nearest(Moment.from_seconds(at))?.temperature)
  expect found == [1, 1, 2, 2, 3]
}

test "two readings can't have the same time" {
  expect Series([reading(0, 1), reading(100, 2), reading(0, 3)]) fails RepeatedTime { .. }
}
