fn scan(seconds: Int, temperature: Temperature) -> Scan {
  Scan { time: Moment.from_seconds(seconds), temperature }
}

test "the nearest scan is found in an unsorted record, and the earlier one wins a tie" {
  series = Series([scan(200, 3), scan(0, 1), scan(100, 2)])
  found = [-500, 50, 51, 100, 900].map(at => series.nearest(Moment.from_seconds(at))?.temperature)
  expect found == [1, 1, 2, 2, 3]
}

test "two scans can't have the same time" {
  expect Series([scan(0, 1), scan(100, 2), scan(0, 3)]) fails RepeatedTime { .. }
}
