// Finds a row that a file gives twice.

// Sorts the rows by this key, and returns the lowest key that two of them have.
pub fn sort_and_find_repeat<T, K: Ordered + Equal + Plain>(
  edit rows: List<T>,
  key: fn(T) -> K,
) -> K? {
  rows.sort_by(key)
  for i in 1..rows.size {
    if key(rows[i - 1]) == key(rows[i]) { return key(rows[i]) }
  }

  none
}

test "rows are sorted, and the lowest key that's repeated is found" {
  var rows: List<Int> = [32, 21, 10, 31, 22]
  expect sort_and_find_repeat(edit rows, row => row / 10) == 2
  expect sort_and_find_repeat(edit rows, row => row) is none
  expect rows == [10, 21, 22, 31, 32]
}
