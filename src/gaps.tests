fn sizes(rows: [F64]) -> List<Int> { stretches(rows).map(stretch => stretch.end - stretch.start) }

test "rows that are coarse, or that widen gradually, have no gap" {
  rows: List<F64> = each(
    [5.0, 10.0, 20.0],
    [4.0, 7.0, 9.0, 11.0, 13.0, 15.0, 17.0, 20.0, 25.0],
    [10.0, 11.0, 12.0, 14.0, 16.0, 20.0, 25.0, 33.0],
  )
  expect sizes(rows) == [rows.size]
}

test "a gap is over a quarter wide, and over three times a step beside it" {
  expect sizes([11.9, 12.0, 15.0, 15.1]) == [4] and sizes([11.9, 12.0, 15.01, 15.1]) == [2, 2]
  expect sizes([10.0, 11.0, 14.6]) == [3] and sizes([10.0, 11.0, 14.7]) == [2, 1]
}

test "a row may be left by itself" {
  expect sizes([5.0, 6.0, 12.0, 19.0, 20.0]) == [2, 1, 2]
  expect sizes([5.0, 19.0, 20.0]) == [1, 2]
}
