// The minute that the map starts at, and how many each column has.
fn in_minutes(earliest: Int, latest: Int) -> (Int, Int) {
  timeline = Timeline.fitting(earliest, latest)
  (timeline.start / 60, timeline.column_seconds / 60)
}

test "each length of column lasts until its last second" {
  (minutes, next) = each((1, 2), (2, 5), (5, 10), (10, 15))
  expect in_minutes(0, minutes * 7200 - 1) == (0, minutes)
  expect in_minutes(0, minutes * 7200) == (0, next)
}

test "the first column starts a whole number of columns after midnight, even before 1970" {
  expect in_minutes(450, 450) == (7, 1)
  expect in_minutes(450, 7620) == (6, 2)
  expect in_minutes(899, 899 + day_seconds) == (0, 15)
  expect in_minutes(-1, 7140) == (-2, 2)
}
