// The time that the map's columns cover.
import ./grid { Column, columns }

pub const day_seconds = 86_400

const column_choices = [60, 120, 300, 600, 900]

// `start` is in seconds since 1970 began, in UTC.
pub data Timeline { start: Int, column_seconds: Int } where 60 <= column_seconds <= 900

// Columns of this many seconds reach `latest`, if they begin with the one that holds `earliest`.
spec fn fits(seconds: Int, earliest: Int, latest: Int) -> Bool {
  latest < earliest - earliest.floor_mod(seconds) + 120 * seconds
}

// The shortest columns that fit requests at these two times, and all between.
pub fn Timeline.fitting(earliest: Int, latest: Int) -> Timeline {
  require 0 <= latest - earliest <= day_seconds
  spec seconds = result.column_seconds
  claim seconds == 60 or seconds == 120 or seconds == 300 or seconds == 600 or seconds == 900
  claim result.start <= earliest < result.start + seconds and latest < result.start + 120 * seconds
  claim result.start.floor_mod(86_400) % seconds == 0
  claim every minutes in [1, 2, 5, 10] {
    if minutes * 60 < seconds { not fits(minutes * 60, earliest, latest) }
  }

  for column_seconds in column_choices {
    start = earliest.floor_div(column_seconds) * column_seconds
    if latest - start < columns * column_seconds { return Timeline { start, column_seconds } }
  }

  panic("the longest columns cover more than a day")
}

// Here and below, a `second` counts from the start of the map.
pub spec fn is_in_column(second: Int, column: Int, timeline: Timeline) -> Bool {
  column * timeline.column_seconds <= second < (column + 1) * timeline.column_seconds
}

pub fn Timeline.column_of(self, second: Size) -> Column {
  claim is_in_column(second, result, self)

  second / @column_seconds
}

pub fn Timeline.first_second(self, column: Int) -> Int { column * @column_seconds }

pub fn Timeline.moment(self, second: Int) -> Moment { Moment.from_ms((@start + second) * 1000) }
