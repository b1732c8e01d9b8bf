import ./rules/request { longest_ms }
import ./traffic/traffic { two_hours }
import ./traffic/values { made_up_catalog, tags_of }

test "every duration reads back to the millisecond" {
  from = each(0, longest_ms - 60_000)
  for ms in from..=from + 60_000 {
    text = duration(ms)
    (number, unit) = text.cut(' ')
    scale = if unit == "s" { 1000.0 } else { 1.0 }
    expect number.to_float().map(it => (it * scale).round()) == F64(ms)
  }
}

test "a clock counts from the map's start, and goes round at midnight" {
  expect [0, 59, 60, 120].map(it => clock(it, two_hours)) == ["02:00", "02:59", "03:00", "04:00"]
  expect [3599, 3725].map(it => exact_clock(two_hours.moment(it))) == ["02:59:59", "03:02:05"]
  late = Timeline { start: -900, column_seconds: 900 }
  expect [0, 1, 120].map(it => clock(it, late)) == ["23:45", "00:00", "05:45"]
}

test "a column's date turns at midnight, and can be two days after the map's" {
  late = Timeline { start: -900, column_seconds: 900 }
  expect [0, 1, 96, 97].map(it => date(it, late))
    == ["1969-12-31", "1970-01-01", "1970-01-01", "1970-01-02"]
}

fn no_requests(is_made_up: Bool) -> Dataset {
  Dataset([], made_up_catalog, two_hours, is_made_up: is_made_up)
}

test "only a file's box reads as going past the ends of the scale" {
  (bottom, top, made_up, real) = each(
    (0, 0, "10 ms to 13 ms", "0 ms to 13 ms"),
    (1, 33, "13 ms to 25 s", "13 ms to 25 s"),
    (34, 34, "25 s to 32 s", "25 s and over"),
    (0, 34, "10 ms to 32 s", "0 ms and over"),
  )

  box = Selection { left: 0, right: 9, bottom, top }
  expect bounds(box, no_requests(true)) == "02:00 to 02:10, {made_up}"
  expect bounds(box, no_requests(false)) == "02:00 to 02:10, {real}"
}

test "only a file's values are named with their attributes" {
  tags = tags_of([:version(:v413), :customer(:ember)])
  expect description(tags, no_requests(true)) == "v4.13 + Ember"
  expect description(tags, no_requests(false)) == "version v4.13 + customer Ember"
}
