import ./files/opened { FileId, Opened }
import ./rules/dataset { Dataset }
import ./rules/grid { Column, columns }
import ./rules/request { longest_ms }
import ./subject { Scenario }
import ./traffic/incidents { script_for }
import ./traffic/traffic { two_hours }
import ./traffic/values { made_up_catalog, tags_of }

const an_incident = Subject.incident(Scenario {
  incident: :smear,
  script: script_for(:smear, 1),
  dataset: Dataset([], made_up_catalog, two_hours),
})

// It has an incident's values and times, so that any difference comes from its being a file.
fn a_file(timeline: Timeline = two_hours) -> Subject {
  :file(Opened {
    id: FileId { name: "a.csv", fingerprint: "0f" },
    dataset: Dataset([], made_up_catalog, timeline),
    skipped: [],
  })
}

test "every duration reads back to the millisecond" {
  from = each(0, longest_ms - 60_000)
  for ms in from..=from + 60_000 {
    text = duration(ms)
    (number, unit) = text.cut(' ')
    scale = if unit == "s" { 1000.0 } else { 1.0 }
    expect number.to_float().map(it => (it * scale).round()) == F64(ms)
  }
}

test "a clock counts from the map's start, and goes round at midnight" {
  expect [0, 59, 60, 120].map(it => clock(it, two_hours)) == ["02:00", "02:59", "03:00", "04:00"]
  expect [3599, 3725].map(it => exact_clock(two_hours.moment(it))) == ["02:59:59", "03:02:05"]
  late = Timeline { start: -900, column_seconds: 900 }
  expect [0, 1, 120].map(it => clock(it, late)) == ["23:45", "00:00", "05:45"]
}

test "a column's date turns at midnight, and can be two days after the map's" {
  late = Timeline { start: -900, column_seconds: 900 }
  expect [0, 1, 96, 97].map(it => date(it, late))
    == ["1969-12-31", "1970-01-01", "1970-01-01", "1970-01-02"]
}

// How a person reads "14:00 to 15:00": it ends when the clock next shows that, unless it has dates.
fn time_read(words: Str) -> Duration? {
  [from, to] = words.split_text(" to ") else return none
  if from.has(' ') {
    return try time.parse("{to}:00Z") - try time.parse("{from}:00Z")
  }

  gap = try time.parse("2000-01-01 {to}:00Z") - try time.parse("2000-01-01 {from}:00Z")
  if gap < 0s { gap + 24h } else { gap }
}

test "a box's words read as its real length, and only have dates if they need them" (
  start: i32,
  left: Column,
) {
  for column_seconds in [60, 120, 300, 600, 900] {
    timeline = Timeline { start: start / 900 * 900, column_seconds }
    subject = a_file(timeline: timeline)
    for right in left..columns {
      words = bounds(Selection { left, right, bottom: 0, top: 0 }, subject)
      length = 1s * column_seconds * (right + 1 - left)
      expect time_read(words.cut(',').0) == length
      expect words.has('-') == (length >= 24h)
    }
  }
}

test "only a file's box reads as going past the ends of the scale" {
  (bottom, top, made_up, real) = each(
    (0, 0, "10 ms to 13 ms", "0 ms to 13 ms"),
    (1, 33, "13 ms to 25 s", "13 ms to 25 s"),
    (34, 34, "25 s to 32 s", "25 s and over"),
    (0, 34, "10 ms to 32 s", "0 ms and over"),
  )

  box = Selection { left: 0, right: 9, bottom, top }
  expect bounds(box, an_incident) == "02:00 to 02:10, {made_up}"
  expect bounds(box, a_file()) == "02:00 to 02:10, {real}"
}

test "only a file's values are named with their attributes" {
  tags = tags_of([:version(:v413), :customer(:ember)])
  expect description(tags, an_incident) == "v4.13 + Ember"
  expect description(tags, a_file()) == "version v4.13 + customer Ember"
}
