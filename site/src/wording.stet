// How the page writes times, durations and shares.
import time
import ./rules/filtering { Filter }
import ./rules/group { Share }
import ./rules/request { Tag }
import ./rules/selection { Selection }
import ./rules/timeline { Timeline, day_seconds }
import ./subject { Subject }

pub fn exact_clock(moment: Moment) -> Text {
  time.TimeOfDay { hour, minute, second, .. } = time.time_of_day(moment)
  [hour, minute, second].map(part => part.zero_pad(2)).join(":")
}

// When a column starts, to the minute.
pub fn clock(column: Int, timeline: Timeline) -> Text {
  exact_clock(timeline.moment(timeline.first_second(column))).cut_last(':').0
}

// The day that a column starts on.
pub fn date(column: Int, timeline: Timeline) -> Text {
  "{time.date(timeline.moment(timeline.first_second(column)))}"
}

// From the start of one column to the start of another. Over a day or more the clock alone would
// mislead, so both ends have their dates.
pub fn span(from: Int, to: Int, timeline: Timeline, with_first_date: Bool = false) -> Text {
  is_long = timeline.first_second(to) - timeline.first_second(from) >= day_seconds
  "{when(from, timeline, is_long or with_first_date)} to {when(to, timeline, is_long)}"
}

fn when(column: Int, timeline: Timeline, with_date: Bool) -> Text {
  if with_date {
    "{date(column, timeline)} {clock(column, timeline)}"
  } else {
    clock(column, timeline)
  }
}

// A duration is never rounded, so a percentile can be found again in the list of requests.
pub fn duration(ms: Int) -> Text {
  if ms < 1000 { return "{ms} ms" }
  places = if ms % 1000 == 0 { 0 } else if ms % 100 == 0 { 1 } else if ms % 10 == 0 { 2 } else { 3 }
  "{(F64(ms) / 1000.0).to_fixed(places)} s"
}

pub fn bounds(box: Selection, subject: Subject) -> Text {
  times = span(box.left, box.right + 1, subject.dataset().timeline)
  low = duration(if box.reaches_bottom() and subject.may_go_off_scale() { 0 } else { box.low_ms() })
  if box.reaches_top() and subject.may_go_off_scale() { return "{times}, {low} and over" }
  "{times}, {low} to {duration(box.high_ms())}"
}

pub fn requests(count: Int) -> Text { count.with_noun("request", "requests") }

pub fn tag(named: Tag, subject: Subject) -> Text {
  name = subject.dataset().catalog.name(named)
  if subject.may_have_unclear_names() { "{named.attribute.name} {name}" } else { "{name}" }
}

pub fn description(tags: [Tag], subject: Subject) -> Text {
  tags.map(it => tag(it, subject)).join(" + ")
}

pub fn filter(applied: Filter, subject: Subject) -> Text {
  "{applied.mode.label} {description(applied.description, subject)}"
}

pub fn count(share: Share) -> Text { "{share.count.with_commas()} of {share.total.with_commas()}" }

pub fn both_counts(inside: Share, outside: Share) -> Text {
  "{count(inside)} in the box, {count(outside)} outside"
}

pub fn same_minutes(share: Share) -> Text { "{count(share)} outside in the same minutes" }

// Only none is 0%, and only all is 100%.
pub fn percent(share: Share) -> Text {
  if share.total == 0 { return "–" }
  rounded = (share.count * 200 + share.total) / (share.total * 2)
  if rounded == 0 and share.count > 0 { return "<1%" }
  if rounded == 100 and share.count < share.total { return ">99%" }
  "{rounded}%"
}

// The difference between two shares, in percentage points.
pub fn points(gap: Int) -> Text { gap.with_noun("point", "points") }

expect [0, 4, 5, 126, 995, 1000].map(count => percent(Share { count, total: 1000 }))
  == ["0%", "<1%", "1%", "13%", ">99%", "100%"]

expect [1, 1200].map(requests) == ["1 request", "1,200 requests"]

expect [999, 1000, 1250, 12_500, 3007].map(duration)
  == ["999 ms", "1 s", "1.25 s", "12.5 s", "3.007 s"]
