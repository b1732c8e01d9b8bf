// How the page writes times, durations and shares.
import ./rules/filtering { Filter }
import ./rules/group { Group, Share }
import ./rules/request { Tag }
import ./rules/selection { Selection }
import ./traffic/values { made_up_catalog }

const first_hour = 2

pub fn clock(second: Int) -> Text {
  "{(first_hour + second / 3600).zero_pad(2)}:{(second / 60 % 60).zero_pad(2)}"
}

// A duration is never rounded, so a percentile can be found again in the list of requests.
pub fn duration(ms: Int) -> Text {
  if ms < 1000 { return "{ms} ms" }
  places = if ms % 1000 == 0 { 0 } else if ms % 100 == 0 { 1 } else if ms % 10 == 0 { 2 } else { 3 }
  "{(F64(ms) / 1000.0).to_fixed(places)} s"
}

pub fn bounds(box: Selection) -> Text {
  times = "{clock(box.start_second())} to {clock(box.end_second())}"
  "{times}, {duration(box.low_ms())} to {duration(box.high_ms())}"
}

pub fn requests(count: Int) -> Text { count.with_noun("request", "requests") }

pub fn description(tags: [Tag]) -> Text {
  tags.map(tag => "{made_up_catalog.name(tag)}").join(" + ")
}

pub fn filter(applied: Filter) -> Text { "{applied.mode.label} {description(applied.description)}" }

pub fn count(share: Share) -> Text { "{share.count.with_commas()} of {share.total.with_commas()}" }

pub fn both_counts(group: Group) -> Text {
  "{count(group.inside)} in the box, {count(group.outside)} outside"
}

pub fn same_minutes(share: Share) -> Text { "{count(share)} outside in the same minutes" }

// Only none is 0%, and only all is 100%.
pub fn percent(share: Share) -> Text {
  if share.total == 0 { return "–" }
  rounded = (share.count * 200 + share.total) / (share.total * 2)
  if rounded == 0 and share.count > 0 { return "<1%" }
  if rounded == 100 and share.count < share.total { return ">99%" }
  "{rounded}%"
}

// The difference between two shares, in percentage points.
pub fn points(gap: Int) -> Text { gap.with_noun("point", "points") }

expect [0, 4, 5, 126, 995, 1000].map(count => percent(Share { count, total: 1000 }))
  == ["0%", "<1%", "1%", "13%", ">99%", "100%"]

expect [1, 1200].map(requests) == ["1 request", "1,200 requests"]
expect [0, 3599, 3600, 7200].map(clock) == ["02:00", "02:59", "03:00", "04:00"]

expect [999, 1000, 1250, 12_500, 3007].map(duration)
  == ["999 ms", "1 s", "1.25 s", "12.5 s", "3.007 s"]
