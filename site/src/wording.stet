// How the page writes times, durations and shares.
import ./rules/selection { Selection }

const first_hour = 2

pub fn clock(second: Int) -> Text {
  "{(first_hour + second / 3600).zero_pad(2)}:{(second / 60 % 60).zero_pad(2)}"
}

// A duration is never rounded, so a percentile can be found again in the list of requests.
pub fn duration(ms: Int) -> Text {
  if ms < 1000 { return "{ms} ms" }
  places = if ms % 1000 == 0 { 0 } else if ms % 100 == 0 { 1 } else if ms % 10 == 0 { 2 } else { 3 }
  "{(F64(ms) / 1000.0).to_fixed(places)} s"
}

pub fn bounds(box: Selection) -> Text {
  times = "{clock(box.start_second())} to {clock(box.end_second())}"
  "{times}, {duration(box.low_ms())} to {duration(box.high_ms())}"
}

pub fn requests(count: Int) -> Text { count.with_noun("request", "requests") }

expect [1, 1200].map(requests) == ["1 request", "1,200 requests"]
expect [0, 3599, 3600, 7200].map(clock) == ["02:00", "02:59", "03:00", "04:00"]

expect [999, 1000, 1250, 12_500, 3007].map(duration)
  == ["999 ms", "1 s", "1.25 s", "12.5 s", "3.007 s"]
