// Percentiles by nearest rank. Nothing is averaged, interpolated or read off the heat map's cells.
import ./request { Milliseconds, Request }

pub type Percent = Int where 1 <= it <= 100

pub fn percentile(requests: [Request], percent: Percent) -> Milliseconds? {
  claim (result is none) == requests.is_empty()

  // It's how long one of these requests took, and the least time that enough of them finished in.
  claim if result is some(ms) { requests.any(request => request.ms == ms) }
  claim if result is some(ms) {
    requests.count(request => request.ms < ms) * 100 < percent * requests.size
      and percent * requests.size <= requests.count(request => request.ms <= ms) * 100
  }

  if requests.is_empty() { return none }
  ordered = requests.sorted_by(request => request.ms)
  rank = (percent * requests.size).ceil_div(100)
  proof counts_around(ordered, rank - 1)
  ordered[rank - 1].ms
}

// In a sorted list, whatever is faster than a request comes before it, and nothing before it is
// slower.
proof fn counts_around(ordered: [Request], at: Int) {
  require 0 <= at < ordered.size and ordered.is_sorted_by(request => request.ms)

  spec ms = ordered[at].ms
  claim ordered.count(request => request.ms < ms) <= at
  claim ordered.count(request => request.ms <= ms) > at

  count_join(ordered[..at], ordered[at..], request => request.ms < ms)
  prove ordered[at..].count(request => request.ms < ms) == 0
  count_join(ordered[..at + 1], ordered[at + 1..], request => request.ms <= ms)
  prove ordered[..at + 1].count(request => request.ms <= ms) == at + 1
}
