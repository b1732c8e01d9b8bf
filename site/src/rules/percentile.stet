// Percentiles by nearest rank. Nothing is averaged, interpolated or read off the heat map's cells.
import ./request { Milliseconds, Request }

pub type Percent = Int where 1 <= it <= 100

// `ms` is how long one of these requests took, and the least time that enough of them finished in.
spec fn is_percentile(ms: Int, percent: Int, requests: [Request]) -> Bool {
  requests.any(request => request.ms == ms)
    and requests.count(request => request.ms < ms) * 100 < percent * requests.size
    and requests.count(request => request.ms <= ms) * 100 >= percent * requests.size
}

// One duration for each of `percents`, or none at all if there are no requests.
pub fn percentiles(requests: [Request], percents: [Percent]) -> List<Milliseconds> {
  claim result.size == if requests.is_empty() { 0 } else { percents.size }
  claim every i, ms in result { is_percentile(ms, percents[i], requests) }

  if requests.is_empty() { return [] }
  var ordered = requests.list()
  ordered.sort_by_int(request => request.ms)
  percents.map(percent => at_rank(ordered, percent))
}

fn at_rank(ordered: [Request], percent: Percent) -> Milliseconds {
  proved require ordered.size > 0 and ordered.is_sorted_by(request => request.ms)
  claim is_percentile(result, percent, ordered)

  rank = (percent * ordered.size).ceil_div(100)
  ms = ordered[rank - 1].ms

  // Nothing from this request on is faster than it, and nothing up to it is slower.
  proof count_join(ordered[..rank - 1], ordered[rank - 1..], request => request.ms < ms)
  prove ordered[rank - 1..].count(request => request.ms < ms) == 0
  prove ordered[..rank].count(request => request.ms <= ms) == rank
  ms
}
