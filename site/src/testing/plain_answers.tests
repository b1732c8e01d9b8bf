// Works out what the page should show, plainly and without its rules.
import ../rules/grid { row_edges }
import ../rules/request { Request }
import ../wording

pub fn percent_of(requests: [Request], is_counted: fn(Request) -> Bool) -> F64 {
  F64(requests.count(is_counted)) * 100.0 / F64(requests.size)
}

pub fn shades_for(requests: [Request]) -> Map<Text, Int> {
  var shades = Map<Text, Int>()
  for place, found in requests.group_by(
    it => "{it.second / 60} {row_edges[1..35].count(edge => edge > it.ms)}"
  ) {
    shades[place] = [2, 4, 8, 16, 24, 32].count(floor => found.size >= floor)
  }

  shades
}

// Counts up through the requests until enough of them are covered.
pub fn counted_up(requests: [Request], percent: Int) -> Int {
  for before, ms in requests.map(it => it.ms).sorted() {
    if (before + 1) * 100 >= requests.size * percent { return ms }
  }

  panic("there are no requests")
}

pub fn percentile_figures(requests: [Request]) -> List<Text> {
  [50, 75, 90, 99, 100].map(percent => wording.duration(counted_up(requests, percent)))
}

pub fn slowest_ids(requests: [Request]) -> List<Text> {
  requests.sorted_by(it => -it.ms).map(it => "#{it.id.zero_pad(5)}")
}
