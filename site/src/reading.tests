// Helpers for the page's tests. They work answers out plainly, without the page's own rules.
import test_tabs { BrowserTab, css }
import ./rules/grid { row_edges }
import ./rules/request { Request }
import ./traffic/incidents { script_for }
import ./traffic/traffic
import ./wording
import ./traffic/values { Region, Version }

// The requests of the incident that the page opens with.
pub fn first_traffic() -> List<Request> { traffic.generate(script_for(:smear, 1), 1).requests }

// Points at the middle of a cell, where row 0 is the bottom one.
pub fn point_at_cell(tab: BrowserTab, column: Int, row: Int) {
  tab.point_at(css("#map"), F64(column) + 0.5, 34.5 - F64(row))
}

pub fn drag_between(tab: BrowserTab, from: (Int, Int), to: (Int, Int)) {
  point_at_cell(tab, from.0, from.1)
  tab.pointer_down()
  point_at_cell(tab, to.0, to.1)
  tab.pointer_up()
}

pub fn box_the_smear(tab: BrowserTab) { drag_between(tab, (45, 29), (100, 18)) }

// The key isn't let go, and no time passes.
pub fn hold(tab: BrowserTab, key: Str, presses: Int) {
  tab.key_down(key)
  for _ in 1..presses { tab.key_repeat(key) }
}

// The lines that were copied, apart from the last, which has to be a link to this view.
pub fn copied_lines(tab: BrowserTab) -> List<Text> {
  var lines = (tab.copied() else "").lines().map(line => "{line}")
  link = lines.pop() else ""
  expect link.starts_with("http") and link.ends_with(tab.address())
  lines
}

// The same box, as a link.
pub const smear_address = "/?box=45-100-18-29"

pub fn is_in_smear(request: Request) -> Bool {
  2700 <= request.second < 6060 and 630 <= request.ms < 10_000
}

pub fn percent_of(requests: [Request], is_counted: fn(Request) -> Bool) -> F64 {
  F64(requests.count(is_counted)) * 100.0 / F64(requests.size)
}

pub fn is_culprit(request: Request) -> Bool {
  request.version == Int(Version.v413) and request.region == Int(Region.eu_west)
}

// The shade that's drawn at each place, such as "12 34", in one layer of the map.
pub fn drawn(tab: BrowserTab, layer: Str) -> Map<Text, Int> {
  var shades = Map<Text, Int>()
  for shade in 0..7 {
    path = tab.attribute(css("#map .{layer} .shade-{shade}"), "d") else ""
    for piece in path.split('M') {
      if not piece.is_empty() { shades[piece.cut('h').0] = shade }
    }
  }

  shades
}

pub fn shades_for(requests: [Request]) -> Map<Text, Int> {
  var shades = Map<Text, Int>()
  for place, found in requests.group_by(
    it => "{it.second / 60} {row_edges[1..35].count(edge => edge > it.ms)}"
  ) {
    shades[place] = [2, 4, 8, 16, 24, 32].count(floor => found.size >= floor)
  }

  shades
}

// Counts up through the requests until enough of them are covered.
pub fn counted_up(requests: [Request], percent: Int) -> Int {
  for before, ms in requests.map(it => it.ms).sorted() {
    if (before + 1) * 100 >= requests.size * percent { return ms }
  }

  panic("there are no requests")
}

pub fn percentile_figures(requests: [Request]) -> List<Text> {
  [50, 75, 90, 99, 100].map(percent => wording.duration(counted_up(requests, percent)))
}

pub const first_cells = "tbody tr > :first-child"

pub fn slowest_ids(requests: [Request]) -> List<Text> {
  requests.sorted_by(it => -it.ms).map(it => "#{it.id.zero_pad(5)}")
}
