// Helpers for the page's tests. They work answers out plainly, without the page's own rules.
import test_tabs { BrowserTab, css }
import ./rules/request { Request }
import ./traffic/incidents { script_for }
import ./traffic/traffic

// The requests of the incident that the page opens with.
pub fn first_traffic() -> List<Request> { traffic.generate(script_for(:smear, 1), 1) }

// Points at the middle of a cell, where row 0 is the bottom one.
pub fn point_at_cell(tab: BrowserTab, column: Int, row: Int) {
  tab.point_at(css("#map"), F64(column) + 0.5, 34.5 - F64(row))
}

pub fn drag_between(tab: BrowserTab, from: (Int, Int), to: (Int, Int)) {
  point_at_cell(tab, from.0, from.1)
  tab.pointer_down()
  point_at_cell(tab, to.0, to.1)
  tab.pointer_up()
}

pub fn box_the_smear(tab: BrowserTab) { drag_between(tab, (45, 29), (100, 18)) }

// The same box, as a link.
pub const smear_address = "/?box=45-100-18-29"

pub fn is_in_smear(request: Request) -> Bool {
  2700 <= request.second < 6060 and 630 <= request.ms < 10_000
}

pub fn percent_of(requests: [Request], is_counted: fn(Request) -> Bool) -> F64 {
  F64(requests.count(is_counted)) * 100.0 / F64(requests.size)
}

pub fn is_culprit(request: Request) -> Bool {
  request.version == :v413 and request.region == :eu_west
}
