// Reads what the page shows, where that takes more than its text.
import test_tabs { BrowserTab, css }

pub const first_cells = "tbody tr > :first-child"

// The shade that's drawn at each place, such as "12 34", in one layer of the map.
pub fn drawn(tab: BrowserTab, layer: Str) -> Map<Text, Int> {
  var shades = Map<Text, Int>()
  for shade in 0..7 {
    path = tab.attribute(css("#map .{layer} .shade-{shade}"), "d") else ""
    for piece in path.split('M') {
      if not piece.is_empty() { shades[piece.cut('h').0] = shade }
    }
  }

  shades
}

// The lines that were copied, apart from the last, which has to be a link to this view.
pub fn copied_lines(tab: BrowserTab) -> List<Text> {
  var lines = (tab.copied() else "").lines().map(line => "{line}")
  link = lines.pop() else ""
  expect link.starts_with("http") and link.ends_with(tab.address())
  lines
}

pub fn asks_for(tab: BrowserTab, name: Str) -> Bool {
  tab.is_visible("Open {name} to see this") and tab.count(css("#map, .chart, table")) == 0
}
