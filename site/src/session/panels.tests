// Reads back every panel at once, and compares it with a plain model. So a panel that's given the
// wrong requests is noticed, whatever the box and the filters are.
import random { Rng }
import test_tabs { BrowserTab, css, open_tab }
import ../inquiry { Inquiry, Pins, read_address }
import ../rules/filtering { Filter, Mode }
import ../rules/grid { row_edges }
import ../rules/group { Share }
import ../rules/model { Labels, Model, ModelChart, Tally, made_up_labels, values_of }
import ../rules/request { Attribute, Request, Tag }
import ../rules/selection { Selection }
import ../testing/gestures { drag_between, pin }
import ../testing/plain_answers { percentile_figures, shades_for, slowest_ids }
import ../testing/read_back { drawn, first_cells }
import ../testing/sample_files { after_two, full_header }
import ../testing/scenes { opened_file }
import ../traffic/incidents { Incident, Script, script_for }
import ../traffic/traffic
import ../traffic/values { made_up_values, made_up_catalog, tags_of }
import ../wording

with test_tabs

fn is_boxed(request: Request, box: Selection?) -> Bool {
  edges = box else return false
  edges.left <= request.second / 60 <= edges.right
    and row_edges[edges.bottom] <= request.ms.clamp(10, 31_999) < row_edges[edges.top + 1]
}

fn is_above_or_below(request: Request, box: Selection?) -> Bool {
  edges = box else return false
  edges.left <= request.second / 60 <= edges.right and not is_boxed(request, box)
}

fn is_kept(request: Request, filter: Filter, labels: Labels) -> Bool {
  filter.description.all(
    tag => values_of(request, labels).has(labels[Int(tag.attribute)][tag.value])
  ) == (filter.mode == :only)
}

fn share(count: Int, total: Int) -> Text { "{count.with_commas()} of {total.with_commas()}" }

fn percent(count: Int, total: Int) -> Text { wording.percent(Share { count, total }) }

fn check_leads(tab: BrowserTab, model: Model, same_minutes: [Request]) {
  var gaps = List<Text>(), cards = List<Text>()
  for lead in model.leads() {
    Tally { values, inside, inside_total, outside, outside_total } = lead.tally
    looser = if lead.is_looser { "looser, " } else { "" }
    gap = "{looser}+{lead.tally.in_points(lead.tally.gap())} points"
    boxed = "{share(inside, inside_total)} in the box {percent(inside, inside_total)}"
    rest = "{share(outside, outside_total)} outside {percent(outside, outside_total)}"
    timed = lead.tally.against(same_minutes, labels: model.labels)
    (then, then_total) = (timed.outside, timed.outside_total)
    third = "{share(then, then_total)} outside in the same minutes {percent(then, then_total)}"
    warning = timed.warning().map(it => " {it}") else ""
    gaps.push(gap)
    cards.push("{values.join(" + ")} {gap} {boxed} {rest} {third}{warning}")
  }

  // Leads that tie may come in either order.
  expect tab.texts(css(".lead .gap")) == gaps.first_items(4)
  for card in tab.texts(css(".lead .summary")) { expect cards.has(card) }

  warned = tab.texts(css(".lead .summary")).filter(card => card.ends_with("timing"))
  expect tab.texts(css(".unsure .summary")) == warned
  expect tab.count(css(".timing-note")) == if warned.is_empty() { 0 } else { 1 }
}

// Where something unusual falls short of a lead, the page names the threshold that it missed.
fn check_reason(tab: BrowserTab, model: Model) {
  for reason in tab.texts(css(".no-leads")) {
    for tally in model.unusual() {
      if tally.is_tiny() {
        expect reason.contains("20")
      } else if tally.gap() * 10 < tally.inside_total * tally.outside_total {
        expect reason.contains("10 points")
      } else {
        expect reason.contains("each of its values")
      }
    }
  }
}

fn verdict(chart: ModelChart) -> Text {
  if chart.tallies[0].is_tiny() { return "Too few to rank" }
  if chart.tallies.all(it => it.gap() == 0) { return "No difference" }
  points = chart.points().with_noun("point", "points")
  if chart.is_beyond_chance { return "Differs by {points}" }
  if chart.tallies.any(it => it.is_uneven()) { return "{points}, no clear suspect" }
  "{points}, could be chance"
}

// A chart's rows, which leave a value's attribute to the title.
fn rows_of(chart: ModelChart, pinned: [Text]) -> List<Tally> {
  listed = chart.listed(pinned)
  rows = listed.map(it => Tally {
    ..it,
    values: [it.values[0].trim_prefix("{chart.title.lower_ascii()} ")],
  })

  others = chart.tallies.filter(it => not listed.has(it))
  if others.is_empty() { return rows }
  rows + [
    Tally {
      ..others[0],
      values: [others.size.with_noun("other value", "other values")],
      inside: others.sum(it => it.inside),
      outside: others.sum(it => it.outside),
    },
  ]
}

fn check_charts(tab: BrowserTab, model: Model, has_box: Bool, pinned: [Text]) {
  charts = model.charts()
  expect tab.texts(css(".chart header"))
    == charts.map(it => if has_box { "{it.title} {verdict(it)}" } else { it.title })
  expect tab.texts(css(".verdict.clear")) == charts.filter(it => it.is_beyond_chance).map(verdict)
  tallies = charts.flat_map(chart => rows_of(chart, pinned))
  values = tallies.filter(it => not it.values[0].contains("other value"))
  expect tab.texts(css(".chart .name")) == tallies.flat_map(it => it.values)
  expect tab.texts(css(".chart .tiny .name"))
    == values.filter(it => has_box and it.is_tiny()).flat_map(it => it.values)
  expect tab.texts(css(".chart [disabled] .name"))
    == values.filter(it => it.inside == 0 and it.outside == 0).flat_map(it => it.values)
  expect tab.texts(css(".chart .inside b"))
    == tallies.filter(_ => has_box).map(it => percent(it.inside, it.inside_total))
  expect tab.texts(css(".chart .outside b"))
    == tallies.map(it => percent(it.outside, it.outside_total))
  for i, chart in charts {
    panel = ".chart:nth-child({i + 1})"
    pin_count = chart.tallies.count(it => pinned.has(it.values[0]))
    expect tab.count(css("{panel} .pinned")) == pin_count
    for j, tally in rows_of(chart, pinned) {
      (boxed, rest) =
        (share(tally.inside, tally.inside_total), share(tally.outside, tally.outside_total))
      counts: Text = if has_box { "{boxed} in the box, {rest} outside" } else { rest }
      row: Text = if j < pin_count { ".pinned" } else { "li:nth-child({j + 1 - pin_count})" }
      expect tab.attribute(css("{panel} {row} .value"), "data-tip") == counts
      if j < pin_count { expect tab.texts(css("{panel} .counts")) == [counts] }
    }
  }
}

fn script_of(asked: Inquiry) -> Script {
  :incident(named, seed) = asked.source else panic("a file has no script")
  script_for(named, seed)
}

fn check_page(tab: BrowserTab, asked: Inquiry) {
  :incident(_, seed) = asked.source else panic("a file's requests aren't made up")
  check_panels(tab, asked, traffic.generate(script_of(asked), seed).requests, made_up_labels)
}

fn check_panels(
  tab: BrowserTab,
  asked: Inquiry,
  all: [Request],
  labels: Labels,
  pins: Pins = Map(),
) {
  kept = all.filter(request => asked.filters.all(filter => is_kept(request, filter, labels)))
  inside = kept.filter(it => is_boxed(it, asked.box))
  outside = kept.filter(it => not is_boxed(it, asked.box))
  has_box = asked.box is not none

  showing = if asked.filters.is_empty() {
    "All {all.size.with_commas()}"
  } else {
    share(kept.size, all.size)
  }

  expect tab.texts(css(".showing")) == ["{showing} requests"]
  if has_box {
    expect tab.texts(css(".outline, .key span")) == [
      inside.size.with_noun("request", "requests"),
      "{inside.size.with_commas()} in the box",
      "{outside.size.with_commas()} outside",
    ]
  }

  for (name, side) in [("inside", inside), ("outside", outside)] {
    expect drawn(tab, name) == shades_for(side)
    expect tab.texts(css(".reading.{name} b"))
      == if side.is_empty() { [] } else { percentile_figures(side) }
  }

  listed = slowest_ids(if has_box { inside } else { kept }).first_items(10).list()
  expect tab.texts(css(first_cells)) == listed

  model = Model(inside, outside, labels: labels)
  check_leads(tab, model, kept.filter(it => is_above_or_below(it, asked.box)))
  check_reason(tab, model)
  check_charts(tab, model, has_box, pins.map((attribute, value) => labels[Int(attribute)][value]))
}

fn open_inquiry(asked: Inquiry) -> BrowserTab { open_tab("/{asked.address()}") }

test "every panel agrees with the model, however little is on either side" {
  set_time_limit(2m)
  address = each(
    "?filters=only-eu_west~without-v413-cart",  // No box
    "?box=10-20-26-28",                         // An empty box
    "?box=0-119-31-34",                         // A handful, all from one customer
    "?box=0-119-29-34",                         // The same handful among others
    // A cause with too few requests
    "?box=69-69-14-32&filters=only-eu_west",
    "?box=40-60-0-34",  // A sure gap of under ten points
    "?box=0-119-0-30",  // A handful outside
    "?box=0-119-0-34",  // Nothing outside
    // One group that isn't tiny
    "?box=70-70-0-34&filters=only-ap_south",
    // No requests at all
    "?box=0-59-0-34&filters=only-cart~without-cart",
  )

  asked = read_address(address)
  check_page(open_inquiry(asked), asked)
}

fn with_filter(asked: Inquiry, mode: Mode, name: Str) -> Inquiry {
  labels = name.split_text(" + ").list()
  filter = Filter {
    mode,
    description: tags_of(made_up_values.filter(it => labels.has(it.label()))),
  }

  Inquiry { ..asked, filters: asked.filters + [filter] }
}

type Click = keep_lead(Int) | hide_lead(Int) | keep_value(Text) | remove_filter(Int) | toggle_box

// Clicks something at random, and returns what the page should then be about.
fn click_at_random(tab: BrowserTab, edit rng: Rng, asked: Inquiry) -> Inquiry {
  names = tab.texts(css(".lead .description"))
  var clicks: List<Click> = [:toggle_box]
  if not names.is_empty() {
    clicks += [:keep_lead(rng.below(names.size)), :hide_lead(rng.below(names.size))]
  }

  if not asked.filters.is_empty() { clicks.push(:remove_filter(rng.below(asked.filters.size))) }
  if rng.choice(tab.texts(css(".value[aria-pressed=false]:not([disabled]) .name"))) is some(name) {
    clicks.push(:keep_value(name))
  }

  match clicks[rng.below(clicks.size)] {
    :keep_lead(i) => {
      tab.click(css(".lead:nth-child({i + 1}) .summary"))
      with_filter(asked, :only, names[i])
    }
    :hide_lead(i) => {
      tab.click("Hide {names[i]}")
      with_filter(asked, :without, names[i])
    }
    :keep_value(name) => {
      tab.click(css(".value", showing: name))
      with_filter(asked, :only, name)
    }
    :remove_filter(i) => {
      name = asked.filters[i].description.map(tag => "{made_up_catalog.name(tag)}").join(" + ")
      tab.click("Remove filter: {asked.filters[i].mode.label} {name}")
      Inquiry { ..asked, filters: asked.filters.filter(it => it != asked.filters[i]) }
    }
    :toggle_box if asked.box is none => {
      tab.click("Draw one for me")
      Inquiry { ..asked, box: script_of(asked).hint }
    }
    :toggle_box => {
      tab.click("Clear the box")
      Inquiry { ..asked, box: none }
    }
  }
}

test "every panel follows each click, and goes back with Back" {
  set_time_limit(3m)
  opened = Incident.all[each(0..Incident.all.size)]
  var rng = random.new(Int(opened))
  var history: List<Inquiry> = [
    Inquiry { source: :incident(opened, 7), box: script_for(opened, 7).hint },
  ]
  tab = open_inquiry(history[0])
  check_page(tab, history[0])
  for step in 0..6 {
    history.push(click_at_random(tab, edit rng, history[step]))

    // The click may leave another button under the pointer, which the map would preview.
    tab.hover(css("h1"))
    check_page(tab, history[step + 1])
  }

  for _ in 0..3 { tab.back() }
  check_page(tab, history[3])
}

data MadeFile { text: Text, requests: List<Request>, labels: Labels }

// Two hours of rows in no order, with values that all the attributes share, and durations off both
// ends of the scale. In the second hour, one version is slow in one region.
fn random_file(edit rng: Rng) -> MadeFile {
  var text: Text = full_header, rows = List<(Size, Int, List<Text>)>()
  for i in 0..1500 {
    second = if i == 0 { 0 } else { rng.below(7200) }
    cells = [3, 9, 40, 12].map(count => "{rng.below(rng.between(1, count))}")
    is_slow = second >= 3600 and cells[..2] == ["0", "1"]
    ms = rng.below(if is_slow or rng.chance(0.02) { 90_000 } else { 200 })
    text.add("{after_two(second)},{ms},{cells.join(",")}\n")
    rows.push((second, ms, cells))
  }

  names = [0, 1, 2, 3].map(at => {
    found = rows.group_by(row => row.2[at])
    found.keys().sorted().sorted_by(name => -found[name].size)
  })

  requests = List.filled_by(rows.size, i => {
    (second, ms, cells) = rows[i]
    values = [0, 1, 2, 3].filter_map(at => names[at].find(cells[at]))
    Request {
      id: i + 2,
      second,
      column: second / 60,
      ms,
      version: values[0],
      region: values[1],
      customer: values[2],
      endpoint: values[3],
    }
  })

  labels =
    Attribute.all.map(attribute => names[Int(attribute)].map(name => "{attribute.name} {name}"))
  MadeFile { text, requests, labels }
}

test "every panel of a file agrees with the model, through a box, a filter and Back" {
  set_time_limit(3m)
  (left, right, bottom, top) =
    each((60, 119, 20, 34), (0, 119, 0, 0), (30, 119, 0, 34), (0, 119, 34, 34))
  var rng = random.new(left + top)
  MadeFile { text, requests, labels } = random_file(edit rng)
  tab = opened_file("random.csv", text)
  check_panels(tab, Inquiry {}, requests, labels)

  boxed = Inquiry { box: Selection { left, right, bottom, top } }
  drag_between(tab, (left, bottom), (right, top))
  check_panels(tab, boxed, requests, labels)

  value = labels[1].find("region 1") else panic("the file has that region")
  tab.click(css(".chart-region .value:has([title='1'])"))
  tab.hover(css("h1"))
  only = Filter { mode: :only, description: [Tag { attribute: :region, value }] }
  check_panels(tab, Inquiry { ..boxed, filters: [only] }, requests, labels)
  tab.back()
  check_panels(tab, boxed, requests, labels)
}

// The pins are the region that's the cause, and the rarest customer, which is a tiny group.
test "every panel agrees with the model while values are pinned, even if they're filtered out" {
  set_time_limit(3m)
  var rng = random.new(each(1, 2))
  MadeFile { text, requests, labels } = random_file(edit rng)
  tab = opened_file("random.csv", text)
  (region, customer) = (labels[1].find("region 1") else panic("no region 1"), labels[2].size - 1)
  pin(tab, "Pin a region", "1")
  pin(tab, "Pin a customer", labels[2][customer].trim_prefix("customer "))
  var asked = Inquiry {}, pins = Pins()
  pins[:region] = region
  pins[:customer] = customer
  check_panels(tab, asked, requests, labels, pins: pins)

  drag_between(tab, (60, 20), (119, 34))
  asked.box = Selection { left: 60, right: 119, bottom: 20, top: 34 }
  check_panels(tab, asked, requests, labels, pins: pins)

  value = labels[1].find("region 0") else panic("no region 0")
  tab.click(css(".chart-region .value:has([title='0'])"))
  tab.hover(css("h1"))
  asked.filters = [Filter { mode: :only, description: [Tag { attribute: :region, value }] }]
  check_panels(tab, asked, requests, labels, pins: pins)

  tab.click(css(".chart-region .pin-heading button"))
  tab.hover(css("h1"))
  pins.retain((attribute, _) => attribute == :customer)
  check_panels(tab, asked, requests, labels, pins: pins)
}
