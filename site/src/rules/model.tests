// A slow, plain version of README.md's "How it ranks", for tests to compare with. It calls none of
// the rules, and has no census, no shortcuts in its search and no floats.
import ./request { Request }
import ../traffic/values { Customer, Endpoint, Region, Version }

// How many requests have all of some values, which are named by their labels.
pub data Tally {
  values: List<Text>,
  inside: Int,
  inside_total: Int,
  outside: Int,
  outside_total: Int,
}

pub fn Tally.is_tiny(self) -> Bool { @inside < 20 or @outside_total < 20 }

// The gap, times both totals.
pub fn Tally.gap(self) -> Int { @inside * @outside_total - @outside * @inside_total }

pub fn Tally.in_points(self, gap: Int) -> Int {
  whole = max(@inside_total * @outside_total, 1)
  gap * 100 / whole + Int(gap * 100 % whole * 2 >= whole)
}

// The square of a z-score is the chi-squared of the two-by-two table.
pub fn Tally.is_uneven(self) -> Bool {
  (all, matched) = (i128(@inside_total + @outside_total), i128(@inside + @outside))
  margins = i128(@inside_total * @outside_total) * matched * (all - matched)
  @gap() != 0 and all * i128(@gap()) * i128(@gap()) >= 16 * margins
}

fn Tally.passes_z_test(self) -> Bool { @gap() > 0 and @is_uneven() }

// For each attribute, what a lead calls its values, in their usual order. No two are alike.
pub type Labels = List<List<Text>>

pub const made_up_labels: Labels = [
  Version.all.map(it => "{it.label}"),
  Region.all.map(it => "{it.label}"),
  Customer.all.map(it => "{it.label}"),
  Endpoint.all.map(it => "{it.label}"),
]

pub fn values_of(request: Request, labels: Labels) -> List<Text> {
  [
    labels[0][request.version],
    labels[1][request.region],
    labels[2][request.customer],
    labels[3][request.endpoint],
  ]
}

// Every way to leave out one or more of the values.
fn parts_of(values: [Text]) -> List<List<Text>> {
  var parts: List<List<Text>> = [[]]
  for value in values { parts += parts.map(part => part + [value]) }

  parts.filter(part => part.size < values.size)
}

// How many requests match each description of up to three values.
fn count_descriptions(requests: [Request], labels: Labels) -> Map<List<Text>, Int> {
  var counts = Map<List<Text>, Int>()
  for values, alike in requests.group_by(it => values_of(it, labels)) {
    for part in parts_of(values) { counts.get_or_insert(part, 0) += alike.size }
  }

  counts
}

pub type Model { inside: Map<List<Text>, Int>, outside: Map<List<Text>, Int>, pub labels: Labels }

pub fn Model.new(inside: [Request], outside: [Request], labels: Labels = made_up_labels) -> Model {
  Model {
    inside: count_descriptions(inside, labels),
    outside: count_descriptions(outside, labels),
    labels,
  }
}

fn Model.tally(self, values: List<Text>) -> Tally {
  Tally {
    values,
    inside: @inside.get(values) else 0,
    inside_total: @inside.get([]) else 0,
    outside: @outside.get(values) else 0,
    outside_total: @outside.get([]) else 0,
  }
}

fn Model.is_lead(self, found: Tally) -> Bool {
  if found.is_tiny() or found.gap() * 10 < found.inside_total * found.outside_total { return false }
  parts_of(found.values).all(part => {
    wider = @tally(part)
    found.gap() > wider.gap()
      and wider.outside >= 20
      and Tally {
        ..found,
        inside_total: wider.inside,
        outside_total: wider.outside,
      }.passes_z_test()
  })
}

// All that are more common in the box than chance explains, whether or not they could be leads.
pub fn Model.unusual(self) -> List<Tally> {
  @inside.keys().map(values => @tally(values)).filter(found => found.passes_z_test())
}

pub data ModelLead { tally: Tally, is_looser: Bool }

// All that could be leads, with the best first. Those that tie are in no particular order.
pub fn Model.leads(self) -> List<ModelLead> {
  worthy = @inside.keys().map(values => @tally(values)).filter(found => @is_lead(found))
  leads = worthy.map(found => ModelLead {
    tally: found,
    is_looser: worthy.any(it => it.gap() > found.gap() and parts_of(it.values).has(found.values)),
  })

  leads.sorted_by(lead => (lead.is_looser, -lead.tally.gap()))
}

// The same values, with just the requests in the box's own minutes as the rest.
pub fn Tally.against(self, same_minutes: [Request], labels: Labels = made_up_labels) -> Tally {
  Tally {
    ..self,
    outside: same_minutes.count(
      request => @values.all(value => values_of(request, labels).has(value))
    ),
    outside_total: same_minutes.size,
  }
}

// What a lead says, given its tally against the same minutes.
pub fn Tally.warning(self) -> Text? {
  if @outside_total < 20 { return "Too few to rule out timing" }
  if @gap() * 100 < 10 * @inside_total * @outside_total or not @passes_z_test() {
    return "May be just timing"
  }

  none
}

pub data ModelChart { title: Text, tallies: List<Tally>, gap: Int, is_beyond_chance: Bool }

pub fn ModelChart.points(self) -> Int { @tallies[0].in_points(@gap) }

// The values that get a row: the one that's pinned, and then the first eight of the rest.
pub fn ModelChart.listed(self, pinned: [Text]) -> List<Tally> {
  @tallies.filter(it => pinned.has(it.values[0]))
    + @tallies.filter(it => not pinned.has(it.values[0])).first_items(8)
}

fn Model.chart(self, title: Str, values: [Text]) -> ModelChart {
  tallies = values.map(value => @tally([value]))
  ranked = tallies.filter(it => not it.is_tiny()).sorted_by(it => -it.gap())
  ModelChart {
    title,
    tallies: ranked + tallies.filter(it => it.is_tiny()),
    gap: ranked.sum(it => max(it.gap(), 0)),
    is_beyond_chance: ranked.any(it => it.passes_z_test()),
  }
}

pub fn Model.charts(self) -> List<ModelChart> {
  [
    @chart("Version", @labels[0]),
    @chart("Region", @labels[1]),
    @chart("Customer", @labels[2]),
    @chart("Endpoint", @labels[3]),
  ].sorted_by(chart => (chart.tallies[0].is_tiny(), -chart.gap))
}
