// Which of a chart's values get a row of their own, and the one row for all the others.
import ./catalog { Catalog, has_values_of }
import ./group { Group, Share }
import ./ranking { Chart, are_values, is_whole }
import ./request { Attribute, Request, Tag, Value }
import ./selection { Sides }

const most_listed = 8

pub data Others { value_count: Int, inside: Share, outside: Share }

// The pinned value stands apart from `groups`, which are in the order of their rank.
pub data Listing { pinned: Group?, groups: List<Group>, others: Others? }

spec fn named_rows(listed: Listing) -> [Group] {
  if listed.pinned is some(group) { [group] + listed.groups } else { listed.groups }
}

// How many of the requests are in none of the groups.
spec fn left_over(requests: [Request], groups: [Group]) -> Int {
  requests.count(request => not groups.any(group => request.matches(group.description)))
}

spec fn has_the_rest(others: Others, rows: [Group], sides: Sides) -> Bool {
  others.inside.count == left_over(sides.inside, rows)
    and others.outside.count == left_over(sides.outside, rows)
    and others.inside.total == sides.inside.size
    and others.outside.total == sides.outside.size
}

// Different values of one attribute have no request in common, so their counts add up.
proof fn counts_add_up(requests: [Request], groups: [Group], attribute: Attribute) {
  require groups.all_distinct(group => group.description)
  require every group in groups {
    group.description.size == 1 and group.description[0].attribute == attribute
  }

  claim left_over(requests, groups)
    == requests.size - groups.sum(group => requests.count(it => it.matches(group.description)))

  if groups.size > 0 {
    counts_add_up(requests, groups[..groups.size - 1], attribute)
  }
}

// A chart that already shows all of its values has no use for a pin.
pub fn takes_pin(chart: Chart) -> Bool { chart.groups.size > most_listed }

pub fn listing(chart: Chart, pin: Value?) -> Listing {
  spec place = if chart.groups.size > 8 { place_of(pin, chart) } else { none }
  spec rest = if place is some(at) {
    chart.groups[..at] + chart.groups[at + 1..]
  } else {
    chart.groups
  }

  claim result.pinned == place.map(at => chart.groups[at])
  claim result.groups == rest[..min(rest.size, 8)]
  claim (result.others is none) == (rest.size <= 8)
  claim if result.others is some(others) { others.value_count == rest.size - 8 }

  // With no last row, every value has a row of its own.
  claim if result.others is none {
    every group in chart.groups { named_rows(result).has(group) }
  }

  // No value has two rows, and each row's counts are its own.
  claim every sides: Sides {
    if are_values(chart.groups, chart.attribute, sides) {
      are_values(named_rows(result), chart.attribute, sides)
    }
  }

  // The last row has just the requests that no other row has.
  claim every sides: Sides {
    if are_values(chart.groups, chart.attribute, sides) and result.others is some(others) {
      has_the_rest(others, named_rows(result), sides)
    }
  }

  if not takes_pin(chart) {
    return Listing { pinned: none, groups: chart.groups, others: none }
  }

  found = place_of(pin, chart)
  var groups: List<Group> = chart.groups[..=most_listed]
  _ = groups.remove(min(found else most_listed, most_listed))
  pinned = found.map(at => chart.groups[at])
  rows = if pinned is some(group) { [group] + groups } else { groups }
  Listing { pinned, groups, others: others_beside(rows, chart) }
}

fn place_of(pin: Value?, chart: Chart) -> Size? {
  claim if result is some(at) {
    at < chart.groups.size
      and pin is some(value)
      and chart.groups[at].description == [Tag { attribute: chart.attribute, value }]
  }

  claim if result is none and pin is some(value) {
    every group in chart.groups {
      group.description != [Tag { attribute: chart.attribute, value }]
    }
  }

  tag = Tag { attribute: chart.attribute, value: try pin }
  chart.groups.find_where(group => group.description == [tag])
}

fn others_beside(rows: [Group], chart: Chart) -> Others? {
  claim every sides: Sides {
    if are_values(rows, chart.attribute, sides) and result is some(others) {
      has_the_rest(others, rows, sides)
    }
  }

  if rows.size == chart.groups.size { return none }
  prove every sides: Sides {
    if are_values(rows, chart.attribute, sides) {
      left_over(sides.inside, rows) == sides.inside.size - rows.sum(group => group.inside.count)
        and left_over(sides.outside, rows)
          == sides.outside.size - rows.sum(group => group.outside.count)
    }
  } by {
    counts_add_up(sides.inside, rows, chart.attribute)
    counts_add_up(sides.outside, rows, chart.attribute)
  }

  (inside, outside) = (rows[0].inside.total, rows[0].outside.total)
  Others {
    value_count: chart.groups.size - rows.size,
    inside: Share { count: inside - rows.sum(group => group.inside.count), total: inside },
    outside: Share { count: outside - rows.sum(group => group.outside.count), total: outside },
  }
}

// The chart has a group for each request's value, so rows that name all its groups leave none over.
proof fn none_left_over(requests: [Request], rows: [Group], chart: Chart, catalog: Catalog) {
  require is_whole(chart.groups, chart.attribute, catalog)
  require every request in requests { has_values_of(catalog, request) }
  require every group in chart.groups { rows.has(group) }
  claim left_over(requests, rows) == 0

  prove every request in requests { rows.any(group => request.matches(group.description)) } by {
    tag = Tag { attribute: chart.attribute, value: request.value(chart.attribute) }
    prove catalog.has(tag) and request.matches([tag])
    prove any group in chart.groups { group.description == [tag] }
  }
}

// Whatever is pinned, a chart's rows add up to all the requests on each side. `rank` claims that
// its charts are whole and counted, and a Dataset that its requests' values are in its catalog.
pub proof fn rows_add_up(sides: Sides, catalog: Catalog, chart: Chart, pin: Value?) {
  require is_whole(chart.groups, chart.attribute, catalog)
  require are_values(chart.groups, chart.attribute, sides)
  require every request in sides.inside { has_values_of(catalog, request) }
  require every request in sides.outside { has_values_of(catalog, request) }
  claim if listing(chart, pin) returns listed {
    named_rows(listed).sum(group => group.inside.count) + (listed.others?.inside.count else 0)
        == sides.inside.size
      and named_rows(listed).sum(group => group.outside.count)
          + (listed.others?.outside.count else 0)
        == sides.outside.size
  }

  if listing(chart, pin) returns listed {
    rows = named_rows(listed)
    counts_add_up(sides.inside, rows, chart.attribute)
    counts_add_up(sides.outside, rows, chart.attribute)
    if listed.others is none {
      none_left_over(sides.inside, rows, chart, catalog)
      none_left_over(sides.outside, rows, chart, catalog)
    }
  }
}
