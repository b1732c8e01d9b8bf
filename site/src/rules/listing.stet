// Which of a chart's values get a row of their own, and the one row for all the others.
import ./group { Group, Share }
import ./ranking { Breakdown, are_values }
import ./request { Attribute, Request }
import ./selection { Sides }

const most_listed = 8

pub data Others { value_count: Int, inside: Share, outside: Share }

pub data Listing { groups: List<Group>, others: Others? }

// How many of the requests are in none of the groups.
spec fn left_over(requests: [Request], groups: [Group]) -> Int {
  requests.count(request => not groups.any(group => request.matches(group.description)))
}

// Different values of one attribute have no request in common, so their counts add up.
proof fn counts_add_up(requests: [Request], groups: [Group], attribute: Attribute) {
  require groups.all_distinct(group => group.description)
  require every group in groups {
    group.description.size == 1 and group.description[0].attribute == attribute
  }

  claim left_over(requests, groups)
    == requests.size - groups.sum(group => requests.count(it => it.matches(group.description)))

  if groups.size > 0 {
    counts_add_up(requests, groups[..groups.size - 1], attribute)
  }
}

pub fn listing(chart: Breakdown) -> Listing {
  claim result.groups == chart.groups[..min(chart.groups.size, 8)]
  claim (result.others is none) == (chart.groups.size <= 8)
  claim if result.others is some(others) { others.value_count == chart.groups.size - 8 }

  // The last row has just the requests that no other row has.
  claim every sides: Sides {
    if are_values(chart.groups, chart.attribute, sides) and result.others is some(others) {
      others.inside.count == left_over(sides.inside, result.groups)
        and others.outside.count == left_over(sides.outside, result.groups)
        and others.inside.total == sides.inside.size
        and others.outside.total == sides.outside.size
    }
  }

  if chart.groups.size <= most_listed { return Listing { groups: chart.groups, others: none } }
  groups = chart.groups[..most_listed]
  prove every sides: Sides {
    if are_values(chart.groups, chart.attribute, sides) {
      left_over(sides.inside, groups) == sides.inside.size - groups.sum(group => group.inside.count)
        and left_over(sides.outside, groups)
          == sides.outside.size - groups.sum(group => group.outside.count)
    }
  } by {
    counts_add_up(sides.inside, groups, chart.attribute)
    counts_add_up(sides.outside, groups, chart.attribute)
  }

  (inside, outside) = (groups[0].inside.total, groups[0].outside.total)
  others = Others {
    value_count: chart.groups.size - most_listed,
    inside: Share { count: inside - groups.sum(group => group.inside.count), total: inside },
    outside: Share { count: outside - groups.sum(group => group.outside.count), total: outside },
  }

  Listing { groups, others }
}
