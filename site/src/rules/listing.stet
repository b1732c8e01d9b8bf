// Which of a chart's values get a row of their own, and the one row for all the others.
import ./group { Group, Share, is_exact }
import ./ranking { Breakdown }
import ./request { Attribute, Request }
import ./selection { Sides }

const most_listed = 8

pub data Others { value_count: Int, inside: Share, outside: Share }

pub data Listing { groups: List<Group>, others: Others? }

// How many of the requests are in none of the groups.
spec fn left_over(requests: [Request], groups: [Group]) -> Int {
  requests.count(request => not groups.any(group => request.matches(group.description)))
}

// Each group is a different value of the attribute, and has been counted.
pub spec fn are_values(groups: [Group], attribute: Attribute, sides: Sides) -> Bool {
  groups.all_distinct(group => group.description) and every group in groups {
    is_exact(group, sides)
      and group.description.size == 1
      and group.description[0].attribute == attribute
  }
}

pub fn listing(chart: Breakdown) -> Listing {
  claim result.groups == chart.groups[..min(chart.groups.size, 8)]
  claim (result.others is none) == (chart.groups.size <= 8)
  claim if result.others is some(others) { others.value_count == chart.groups.size - 8 }

  // The last row has just the requests that no other row has.
  claim every sides: Sides {
    if are_values(chart.groups, chart.attribute, sides) and result.others is some(others) {
      others.inside.count == left_over(sides.inside, result.groups)
        and others.outside.count == left_over(sides.outside, result.groups)
        and others.inside.total == sides.inside.size
        and others.outside.total == sides.outside.size
    }
  }

  if chart.groups.size <= most_listed { return Listing { groups: chart.groups, others: none } }
  groups = chart.groups[..most_listed]
  (inside, outside) = (groups[0].inside.total, groups[0].outside.total)
  others = Others {
    value_count: chart.groups.size - most_listed,
    inside: Share { count: inside - groups.sum(group => group.inside.count), total: inside },
    outside: Share { count: outside - groups.sum(group => group.outside.count), total: outside },
  }

  Listing { groups, others }
}
