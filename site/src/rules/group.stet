// The requests that match a description, counted on both sides of the box.
import ./request { Tag }
import ./selection { Sides }

// Fewer requests than this are too few to learn from.
pub const smallest_group = 20

// A difference has to be this many standard errors to be believed. It's strict, because hundreds of
// descriptions are tried on each box, and one of them will always be lucky.
const standard_errors = 4

pub data Share { count: Size, total: Size } where count <= total

pub fn Share.fraction(self) -> F64 {
  if @total == 0 { 0.0 } else { F64(@count) / F64(@total) }
}

pub data Group { description: List<Tag>, inside: Share, outside: Share }

pub spec fn is_exact(group: Group, sides: Sides) -> Bool {
  group.inside.count == sides.inside.count(request => request.matches(group.description))
    and group.outside.count == sides.outside.count(request => request.matches(group.description))
    and group.inside.total == sides.inside.size
    and group.outside.total == sides.outside.size
}

pub fn count_group(sides: Sides, description: [Tag]) -> Group {
  claim result.description == description and is_exact(result, sides)

  Group {
    description,
    inside: Share { count: sides.inside_census.count(description), total: sides.inside.size },
    outside: Share { count: sides.outside_census.count(description), total: sides.outside.size },
  }
}

// A group is tiny if few of its requests are in the box, or there are few to compare them with.
pub fn Group.is_tiny(self) -> Bool {
  @inside.count < smallest_group or @outside.total < smallest_group
}

// The group as it would be if the box and the rest changed places.
pub fn Group.swapped(self) -> Group { Group { ..self, inside: @outside, outside: @inside } }

// A group's gap is its share of the box less its share of the rest, and this is the gap times both
// totals. For one box it orders groups as the gap does, with no rounding.
pub fn Group.excess(self) -> Int {
  @inside.count * @outside.total - @outside.count * @inside.total
}

// `points` is `excess / pairs` to the nearest percentage point, and a half goes up.
pub spec fn is_rounded(points: Int, excess: Int, pairs: Int) -> Bool {
  if pairs == 0 { return points == 0 }
  (points * 2 - 1) * pairs <= excess * 200 < (points * 2 + 1) * pairs
}

// An excess in percentage points, where `pairs` is both totals multiplied. Floats would round two
// equal gaps of 57.5 points differently, and the smaller figure could then be shown first.
pub fn whole_points(excess: Int, pairs: Int) -> Int {
  require excess >= 0 and pairs >= 0
  claim is_rounded(result, excess, pairs)

  if pairs == 0 { 0 } else { (excess * 200 + pairs) / (pairs * 2) }
}

// The gap as it's shown, for a group that's at least as common in the box.
pub fn Group.points(self) -> Int {
  claim is_rounded(result, @excess(), @inside.total * @outside.total)

  whole_points(@excess(), @inside.total * @outside.total)
}

// A two-proportion z-test: `count` of `total` is four standard errors above the other share. Both
// sides are squared and multiplied out, so that nothing is rounded.
pub spec fn passes_z_test(count: Size, total: Size, other_count: Size, other_total: Size) -> Bool {
  opaque

  excess = count * other_total - other_count * total
  (matched, all) = (count + other_count, total + other_total)
  excess > 0 and excess * excess * all >= 4 * 4 * total * other_total * matched * (all - matched)
}

// Whether the group is more common in the box than luck would explain.
pub fn Group.is_beyond_chance(self) -> Bool {
  claim result == passes_z_test(@inside.count, @inside.total, @outside.count, @outside.total)

  excess = i128(@excess())
  (matched, all) = (i128(@inside.count + @outside.count), i128(@inside.total + @outside.total))
  spread = i128(@inside.total) * i128(@outside.total) * matched * (all - matched)
  excess > 0 and excess * excess * all >= standard_errors * standard_errors * spread
}
