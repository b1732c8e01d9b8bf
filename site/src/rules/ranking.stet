// Ranks the attributes, and the values of each, by how much they set the box apart.
import ./group { Group, count_group, is_exact }
import ./request { Attribute, Tag }
import ./selection { Sides }

// One attribute, with a group for each of its values.
pub data Breakdown { attribute: Attribute, groups: List<Group> }

// What a group adds to its attribute's rank.
fn weight(group: Group) -> Int {
  claim if group.inside.count < 20 or group.outside.total < 20 { result == 0 }

  if group.is_tiny() { 0 } else { max(group.excess(), 0) }
}

fn Breakdown.total_weight(self) -> Int { @groups.sum(weight) }

// The sum of the gaps that count toward the rank, from 0 to 1. Apart from leaving out tiny groups,
// it's the share of the box that would have to change its value for the box to look like the rest.
pub fn Breakdown.difference(self) -> F64 {
  @groups.filter(group => weight(group) > 0).sum(group => group.gap())
}

pub fn Breakdown.is_beyond_chance(self) -> Bool {
  @groups.any(group => not group.is_tiny() and group.is_beyond_chance())
}

pub fn Breakdown.is_all_tiny(self) -> Bool { @groups.all(group => group.is_tiny()) }

// Tiny groups come last, and the others have the widest gap first.
spec fn is_in_order(groups: [Group]) -> Bool {
  every later in 0..groups.size {
    every earlier in 0..later {
      groups[later].is_tiny()
        or (not groups[earlier].is_tiny() and groups[earlier].excess() >= groups[later].excess())
    }
  }
}

// The chart has each of its attribute's values once, and nothing else.
spec fn is_whole(groups: [Group], attribute: Attribute) -> Bool {
  opaque

  has_each = every tag: Tag {
    if tag.attribute() == attribute {
      any group in groups { group.description == [tag] }
    }
  }

  has_no_other = every group in groups {
    group.description.size == 1 and group.description[0].attribute() == attribute
  }

  has_each and has_no_other and groups.all_distinct(group => group.description)
}

fn count_values(sides: Sides, attribute: Attribute) -> List<Group> {
  claim is_whole(result, attribute)
  claim every group in result { is_exact(group, sides) }

  tags = attribute.tags()
  groups = tags.map(tag => count_group(sides, [tag]))
  prove every i, tag in tags {
    groups[i].description == [tag] and groups[i].description[0] == tag
  }

  groups
}

fn put_in_order(edit groups: List<Group>) {
  claim is_in_order(groups) and is_permutation(groups, old groups)

  // Tiny groups aren't even ranked among themselves, in case there are no others.
  groups.sort_by(group => if group.is_tiny() { (1, 0) } else { (0, -group.excess()) })
}

fn break_down(sides: Sides, attribute: Attribute) -> Breakdown {
  claim result.attribute == attribute and is_in_order(result.groups)
  claim is_whole(result.groups, attribute)
  claim every group in result.groups { is_exact(group, sides) }
  claim if result.total_weight() > 0 {
    result.groups.first() is some(leader) and not leader.is_tiny()
  }

  var groups = count_values(sides, attribute)
  put_in_order(edit groups)
  Breakdown { attribute, groups }
}

pub fn rank(sides: Sides) -> List<Breakdown> {
  claim is_permutation(result.map(breakdown => breakdown.attribute), Attribute.all)
  claim every i in 1..result.size { result[i - 1].total_weight() >= result[i].total_weight() }
  claim every breakdown in result { is_whole(breakdown.groups, breakdown.attribute) }
  claim every breakdown in result { is_in_order(breakdown.groups) }
  claim every breakdown in result {
    every group in breakdown.groups { is_exact(group, sides) }
  }

  // A tiny group never heads the first chart, unless every group in every chart is tiny.
  claim every breakdown in result {
    every group in breakdown.groups {
      if group.inside.count >= 20 and group.outside.total >= 20 {
        result[0].groups.first() is some(leader) and leader.inside.count >= 20
      }
    }
  }

  var ranked = Attribute.all.map(attribute => break_down(sides, attribute))
  ranked.sort_by(breakdown => (-breakdown.total_weight(), breakdown.is_all_tiny()))
  ranked
}
