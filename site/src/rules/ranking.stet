// Ranks the attributes, and the values of each, by how much they set the box apart.
import ./group { Group, count_group, is_exact }
import ./request { Attribute, all_tags }
import ./selection { Sides }

// One attribute, with a group for each of its values.
pub data Breakdown { attribute: Attribute, groups: List<Group> }

// What a group adds to its attribute's rank.
fn weight(group: Group) -> Int {
  claim if group.inside.count < 20 or group.outside.total < 20 { result == 0 }

  if group.is_tiny() { 0 } else { max(group.excess(), 0) }
}

fn Breakdown.total_weight(self) -> Int { @groups.sum(weight) }

// The sum of the gaps that count toward the rank, from 0 to 1. Apart from leaving out tiny groups,
// it's the share of the box that would have to change its value for the box to look like the rest.
pub fn Breakdown.difference(self) -> F64 {
  @groups.filter(group => weight(group) > 0).sum(group => group.gap())
}

pub fn Breakdown.is_beyond_chance(self) -> Bool {
  @groups.any(group => not group.is_tiny() and group.is_beyond_chance())
}

// Tiny groups come last, and the others have the widest gap first.
spec fn is_in_order(groups: [Group]) -> Bool {
  every later in 0..groups.size {
    every earlier in 0..later {
      groups[later].is_tiny()
        or (not groups[earlier].is_tiny() and groups[earlier].excess() >= groups[later].excess())
    }
  }
}

fn break_down(sides: Sides, attribute: Attribute) -> Breakdown {
  claim result.attribute == attribute and is_in_order(result.groups)
  claim every group in result.groups { is_exact(group, sides) }
  claim if result.total_weight() > 0 {
    result.groups.first() is some(leader) and not leader.is_tiny()
  }

  var groups =
    all_tags.filter(tag => tag.attribute() == attribute).map(tag => count_group(sides, [tag]))

  // Tiny groups aren't even ranked among themselves, in case there are no others.
  groups.sort_by(group => if group.is_tiny() { (1, 0) } else { (0, -group.excess()) })
  Breakdown { attribute, groups }
}

pub fn rank(sides: Sides) -> List<Breakdown> {
  claim is_permutation(result.map(breakdown => breakdown.attribute), Attribute.all)
  claim every i in 1..result.size { result[i - 1].total_weight() >= result[i].total_weight() }
  claim every breakdown in result { is_in_order(breakdown.groups) }
  claim every breakdown in result {
    every group in breakdown.groups { is_exact(group, sides) }
  }

  // While any group of twenty is more common in the box, no smaller one heads the first chart.
  claim every breakdown in result {
    every group in breakdown.groups {
      if group.inside.count >= 20 and group.outside.total >= 20 and group.excess() > 0 {
        result[0].groups.first() is some(leader) and leader.inside.count >= 20
      }
    }
  }

  var ranked = Attribute.all.map(attribute => break_down(sides, attribute))
  ranked.sort_by(breakdown => -breakdown.total_weight())
  ranked
}
