// Ranks the attributes, and the values of each, by how much they set the box apart.
import ./catalog { Catalog }
import ./group { Group, count_group, is_exact, is_rounded, passes_z_test, whole_points }
import ./request { Attribute, Tag }
import ./selection { Sides }

// One attribute, with a group for each of its values.
pub data Chart { attribute: Attribute, groups: List<Group> }

// A positive gap counts toward the rank, times both totals, unless the group is tiny.
spec fn due_weight(group: Group) -> Int {
  claim result >= 0

  if group.inside.count < 20 or group.outside.total < 20 { return 0 }
  max(group.inside.count * group.outside.total - group.outside.count * group.inside.total, 0)
}

// What a group adds to its attribute's rank.
fn weight(group: Group) -> Int {
  claim result == due_weight(group)

  if group.is_tiny() { 0 } else { max(group.excess(), 0) }
}

fn Chart.total_weight(self) -> Int {
  claim result == @groups.sum(due_weight)

  @groups.sum(weight)
}

// The sum of the gaps that count toward the rank, in points. Apart from leaving out tiny groups,
// it's the share of the box that would have to change its value for the box to look like the rest.
pub fn Chart.difference(self) -> Int {
  require @groups.size > 0
  claim is_rounded(
    result,
    @groups.sum(due_weight),
    @groups[0].inside.total * @groups[0].outside.total,
  )

  group = @groups[0]
  whole_points(@total_weight(), group.inside.total * group.outside.total)
}

// Whether the chart may say "Differs by". A handful of requests never earns that, however unusual.
fn Chart.is_beyond_chance(self) -> Bool {
  claim result == any group in @groups {
    group.inside.count >= 20
      and group.outside.total >= 20
      and passes_z_test(
        group.inside.count, group.inside.total, group.outside.count, group.outside.total,
      )
  }

  @groups.any(group => not group.is_tiny() and group.is_beyond_chance())
}

fn Chart.is_all_tiny(self) -> Bool {
  claim if result { @groups.sum(due_weight) == 0 }

  @groups.all(group => group.is_tiny())
}

// What a chart says about its difference. It has no suspect if the only values that clearly differ
// are tiny, or rarer in the box.
pub type Verdict = too_few | no_difference | could_be_chance | no_suspect | differs

// No value, tiny or not, is clearly more common on either side.
spec fn chance_explains(groups: [Group]) -> Bool {
  every group in groups {
    (inside, outside) = (group.inside, group.outside)
    not passes_z_test(inside.count, inside.total, outside.count, outside.total)
      and not passes_z_test(outside.count, outside.total, inside.count, inside.total)
  }
}

pub fn Chart.verdict(self) -> Verdict {
  spec has_enough = any group in @groups { group.inside.count >= 20 and group.outside.total >= 20 }
  spec is_same = every group in @groups {
    group.inside.count * group.outside.total == group.outside.count * group.inside.total
  }

  claim (result == :too_few) == not has_enough
  claim (result == :no_difference) == (has_enough and is_same)
  claim (result == :could_be_chance) == (has_enough and not is_same and chance_explains(@groups))
  claim (result == :differs) == @is_beyond_chance()

  if @is_all_tiny() { return :too_few }
  if @groups.all(group => group.excess() == 0) { return :no_difference }
  if @is_beyond_chance() { return :differs }
  is_uneven = @groups.any(group => group.is_beyond_chance() or group.swapped().is_beyond_chance())
  if is_uneven { :no_suspect } else { :could_be_chance }
}

// Tiny groups come last, and the others have the widest gap first.
spec fn is_in_order(groups: [Group]) -> Bool {
  every later in 0..groups.size {
    every earlier in 0..later {
      groups[later].is_tiny()
        or (not groups[earlier].is_tiny() and groups[earlier].excess() >= groups[later].excess())
    }
  }
}

// The chart has each of its attribute's values once, and nothing else.
pub spec fn is_whole(groups: [Group], attribute: Attribute, catalog: Catalog) -> Bool {
  opaque

  has_each = every tag: Tag {
    if tag.attribute == attribute and catalog.has(tag) {
      any group in groups { group.description == [tag] }
    }
  }

  has_no_other = every group in groups {
    group.description.size == 1
      and group.description[0].attribute == attribute
      and catalog.has(group.description[0])
  }

  has_each and has_no_other and groups.all_distinct(group => group.description)
}

// Each group is a different value of the attribute, and has been counted.
pub spec fn are_values(groups: [Group], attribute: Attribute, sides: Sides) -> Bool {
  groups.all_distinct(group => group.description) and every group in groups {
    is_exact(group, sides)
      and group.description.size == 1
      and group.description[0].attribute == attribute
  }
}

fn count_values(sides: Sides, attribute: Attribute, catalog: Catalog) -> List<Group> {
  claim is_whole(result, attribute, catalog) and result.size > 0
  claim every group in result { is_exact(group, sides) }

  catalog.tags(attribute).map(tag => count_group(sides, [tag]))
}

fn put_in_order(edit groups: List<Group>) {
  claim is_in_order(groups) and is_permutation(groups, old groups)

  // Tiny groups aren't even ranked among themselves, in case there are no others.
  groups.sort_by(group => if group.is_tiny() { (1, 0) } else { (0, -group.excess()) })
}

fn chart_of(sides: Sides, attribute: Attribute, catalog: Catalog) -> Chart {
  claim result.attribute == attribute and is_in_order(result.groups)
  claim is_whole(result.groups, attribute, catalog) and result.groups.size > 0
  claim every group in result.groups { is_exact(group, sides) }
  claim if result.total_weight() > 0 or not result.is_all_tiny() {
    result.groups.first() is some(leader) and not leader.is_tiny()
  }

  var groups = count_values(sides, attribute, catalog)
  put_in_order(edit groups)
  Chart { attribute, groups }
}

fn sort_charts(edit charts: List<Chart>) {
  claim is_permutation(charts, old charts)
  claim every i in 1..charts.size {
    charts[i - 1].groups.sum(due_weight) >= charts[i].groups.sum(due_weight)
  }

  claim every chart in charts { chart.is_all_tiny() or not charts[0].is_all_tiny() }

  charts.sort_by(chart => (-chart.total_weight(), chart.is_all_tiny()))
}

proof fn points_follow_weight(first: Chart, second: Chart, sides: Sides) {
  require first.groups.size > 0 and is_exact(first.groups[0], sides)
  require second.groups.size > 0 and is_exact(second.groups[0], sides)
  require first.groups.sum(due_weight) >= second.groups.sum(due_weight)
  claim first.difference() >= second.difference()
}

pub fn rank(sides: Sides, catalog: Catalog) -> List<Chart> {
  // Each attribute has one chart, which has each of its values once, with exact counts.
  claim is_permutation(result.map(chart => chart.attribute), Attribute.all)
  claim every chart in result { is_whole(chart.groups, chart.attribute, catalog) }
  claim every chart in result { are_values(chart.groups, chart.attribute, sides) }

  // The charts are in order of their differences, before and after rounding, and each one's values
  // are in order of their gaps.
  claim every i in 1..result.size {
    result[i - 1].groups.sum(due_weight) >= result[i].groups.sum(due_weight)
  }

  claim every i in 1..result.size { result[i - 1].difference() >= result[i].difference() }
  claim every chart in result { is_in_order(chart.groups) }

  // A tiny group never heads the first chart, unless every group in every chart is tiny.
  claim every chart in result {
    every group in chart.groups {
      if group.inside.count >= 20 and group.outside.total >= 20 {
        result[0].groups.first() is some(leader) and leader.inside.count >= 20
      }
    }
  }

  var ranked = Attribute.all.map(attribute => chart_of(sides, attribute, catalog))
  sort_charts(edit ranked)
  prove every chart in ranked { chart.groups.size > 0 and is_exact(chart.groups[0], sides) }

  prove every i in 1..ranked.size { ranked[i - 1].difference() >= ranked[i].difference() } by {
    points_follow_weight(ranked[i - 1], ranked[i], sides)
  }

  ranked
}
