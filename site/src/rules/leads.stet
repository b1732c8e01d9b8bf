// Proposes short descriptions of the box.
import ./group { Group, Share, count_group, is_exact, passes_z_test, smallest_group }
import ./request { Request, Tag, all_tags, place_of, tags_are_in_place }
import ./selection { Sides }

const most_tags = 3
const most_leads = 4
const least_gap_points = 10

// A lead is looser if it says just a part of what a better one does.
pub data Lead { group: Group, is_looser: Bool }

// Up to three values, each of a different attribute, and written in the attributes' order.
spec fn is_description(tags: [Tag]) -> Bool {
  tags.size <= 3
    and every i in 1..tags.size { Int(tags[i - 1].attribute()) < Int(tags[i].attribute()) }
}

spec fn match_count(requests: [Request], tags: [Tag]) -> Size {
  requests.count(request => request.matches(tags))
}

// A description's gap, times both totals.
spec fn excess_of(tags: [Tag], sides: Sides) -> Int {
  match_count(sides.inside, tags) * sides.outside.size
    - match_count(sides.outside, tags) * sides.inside.size
}

// `part` is what's left of `whole` without one or more of its values.
spec fn is_shortening(part: [Tag], whole: [Tag]) -> Bool {
  is_description(part) and part.size < whole.size and every tag in part { whole.has(tag) }
}

// The gap is wider than the part's, and among the part's requests it's more than chance.
spec fn improves_on(tags: [Tag], part: [Tag], sides: Sides) -> Bool {
  opaque

  excess_of(tags, sides) > excess_of(part, sides)
    and passes_z_test(
      match_count(sides.inside, tags),
      match_count(sides.inside, part),
      match_count(sides.outside, tags),
      match_count(sides.outside, part),
    )
}

// It isn't tiny, and has a gap of ten points.
spec fn is_prominent(tags: [Tag], sides: Sides) -> Bool {
  opaque

  tags.size >= 1
    and is_description(tags)
    and match_count(sides.inside, tags) >= 20
    and sides.outside.size >= 20
    and excess_of(tags, sides) * 10 >= sides.inside.size * sides.outside.size
}

// All that README.md says a lead needs. The numbers are written out, so that changing one of the
// code's constants breaks a proof.
spec fn is_worthy(tags: [Tag], sides: Sides) -> Bool {
  opaque

  claim if result { is_prominent(tags, sides) and excess_of(tags, sides) > 0 }

  is_prominent(tags, sides) and every part: List<Tag> {
    if is_shortening(part, tags) { improves_on(tags, part, sides) }
  }
}

// It says just a part of another worthy description, which has a wider gap.
spec fn is_loose(tags: [Tag], sides: Sides) -> Bool {
  opaque

  any whole: List<Tag> {
    is_worthy(whole, sides)
      and is_shortening(tags, whole)
      and excess_of(tags, sides) < excess_of(whole, sides)
  }
}

spec fn is_as_good(tags: [Tag], other: [Tag], sides: Sides) -> Bool {
  if is_loose(tags, sides) == is_loose(other, sides) {
    excess_of(tags, sides) >= excess_of(other, sides)
  } else {
    is_loose(other, sides)
  }
}

spec fn may_precede(first: Lead, second: Lead) -> Bool {
  if first.is_looser == second.is_looser {
    first.group.excess() >= second.group.excess()
  } else {
    second.is_looser
  }
}

// The best descriptions, with the widest gap first. The looser ones come after all the others,
// since a second cause matters more than another wording of the first.
pub fn find_leads(sides: Sides) -> List<Lead> {
  claim every lead in result { is_exact(lead.group, sides) }
  claim every lead in result { 1 <= lead.group.description.size <= 3 }
  claim every i in 1..result.size { may_precede(result[i - 1], result[i]) }
  claim every lead in result { is_worthy(lead.group.description, sides) }
  claim every lead in result { lead.is_looser == is_loose(lead.group.description, sides) }
  claim result.size <= 4 and result.all_distinct(lead => lead.group.description)

  // No lead is missed: a worthy description is left out only for four that are as good.
  claim every tags: List<Tag> {
    if is_worthy(tags, sides) and not result.any(lead => lead.group.description == tags) {
      result.size == 4 and every lead in result { is_as_good(lead.group.description, tags, sides) }
    }
  }

  // Nobody is sent after a handful of requests, or after something that's as common elsewhere.
  claim every lead in result {
    sides.inside.count(request => request.matches(lead.group.description)) >= 20
      and sides.outside.size >= 20
  }

  claim every lead in result {
    lead.group.inside.count * sides.outside.size > lead.group.outside.count * sides.inside.size
  }

  var leads = all_leads(sides)
  sort_leads(edit leads)
  spec sorted = leads
  prove every lead in sorted { is_sound(lead, sides) }
  prove every later in 0..sorted.size {
    every earlier in 0..later {
      is_as_good(sorted[earlier].group.description, sorted[later].group.description, sides)
    }
  }

  leads.truncate(most_leads)
  leads
}

spec fn is_sound(lead: Lead, sides: Sides) -> Bool {
  is_exact(lead.group, sides)
    and is_worthy(lead.group.description, sides)
    and lead.is_looser == is_loose(lead.group.description, sides)
}

fn all_leads(sides: Sides) -> List<Lead> {
  claim result.all_distinct(lead => lead.group.description)
  claim every lead in result { is_sound(lead, sides) }
  claim every tags: List<Tag> {
    if is_worthy(tags, sides) {
      any lead in result { lead.group.description == tags }
    }
  }

  groups = worthy_groups(sides)
  leads = groups.map(group => Lead { group, is_looser: has_fuller_wording(group, groups, sides) })
  prove every i, group in groups { leads[i].group == group }
  leads
}

fn has_fuller_wording(group: Group, worthy: [Group], sides: Sides) -> Bool {
  proved require are_the_worthy(worthy, sides) and worthy.has(group)
  claim result == is_loose(group.description, sides)

  prove is_description(group.description)
  worthy.any(other => is_looser(group, other))
}

fn sort_leads(edit leads: List<Lead>) {
  claim is_permutation(leads, old leads)
  claim every later in 0..leads.size {
    every earlier in 0..later { may_precede(leads[earlier], leads[later]) }
  }

  leads.sort_by(lead => (lead.is_looser, -lead.group.excess()))
}

spec fn are_the_worthy(groups: [Group], sides: Sides) -> Bool {
  are_worthy = every group in groups {
    is_exact(group, sides) and is_worthy(group.description, sides)
  }

  are_worthy and every tags: List<Tag> {
    if is_worthy(tags, sides) {
      any group in groups { group.description == tags }
    }
  }
}

fn worthy_groups(sides: Sides) -> List<Group> {
  claim result.all_distinct(group => group.description)
  claim are_the_worthy(result, sides)

  counted = common_groups(sides)
  var worthy = List<Group>()
  for done, group in counted {
    invariant worthy == counted[..done].filter(it => is_worthy(it.description, sides))
    invariant worthy.all_distinct(it => it.description)

    if stands_out(group) and needs_every_tag(group, counted, sides) { worthy.push(group) }
  }

  prove every tags: List<Tag> {
    not is_worthy(tags, sides) or (is_description(tags) and is_common(tags, sides))
  } by {
    prominent_is_common(tags, sides)
  }

  worthy
}

spec fn has_the_common(groups: [Group], sides: Sides) -> Bool {
  opaque

  are_exact = every group in groups { is_exact(group, sides) and is_description(group.description) }
  are_exact and every tags: List<Tag> {
    if tags.size == 0 or (is_description(tags) and is_common(tags, sides)) {
      any group in groups { group.description == tags }
    }
  }
}

fn common_groups(sides: Sides) -> List<Group> {
  claim result.all_distinct(group => group.description) and has_the_common(result, sides)

  descriptions = common_descriptions(sides)
  groups = descriptions.map(description => count_group(sides, description))
  prove every i, description in descriptions { groups[i].description == description }
  groups
}

proof fn prominent_is_common(tags: List<Tag>, sides: Sides) {
  claim if is_prominent(tags, sides) { is_description(tags) and is_common(tags, sides) }
}

fn is_looser(group: Group, other: Group) -> Bool {
  group.excess() < other.excess() and is_part_of(group.description, other.description)
}

fn is_part_of(part: [Tag], whole: [Tag]) -> Bool {
  part.size < whole.size and part.all(tag => whole.has(tag))
}

spec fn is_common(tags: [Tag], sides: Sides) -> Bool {
  match_count(sides.inside, tags) >= 20
    and match_count(sides.inside, tags) * 10 >= sides.inside.size
}

// Whether the search should have a description, once it has tried the first `done` tags.
spec fn is_due(tags: [Tag], sides: Sides, done: Int) -> Bool {
  opaque

  tags.size == 0
    or (is_description(tags) and is_common(tags, sides) and place_of(tags[tags.size - 1]) < done)
}

spec fn has_just_the_due(found: [List<Tag>], sides: Sides, done: Int) -> Bool {
  opaque

  found.all_distinct(tags => tags)
    and every tags: List<Tag> { found.has(tags) == is_due(tags, sides, done) }
}

spec fn is_extension(tags: [Tag], tag: Tag, sides: Sides) -> Bool {
  opaque

  tags.size > 0
    and tags[tags.size - 1] == tag
    and has_room(tags[..tags.size - 1], tag)
    and is_common(tags, sides)
}

proof fn a_part_matches_more(requests: [Request], part: List<Tag>, whole: List<Tag>) {
  require every tag in part { whole.has(tag) }
  claim match_count(requests, part) >= match_count(requests, whole)
}

proof fn due_next(tags: List<Tag>, tag: Tag, sides: Sides) {
  claim is_due(tags, sides, place_of(tag) + 1)
    == (is_due(tags, sides, place_of(tag))
      or (tags.size > 0
        and is_extension(tags, tag, sides)
        and is_due(tags[..tags.size - 1], sides, place_of(tag))))
  claim not (is_due(tags, sides, place_of(tag)) and is_extension(tags, tag, sides))

  tags_are_in_place()
  if tags.size > 0 {
    a_part_matches_more(sides.inside, tags[..tags.size - 1], tags)
  }
}

// Every description that matches enough of the box to stand out, along with the empty one. Adding a
// tag never matches more, so a description that's too rare needn't be extended.
fn common_descriptions(sides: Sides) -> List<List<Tag>> {
  claim result.all_distinct(tags => tags)
  claim every tags: List<Tag> {
    result.has(tags) == (tags.size == 0 or (is_description(tags) and is_common(tags, sides)))
  }

  proof tags_are_in_place()
  var found: List<List<Tag>> = [[]]
  for done, tag in all_tags {
    invariant has_just_the_due(found, sides, done)

    add_tag(edit found, tag, sides)
  }

  found
}

fn add_tag(edit found: List<List<Tag>>, tag: Tag, sides: Sides) {
  proved require has_just_the_due(found, sides, place_of(tag))
  claim has_just_the_due(found, sides, place_of(tag) + 1)

  longer = extensions(found, tag, sides)
  prove every tags: List<Tag> {
    (found.has(tags) or longer.has(tags)) == is_due(tags, sides, place_of(tag) + 1)
      and not (found.has(tags) and longer.has(tags))
  } by {
    due_next(tags, tag, sides)
  }

  found += longer
}

fn extensions(found: [List<Tag>], tag: Tag, sides: Sides) -> List<List<Tag>> {
  proved require found.all_distinct(tags => tags)
  claim result.all_distinct(tags => tags)
  claim every tags: List<Tag> {
    result.has(tags)
      == (tags.size > 0 and is_extension(tags, tag, sides) and found.has(tags[..tags.size - 1]))
  }

  enough = max(smallest_group, (sides.inside.size * least_gap_points).ceil_div(100))
  longer = found.filter(tags => has_room(tags, tag)).map(tags => tags + [tag])
  longer.filter(tags => sides.inside_census.count(tags) >= enough)
}

fn has_room(tags: [Tag], tag: Tag) -> Bool {
  tags.size < most_tags and tags.all(it => it.attribute() != tag.attribute())
}

fn stands_out(group: Group) -> Bool {
  claim every sides: Sides {
    if is_exact(group, sides) and is_description(group.description) {
      result == is_prominent(group.description, sides)
    }
  }

  1 <= group.description.size <= most_tags
    and not group.is_tiny()
    and group.excess() * 100 >= least_gap_points * group.inside.total * group.outside.total
}

// A tag earns its place if it widens the gap, and by more than chance. Otherwise the true cause
// would come with a crowd of copies that each add something irrelevant.
fn needs_every_tag(group: Group, counted: [Group], sides: Sides) -> Bool {
  proved require has_the_common(counted, sides)
  proved require is_exact(group, sides) and is_prominent(group.description, sides)
  claim result == is_worthy(group.description, sides)

  // Each part of a common description is common too, so it has been counted.
  proof prominent_is_common(group.description, sides)
  prove every part: List<Tag> {
    if is_shortening(part, group.description) {
      any shorter in counted { shorter.description == part }
    }
  } by {
    a_part_matches_more(sides.inside, part, group.description)
  }

  for done, shorter in counted {
    invariant every part in counted[..done] {
      if is_shortening(part.description, group.description) {
        improves_on(group.description, part.description, sides)
      }
    }

    if is_part_of(shorter.description, group.description) and not beats(group, shorter) {
      prove is_shortening(shorter.description, group.description)
      prove not improves_on(group.description, shorter.description, sides)
      return false
    }
  }

  true
}

fn beats(group: Group, shorter: Group) -> Bool {
  claim every sides: Sides {
    if is_exact(group, sides) and is_exact(shorter, sides) {
      result == improves_on(group.description, shorter.description, sides)
    }
  }

  group.excess() > shorter.excess() and within(group, shorter).is_beyond_chance()
}

// The group as a share of a wider one that includes it.
fn within(group: Group, wider: Group) -> Group {
  Group {
    description: group.description,
    inside: Share { count: group.inside.count, total: wider.inside.count },
    outside: Share { count: group.outside.count, total: wider.outside.count },
  }
}
