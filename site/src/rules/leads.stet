// Proposes short descriptions of the box.
import ./group { Group, Share, is_exact, smallest_group }
import ./request { Tag }
import ./search {
  a_part_matches_more, common_groups, has_the_common, is_common, least_gap_points, most_tags,
  prominent_is_common,
}
import ./selection { Sides }
import ./worth {
  improves_on, is_as_good, is_description, is_loose, is_prominent, is_shortening, is_worthy,
  match_count, stands_out_in_same_minutes,
}

const most_leads = 4

// A lead is looser if it says just a part of what a better one does.
pub data Lead { group: Group, same_minutes: Share, is_looser: Bool }

pub table Warning | label: Str {
  too_few         | "Too few to rule out timing"
  may_be_timing   | "May be just timing"
}

// A value can be common in the box only because it was common at that time.
pub fn Lead.warning(self) -> Warning? {
  if @same_minutes.total < smallest_group { return :too_few }
  compared = Group { ..@group, outside: @same_minutes }
  if has_wide_gap(compared) and compared.is_beyond_chance() { none } else { :may_be_timing }
}

spec fn has_exact_same_minutes(lead: Lead, sides: Sides) -> Bool {
  lead.same_minutes.count == match_count(sides.same_minutes, lead.group.description)
    and lead.same_minutes.total == sides.same_minutes.size
}

spec fn may_precede(first: Lead, second: Lead) -> Bool {
  if first.is_looser == second.is_looser {
    first.group.excess() >= second.group.excess()
  } else {
    second.is_looser
  }
}

// The best descriptions, with the widest gap first. The looser ones come after all the others,
// since a second cause matters more than another wording of the first.
pub fn find_leads(sides: Sides) -> List<Lead> {
  // Each lead's counts are exact, on both sides and in the same minutes.
  claim every lead in result { is_exact(lead.group, sides) }
  claim every lead in result { has_exact_same_minutes(lead, sides) }

  // Each lead is worthy. The next four say parts of that in plainer words, to guard worth.stet: a
  // lead is short, isn't a handful of requests, isn't as common elsewhere, and has no value on the
  // word of a handful outside.
  claim every lead in result { is_worthy(lead.group.description, sides) }
  claim every lead in result { 1 <= lead.group.description.size <= 3 }
  claim every lead in result {
    sides.inside.count(request => request.matches(lead.group.description)) >= 20
      and sides.outside.size >= 20
  }

  claim every lead in result {
    lead.group.inside.count * sides.outside.size > lead.group.outside.count * sides.inside.size
  }

  claim every lead in result {
    every part: List<Tag> {
      if is_shortening(part, lead.group.description) { match_count(sides.outside, part) >= 20 }
    }
  }

  // The looser leads are marked and come last, and otherwise the widest gap comes first.
  claim every lead in result { lead.is_looser == is_loose(lead.group.description, sides) }
  claim every i in 1..result.size { may_precede(result[i - 1], result[i]) }

  // No lead is repeated or missed: a worthy description is left out only for four that are as good.
  claim result.size <= 4 and result.all_distinct(lead => lead.group.description)
  claim every tags: List<Tag> {
    if is_worthy(tags, sides) and not result.any(lead => lead.group.description == tags) {
      result.size == 4 and every lead in result { is_as_good(lead.group.description, tags, sides) }
    }
  }

  // A lead has no warning just when it stands out in the same minutes too. In plainer words, nobody
  // is handed, without a warning, something that was as common all round the box.
  claim every lead in result {
    (lead.warning() is none) == stands_out_in_same_minutes(lead.group.description, sides)
      and (lead.warning() == some(:too_few)) == (sides.same_minutes.size < 20)
  }

  claim every lead in result {
    lead.warning() is not none
      or match_count(sides.inside, lead.group.description) * sides.same_minutes.size
        > match_count(sides.same_minutes, lead.group.description) * sides.inside.size
  }

  var leads = all_leads(sides)
  sort_leads(edit leads)
  spec sorted = leads
  prove every lead in sorted { is_sound(lead, sides) }

  leads.truncate(most_leads)
  leads
}

fn sort_leads(edit leads: List<Lead>) {
  claim is_permutation(leads, old leads)
  claim every later in 0..leads.size {
    every earlier in 0..later { may_precede(leads[earlier], leads[later]) }
  }

  leads.sort_by(lead => (lead.is_looser, -lead.group.excess()))
}

spec fn is_sound(lead: Lead, sides: Sides) -> Bool {
  is_exact(lead.group, sides)
    and has_exact_same_minutes(lead, sides)
    and is_worthy(lead.group.description, sides)
    and lead.is_looser == is_loose(lead.group.description, sides)
}

// A lead for every worthy description, in no order.
fn all_leads(sides: Sides) -> List<Lead> {
  claim result.all_distinct(lead => lead.group.description)
  claim every lead in result { is_sound(lead, sides) }
  claim every tags: List<Tag> {
    if is_worthy(tags, sides) {
      any lead in result { lead.group.description == tags }
    }
  }

  groups = worthy_groups(sides)
  leads = groups.map(group => Lead {
    group,
    same_minutes: Share {
      count: sides.same_minutes_census.count(group.description),
      total: sides.same_minutes.size,
    },
    is_looser: is_looser(group, groups, sides),
  })

  prove every i, group in groups { leads[i].group == group }
  leads
}

// Here and in `needs_every_tag`, only the claims use `sides`.
fn is_looser(group: Group, worthy: [Group], sides: Sides) -> Bool {
  proved require are_the_worthy(worthy, sides) and worthy.has(group)
  claim result == is_loose(group.description, sides)

  prove is_description(group.description)
  worthy.any(other => is_fuller_wording(other, group))
}

// It says all that `group` does and more, and has a wider gap.
fn is_fuller_wording(fuller: Group, group: Group) -> Bool {
  group.excess() < fuller.excess() and is_part_of(group.description, fuller.description)
}

fn is_part_of(part: [Tag], whole: [Tag]) -> Bool {
  part.size < whole.size and part.all(tag => whole.has(tag))
}

spec fn are_the_worthy(groups: [Group], sides: Sides) -> Bool {
  are_worthy = every group in groups {
    is_exact(group, sides) and is_worthy(group.description, sides)
  }

  are_worthy and every tags: List<Tag> {
    if is_worthy(tags, sides) {
      any group in groups { group.description == tags }
    }
  }
}

fn worthy_groups(sides: Sides) -> List<Group> {
  claim result.all_distinct(group => group.description)
  claim are_the_worthy(result, sides)

  counted = common_groups(sides)
  var worthy = List<Group>()
  for done, group in counted {
    invariant worthy == counted[..done].filter(it => is_worthy(it.description, sides))

    if stands_out(group) and needs_every_tag(group, counted, sides) { worthy.push(group) }
  }

  prove every tags: List<Tag> {
    not is_worthy(tags, sides) or (is_description(tags) and is_common(tags, sides))
  }

  worthy
}

fn stands_out(group: Group) -> Bool {
  claim every sides: Sides {
    if is_exact(group, sides) and is_description(group.description) {
      result == is_prominent(group.description, sides)
    }
  }

  1 <= group.description.size <= most_tags and not group.is_tiny() and has_wide_gap(group)
}

fn has_wide_gap(group: Group) -> Bool {
  group.excess() * 100 >= least_gap_points * group.inside.total * group.outside.total
}

// A tag earns its place if it widens the gap, and by more than chance. Otherwise the true cause
// would come with a crowd of copies that each add something irrelevant.
fn needs_every_tag(group: Group, counted: [Group], sides: Sides) -> Bool {
  proved require has_the_common(counted, sides)
  proved require is_exact(group, sides) and is_prominent(group.description, sides)
  claim result == is_worthy(group.description, sides)

  // Each part of a common description is common too, so it has been counted.
  proof prominent_is_common(group.description, sides)
  prove every part: List<Tag> {
    if is_shortening(part, group.description) {
      any shorter in counted { shorter.description == part }
    }
  } by {
    a_part_matches_more(sides.inside, part, group.description)
  }

  for done, shorter in counted {
    invariant every part in counted[..done] {
      if is_shortening(part.description, group.description) {
        improves_on(group.description, part.description, sides)
      }
    }

    if is_part_of(shorter.description, group.description) and not beats(group, shorter) {
      prove is_shortening(shorter.description, group.description)
      return false
    }
  }

  true
}

fn beats(group: Group, shorter: Group) -> Bool {
  claim every sides: Sides {
    if is_exact(group, sides) and is_exact(shorter, sides) {
      result == improves_on(group.description, shorter.description, sides)
    }
  }

  narrowed = within(group, shorter)
  group.excess() > shorter.excess() and not narrowed.is_tiny() and narrowed.is_beyond_chance()
}

// The group as a share of a wider one that includes it.
fn within(group: Group, wider: Group) -> Group {
  Group {
    description: group.description,
    inside: Share { count: group.inside.count, total: wider.inside.count },
    outside: Share { count: group.outside.count, total: wider.outside.count },
  }
}
