// Proposes short descriptions of the box.
import ./group { Group, Share, count_group, is_exact, smallest_group }
import ./request { Request, Tag, all_tags }
import ./selection { Sides }

const most_tags = 3
const most_leads = 4
const least_gap_points = 10

// The best descriptions, with the widest gap first.
pub fn find_leads(sides: Sides) -> List<Group> {
  claim every lead in result { is_exact(lead, sides) }
  claim every lead in result { 1 <= lead.description.size <= 3 }
  claim every i in 1..result.size { result[i - 1].excess() >= result[i].excess() }

  // Nobody is sent after a handful of requests, or after something that's as common elsewhere.
  claim every lead in result {
    sides.inside.count(request => request.matches(lead.description)) >= 20
      and sides.outside.size >= 20
  }

  claim every lead in result {
    lead.inside.count * sides.outside.size > lead.outside.count * sides.inside.size
  }

  counted = common_descriptions(sides.inside).map(description => count_group(sides, description))
  worthy = counted.filter(group => stands_out(group) and needs_every_tag(group, counted))

  // A second cause deserves a place more than a looser wording of the first does.
  var chosen =
    worthy.sorted_by(group => (worthy.any(other => is_looser(group, other)), -group.excess()))
  chosen.truncate(most_leads)
  chosen.sorted_by(group => -group.excess())
}

// Whether `group` says just a part of what `other` does, and has a narrower gap for it.
pub fn is_looser(group: Group, other: Group) -> Bool {
  group.excess() < other.excess() and is_part_of(group.description, other.description)
}

fn is_part_of(part: [Tag], whole: [Tag]) -> Bool {
  part.size < whole.size and part.all(tag => whole.has(tag))
}

// Every description that matches enough of the box to stand out, along with the empty one. Adding a
// tag never matches more, so a description that's too rare needn't be extended.
fn common_descriptions(inside: [Request]) -> List<List<Tag>> {
  enough = max(smallest_group, (inside.size * least_gap_points).ceil_div(100))
  var found: List<List<Tag>> = [[]]
  for tag in all_tags {
    longer = found
      .filter(tags => tags.size < most_tags and tags.all(it => it.attribute() != tag.attribute()))
      .map(tags => tags + [tag])
    found += longer.filter(tags => inside.count(request => request.matches(tags)) >= enough)
  }

  found
}

fn stands_out(group: Group) -> Bool {
  1 <= group.description.size <= most_tags
    and not group.is_tiny()
    and group.excess() * 100 >= least_gap_points * group.inside.total * group.outside.total
}

// A tag earns its place if it widens the gap, and by more than chance. Otherwise the true cause
// would come with a crowd of copies that each add something irrelevant.
fn needs_every_tag(group: Group, counted: [Group]) -> Bool {
  counted.all(
    shorter => not is_part_of(shorter.description, group.description)
      or (group.excess() > shorter.excess() and within(group, shorter).is_beyond_chance())
  )
}

// The group as a share of a wider one that includes it.
fn within(group: Group, wider: Group) -> Group {
  Group {
    description: group.description,
    inside: Share { count: group.inside.count, total: wider.inside.count },
    outside: Share { count: group.outside.count, total: wider.outside.count },
  }
}
