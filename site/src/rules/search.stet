// Finds the descriptions that are common enough in the box to be worth judging.
import ./group { Group, count_group, is_exact, smallest_group }
import ./request { Request, Tag }
import ./selection { Sides }
import ./worth { is_description, is_prominent, match_count }

pub const most_tags = 3
pub const least_gap_points = 10

// It matches twenty requests in the box, and a tenth of the box. A lead can't do with less.
pub spec fn is_common(tags: [Tag], sides: Sides) -> Bool {
  match_count(sides.inside, tags) >= 20
    and match_count(sides.inside, tags) * 10 >= sides.inside.size
}

pub proof fn prominent_is_common(tags: List<Tag>, sides: Sides) {
  claim if is_prominent(tags, sides) { is_description(tags) and is_common(tags, sides) }
}

pub proof fn a_part_matches_more(requests: [Request], part: List<Tag>, whole: List<Tag>) {
  require every tag in part { whole.has(tag) }
  claim match_count(requests, part) >= match_count(requests, whole)
}

// The groups have exact counts, and include the empty description and every common one.
pub spec fn has_the_common(groups: [Group], sides: Sides) -> Bool {
  opaque

  are_exact = every group in groups { is_exact(group, sides) and is_description(group.description) }
  are_exact and every tags: List<Tag> {
    if tags.size == 0 or (is_description(tags) and is_common(tags, sides)) {
      any group in groups { group.description == tags }
    }
  }
}

pub fn common_groups(sides: Sides) -> List<Group> {
  claim result.all_distinct(group => group.description) and has_the_common(result, sides)

  common_descriptions(sides).map(description => count_group(sides, description))
}

// Every description that matches enough of the box to stand out, along with the empty one. Adding a
// tag never matches more, so a description that's too rare needn't be extended.
fn common_descriptions(sides: Sides) -> List<List<Tag>> {
  claim result.all_distinct(tags => tags)
  claim every tags: List<Tag> {
    result.has(tags) == (tags.size == 0 or (is_description(tags) and is_common(tags, sides)))
  }

  // However many values there are, no more than ten of an attribute's can be common.
  common = sides.inside_census.frequent_tags(enough_matches(sides))
  prove every tag: Tag { common.has(tag) == is_common([tag], sides) }

  var found: List<List<Tag>> = [[]]
  for done, tag in common {
    invariant has_just_the_due(found, sides, common[..done])

    add_tag(edit found, tag, common[..done], sides)
  }

  found
}

fn enough_matches(sides: Sides) -> Int {
  max(smallest_group, (sides.inside.size * least_gap_points).ceil_div(100))
}

// Only the claims use `tried`.
fn add_tag(edit found: List<List<Tag>>, tag: Tag, tried: [Tag], sides: Sides) {
  proved require has_just_the_due(found, sides, tried) and is_next(tag, tried, sides)
  claim has_just_the_due(found, sides, tried + [tag])

  longer = extensions(found, tag, sides)
  prove every tags: List<Tag> {
    (found.has(tags) or longer.has(tags)) == is_due(tags, sides, tried + [tag])
      and not (found.has(tags) and longer.has(tags))
  } by {
    due_next(tags, tag, tried, sides)
  }

  found += longer
}

fn extensions(found: [List<Tag>], tag: Tag, sides: Sides) -> List<List<Tag>> {
  proved require found.all_distinct(tags => tags)
  claim result.all_distinct(tags => tags)
  claim every tags: List<Tag> {
    result.has(tags)
      == (tags.size > 0 and is_extension(tags, tag, sides) and found.has(tags[..tags.size - 1]))
  }

  longer = found.filter(tags => has_room(tags, tag)).map(tags => tags + [tag])
  prove longer.all_distinct(tags => tags)
  longer.filter(tags => sides.inside_census.count(tags) >= enough_matches(sides))
}

fn has_room(tags: [Tag], tag: Tag) -> Bool {
  tags.size < most_tags and tags.all(it => it.attribute != tag.attribute)
}

// Whether the search should have a description, once it has tried some tags.
spec fn is_due(tags: [Tag], sides: Sides, tried: [Tag]) -> Bool {
  opaque

  tags.size == 0
    or (is_description(tags) and is_common(tags, sides) and tried.has(tags[tags.size - 1]))
}

spec fn has_just_the_due(found: [List<Tag>], sides: Sides, tried: [Tag]) -> Bool {
  opaque

  found.all_distinct(tags => tags)
    and every tags: List<Tag> { found.has(tags) == is_due(tags, sides, tried) }
}

spec fn is_extension(tags: [Tag], tag: Tag, sides: Sides) -> Bool {
  opaque

  tags.size > 0
    and tags[tags.size - 1] == tag
    and has_room(tags[..tags.size - 1], tag)
    and is_common(tags, sides)
}

// A tag is tried once, after the common ones of earlier attributes and before any of a later one.
spec fn is_next(tag: Tag, tried: [Tag], sides: Sides) -> Bool {
  has_earlier = every other: Tag {
    if Int(other.attribute) < Int(tag.attribute) and is_common([other], sides) { tried.has(other) }
  }

  has_earlier
    and every other in tried { other != tag and Int(other.attribute) <= Int(tag.attribute) }
}

// Trying one more tag adds just the extensions of what was due, and none of those was due before.
proof fn due_next(tags: List<Tag>, tag: Tag, tried: [Tag], sides: Sides) {
  require is_next(tag, tried, sides)
  claim is_due(tags, sides, tried + [tag])
    == (is_due(tags, sides, tried)
      or (tags.size > 0
        and is_extension(tags, tag, sides)
        and is_due(tags[..tags.size - 1], sides, tried)))
  claim not (is_due(tags, sides, tried) and is_extension(tags, tag, sides))
}
