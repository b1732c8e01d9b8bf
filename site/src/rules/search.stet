// Finds the descriptions that are common enough in the box to be worth judging.
import ./group { Group, count_group, is_exact, smallest_group }
import ./request { Request, Tag, all_tags, place_of, tags_are_in_place }
import ./selection { Sides }
import ./worth { is_description, is_prominent, match_count }

pub const most_tags = 3
pub const least_gap_points = 10

// It matches twenty requests in the box, and a tenth of the box. A lead can't do with less.
pub spec fn is_common(tags: [Tag], sides: Sides) -> Bool {
  match_count(sides.inside, tags) >= 20
    and match_count(sides.inside, tags) * 10 >= sides.inside.size
}

pub proof fn prominent_is_common(tags: List<Tag>, sides: Sides) {
  claim if is_prominent(tags, sides) { is_description(tags) and is_common(tags, sides) }
}

pub proof fn a_part_matches_more(requests: [Request], part: List<Tag>, whole: List<Tag>) {
  require every tag in part { whole.has(tag) }
  claim match_count(requests, part) >= match_count(requests, whole)
}

// The groups have exact counts, and include the empty description and every common one.
pub spec fn has_the_common(groups: [Group], sides: Sides) -> Bool {
  opaque

  are_exact = every group in groups { is_exact(group, sides) and is_description(group.description) }
  are_exact and every tags: List<Tag> {
    if tags.size == 0 or (is_description(tags) and is_common(tags, sides)) {
      any group in groups { group.description == tags }
    }
  }
}

pub fn common_groups(sides: Sides) -> List<Group> {
  claim result.all_distinct(group => group.description) and has_the_common(result, sides)

  common_descriptions(sides).map(description => count_group(sides, description))
}

// Every description that matches enough of the box to stand out, along with the empty one. Adding a
// tag never matches more, so a description that's too rare needn't be extended.
fn common_descriptions(sides: Sides) -> List<List<Tag>> {
  claim result.all_distinct(tags => tags)
  claim every tags: List<Tag> {
    result.has(tags) == (tags.size == 0 or (is_description(tags) and is_common(tags, sides)))
  }

  proof tags_are_in_place()
  var found: List<List<Tag>> = [[]]
  for done, tag in all_tags {
    invariant has_just_the_due(found, sides, done)

    add_tag(edit found, tag, sides)
  }

  found
}

fn add_tag(edit found: List<List<Tag>>, tag: Tag, sides: Sides) {
  proved require has_just_the_due(found, sides, place_of(tag))
  claim has_just_the_due(found, sides, place_of(tag) + 1)

  longer = extensions(found, tag, sides)
  prove every tags: List<Tag> {
    (found.has(tags) or longer.has(tags)) == is_due(tags, sides, place_of(tag) + 1)
      and not (found.has(tags) and longer.has(tags))
  } by {
    due_next(tags, tag, sides)
  }

  found += longer
}

fn extensions(found: [List<Tag>], tag: Tag, sides: Sides) -> List<List<Tag>> {
  proved require found.all_distinct(tags => tags)
  claim result.all_distinct(tags => tags)
  claim every tags: List<Tag> {
    result.has(tags)
      == (tags.size > 0 and is_extension(tags, tag, sides) and found.has(tags[..tags.size - 1]))
  }

  enough = max(smallest_group, (sides.inside.size * least_gap_points).ceil_div(100))
  longer = found.filter(tags => has_room(tags, tag)).map(tags => tags + [tag])
  longer.filter(tags => sides.inside_census.count(tags) >= enough)
}

fn has_room(tags: [Tag], tag: Tag) -> Bool {
  tags.size < most_tags and tags.all(it => it.attribute() != tag.attribute())
}

// Whether the search should have a description, once it has tried the first `done` tags.
spec fn is_due(tags: [Tag], sides: Sides, done: Int) -> Bool {
  opaque

  tags.size == 0
    or (is_description(tags) and is_common(tags, sides) and place_of(tags[tags.size - 1]) < done)
}

spec fn has_just_the_due(found: [List<Tag>], sides: Sides, done: Int) -> Bool {
  opaque

  found.all_distinct(tags => tags)
    and every tags: List<Tag> { found.has(tags) == is_due(tags, sides, done) }
}

spec fn is_extension(tags: [Tag], tag: Tag, sides: Sides) -> Bool {
  opaque

  tags.size > 0
    and tags[tags.size - 1] == tag
    and has_room(tags[..tags.size - 1], tag)
    and is_common(tags, sides)
}

// Trying one more tag adds just the extensions of what was due, and none of those was due before.
proof fn due_next(tags: List<Tag>, tag: Tag, sides: Sides) {
  claim is_due(tags, sides, place_of(tag) + 1)
    == (is_due(tags, sides, place_of(tag))
      or (tags.size > 0
        and is_extension(tags, tag, sides)
        and is_due(tags[..tags.size - 1], sides, place_of(tag))))
  claim not (is_due(tags, sides, place_of(tag)) and is_extension(tags, tag, sides))

  tags_are_in_place()
  if tags.size > 0 {
    a_part_matches_more(sides.inside, tags[..tags.size - 1], tags)
  }
}
