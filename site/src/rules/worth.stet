// What README.md says a lead is, in terms of the requests alone. None of this runs: the search and
// the leads are proved against it.
import ./group { passes_z_test }
import ./request { Request, Tag }
import ./selection { Sides }

// Up to three values, each of a different attribute, and written in the attributes' order.
pub spec fn is_description(tags: [Tag]) -> Bool {
  tags.size <= 3 and every i in 1..tags.size { Int(tags[i - 1].attribute) < Int(tags[i].attribute) }
}

pub spec fn match_count(requests: [Request], tags: [Tag]) -> Size {
  requests.count(request => request.matches(tags))
}

// A description's gap, times both totals.
spec fn excess_of(tags: [Tag], sides: Sides) -> Int {
  match_count(sides.inside, tags) * sides.outside.size
    - match_count(sides.outside, tags) * sides.inside.size
}

// `part` is what's left of `whole` without one or more of its values.
pub spec fn is_shortening(part: [Tag], whole: [Tag]) -> Bool {
  is_description(part) and part.size < whole.size and every tag in part { whole.has(tag) }
}

// The gap is wider than the part's, and among the part's requests it's neither tiny nor chance.
pub spec fn improves_on(tags: [Tag], part: [Tag], sides: Sides) -> Bool {
  opaque

  excess_of(tags, sides) > excess_of(part, sides)
    and match_count(sides.inside, tags) >= 20
    and match_count(sides.outside, part) >= 20
    and passes_z_test(
      match_count(sides.inside, tags),
      match_count(sides.inside, part),
      match_count(sides.outside, tags),
      match_count(sides.outside, part),
    )
}

// It isn't tiny, and has a gap of ten points.
pub spec fn is_prominent(tags: [Tag], sides: Sides) -> Bool {
  opaque

  tags.size >= 1
    and is_description(tags)
    and match_count(sides.inside, tags) >= 20
    and sides.outside.size >= 20
    and excess_of(tags, sides) * 10 >= sides.inside.size * sides.outside.size
}

// All that README.md says a lead needs. The numbers are written out, so that changing one of the
// code's constants breaks a proof.
pub spec fn is_worthy(tags: [Tag], sides: Sides) -> Bool {
  opaque

  claim if result { is_prominent(tags, sides) and excess_of(tags, sides) > 0 }
  claim every part: List<Tag> {
    if result and is_shortening(part, tags) { match_count(sides.outside, part) >= 20 }
  }

  is_prominent(tags, sides) and every part: List<Tag> {
    if is_shortening(part, tags) { improves_on(tags, part, sides) }
  }
}

// It says just a part of another worthy description, which has a wider gap.
pub spec fn is_loose(tags: [Tag], sides: Sides) -> Bool {
  opaque

  any whole: List<Tag> {
    is_worthy(whole, sides)
      and is_shortening(tags, whole)
      and excess_of(tags, sides) < excess_of(whole, sides)
  }
}

pub spec fn is_as_good(tags: [Tag], other: [Tag], sides: Sides) -> Bool {
  if is_loose(tags, sides) == is_loose(other, sides) {
    excess_of(tags, sides) >= excess_of(other, sides)
  } else {
    is_loose(other, sides)
  }
}

// Against twenty or more requests in the same minutes, it has a gap of ten points that isn't
// chance.
pub spec fn stands_out_in_same_minutes(tags: [Tag], sides: Sides) -> Bool {
  (count, total) = (match_count(sides.inside, tags), sides.inside.size)
  (other_count, other_total) = (match_count(sides.same_minutes, tags), sides.same_minutes.size)
  other_total >= 20
    and (count * other_total - other_count * total) * 10 >= total * other_total
    and passes_z_test(count, total, other_count, other_total)
}
