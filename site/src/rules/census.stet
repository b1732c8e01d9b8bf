// Counts requests quickly enough to follow a drag. Those that are alike are counted as one kind,
// and the kinds are filed under each of their values. So a description only has to be tried on one
// request of each kind that has the rarest of its own.
import ./request { Attribute, Request, Tag, Value }

// Some requests that have all the same tags.
data Kind { example: Request, count: Int }

pub type Census { kinds: List<Kind>, by_attribute: List<Map<Value, List<Kind>>> }
  where by_attribute.size == Attribute.all.size
  claim every tag: Tag {
    filed_under(@by_attribute, tag) == @kinds.filter(kind => kind.example.has(tag))
  }

fn filed_under(by_attribute: [Map<Value, List<Kind>>], tag: Tag) -> [Kind] {
  by_attribute[Int(tag.attribute)].get(tag.value) else []
}

pub fn Census.count(self, description: [Tag]) -> Int {
  claim result == matching(@kinds, description)

  rarest = description.min_by(tag => filed_under(@by_attribute, tag).size)
  candidates = if rarest is some(tag) { filed_under(@by_attribute, tag) } else { @kinds[..] }
  candidates.sum(kind => if kind.example.matches(description) { kind.count } else { 0 })
}

spec fn matching(kinds: [Kind], description: [Tag]) -> Int {
  kinds.sum(kind => if kind.example.matches(description) { kind.count } else { 0 })
}

spec fn counts_agree(kinds: [Kind], requests: [Request]) -> Bool {
  every description: List<Tag> {
    matching(kinds, description) == requests.count(request => request.matches(description))
  }
}

// Whatever it's asked, the census answers as counting the requests one by one would.
pub spec fn is_census_of(census: Census, requests: [Request]) -> Bool {
  counts_agree(census.kinds, requests)
}

pub fn Census.new(requests: [Request]) -> Census {
  claim is_census_of(result, requests)

  kinds = kinds_of(requests)
  by_attribute =
    Attribute.all.map(attribute => kinds.group_by(kind => kind.example.value(attribute)))
  Census { kinds, by_attribute }
}

// With up to eight values of each attribute, every kind has its own slot. With more, a slot only
// remembers its latest kind, so one may be listed twice, which changes no count.
const slot_count = 8 * 8 * 8 * 8

fn slot_of(request: Request) -> Int {
  (((request.version % 8) * 8 + request.region % 8) * 8 + request.customer % 8) * 8
    + request.endpoint % 8
}

fn kinds_of(requests: [Request]) -> List<Kind> {
  claim counts_agree(result, requests)

  var kinds = List<Kind>()
  var positions = List<Int?>.filled(slot_count, none)
  for done, request in requests {
    invariant counts_agree(kinds, requests[..done])

    slot = slot_of(request)
    if positions[slot] is some(position) and are_alike(kinds[position].example, request) {
      // Assigning to the count alone would have the page copy each kind as it's filed.
      kinds[position] = Kind { ..kinds[position], count: kinds[position].count + 1 }
    } else {
      positions[slot] = kinds.size
      kinds.push(Kind { example: request, count: 1 })
    }
  }

  kinds
}

fn are_alike(one: Request, other: Request) -> Bool {
  one.version == other.version
    and one.region == other.region
    and one.customer == other.customer
    and one.endpoint == other.endpoint
}

// The values that at least `enough` requests have, by attribute and then in their usual order.
pub fn Census.frequent_tags(self, enough: Int) -> List<Tag> {
  require enough > 0
  claim every tag: Tag { result.has(tag) == (matching(@kinds, [tag]) >= enough) }
  claim result.all_distinct(tag => tag) and result.is_sorted_by(tag => Int(tag.attribute))

  var tags = List<Tag>()
  for done, attribute in Attribute.all {
    invariant every tag: Tag {
      tags.has(tag) == (Int(tag.attribute) < done and matching(@kinds, [tag]) >= enough)
    }

    tags += @frequent_values(attribute, enough)
  }

  tags
}

fn Census.frequent_values(self, attribute: Attribute, enough: Int) -> List<Tag> {
  require enough > 0
  claim every tag: Tag {
    result.has(tag) == (tag.attribute == attribute and matching(@kinds, [tag]) >= enough)
  }

  claim result.all_distinct(tag => tag)

  values = @by_attribute[Int(attribute)].keys().sorted()
  prove every tag: Tag {
    if tag.attribute == attribute and matching(@kinds, [tag]) >= enough { values.has(tag.value) }
  }

  tags = values.map(value => Tag { attribute, value })
  prove tags.all_distinct(tag => tag)
  tags.filter(it => @count([it]) >= enough)
}
