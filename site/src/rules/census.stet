// Counts requests quickly enough to follow a drag. They're filed under each of their values, so a
// description only has to be tried on those that have the rarest of its own.
import ./request { Attribute, Request, Tag, Value }

pub type Census { total: Size, by_attribute: List<Map<Value, List<Request>>> }
  where by_attribute.size == Attribute.all.size

pub fn Census.new(requests: [Request]) -> Census {
  claim is_census_of(result, requests)

  Census {
    total: requests.size,
    by_attribute: Attribute.all.map(attribute => requests.group_by(it => it.value(attribute))),
  }
}

fn Census.having(self, tag: Tag) -> [Request] {
  @by_attribute[Int(tag.attribute)].get(tag.value) else []
}

pub spec fn is_census_of(census: Census, requests: [Request]) -> Bool {
  census.total == requests.size and every tag: Tag {
    census.having(tag) == requests.filter(request => request.has(tag))
  }
}

pub fn Census.count(self, description: [Tag]) -> Size {
  // Whatever it's asked, the census answers as counting the requests one by one would.
  claim every requests: List<Request> {
    if is_census_of(self, requests) { result == requests.count(it => it.matches(description)) }
  }

  if description is [only] { return @having(only).size }
  rarest = description.min_by(tag => @having(tag).size) else return @total
  @having(rarest).count(request => request.matches(description))
}

// The values that at least `enough` requests have, by attribute and then in their usual order.
pub fn Census.frequent_tags(self, enough: Int) -> List<Tag> {
  require enough > 0
  claim every tag: Tag { result.has(tag) == (@count([tag]) >= enough) }
  claim result.all_distinct(tag => tag) and result.is_sorted_by(tag => Int(tag.attribute))

  var tags = List<Tag>()
  for done, attribute in Attribute.all {
    invariant every tag: Tag {
      tags.has(tag) == (Int(tag.attribute) < done and @having(tag).size >= enough)
    }

    tags += @frequent_values(attribute, enough)
  }

  tags
}

fn Census.frequent_values(self, attribute: Attribute, enough: Int) -> List<Tag> {
  require enough > 0
  claim every tag: Tag {
    result.has(tag) == (tag.attribute == attribute and @having(tag).size >= enough)
  }

  claim result.all_distinct(tag => tag)

  values = @by_attribute[Int(attribute)].keys().sorted()
  values.map(value => Tag { attribute, value }).filter(it => @having(it).size >= enough)
}
