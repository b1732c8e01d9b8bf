// The values that some requests can have, and what they're called.
import ./request { Attribute, Request, Tag, Value }

// For each attribute, its values' names in their usual order.
pub data Catalog { names: List<List<Text>> }
  where names.size == Attribute.all.size and names.all(it => it.size > 0)

pub fn Catalog.value_count(self, attribute: Attribute) -> Size { @names[Int(attribute)].size }

pub fn Catalog.has(self, tag: Tag) -> Bool { tag.value < @value_count(tag.attribute) }

pub fn Catalog.name(self, tag: Tag) -> Str { @names[Int(tag.attribute)][tag.value] }

pub fn Catalog.find(self, attribute: Attribute, name: Str) -> Value? {
  claim if result is some(value) {
    @has(Tag { attribute, value }) and @name(Tag { attribute, value }) == name
  }

  claim every tag: Tag {
    if tag.attribute == attribute and @has(tag) and @name(tag) == name { result is not none }
  }

  @names[Int(attribute)].find_where(it => it == name)
}

pub fn Catalog.tags(self, attribute: Attribute) -> List<Tag> {
  claim every tag: Tag {
    result.has(tag) == (tag.attribute == attribute and @has(tag))
  }

  claim result.all_distinct(tag => tag) and result.size > 0

  tags = List.filled_by(@value_count(attribute), value => Tag { attribute, value })
  prove every tag: Tag {
    if tag.attribute == attribute and @has(tag) { tags[tag.value] == tag }
  }

  tags
}

pub spec fn has_values_of(catalog: Catalog, request: Request) -> Bool {
  every attribute: Attribute { request.value(attribute) < catalog.value_count(attribute) }
}
