// A request, and the attributes that it can share with others.
import ./grid { Column }

pub const longest_ms = 86_400_000

pub type Milliseconds = Int where 0 <= it <= longest_ms

pub table Attribute | label: Str {
  version           | "Version"
  region            | "Region"
  customer          | "Customer"
  endpoint          | "Endpoint"
}

// A value is known by its place in its attribute's usual order. A catalog has its name.
pub type Value = Size

// One value of one attribute.
pub data Tag { attribute: Attribute, value: Value }

pub data Request {
  id: Int,
  second: Size,  // Since the start of the map.
  column: Column,
  ms: Milliseconds,
  version: Value,
  region: Value,
  customer: Value,
  endpoint: Value,
}

pub fn Request.value(self, attribute: Attribute) -> Value {
  match attribute {
    :version => @version
    :region => @region
    :customer => @customer
    :endpoint => @endpoint
  }
}

pub fn Request.has(self, tag: Tag) -> Bool { @value(tag.attribute) == tag.value }

// A description is a list of tags, and a request matches it by having them all.
pub fn Request.matches(self, description: [Tag]) -> Bool {
  claim result == every tag in description {
    tag == Tag { attribute: :version, value: @version }
      or tag == Tag { attribute: :region, value: @region }
      or tag == Tag { attribute: :customer, value: @customer }
      or tag == Tag { attribute: :endpoint, value: @endpoint }
  }

  description.all(tag => @has(tag))
}
