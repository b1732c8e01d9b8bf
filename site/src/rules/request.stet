// A request, and the attributes that it can share with others.

// The traffic covers two hours.
pub const span_seconds = 7200
pub const fastest_ms = 10
pub const timeout_ms = 30_000

pub type Second = Int where 0 <= it < span_seconds
pub type Milliseconds = Int where fastest_ms <= it <= timeout_ms

pub table Attribute | label: Str {
  version           | "Version"
  region            | "Region"
  customer          | "Customer"
  endpoint          | "Endpoint"
}

// A value's weight is its usual percentage of the traffic. The newest version has none until it's
// deployed.
pub table Version | label: Str | weight: F64 {
  v410            | "v4.10"    | 8.0
  v411            | "v4.11"    | 27.0
  v412            | "v4.12"    | 65.0
  v413            | "v4.13"    | 0.0
}

pub table Region | label: Str | weight: F64 {
  us_east        | "us-east"  | 31.0
  eu_west        | "eu-west"  | 25.0
  us_west        | "us-west"  | 20.0
  ap_south       | "ap-south" | 14.0
  sa_east        | "sa-east"  | 10.0
}

pub table Customer | label: Str    | weight: F64 {
  alder            | "Alder Air"   | 22.0
  bramble          | "Bramble"     | 19.0
  cobalt           | "Cobalt Bank" | 16.0
  dune             | "Dune Foods"  | 14.0
  ember            | "Ember"       | 12.0
  fathom           | "Fathom"      | 9.0
  gale             | "Gale Games"  | 7.95
  hobby            | "Hobby Hut"   | 0.05
}

pub table Endpoint | label: Str  | weight: F64 | usual_ms: F64 {
  products         | "/products" | 26.0        | 62.0
  search           | "/search"   | 21.0        | 120.0
  cart             | "/cart"     | 18.0        | 78.0
  checkout         | "/checkout" | 14.0        | 210.0
  login            | "/login"    | 12.0        | 95.0
  reports          | "/reports"  | 9.0         | 330.0
}

// One value of one attribute.
pub type Tag = version(Version) | region(Region) | customer(Customer) | endpoint(Endpoint)

pub const all_tags: List<Tag> = Version.all.map(it => Tag.version(it))
  + Region.all.map(it => Tag.region(it))
  + Customer.all.map(it => Tag.customer(it))
  + Endpoint.all.map(it => Tag.endpoint(it))

// Where a tag is in `all_tags`.
pub spec fn place_of(tag: Tag) -> Int {
  opaque

  all_tags.find(tag) else -1
}

// The list has every tag once, in the order of their attributes.
pub proof fn tags_are_in_place() {
  claim every tag: Tag {
    0 <= place_of(tag) < all_tags.size and all_tags[place_of(tag)] == tag
  }

  claim every place, tag in all_tags { place_of(tag) == place }
  claim every one: Tag {
    every other: Tag {
      if Int(one.attribute()) < Int(other.attribute()) { place_of(one) < place_of(other) }
    }
  }
}

pub fn Attribute.tags(self) -> List<Tag> {
  claim every tag: Tag { result.has(tag) == (tag.attribute() == self) }
  claim result.all_distinct(tag => tag)

  all_tags.filter(tag => tag.attribute() == self)
}

pub fn Tag.attribute(self) -> Attribute {
  match self {
    :version(_) => :version
    :region(_) => :region
    :customer(_) => :customer
    :endpoint(_) => :endpoint
  }
}

pub fn Tag.label(self) -> Text {
  match self {
    :version(version) => version.label
    :region(region) => region.label
    :customer(customer) => customer.label
    :endpoint(endpoint) => endpoint.label
  }
}

// What an address calls the tag.
pub fn Tag.slug(self) -> Text {
  match self {
    :version(version) => version.name
    :region(region) => region.name
    :customer(customer) => customer.name
    :endpoint(endpoint) => endpoint.name
  }
}

pub data Request {
  id: Int,
  second: Second,
  ms: Milliseconds,
  version: Version,
  region: Region,
  customer: Customer,
  endpoint: Endpoint,
}

pub fn Request.has(self, tag: Tag) -> Bool {
  match tag {
    :version(version) => @version == version
    :region(region) => @region == region
    :customer(customer) => @customer == customer
    :endpoint(endpoint) => @endpoint == endpoint
  }
}

// A description is a list of tags, and a request matches it by having them all.
pub fn Request.matches(self, description: [Tag]) -> Bool {
  claim result == every tag in description {
    tag == :version(@version)
      or tag == :region(@region)
      or tag == :customer(@customer)
      or tag == :endpoint(@endpoint)
  }

  description.all(tag => @has(tag))
}
