// The versions, regions, customers and endpoints that every incident has.
import ../rules/catalog { Catalog }
import ../rules/request { Tag }

// A value's weight is its usual percentage of the traffic. The newest version has none until it's
// deployed.
pub table Version | label: Str | weight: F64 {
  v410            | "v4.10"    | 8.0
  v411            | "v4.11"    | 27.0
  v412            | "v4.12"    | 65.0
  v413            | "v4.13"    | 0.0
}

pub table Region | label: Str | weight: F64 {
  us_east        | "us-east"  | 31.0
  eu_west        | "eu-west"  | 25.0
  us_west        | "us-west"  | 20.0
  ap_south       | "ap-south" | 14.0
  sa_east        | "sa-east"  | 10.0
}

pub table Customer | label: Str    | weight: F64 {
  alder            | "Alder Air"   | 22.0
  bramble          | "Bramble"     | 19.0
  cobalt           | "Cobalt Bank" | 16.0
  dune             | "Dune Foods"  | 14.0
  ember            | "Ember"       | 12.0
  fathom           | "Fathom"      | 9.0
  gale             | "Gale Games"  | 7.95
  hobby            | "Hobby Hut"   | 0.05
}

pub table Endpoint | label: Str  | weight: F64 | usual_ms: F64 {
  products         | "/products" | 26.0        | 62.0
  search           | "/search"   | 21.0        | 120.0
  cart             | "/cart"     | 18.0        | 78.0
  checkout         | "/checkout" | 14.0        | 210.0
  login            | "/login"    | 12.0        | 95.0
  reports          | "/reports"  | 9.0         | 330.0
}

pub const made_up_catalog = Catalog {
  names: [
    Version.all.map(it => "{it.label}"),
    Region.all.map(it => "{it.label}"),
    Customer.all.map(it => "{it.label}"),
    Endpoint.all.map(it => "{it.label}"),
  ],
}

// One of those values, as a script or an incident's link names it.
pub type MadeUpValue = version(Version) | region(Region) | customer(Customer) | endpoint(Endpoint)

pub const made_up_values: List<MadeUpValue> = Version.all.map(it => MadeUpValue.version(it))
  + Region.all.map(it => MadeUpValue.region(it))
  + Customer.all.map(it => MadeUpValue.customer(it))
  + Endpoint.all.map(it => MadeUpValue.endpoint(it))

pub fn MadeUpValue.tag(self) -> Tag {
  match self {
    :version(version) => Tag { attribute: :version, value: Int(version) }
    :region(region) => Tag { attribute: :region, value: Int(region) }
    :customer(customer) => Tag { attribute: :customer, value: Int(customer) }
    :endpoint(endpoint) => Tag { attribute: :endpoint, value: Int(endpoint) }
  }
}

pub fn MadeUpValue.label(self) -> Text { made_up_catalog.name(@tag()) }

// What an address calls it.
pub fn MadeUpValue.slug(self) -> Text {
  match self {
    :version(version) => version.name
    :region(region) => region.name
    :customer(customer) => customer.name
    :endpoint(endpoint) => endpoint.name
  }
}
