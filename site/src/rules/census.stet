// Counts requests quickly enough to follow a drag. There are some 20,000 of them, but under a
// thousand kinds, so a description only has to be tried on one request of each kind.
import ./request { Customer, Endpoint, Region, Request, Tag, Version }

// Some requests that have all the same tags.
data Kind { example: Request, count: Int }

pub type Census { kinds: List<Kind> }

const most_kinds = Version.all.size * Region.all.size * Customer.all.size * Endpoint.all.size

pub fn Census.count(self, description: [Tag]) -> Int {
  claim result == matching(@kinds, description)

  @kinds.sum(kind => if kind.example.matches(description) { kind.count } else { 0 })
}

spec fn matching(kinds: [Kind], description: [Tag]) -> Int {
  kinds.sum(kind => if kind.example.matches(description) { kind.count } else { 0 })
}

spec fn counts_agree(kinds: [Kind], requests: [Request]) -> Bool {
  every description: List<Tag> {
    matching(kinds, description) == requests.count(request => request.matches(description))
  }
}

// Whatever it's asked, the census answers as counting the requests one by one would.
pub spec fn is_census_of(census: Census, requests: [Request]) -> Bool {
  counts_agree(census.kinds, requests)
}

pub fn Census.new(requests: [Request]) -> Census {
  claim is_census_of(result, requests)

  var kinds = List<Kind>()
  var positions = List<Int?>.filled(most_kinds, none)
  for done, request in requests {
    invariant counts_agree(kinds, requests[..done])
    invariant every slot, found in positions {
      if found is some(at) {
        0 <= at < kinds.size and kind_number(kinds[at].example) == slot
      }
    }

    number = kind_number(request)
    if positions[number] is some(position) {
      kinds[position].count += 1
    } else {
      positions[number] = kinds.size
      kinds.push(Kind { example: request, count: 1 })
    }
  }

  Census { kinds }
}

fn kind_number(request: Request) -> Int {
  var number = Int(request.version)
  number = number * Region.all.size + Int(request.region)
  number = number * Customer.all.size + Int(request.customer)
  number * Endpoint.all.size + Int(request.endpoint)
}
