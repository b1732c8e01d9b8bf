// Requests for tests to work with.
import random { Rng }
import ./request { Milliseconds, Request }
import ../traffic/values { Customer, Endpoint, Region, Version }

pub fn sample(
  second: Size = 0,
  ms: Milliseconds = 100,
  version: Version = :v412,
  region: Region = :us_east,
  customer: Customer = :alder,
  endpoint: Endpoint = :cart,
) -> Request {
  Request {
    id: 0,
    second,
    column: second / 60,
    ms,
    version: Int(version),
    region: Int(region),
    customer: Int(customer),
    endpoint: Int(endpoint),
  }
}

// A few batches of like requests. They have few values, so that descriptions overlap and tie, and
// their sizes fall on both sides of tiny.
pub fn batches(edit rng: Rng) -> List<Request> {
  var requests = List<Request>()
  for _ in 0..rng.between(0, 9) {
    request = sample(
      version: Version.all[rng.between(2, 3)],
      region: Region.all[rng.between(0, 1)],
      customer: Customer.all[rng.between(5, 7)],
      endpoint: Endpoint.all[rng.between(4, 5)],
    )

    requests += [request].repeat([1, 5, 10, 19, 20, 40, 100][rng.below(7)])
  }

  requests
}

// Thirty values of each attribute, which are named as a file's are in a lead.
pub const many_labels: List<List<Text>> = ["version", "region", "customer", "endpoint"].map(
  attribute => List.filled_by(30, value => "{attribute} {value}")
)

// Batches as above, among a scattering of rare values. A value's number says nothing of how common
// it is, and every attribute uses the same numbers.
pub fn crowd(edit rng: Rng) -> List<Request> {
  var requests = List<Request>()
  for _ in 0..rng.between(0, 40) {
    is_batch = rng.chance(0.25)
    values = List.filled_by(4, _ => if is_batch { [0, 9, 29][rng.below(3)] } else { rng.below(30) })
    request = Request {
      ..sample(),
      version: values[0],
      region: values[1],
      customer: values[2],
      endpoint: values[3],
    }

    requests += [request].repeat(if is_batch { [10, 19, 20, 40, 100][rng.below(5)] } else { 2 })
  }

  requests
}
