// Requests for tests to work with.
import random { Rng }
import ./request { Milliseconds, Request }
import ../traffic/values { Customer, Endpoint, Region, Version }

pub fn sample(
  second: Size = 0,
  ms: Milliseconds = 100,
  version: Version = :v412,
  region: Region = :us_east,
  customer: Customer = :alder,
  endpoint: Endpoint = :cart,
) -> Request {
  Request {
    id: 0,
    second,
    column: second / 60,
    ms,
    version: Int(version),
    region: Int(region),
    customer: Int(customer),
    endpoint: Int(endpoint),
  }
}

// A few batches of like requests. They have few values, so that descriptions overlap and tie, and
// their sizes fall on both sides of tiny.
pub fn batches(edit rng: Rng) -> List<Request> {
  var requests = List<Request>()
  for _ in 0..rng.between(0, 9) {
    request = sample(
      version: Version.all[rng.between(2, 3)],
      region: Region.all[rng.between(0, 1)],
      customer: Customer.all[rng.between(5, 7)],
      endpoint: Endpoint.all[rng.between(4, 5)],
    )

    requests += [request].repeat([1, 5, 10, 19, 20, 40, 100][rng.below(7)])
  }

  requests
}
