// Requests for tests to work with.
import ./request { Customer, Endpoint, Milliseconds, Region, Request, Second, Version }

pub fn sample(
  second: Second = 0,
  ms: Milliseconds = 100,
  version: Version = :v412,
  region: Region = :us_east,
  customer: Customer = :alder,
  endpoint: Endpoint = :cart,
) -> Request {
  Request { id: 0, second, ms, version, region, customer, endpoint }
}
