// Makes up two hours of requests that follow a script. The same seed gives the same requests.
import random { Rng }
import ../rules/dataset { Dataset, belongs }
import ../rules/request { Milliseconds, Request }
import ../rules/timeline { Timeline }
import ./incidents { Fault, Script }
import ./values { Customer, Endpoint, Region, Version, made_up_catalog }

// The traffic covers two hours, from 02:00.
pub const two_hours = Timeline { start: 2 * 3600, column_seconds: 60 }
const span_seconds = 7200

const fastest_ms = 10
const timeout_ms = 30_000

spec fn fits_the_map(request: Request) -> Bool {
  belongs(request, made_up_catalog, two_hours) and 10 <= request.ms <= 30_000
}

const rollout_seconds = 600.0
const rolled_out_share = 0.35
const pulse_period_minutes = 20
const pulse_minutes = 4

// Hobby Hut's few requests are always very slow. They're bait for a careless ranking.
const hobby_ms = 19_000.0

pub fn generate(script: Script, seed: Int) -> Dataset {
  // None is off the map's scale, so an incident's box never has to read "and over".
  claim result.requests.all(fits_the_map)

  var rng = random.new(seed)
  var requests = List<Request>()
  for second in 0..span_seconds {
    for _ in 0..rng.between(1, 5) {
      healthy = healthy_request(edit rng, second, script.deploy_minute)
      for request in outcome(edit rng, healthy, script) {
        requests.push(Request { ..request, id: requests.size + 1 })
      }
    }
  }

  Dataset(requests, made_up_catalog, two_hours)
}

fn healthy_request(edit rng: Rng, second: Size, deploy_minute: Int) -> Request {
  claim fits_the_map(result)

  rollout = (F64(second - deploy_minute * 60) / rollout_seconds).clamp(0.0, 1.0)
  version = if rng.chance(rollout * rolled_out_share) {
    Version.v413
  } else {
    pick(edit rng, Version.all, it => it.weight)
  }

  region = pick(edit rng, Region.all, it => it.weight)
  customer = pick(edit rng, Customer.all, it => it.weight)
  endpoint = pick(edit rng, Endpoint.all, it => it.weight)
  ms = if customer == :hobby {
    around(edit rng, hobby_ms, 0.15)
  } else {
    around(edit rng, endpoint.usual_ms, usual_spread(edit rng))
  }

  Request {
    id: 0,
    second,
    column: two_hours.column_of(second),
    ms,
    version: Int(version),
    region: Int(region),
    customer: Int(customer),
    endpoint: Int(endpoint),
  }
}

// Even a healthy service has a few stragglers.
fn usual_spread(edit rng: Rng) -> F64 {
  if rng.chance(0.015) { 1.2 } else { 0.36 }
}

// What becomes of a request. If a fault hits it, that may be several, which have only the fault's
// tags in common. Exact copies would make their other tags look significant too.
fn outcome(edit rng: Rng, healthy: Request, script: Script) -> List<Request> {
  proved require fits_the_map(healthy)
  claim result.all(fits_the_map)

  fault = script.faults.first_where(it => is_exposed(healthy, it)) else return [healthy]
  if not rng.chance(fault.chance) { return [healthy] }
  List.filled_by(fault.surge, _ => {
    victim = healthy_request(edit rng, healthy.second, script.deploy_minute)
    afflicted(edit rng, victim, fault)
  })
}

// If any code assigned to a Request's field, the page would copy requests where it now shares them,
// and a drag would take half as long again.
fn afflicted(edit rng: Rng, victim: Request, fault: Fault) -> Request {
  proved require fits_the_map(victim)
  claim fits_the_map(result)

  var request = victim
  for value in fault.description {
    request = match value {
      :version(version) => Request { ..request, version: Int(version) }
      :region(region) => Request { ..request, region: Int(region) }
      :customer(customer) => Request { ..request, customer: Int(customer) }
      :endpoint(endpoint) => Request { ..request, endpoint: Int(endpoint) }
    }
  }

  progress = F64(request.second - fault.start * 60) / F64((fault.end - fault.start) * 60)
  typical_ms = fault.first_ms * (fault.last_ms / fault.first_ms).pow(progress)
  Request { ..request, ms: around(edit rng, typical_ms, 0.26) }
}

fn is_exposed(request: Request, fault: Fault) -> Bool {
  minute = request.second / 60
  fault.start <= minute < fault.end
    and (not fault.is_pulsing or (minute - fault.start) % pulse_period_minutes < pulse_minutes)
    and fault.description.all(value => request.has(value.tag()))
}

// A log-normal duration, as real ones roughly are.
fn around(edit rng: Rng, typical_ms: F64, spread: F64) -> Milliseconds {
  (typical_ms * (spread * rng.normal()).exp()).round().to_int_clamped(fastest_ms, timeout_ms)
}

fn pick<T: Copy>(edit rng: Rng, choices: [T], weight: fn(T) -> F64) -> T {
  choices[rng.weighted(choices.map(weight)) else panic("some choice has a weight")]
}
