// The made-up incidents: what the person on call is told, and what really went wrong.
import random
import ../rules/request { Attribute }
import ../rules/selection { Selection }
import ./values { MadeUpValue, made_up_values }

pub table Incident | title: Str   | alert: Str {
  smear            | "The smear"  | "A smear of slow requests appeared a little before 03:00."
  pulse            | "The pulse"  | "Something crawls every twenty minutes, and then recovers."
  tangle           | "The tangle" | "Two teams were paged, and each thinks it's the other's fault."
  too_fast         | "Too fast"   | "Nothing is slow, but some requests are suspiciously quick."
  blip             | "The blip"   | "Latency jumped just after a deploy. Should it be rolled back?"
  mystery          | "Mystery"    | "A cause has been picked at random. Can you find it?"
}

// Requests that match `description` go wrong from minute `start` until minute `end`. Meanwhile
// their typical duration drifts from `first_ms` to `last_ms`.
pub data Fault {
  description: List<MadeUpValue>,
  start: Int,
  end: Int,
  first_ms: F64,
  last_ms: F64,
  chance: F64 = 0.95,
  surge: Int = 1,  // How many times their usual traffic they make, as when callers retry.
  is_pulsing: Bool = false,
}

// Something that happened, which is marked on the heat map and may have nothing to do with it.
pub data Marker { key minute: Int, label: Text }

pub data Script {
  deploy_minute: Int,
  other_markers: List<Marker> = [],
  faults: List<Fault>,
  hint: Selection,  // A box round the odd requests, for someone who asks for one.
  answer: Text,
}

pub fn Script.markers(self) -> List<Marker> {
  [Marker { minute: @deploy_minute, label: "v4.13 deployed" }].list() + @other_markers
}

// Only a mystery's script depends on the seed.
pub fn script_for(incident: Incident, seed: Int) -> Script {
  match incident {
    :smear => smear
    :pulse => pulse
    :tangle => tangle
    :too_fast => too_fast
    :blip => blip
    :mystery => mystery(seed)
  }
}

const smear = Script {
  deploy_minute: 38,
  other_markers: [Marker { minute: 100, label: "Pods restarted" }],
  faults: [
    Fault {
      description: [:version(:v413), :region(:eu_west)],
      start: 46,
      end: 100,
      first_ms: 1700.0,
      last_ms: 5200.0,
    },
  ],
  hint: Selection { left: 45, right: 100, bottom: 20, top: 29 },
  answer: "v4.13 leaks connections to a replica that only eu-west uses. Restarting the pods has only hidden it.",
}

const pulse = Script {
  deploy_minute: 62,
  faults: [
    Fault {
      description: [:customer(:cobalt), :endpoint(:reports)],
      start: 8,
      end: 112,
      first_ms: 5500.0,
      last_ms: 5500.0,
      surge: 9,
      is_pulsing: true,
    },
  ],
  hint: Selection { left: 6, right: 113, bottom: 24, top: 30 },
  answer: "Cobalt Bank has a job that asks /reports for its whole history, every twenty minutes.",
}

const tangle = Script {
  deploy_minute: 14,
  other_markers: [Marker { minute: 52, label: "Index rebuilt" }],
  faults: [
    Fault {
      description: [:region(:ap_south), :endpoint(:checkout)],
      start: 30,
      end: 92,
      first_ms: 8000.0,
      last_ms: 2000.0,
      surge: 3,
    },
    Fault {
      description: [:version(:v411), :endpoint(:search)],
      start: 52,
      end: 106,
      first_ms: 2000.0,
      last_ms: 7000.0,
    },
  ],
  hint: Selection { left: 29, right: 106, bottom: 22, top: 31 },
  answer: "They're both right. /checkout in ap-south is waiting on a payment provider, and /search in v4.11 can't use the new index.",
}

const too_fast = Script {
  deploy_minute: 20,
  other_markers: [Marker { minute: 60, label: "Keys rotated" }],
  faults: [
    Fault {
      description: [:version(:v411), :region(:us_east), :endpoint(:checkout)],
      start: 60,
      end: 108,
      first_ms: 14.0,
      last_ms: 14.0,
      surge: 7,
    },
  ],
  hint: Selection { left: 59, right: 108, bottom: 0, top: 2 },
  answer: "v4.11 in us-east never got the new keys, so its /checkout fails at once. Errors are fast.",
}

const blip = Script {
  deploy_minute: 54,
  faults: [
    Fault { description: [], start: 64, end: 78, first_ms: 4500.0, last_ms: 2600.0, chance: 0.2 },
  ],
  hint: Selection { left: 63, right: 78, bottom: 22, top: 29 },
  answer: "The database that everything shares stalled, and no version, region, customer or endpoint is to blame. v4.13 only looks guilty because it was missing from the first 54 minutes. Hide it, and the blip is still there.",
}

fn mystery(seed: Int) -> Script {
  var rng = random.stream(seed, 1)
  attributes = rng.sample(Attribute.all, 2).sorted_by(attribute => Int(attribute))
  description = attributes.map(attribute => random_value(edit rng, attribute))
  start = rng.between(32, 70)
  end = start + rng.between(25, 45)
  (first_ms, last_ms) = (F64(rng.between(2200, 8000)), F64(rng.between(2200, 8000)))
  Script {
    deploy_minute: rng.between(8, 20),
    faults: [Fault { description, start, end, first_ms, last_ms, surge: 4 }],
    hint: Selection { left: start - 1, right: end, bottom: 22, top: 31 },
    answer: "The slow requests were those with both {description.map(it => it.label()).join(" and ")}.",
  }
}

// Hobby Hut sends too few requests to make a mystery that could be solved.
fn random_value(edit rng: random.Rng, attribute: Attribute) -> MadeUpValue {
  values = made_up_values.filter(it => it.tag().attribute == attribute and it != :customer(:hobby))
  rng.choice(values) else panic("every attribute has values")
}
