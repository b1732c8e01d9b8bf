// What the person is looking at, and all that follows from it.
import ./traffic/incidents { Incident, script_for }
import ./traffic/traffic

pub live incident = Incident.smear
pub live script = script_for(@incident, 1)
pub live requests = traffic.generate(@script, 1)
