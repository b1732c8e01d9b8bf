// Helpers for the page's tests. They work answers out plainly, without the page's own rules.
import ./rules/request { Request }
import ./traffic/incidents { script_for }
import ./traffic/traffic

// The requests of the incident that the page opens with.
pub fn first_traffic() -> List<Request> { traffic.generate(script_for(:smear, 1), 1) }
