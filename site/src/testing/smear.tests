// The requests of the incident that the page opens with, and a box round its smear.
import ../rules/request { Request }
import ../traffic/incidents { script_for }
import ../traffic/traffic
import ../traffic/values { Region, Version }

pub fn first_traffic() -> List<Request> { traffic.generate(script_for(:smear, 1), 1).requests }

// The box that `box_the_smear` draws, as a link.
pub const smear_address = "/?box=45-100-18-29"

fn is_in_smear(request: Request) -> Bool {
  2700 <= request.second < 6060 and 630 <= request.ms < 10_000
}

pub fn inside_smear() -> List<Request> { first_traffic().filter(is_in_smear) }

pub fn outside_smear() -> List<Request> { first_traffic().filter(it => not is_in_smear(it)) }

pub fn is_culprit(request: Request) -> Bool {
  request.version == Int(Version.v413) and request.region == Int(Region.eu_west)
}
