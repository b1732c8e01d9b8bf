// What the page is about. The rules see only its dataset, and each way in which the page treats a
// file and an incident differently is a question here.
import ./files/opened { FileId, Opened }
import ./rules/dataset { Dataset, no_requests }
import ./traffic/incidents { Incident, Marker, Script, script_for }
import ./traffic/traffic

// An incident, with the requests that were made up for it.
pub data Scenario { incident: Incident, script: Script, dataset: Dataset }

// A file is missing if the address asks for it, and it isn't open.
pub type Subject = incident(Scenario) | file(Opened) | missing_file(FileId)

pub fn Scenario.new(incident: Incident, seed: Int) -> Scenario {
  script = script_for(incident, seed)
  Scenario { incident, script, dataset: traffic.generate(script, seed) }
}

pub fn Subject.dataset(self) -> read Dataset {
  match self {
    :incident(scenario) => scenario.dataset
    :file(opened) => opened.dataset
    :missing_file(_) => no_requests
  }
}

pub fn Subject.markers(self) -> List<Marker> {
  if self is :incident(scenario) { scenario.script.markers() } else { [] }
}

// A made-up request is never off the map's scale, but a file's can take no time, or a day.
pub fn Subject.may_go_off_scale(self) -> Bool { self is :file(_) }

// A file's value, such as 17, may mean nothing without its attribute.
pub fn Subject.may_have_unclear_names(self) -> Bool { self is :file(_) }

// A file's value may be too long for its place.
pub fn Subject.may_have_long_names(self) -> Bool { self is :file(_) }
