// Opens an incident or a file, and has its requests.
import ../files/limits { read_unless_too_large }
import ../files/opened { FileId, Opened }
import ../inquiry { Inquiry, Source, first_seed }
import ../subject { Scenario, Subject }
import ../traffic/incidents { Incident }
import ./choosing { choose }
import ./history

// Each incident has a tab, and so does the last file that was opened.
pub type Tab = incident(Incident) | file(FileId)

// The last file that was opened, whether or not it's showing.
pub var file: Opened? = none

// Why the last file that was chosen wasn't opened.
pub var refusal_notice: Text? = none

// This stays the same as the box, the filters and the pins change, so the requests aren't made
// again.
pub live source = history.chosen.source.with_pins(Map())

pub live subject: Subject = match @source {
  :incident(incident, seed) => :incident(Scenario(incident, seed))
  :file(_, _) if @file is some(opened) and asks_for(opened.id) => :file(opened)
  :file(id, _) => :missing_file(id)
}

pub live dataset = @subject.dataset()

// It goes by the contents, since a file may be renamed.
fn asks_for(id: FileId) -> Bool {
  @source is :file(asked, _) and asked.fingerprint == id.fingerprint
}

// Starts afresh, with no box, filter or pin.
pub fn open(tab: Tab) {
  next: Source = match tab {
    :incident(:mystery) => :incident(:mystery, Random.below(1_000_000))
    :incident(incident) => :incident(incident, first_seed)
    :file(id) => :file(id, Map())
  }

  choose(Inquiry { source: next })
}

pub action open_file(given: File) {
  queue if running

  name = Files.name(given)
  opened = Opened.read(name, await read_unless_too_large(given)) catch refused {
    @refusal_notice = "{name} wasn't opened. {refused.reason()}"
    return
  }

  if asks_for(opened.id) {
    // The box, the filters and the pins stay, though the file may have been renamed.
    renamed = Source.file(opened.id, history.chosen.source.pins())
    history.amend(Inquiry { ..history.chosen, source: renamed })
  } else {
    open(:file(opened.id))
  }

  @file = opened
  @refusal_notice = none
}

pub fn dismiss_refusal() { @refusal_notice = none }
