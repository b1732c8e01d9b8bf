// Opens an incident or a file, and has its requests.
import ../files/opened { FileId, Opened, most_bytes }
import ../files/refusal { Refusal }
import ../inquiry { Inquiry, Source }
import ../subject { Scenario, Subject }
import ./choosing { choose }
import ./history

// The last file that was opened, whether or not it's showing.
pub var file: Opened? = none

// Why the last file that was chosen wasn't opened.
pub var refusal_notice: Text? = none

// These are separate so that moving the box doesn't make the traffic again.
pub live source = history.chosen.source
live seed = history.chosen.seed

pub live subject: Subject = match @source {
  :incident(incident) => :incident(Scenario(incident, @seed))
  :file(_) if @file is some(opened) and asks_for(opened.id) => :file(opened)
  :file(id) => :missing_file(id)
}

pub live dataset = @subject.dataset()

// It goes by the contents, since a file may be renamed.
fn asks_for(id: FileId) -> Bool {
  @source is :file(asked) and asked.fingerprint == id.fingerprint
}

pub fn open(next: Source) {
  choose(Inquiry {
    source: next,
    seed: if next == :incident(:mystery) { Random.below(1_000_000) } else { 1 },
  })
}

pub action open_file(given: File) {
  queue if running

  name = Files.name(given)
  if Files.size(given) > most_bytes { return refuse(name, :too_large) }
  bytes = await Files.read_bytes(given) else return refuse(name, :not_utf8)
  opened = Opened.read(name, bytes) catch refused { return refuse(name, refused) }
  if asks_for(opened.id) {
    // The box, the filters and the pins stay, though the file may have been renamed.
    history.amend(Inquiry { ..history.chosen, source: :file(opened.id) })
  } else {
    open(:file(opened.id))
  }

  @file = opened
  @refusal_notice = none
}

fn refuse(name: Str, refused: Refusal) {
  @refusal_notice = "{name} wasn't opened. {refused.reason()}"
}

pub fn dismiss_refusal() { @refusal_notice = none }
