// Keeps what's been chosen in the address, where each change is a step that Back undoes.
//
// A held key is too fast for the address, which would fall behind and merge steps. So a run of keys
// is written there at its first press, and then not until it ends: at a pause, a press of the
// pointer or the next step. Meanwhile `chosen` is ahead of the address.
import router
import ../inquiry { Inquiry }
import ../rules/selection { Selection }

// A gap this long ends a run. It's three of a held key's usual repeats, and yet too short to notice
// in the address. A key being let go can't end one, since some systems say so after every repeat.
const run_pause = 100ms

// The router makes one step of those that have the same name, until the pointer is next pressed.
const run_step = "nudge"

// Its first press made the step at `address`, and `box` is after its latest.
data Run { address: Text, box: Selection }

var last_run: Run? = none

live addressed = Inquiry.read(name => router.query(name) else "")

// Back leaves a run behind, along with its address.
live is_in_run = @last_run?.address == router.url

pub live chosen = if @is_in_run {
  Inquiry { ..@addressed, box: @last_run?.box }
} else {
  @addressed
}

pub fn step_to(next: Inquiry, name: Str = "") {
  end_run()
  if next != @chosen { router.step(next.address(), name: name) }
}

// Changes the present step, and makes no new one.
pub fn amend(next: Inquiry) { router.replace(next.address()) }

// Starts a run of keys, or goes on with one.
pub fn run_to(box: Selection) {
  if not @is_in_run { step_to(Inquiry { ..@chosen, box }, name: run_step) }
  @last_run = Run { address: router.url, box }
}

// Brings the run's own step up to date. Going by its name lets a later run join it too, but after a
// press of the pointer that would make a second step.
fn end_run(is_after_pointer: Bool = false) {
  if @chosen != @addressed {
    if is_after_pointer { amend(@chosen) } else { router.step(@chosen.address(), name: run_step) }
  }

  @last_run = none
}

task end_run_at_pause {
  run while @is_in_run
  restart on @last_run

  await sleep(run_pause)
  end_run()
}

task end_run_at_pointer {
  run while @last_run is not none

  await Window.wait_for(["pointerdown"])
  end_run(is_after_pointer: true)
}
