// The box, as the pointer and the keys move it. There are three stages, and each is the same as the
// one before unless a gesture is under way:
//
// 1. `history.chosen.box` is what Back undoes.
// 2. `latest` is ahead of that during a drag. The next move or press acts on it.
// 3. `drawn` is behind that for a frame after a key. The whole page follows it, so its parts never
//    disagree.
import ../inquiry { Inquiry }
import ../rules/dragging { Drag, Grip, Point }
import ../rules/selection { Selection }
import ./choosing { choose, drop_gestures }
import ./history
import ./sources

var drag: Drag? = none
var before_keys: Selection? = none

pub live latest: Selection? = if @drag?.box is some(dragged) { dragged } else { history.chosen.box }
pub live drawn: Selection? = if @before_keys is some(earlier) { earlier } else { @latest }
pub live is_dragging = @drag is not none

pub fn set(box: Selection?) { choose(Inquiry { ..history.chosen, box }) }

// Chooses the latest box, so that all three stages and the address agree.
pub fn settle() { set(@latest) }

// Gives up the drag if there is one, and otherwise the box, unless that's waiting for its file.
pub fn escape() {
  if sources.subject is :missing_file(_) { return }
  if @is_dragging { cancel_drag() } else { set(none) }
}

pub fn start_drag(from: Point, grip: Grip?) {
  drop_gestures()
  @drag = Drag(from, history.chosen.box, grip)
}

pub fn continue_drag(to: Point) {
  if edit @drag is some(current) { current.move_to(to) }
}

pub fn cancel_drag() { @drag = none }

// A held key repeats faster than a large file's box can be worked out, so the page takes in all of
// a frame's presses at once.
pub fn nudge(next: Selection) {
  if history.chosen.box != next {
    @before_keys = @drawn
    history.run_to(next)
  }

  drop_gestures()
}

pub fn catch_up() { @before_keys = none }

task catch_up_at_next_frame {
  run while @before_keys is not none

  _ = await Window.next_frame()
  catch_up()
}
