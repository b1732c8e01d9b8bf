// Makes a choice, which ends any gesture that was under way.
import ../inquiry { Inquiry }
import ./boxing
import ./filters
import ./history

pub fn choose(next: Inquiry) {
  drop_gestures()
  boxing.catch_up()
  history.step_to(next)
}

pub fn drop_gestures() {
  boxing.cancel_drag()
  filters.end_preview()
}

// Back and Forward can come in the middle of a drag, or take away the button that's being
// previewed.
task drop_stale_gestures {
  restart on history.chosen

  drop_gestures()
}
