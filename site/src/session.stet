// What the person is looking at, and all that follows from it.
import ./rules/dragging { Drag, Grip }
import ./rules/grid { Cell }
import ./rules/leads { find_leads }
import ./rules/ranking
import ./rules/selection { Selection, divide }
import ./traffic/incidents { Incident, script_for }
import ./traffic/traffic

var settled_box: Selection? = none
var drag: Drag? = none

pub live incident = Incident.smear
pub live script = script_for(@incident, 1)
pub live requests = traffic.generate(@script, 1)

// The whole page follows the box while it's being dragged.
pub live box: Selection? = if @drag?.box is some(dragged) { dragged } else { @settled_box }
pub live is_dragging = @drag is not none
pub live sides = divide(@requests, @box)
pub live breakdowns = ranking.rank(@sides)
pub live leads = find_leads(@sides)

pub fn set_box(next: Selection?) {
  @drag = none
  @settled_box = next
}

pub fn start_drag(from: Cell, grip: Grip?) { @drag = Drag(from, @settled_box, grip) }

pub fn continue_drag(to: Cell) {
  if edit @drag is some(current) { current.move_to(to) }
}

pub fn finish_drag() { set_box(copy @box) }

pub fn cancel_drag() { @drag = none }

// Gives up the drag if there is one, and otherwise the box.
pub fn escape() {
  if @is_dragging { cancel_drag() } else { set_box(none) }
}
