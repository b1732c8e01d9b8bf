// What the person is looking at, and all that follows from it.
import ./rules/dragging { Drag, Grip }
import ./rules/filtering { Filter, apply_filters }
import ./rules/grid { Cell }
import ./rules/leads { find_leads }
import ./rules/ranking
import ./rules/selection { Selection, divide }
import ./traffic/incidents { Incident, script_for }
import ./traffic/traffic

var settled_box: Selection? = none
var drag: Drag? = none
pub var filters: List<Filter> = []

// A filter that only the map shows, while the person considers it.
pub var preview: Filter? = none

pub live incident = Incident.smear
pub live script = script_for(@incident, 1)
pub live requests = traffic.generate(@script, 1)
pub live shown = apply_filters(@requests, @filters)

// The whole page follows the box while it's being dragged.
pub live box: Selection? = if @drag?.box is some(dragged) { dragged } else { @settled_box }
pub live is_dragging = @drag is not none
pub live sides = divide(@shown, @box)
pub live breakdowns = ranking.rank(@sides)
pub live leads = find_leads(@sides)

// What the map draws.
pub live mapped = if @preview is some(filter) {
  divide(apply_filters(@shown, [filter]), @box)
} else {
  @sides
}

pub fn set_box(next: Selection?) {
  @drag = none
  @preview = none
  @settled_box = next
}

pub fn start_drag(from: Cell, grip: Grip?) { @drag = Drag(from, @settled_box, grip) }

pub fn continue_drag(to: Cell) {
  if edit @drag is some(current) { current.move_to(to) }
}

pub fn finish_drag() { set_box(copy @box) }

pub fn cancel_drag() { @drag = none }

// Gives up the drag if there is one, and otherwise the box.
pub fn escape() {
  if @is_dragging { cancel_drag() } else { set_box(none) }
}

pub fn toggle_filter(filter: Filter) {
  @preview = none
  if @filters.has(filter) { @filters.retain(it => it != filter) } else { @filters.push(filter) }
}

pub fn clear_filters() { @filters = [] }

pub fn show_preview(filter: Filter) {
  if not @filters.has(filter) and @preview != filter { @preview = filter }
}

pub fn end_preview() { @preview = none }
