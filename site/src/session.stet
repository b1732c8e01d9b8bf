// What the person is looking at, and all that follows from it.
import router
import ./inquiry { Inquiry, Parameters }
import ./rules/dragging { Drag, Grip, Point }
import ./rules/filtering { Filter, apply_filters }
import ./rules/leads { find_leads }
import ./rules/ranking
import ./rules/selection { Selection, divide }
import ./traffic/incidents { Incident, script_for }
import ./traffic/traffic

var drag: Drag? = none

// A filter that only the map shows, while the person considers it.
pub var preview: Filter? = none

live chosen = Parameters {
  incident: router.query("incident") else "",
  seed: router.query("seed") else "",
  box: router.query("box") else "",
  filters: router.query("filters") else "",
}.inquiry()

// These are separate so that moving the box doesn't make the traffic again.
pub live incident = @chosen.incident
live seed = @chosen.seed
pub live filters = @chosen.filters

pub live script = script_for(@incident, @seed)
pub live dataset = traffic.generate(@script, @seed)
pub live shown = apply_filters(@dataset.requests, @filters)

// The whole page follows the box while it's being dragged.
pub live box: Selection? = if @drag?.box is some(dragged) { dragged } else { @chosen.box }
pub live is_dragging = @drag is not none
pub live sides = divide(@shown, @box)
pub live breakdowns = ranking.rank(@sides, @dataset.catalog)
pub live leads = find_leads(@sides)

// What the map draws.
pub live mapped = if @preview is some(filter) {
  divide(apply_filters(@shown, [filter]), @box)
} else {
  @sides
}

// Back and Forward can come in the middle of a drag, or take away the button that's being
// previewed.
task drop_stale_gestures {
  restart on @chosen

  drop_gestures()
}

fn drop_gestures() {
  @drag = none
  @preview = none
}

// A run of changes that have the same `step` is undone all at once.
fn choose(next: Inquiry, step: Str = "") {
  drop_gestures()
  if next == @chosen { return }
  to = next.parameters()
  router.step(
    "?incident={to.incident}&seed={to.seed}&box={to.box}&filters={to.filters}",
    name: step,
  )
}

pub fn open_incident(next: Incident) {
  choose(Inquiry {
    incident: next,
    seed: if next == :mystery { Random.below(1_000_000) } else { 1 },
  })
}

pub fn set_box(next: Selection?) { choose(Inquiry { ..@chosen, box: next }) }

pub fn nudge_box(next: Selection) { choose(Inquiry { ..@chosen, box: next }, step: "nudge") }

pub fn start_drag(from: Point, grip: Grip?) {
  @preview = none
  @drag = Drag(from, @chosen.box, grip)
}

pub fn continue_drag(to: Point) {
  if edit @drag is some(current) { current.move_to(to) }
}

pub fn finish_drag() { set_box(@box) }

pub fn cancel_drag() { @drag = none }

// Gives up the drag if there is one, and otherwise the box.
pub fn escape() {
  if @is_dragging { cancel_drag() } else { set_box(none) }
}

pub fn toggle_filter(filter: Filter) {
  next = if @filters.has(filter) {
    @filters.filter(it => it != filter)
  } else {
    @filters + [filter]
  }

  choose(Inquiry { ..@chosen, filters: next })
}

pub fn clear_filters() { choose(Inquiry { ..@chosen, filters: [] }) }

pub fn show_preview(filter: Filter) {
  if not @filters.has(filter) and @preview != filter { @preview = filter }
}

pub fn end_preview() { @preview = none }
