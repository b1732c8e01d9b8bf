// What the person is looking at, and all that follows from it.
import ./files/opened { FileId, Opened, most_bytes }
import ./files/refusal { Refusal }
import ./inquiry { Inquiry, Source }
import ./rules/dataset { no_requests }
import ./rules/dragging { Drag, Grip, Point }
import ./rules/filtering { Filter, apply_filters }
import ./rules/leads { find_leads }
import ./rules/ranking
import ./rules/request { Attribute }
import ./rules/selection { Selection, divide }
import ./session/history
import ./traffic/incidents { Incident, script_for }
import ./traffic/traffic

var drag: Drag? = none

// The box that the page goes on showing until its next frame, while the keys move on from it.
var held_box: Selection? = none

// A filter that only the map shows, while the person considers it.
pub var preview: Filter? = none

// The last file that was opened, whether or not it's showing.
pub var file: Opened? = none

// Why the last file that was chosen wasn't opened.
pub var refusal_notice: Text? = none

// These are separate so that moving the box doesn't make the traffic again.
pub live source = history.chosen.source
live seed = history.chosen.seed

pub live incident: Incident? = if @source is :incident(chosen) { chosen } else { none }
pub live script = @incident.map(it => script_for(it, @seed))

// The file that's showing. Its contents have to be those that the address asks for.
pub live shown_file: Opened? = if @file is some(opened) and asks_for(opened.id) {
  opened
} else {
  none
}

// The name of the file that the address asks for, if it isn't open.
pub live missing_file: Text? = if @source is :file(id) and @shown_file is none {
  id.name
} else {
  none
}

pub live dataset = if @script is some(script) {
  traffic.generate(script, @seed)
} else {
  @shown_file?.dataset else no_requests
}

// A link that was edited can name a value that its file doesn't have.
pub live filters = history.chosen.filters.filter(filter => is_known(filter))
pub live shown = apply_filters(@dataset.requests, @filters)

// The box after every move and press so far, which is what the next one acts on.
pub live latest_box: Selection? = if @drag?.box is some(dragged) {
  dragged
} else {
  history.chosen.box
}

// The whole page follows this one box, so its parts never disagree.
pub live box: Selection? = if @held_box is some(held) { held } else { @latest_box }
pub live is_dragging = @drag is not none
pub live sides = divide(@shown, @box)
pub live breakdowns = ranking.rank(@sides, @dataset.catalog)
pub live leads = find_leads(@sides)

// Nothing above depends on these. They only change which rows a chart shows.
pub live pins = history.chosen.pins

// What the map draws.
pub live mapped = if @preview is some(filter) {
  divide(apply_filters(@shown, [filter]), @box)
} else {
  @sides
}

fn asks_for(id: FileId) -> Bool {
  @source is :file(asked) and asked.fingerprint == id.fingerprint
}

fn is_known(filter: Filter) -> Bool { filter.description.all(tag => @dataset.catalog.has(tag)) }

// Back and Forward can come in the middle of a drag, or take away the button that's being
// previewed.
task drop_stale_gestures {
  restart on history.chosen

  drop_gestures()
}

fn drop_gestures() {
  @drag = none
  @preview = none
}

fn choose(next: Inquiry) {
  drop_gestures()
  @held_box = none
  history.step_to(next)
}

pub fn open(next: Source) {
  choose(Inquiry {
    source: next,
    seed: if next == :incident(:mystery) { Random.below(1_000_000) } else { 1 },
  })
}

pub action open_file(given: File) {
  queue if running

  name = Files.name(given)
  if Files.size(given) > most_bytes { return refuse(name, :too_large) }
  bytes = await Files.read_bytes(given) else return refuse(name, :not_utf8)
  opened = Opened.read(name, bytes) catch refused { return refuse(name, refused) }
  if asks_for(opened.id) {
    // The box, the filters and the pins stay, though the file may have been renamed.
    history.amend(Inquiry { ..history.chosen, source: :file(opened.id) })
  } else {
    open(:file(opened.id))
  }

  @file = opened
  @refusal_notice = none
}

fn refuse(name: Str, refused: Refusal) {
  @refusal_notice = "{name} wasn't opened. {refused.reason()}"
}

pub fn dismiss_refusal() { @refusal_notice = none }

pub fn set_box(next: Selection?) { choose(Inquiry { ..history.chosen, box: next }) }

// A held key repeats faster than a large file's box can be worked out, so the page takes in all of
// a frame's presses at once.
pub fn nudge_box(next: Selection) {
  if history.chosen.box != next {
    @held_box = @box
    history.run_to(next)
  }

  drop_gestures()
}

task catch_up_at_next_frame {
  run while @held_box is not none

  _ = await Window.next_frame()
  @held_box = none
}

pub fn start_drag(from: Point, grip: Grip?) {
  @preview = none
  @drag = Drag(from, history.chosen.box, grip)
}

pub fn continue_drag(to: Point) {
  if edit @drag is some(current) { current.move_to(to) }
}

// Ends any drag or run of keys, so that the page and its address both have the latest box.
pub fn settle_box() { set_box(@latest_box) }

pub fn cancel_drag() { @drag = none }

// Gives up the drag if there is one, and otherwise the box, unless that's waiting for its file.
pub fn escape() {
  if @missing_file is not none { return }
  if @is_dragging { cancel_drag() } else { set_box(none) }
}

pub fn toggle_filter(filter: Filter) {
  next = if @filters.has(filter) {
    @filters.filter(it => it != filter)
  } else {
    @filters + [filter]
  }

  choose(Inquiry { ..history.chosen, filters: next })
}

pub fn clear_filters() { choose(Inquiry { ..history.chosen, filters: [] }) }

// Returns false if there's no such value.
pub fn pin(attribute: Attribute, name: Str) -> Bool {
  var next = copy history.chosen
  next.pins[attribute] = @dataset.catalog.find(attribute, name) else return false
  choose(next)
  true
}

pub fn unpin(attribute: Attribute) {
  var next = copy history.chosen
  next.pins.retain((pinned, _) => pinned != attribute)
  choose(next)
}

pub fn show_preview(filter: Filter) {
  if not @filters.has(filter) and @preview != filter { @preview = filter }
}

pub fn end_preview() { @preview = none }
