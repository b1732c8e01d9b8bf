// The surface that the box is drawn on, with a pointer or the keys.
import ../rules/dragging { Grip, Hold, Point, grip_at, pulled, resized, whole_box }
import ../rules/grid { columns, percent_across, percent_up, rows }
import ../rules/selection { Selection }
import ../session/analysis
import ../session/boxing
import ../wording

// How near to an edge a press has to be to take hold of it, in pixels.
const mouse_reach = 7.0
const finger_reach = 16.0

// The box that appears at the first press of an arrow key.
const starting_box = Selection { left: 50, right: 69, bottom: 20, top: 27 }

pub view Brush(children: view()) {
  var pointer_id = 0
  var grip: Grip? = none

  fn press(event: PointerEvent) {
    if event.button != 0 or (boxing.is_dragging and event.id != @pointer_id) { return }
    @pointer_id = event.id
    @grip = grip_under(event)
    boxing.start_drag(point_of(event), @grip)
  }

  fn move(event: PointerEvent) {
    if not boxing.is_dragging {
      @grip = grip_under(event)
    } else if event.id == @pointer_id {
      boxing.continue_drag(point_of(event))
    }
  }

  <div
    id="brush"
    class="brush"
    role="application"
    tabindex="0"
    aria-label="The box. Arrow keys move it, Shift and an arrow resizes it, and Escape clears it."
    style.cursor={if @grip is some(held) { cursor(held.across, held.up) } else { "crosshair" }}
    on.pointerdown={press(event)}
    on.pointermove={move(event)}
    on.pointerup={if event.id == @pointer_id { boxing.settle() }}
    on.pointercancel={if event.id == @pointer_id { boxing.cancel_drag() }}
    on.keydown={nudge(event)}
  >
    children()
    if boxing.drawn is some(box) { <Outline box={box}/> }
  </div>
}

view Outline(box: Selection) {
  <div
    class="outline"
    class.near-top={box.top >= rows - 3}
    class.near-right={box.left + box.right > columns}
    style.left="{percent_across(box.left)}%"
    style.width="{percent_across(box.right + 1 - box.left)}%"
    style.bottom="{percent_up(box.bottom)}%"
    style.height="{percent_up(box.top + 1 - box.bottom)}%"
  >
    for _corner in 0..4 { <i></i> }
    <span>{wording.requests(analysis.mapped.inside.size)}</span>
  </div>
}

fn point_of(event: PointerEvent) -> Point { in_cells(event, event.x, event.height - event.y) }

fn in_cells(event: PointerEvent, pixels_across: F64, pixels_up: F64) -> Point {
  Point { x: pixels_across * F64(columns) / event.width, y: pixels_up * F64(rows) / event.height }
}

fn grip_under(event: PointerEvent) -> Grip? {
  reach = if event.touch { finger_reach } else { mouse_reach }
  grip_at(try boxing.latest, point_of(event), in_cells(event, reach, reach))
}

table cursor(across: Hold, up: Hold) -> Literal {
  :both    | _        => "move"
  :neither | _        => "ns-resize"
  _        | :neither => "ew-resize"
  :low     | :low     => "nesw-resize"
  :high    | :high    => "nesw-resize"
  _        | _        => "nwse-resize"
}

fn nudge(event: KeyEvent) {
  // With these held, an arrow is one of the browser's own shortcuts, such as Back.
  if event.alt or event.ctrl or event.meta { return }
  (across, up) = match event.key {
    "ArrowLeft" => (-1, 0)
    "ArrowRight" => (1, 0)
    "ArrowDown" => (0, -1)
    "ArrowUp" => (0, 1)
    else => return
  }

  event.prevent_default()
  boxing.nudge(match boxing.latest {
    none => starting_box
    some(box) if event.shift => resized(box, across, up)
    some(box) => pulled(box, whole_box, across, up)
  })
}
