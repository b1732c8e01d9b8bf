// How a pointer or a key draws, moves and resizes the box.
import ./grid { Cell, columns, rows }
import ./selection { Selection }

// A place on the map, in cells from its bottom left corner. It may be beyond the edges.
pub data Point { x: F64, y: F64 }

fn Point.nearest_cell(self) -> Cell {
  Cell {
    column: @x.floor().to_int_clamped(0, columns - 1),
    row: @y.floor().to_int_clamped(0, rows - 1),
  }
}

// Which of the box's two edges are held along one axis.
pub type Hold = low | high | both | neither

pub data Grip { across: Hold, up: Hold }

pub const whole_box = Grip { across: :both, up: :both }
const top_right = Grip { across: :high, up: :high }

// What a press at `point` takes hold of. An edge can be taken from as far away as `reach`.
pub fn grip_at(box: Selection, point: Point, reach: Point) -> Grip? {
  across = try hold_at(box.left, box.right, point.x, reach.x)
  up = try hold_at(box.bottom, box.top, point.y, reach.y)
  if across == :neither and up == :neither { whole_box } else { Grip { across, up } }
}

fn hold_at(first: Int, last: Int, at: F64, reach: F64) -> Hold? {
  (low, high) = (F64(first), F64(last + 1))
  if at < low - reach or at > high + reach { return none }

  // Even a narrow box keeps a middle to be moved by.
  inward = min(reach, (high - low) / 4.0)
  if at < low + inward { :low } else if at > high - inward { :high } else { :neither }
}

// `now` is as near to `wanted` as it can be, between 0 and `last`.
spec fn is_nearest(now: Int, wanted: Int, last: Int) -> Bool {
  now == wanted or (now == 0 and wanted < 0) or (now == last and wanted > last)
}

// A held edge goes the whole distance unless the map ends first, and any other stays where it was.
spec fn follows(was: (Int, Int), now: (Int, Int), hold: Hold, distance: Int, last: Int) -> Bool {
  if hold == :neither { return now == was }
  if hold == :both {
    return is_nearest(now.0, was.0 + distance, last - (was.1 - was.0))
  }

  (held, other) = if hold == :low { was } else { (was.1, was.0) }
  (now.0 == other and is_nearest(now.1, held + distance, last))
    or (now.1 == other and is_nearest(now.0, held + distance, last))
}

pub fn pulled(box: Selection, grip: Grip, across: Int, up: Int) -> Selection {
  claim follows((box.left, box.right), (result.left, result.right), grip.across, across, 119)
  claim follows((box.bottom, box.top), (result.bottom, result.top), grip.up, up, 34)

  // Moving a box never resizes it, even against the edge of the map.
  claim if grip == whole_box {
    result.right - result.left == box.right - box.left
      and result.top - result.bottom == box.top - box.bottom
  }

  (left, right) = pulled_span(box.left, box.right, grip.across, across, columns - 1)
  (bottom, top) = pulled_span(box.bottom, box.top, grip.up, up, rows - 1)
  Selection { left, right, bottom, top }
}

// An edge that's pulled past the other one changes places with it.
fn pulled_span(low: Int, high: Int, hold: Hold, distance: Int, limit: Int) -> (Int, Int) {
  shift = distance.clamp(-low, limit - high)
  (one, other) = match hold {
    :low => ((low + distance).clamp(0, limit), high)
    :high => (low, (high + distance).clamp(0, limit))
    :both => (low + shift, high + shift)
    :neither => (low, high)
  }

  (min(one, other), max(one, other))
}

// Resizes the box by a key, down to a single cell.
pub fn resized(box: Selection, across: Int, up: Int) -> Selection {
  // However often it's pressed, the bottom left corner stays put.
  claim result.left == box.left and result.bottom == box.bottom
  claim is_nearest(result.right - box.left, box.right - box.left + across, 119 - box.left)
  claim is_nearest(result.top - box.bottom, box.top - box.bottom + up, 34 - box.bottom)

  pulled(box, top_right, max(across, box.left - box.right), max(up, box.bottom - box.top))
}

// A drag in progress. It has no box until it leaves its first cell, so a click changes nothing.
pub type Drag { from: Point, original: Selection, grip: Grip, pub readonly box: Selection? = none }

// With nothing held, the drag draws a new box.
pub fn Drag.new(from: Point, box: Selection?, grip: Grip?) -> Drag {
  if box is some(original) and grip is some(held) { return Drag { from, original, grip: held } }
  Cell { column, row } = from.nearest_cell()
  dot = Selection { left: column, right: column, bottom: row, top: row }
  Drag { from, original: dot, grip: top_right }
}

// The distance goes on beyond the map, since the pointer may be ahead of the edge that it holds.
pub fn Drag.move_to(edit self, to: Point) {
  across = (to.x.floor() - @from.x.floor()).to_int_clamped(-columns, columns)
  up = (to.y.floor() - @from.y.floor()).to_int_clamped(-rows, rows)
  if @box is none and across == 0 and up == 0 { return }
  @box = pulled(@original, @grip, across, up)
}
