const example = Selection { left: 10, right: 19, bottom: 5, top: 14 }

fn grip_near(x: F64, y: F64) -> Grip? { grip_at(example, Point { x, y }, Point { x: 1.0, y: 1.0 }) }

test "a press takes a corner, an edge, the whole box or nothing" {
  expect grip_near(20.5, 14.5) == top_right
  expect grip_near(9.5, 10.0) == Grip { across: :low, up: :neither }
  expect grip_near(15.0, 10.0) == whole_box
  expect grip_near(15.0, 16.5) is none
}

fn middle(cell: Cell) -> Point { Point { x: F64(cell.column) + 0.5, y: F64(cell.row) + 0.5 } }

test "a new box spans the two cells, whichever way it's drawn" (from: Cell, to: Cell) {
  var drag = Drag(middle(from), example, none)
  drag.move_to(middle(to))
  spanned = Selection {
    left: min(from.column, to.column),
    right: max(from.column, to.column),
    bottom: min(from.row, to.row),
    top: max(from.row, to.row),
  }

  expect drag.box == if from == to { none } else { some(spanned) }
}

test "a box stops at the map's edges, and an edge can cross its opposite" {
  expect pulled(example, whole_box, -50, 50) == Selection { left: 0, right: 9, bottom: 25, top: 34 }
  expect pulled(example, top_right, -12, 50) == Selection { left: 7, right: 10, bottom: 5, top: 34 }
}
