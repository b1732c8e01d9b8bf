// The box on the heat map, and the two sides that it divides the requests into.
import ./census { Census, is_census_of }
import ./grid { Cell, Column, Row, cell_of, row_edges, rows }
import ./request { Request }

// A box is made of whole cells, and includes those on all four of its edges.
pub data Selection { left: Column, right: Column, bottom: Row, top: Row }
  where left <= right and bottom <= top

pub fn Selection.low_ms(self) -> Int { row_edges[@bottom] }
pub fn Selection.high_ms(self) -> Int { row_edges[@top + 1] }
pub fn Selection.reaches_bottom(self) -> Bool { @bottom == 0 }
pub fn Selection.reaches_top(self) -> Bool { @top == rows - 1 }

pub fn Selection.covers(self, cell: Cell) -> Bool {
  @left <= cell.column <= @right and @bottom <= cell.row <= @top
}

pub fn Selection.holds(self, request: Request) -> Bool {
  // A request counts as boxed just when it's drawn in the box, even if it's right on an edge.
  claim result == @covers(cell_of(request))

  @spans(request.column)
    and (@reaches_bottom() or @low_ms() <= request.ms)
    and (@reaches_top() or request.ms < @high_ms())
}

fn Selection.spans(self, column: Column) -> Bool { @left <= column <= @right }

// The request is drawn directly above or below the box.
spec fn is_in_same_minutes(request: Request, box: Selection?) -> Bool {
  drawn = box else return false
  cell = cell_of(request)
  drawn.left <= cell.column <= drawn.right and (cell.row < drawn.bottom or cell.row > drawn.top)
}

// `outside` is the comparison group, and `same_minutes` is the part of it in the box's minutes.
pub type Sides {
  pub readonly inside: List<Request>,
  pub readonly outside: List<Request>,
  pub readonly same_minutes: List<Request>,
  pub readonly inside_census: Census,
  pub readonly outside_census: Census,
  pub readonly same_minutes_census: Census,
}
  claim is_census_of(@inside_census, @inside) and is_census_of(@outside_census, @outside)
  claim is_census_of(@same_minutes_census, @same_minutes)

pub fn Sides.new(
  take inside: List<Request>,
  take outside: List<Request>,
  box: Selection? = none,
) -> Sides {
  same_minutes = outside.filter(request => box is some(drawn) and drawn.spans(request.column))
  (inside_census, outside_census) = (Census(inside), Census(outside))
  same_minutes_census = Census(same_minutes)
  Sides { inside, outside, same_minutes, inside_census, outside_census, same_minutes_census }
}

// With no box, every request is outside.
pub fn divide(requests: [Request], box: Selection?) -> Sides {
  // No request is lost or counted twice, and none is on both sides.
  claim is_permutation(result.inside + result.outside, requests)
  claim every request in result.inside { not result.outside.has(request) }
  claim every request in result.inside { box is some(drawn) and drawn.covers(cell_of(request)) }
  claim every request in result.outside {
    not (box is some(drawn) and drawn.covers(cell_of(request)))
  }

  // The same minutes are all that's above or below the box, and so are never in it.
  claim result.same_minutes == requests.filter(request => is_in_same_minutes(request, box))
  claim every request in result.same_minutes {
    result.outside.has(request) and not result.inside.has(request)
  }

  var inside = List<Request>(), outside = List<Request>()
  for request in requests {
    if box is some(drawn) and drawn.holds(request) {
      inside.push(request)
    } else {
      outside.push(request)
    }
  }

  Sides(inside, outside, box: box)
}
