import ./samples { sample }

// From 600 up to 1,200 seconds, and from 1 up to 2 seconds long.
const example = Selection { left: 10, right: 19, bottom: 20, top: 22 }

test "a box includes its lower bounds and leaves out its upper ones" {
  inside = [sample(second: 600, ms: 1000), sample(second: 1199, ms: 1999)]
  outside = [
    sample(second: 599, ms: 1500), sample(second: 1200, ms: 1500),
    sample(second: 900, ms: 999), sample(second: 900, ms: 2000),
  ]
  sides = divide(outside.list() + inside.list(), example)
  expect sides.inside == inside
  expect sides.outside == outside
}

test "the same minutes are just above and below the box, from its first second to its last" {
  above_or_below = [sample(second: 600, ms: 999), sample(second: 1199, ms: 2000)]
  others = [
    sample(second: 599, ms: 999), sample(second: 1200, ms: 2000),
    sample(second: 599, ms: 1500), sample(second: 900, ms: 1500),
  ]
  expect divide(others.list() + above_or_below.list(), example).same_minutes == above_or_below
}

test "with no box, every request is in the comparison group" (requests: List<Request>) {
  expect divide(requests, none) == Sides([], requests)
}

test "a box that reaches the bottom or the top row holds what's off the scale there" {
  (fast, slow) = (sample(ms: 0), sample(ms: 86_400_000))
  (bottom, top, held): (Row, Row, List<Request>) =
    each((0, 33, [fast]), (1, 34, [slow]), (1, 33, []))
  expect divide([fast, slow], Selection { left: 0, right: 0, bottom, top }).inside == held
}
