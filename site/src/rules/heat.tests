import ./samples { sample }

test "cells are shaded by how many requests they have" {
  requests = [sample(second: 59, ms: 10)].repeat(1)
    + [sample(second: 60, ms: 124)].repeat(7)
    + [sample(second: 7199, ms: 30_000)].repeat(500)
  expect Heat(requests).cells_by_shade() == [
    [Cell { column: 0, row: 0 }],
    [],
    [Cell { column: 1, row: 10 }],
    [],
    [],
    [],
    [Cell { column: 119, row: 34 }],
  ]
}
