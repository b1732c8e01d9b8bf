// The heat map's grid. A column is a span of time, and a row is a band of durations.
import ./request { Milliseconds, Request }

pub const columns = 120
pub const rows = 35

// Where each row begins, in milliseconds, and then where the last one ends. Ten rows make a factor
// of ten, so the scale is logarithmic and yet every edge is a round number.
pub const row_edges = [
  10, 13, 16, 20, 25, 32, 40, 50, 63, 80,
  100, 125, 160, 200, 250, 320, 400, 500, 630, 800,
  1000, 1250, 1600, 2000, 2500, 3200, 4000, 5000, 6300, 8000,
  10_000, 12_500, 16_000, 20_000, 25_000, 32_000,
]

pub type Column = Int where 0 <= it < columns
pub type Row = Int where 0 <= it < rows

// Row 0 has the fastest requests, and is drawn at the bottom.
pub data Cell { column: Column, row: Row }

// The bottom row also has all that's faster, and the top row all that's slower.
spec fn is_in_row(ms: Int, row: Row) -> Bool {
  (row == 0 or row_edges[row] <= ms) and (row == 34 or ms < row_edges[row + 1])
}

pub fn row_of(ms: Milliseconds) -> Row {
  claim is_in_row(ms, result)

  (row_edges.partition_point(edge => edge <= ms) - 1).clamp(0, rows - 1)
}

pub fn cell_of(request: Request) -> Cell {
  claim result.column == request.column and is_in_row(request.ms, result.row)

  Cell { column: request.column, row: row_of(request.ms) }
}

// How many rows up the map a duration is, including how far through its own row. One that's
// off the scale is at its end.
pub fn height_of(ms: Milliseconds) -> F64 {
  row = row_of(ms)
  (low, high) = (F64(row_edges[row]), F64(row_edges[row + 1]))
  F64(row) + (F64(ms).clamp(low, high) / low).ln() / (high / low).ln()
}

// Where a column or a row begins, as a percentage of the map.
pub fn percent_across(column: Int) -> F64 { F64(column) * 100.0 / F64(columns) }
pub fn percent_up(row: Int) -> F64 { F64(row) * 100.0 / F64(rows) }

expect [10, 12, 13, 999, 1000, 30_000].map(ms => row_of(ms)) == [0, 0, 1, 19, 20, 34]
expect [0, 9, 31_999, 32_000, 86_400_000].map(ms => row_of(ms)) == [0, 0, 34, 34, 34]
expect [0, 10, 32_000, 60_000].map(ms => height_of(ms)) == [0.0, 0.0, 35.0, 35.0]
