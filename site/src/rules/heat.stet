// How many requests fall in each cell of the heat map, and how brightly to draw it.
import ./grid { Cell, cell_of, columns, rows }
import ./request { Request }

// The fewest requests that get each shade. The scale is fixed, so a filter never makes what's left
// look busier than it was.
pub const shade_floors = [1, 2, 4, 8, 16, 24, 32]

pub type Shade = Int where 0 <= it < shade_floors.size

pub type Heat { counts: List<Int> } where counts.size == columns * rows

fn position(cell: Cell) -> Int { cell.column * rows + cell.row }

pub fn Heat.count(self, cell: Cell) -> Int { @counts[position(cell)] }

pub fn Heat.new(requests: [Request]) -> Heat {
  claim every cell: Cell {
    result.count(cell) == requests.count(request => cell_of(request) == cell)
  }

  var counts = List.filled(columns * rows, 0)
  for request in requests { counts[position(cell_of(request))] += 1 }

  Heat { counts }
}

// Even a single request gets a shade, since the rare ones are what people come to see.
fn shade_of(count: Int) -> Shade? {
  claim (result is none) == (count < 1)

  shade_floors.find_last_where(floor => floor <= count)
}

// For each shade, the cells that have it.
pub fn Heat.cells_by_shade(self) -> List<List<Cell>> {
  var cells = List.filled(shade_floors.size, List<Cell>())
  for column in 0..columns {
    for row in 0..rows {
      cell = Cell { column, row }
      if shade_of(@count(cell)) is some(shade) { cells[shade].push(cell) }
    }
  }

  cells
}
