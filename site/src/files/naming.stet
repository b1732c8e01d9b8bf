// Turns one attribute's cells into values, which are numbered in their usual order.
import ../rules/request { Value }

// Each name once, and then each cell's place among them.
pub data Named { names: List<Text>, values: List<Value> }

pub spec fn names_each(named: Named, cells: [Text]) -> Bool {
  named.values.size == cells.size and every i, value in named.values {
    value < named.names.size and named.names[value] == cells[i]
  }
}

pub fn name_values(cells: [Text]) -> Named {
  // Two cells get the same value just when they have the same text.
  claim names_each(result, cells) and result.names.all_distinct(name => name)

  names = usual_order(cells)
  places = Set.of(names)
  Named {
    names,
    values: cells.map(cell => places.position(cell) else panic("every cell is named")),
  }
}

// The most common come first, and those that tie go by character code.
fn usual_order(cells: [Text]) -> List<Text> {
  claim result.all_distinct(name => name)

  var counts = Map<Text, Int>()
  for cell in cells { counts.increment(cell) }

  counts.keys().sorted_by(name => (-counts[name], name))
}

expect name_values(["b", "é", "10", "é", "B", "9"])
  == Named { names: ["é", "10", "9", "B", "b"], values: [4, 0, 1, 0, 3, 2] }
