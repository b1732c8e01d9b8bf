// Turns one attribute's cells into values, which are numbered in their usual order.
import ../rules/request { Value }

// Each name once, and then each cell's place among them.
pub data Named { names: List<Text>, values: List<Value> }

pub spec fn names_each(named: Named, cells: [Text]) -> Bool {
  named.values.size == cells.size and every i, value in named.values {
    value < named.names.size and named.names[value] == cells[i]
  }
}

// The most common come first, and those that tie go by character code.
spec fn is_usual_order(names: [Text], cells: [Text]) -> Bool {
  every i in 1..names.size {
    (one, next) = (cells.count(it => it == names[i - 1]), cells.count(it => it == names[i]))
    one > next or (one == next and names[i - 1] <= names[i])
  }
}

pub fn name_values(cells: [Text]) -> Named {
  // Two cells get the same value just when they have the same text.
  claim names_each(result, cells) and result.names.all_distinct(name => name)
  claim is_usual_order(result.names, cells)

  names = usual_order(cells)
  places = Set.of(names)
  Named {
    names,
    values: cells.map(cell => places.position(cell) else panic("every cell is named")),
  }
}

fn usual_order(cells: [Text]) -> List<Text> {
  claim result.all_distinct(name => name) and is_usual_order(result, cells)

  var counts = Map<Text, Int>()
  for done, cell in cells {
    invariant every name: Text {
      (counts.get(name) else 0) == cells[..done].count(it => it == name)
    }

    counts.increment(cell)
  }

  var ranked = counts.map((name, count) => (-count, name))
  ranked.sort()
  ranked.map(it => it.1)
}

expect name_values(["b", "é", "10", "é", "B", "9"])
  == Named { names: ["é", "10", "9", "B", "b"], values: [4, 0, 1, 0, 3, 2] }
