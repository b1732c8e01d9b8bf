import random
import ./catalog { Catalog }
import ./model { Model }
import ./ranking { rank }
import ./samples { crowd, many_labels }

test "charts of many values agree with the plain model, and so do their last rows" (seed: Int) {
  var rng = random.new(seed)
  (inside, outside) = (crowd(edit rng), crowd(edit rng))
  catalog = Catalog { names: many_labels }
  charts = rank(Sides(inside, outside), catalog)
  for i, expected in Model(inside, outside, labels: many_labels).charts() {
    listed = listing(charts[i], none)
    expect charts[i].difference() == expected.points()
    expect listed.groups.map(it => "{catalog.name(it.description[0])}")
      == expected.tallies[..8].flat_map(it => it.values)
    expect listed.others == Others {
      value_count: 22,
      inside: Share { count: expected.tallies[8..].sum(it => it.inside), total: inside.size },
      outside: Share { count: expected.tallies[8..].sum(it => it.outside), total: outside.size },
    }
  }
}

test "any value can be pinned, and the rows still count each request once" (seed: Int) {
  var rng = random.new(seed)
  (inside, outside) = (crowd(edit rng), crowd(edit rng))
  catalog = Catalog { names: many_labels }
  chart = rank(Sides(inside, outside), catalog)[0]
  expected = Model(inside, outside, labels: many_labels).charts()[0]
  for value, label in many_labels[Int(chart.attribute)] {
    listed = listing(chart, value)
    rows = [listed.pinned else panic("the chart has that value")] + listed.groups
    others = listed.others else panic("the chart has thirty values")
    expect rows.map(
      it => ("{catalog.name(it.description[0])}", Int(it.inside.count), Int(it.outside.count))
    ) == expected.listed([label]).map(it => (it.values[0], it.inside, it.outside))
    expect others.value_count == 21
    expect rows.sum(it => it.inside.count) + others.inside.count == inside.size
    expect rows.sum(it => it.outside.count) + others.outside.count == outside.size
  }
}

test "a pin needs a chart of over eight values that has it, and a ninth leaves no others" {
  (values, pin, is_pinned, others) =
    each((8, 7, false, 0), (9, 0, true, 0), (9, 8, true, 0), (9, 9, false, 1), (10, 9, true, 1))

  catalog = Catalog { names: many_labels.map(names => names[..values].list()) }
  listed = listing(rank(Sides([], []), catalog)[0], pin)
  expect (listed.pinned is not none, listed.groups.size) == (is_pinned, 8)
  expect listed.others?.value_count == if others == 0 { none } else { others }
}
