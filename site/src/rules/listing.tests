import random
import ./catalog { Catalog }
import ./model { Model }
import ./ranking { rank }
import ./samples { crowd, many_labels }

test "charts of many values agree with the plain model, and so do their last rows" (seed: Int) {
  var rng = random.new(seed)
  (inside, outside) = (crowd(edit rng), crowd(edit rng))
  catalog = Catalog { names: many_labels }
  charts = rank(Sides(inside, outside), catalog)
  for i, expected in Model(inside, outside, labels: many_labels).charts() {
    listed = listing(charts[i])
    expect charts[i].difference() == expected.points()
    expect listed.groups.map(it => "{catalog.name(it.description[0])}")
      == expected.tallies[..8].flat_map(it => it.values)
    expect listed.others == Others {
      value_count: 22,
      inside: Share { count: expected.tallies[8..].sum(it => it.inside), total: inside.size },
      outside: Share { count: expected.tallies[8..].sum(it => it.outside), total: outside.size },
    }
  }
}
