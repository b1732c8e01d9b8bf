import ./samples { sample }
import ../traffic/values { tags_of }

fn counted(inside: (Size, Size), outside: (Size, Size)) -> Group {
  Group {
    description: [],
    inside: Share { count: inside.0, total: inside.1 },
    outside: Share { count: outside.0, total: outside.1 },
  }
}

test "a group is counted on each side" {
  (both, one) = (sample(version: :v413, region: :eu_west), sample(version: :v413))
  sides = Sides([both, both, both, one], [both, one, sample(), one, one])
  group = count_group(sides, tags_of([:version(:v413), :region(:eu_west)]))
  expect group.inside == Share { count: 3, total: 4 }
  expect group.outside == Share { count: 1, total: 5 }
  expect group.excess() == 11 and group.points() == 55
}

test "a group needs twenty requests in the box, and twenty to be compared with" {
  expect not counted((20, 50), (0, 20)).is_tiny()
  expect counted((19, 19), (0, 9000)).is_tiny()
  expect counted((500, 500), (0, 19)).is_tiny()
}

// With 100 on each side and half matching overall, a standard error is 7.07 points.
test "a gap is believed from four standard errors up" {
  expect counted((65, 100), (35, 100)).is_beyond_chance()
  expect not counted((64, 100), (36, 100)).is_beyond_chance()
  expect not counted((35, 100), (65, 100)).is_beyond_chance()
  expect not counted((100, 100), (100, 100)).is_beyond_chance()
  expect not counted((100, 100), (0, 0)).is_beyond_chance()
}

test "a gap of exactly four standard errors is believed" {
  expect counted((35, 50), (15, 50)).is_beyond_chance()
}

test "the test in whole numbers is the textbook's z-test, up to the page's sizes" {
  (total, other_total) = (each(20, 130, 12_000), each(20, 381, 25_000))
  for count in 0..=total by total / 20 {
    for other_count in 0..=other_total by other_total.ceil_div(200) {
      group = counted((count, total), (other_count, other_total))
      pooled = F64(count + other_count) / F64(total + other_total)
      error = (pooled * (1.0 - pooled) * (1.0 / F64(total) + 1.0 / F64(other_total))).sqrt()
      margin = group.inside.fraction() - group.outside.fraction() - 4.0 * error

      // Floats can't settle a tie, which the test above has.
      if margin.abs() > 1e-12 { expect group.is_beyond_chance() == (margin > 0.0) }
    }
  }
}
