import random
import ./model { Model }
import ./samples { batches, sample }
import ../traffic/values { made_up_catalog }

fn labels(chart: Chart) -> List<Text> {
  chart.groups.map(group => "{made_up_catalog.name(group.description[0])}")
}

test "the attribute that differs most comes first, with its widest gap on top" {
  inside = [sample(region: :sa_east, endpoint: :login)].repeat(50)
    + [sample(region: :eu_west)].repeat(30)
    + [sample()].repeat(20)
  ranked = rank(Sides(inside, [sample()].repeat(400)), made_up_catalog)
  expect ranked.map(it => it.attribute) == [:region, :endpoint, :version, :customer]
  expect ranked.map(it => it.difference()) == [80, 50, 0, 0]
  expect ranked.map(it => it.is_beyond_chance()) == [true, true, false, false]
  expect labels(ranked[0]) == ["sa-east", "eu-west", "us-east", "us-west", "ap-south"]
}

// The customer has a gap of 38 points and is never seen outside, and the region has one of 10.
test "nineteen requests don't lead the ranking, but twenty can" {
  outside = [sample()].repeat(900) + [sample(region: :eu_west)].repeat(100)
  var inside = [sample(customer: :hobby)].repeat(19) + [sample()].repeat(31)
  expect rank(Sides(inside, outside), made_up_catalog)[0].attribute == :region

  inside.push(sample(customer: :hobby))
  expect labels(rank(Sides(inside, outside), made_up_catalog)[0])[0] == "Hobby Hut"
}

test "when every group is tiny, nothing moves up" {
  ranked = rank(Sides([sample(customer: :hobby)].repeat(5), [sample()].repeat(99)), made_up_catalog)
  expect ranked.map(it => it.attribute) == Attribute.all
  expect labels(ranked[2]).last() == "Hobby Hut"
}

// The versions have ten requests each, and the other attributes are the same on both sides.
test "a chart of only tiny groups comes after one that shows no difference" {
  inside = [sample(version: :v410), sample(version: :v413)].repeat(10)
  ranked = rank(Sides(inside, [sample()].repeat(99)), made_up_catalog)
  expect ranked.map(it => it.attribute) == [:region, :customer, :endpoint, :version]
}

// Ember has a gap of 20 points, and Hobby Hut one of 19.
test "a tiny group adds nothing to the points that are shown" {
  inside = [sample(customer: :ember)].repeat(20)
    + [sample(customer: :hobby)].repeat(19)
    + [sample()].repeat(61)
  expect rank(Sides(inside, [sample()].repeat(100)), made_up_catalog).map(it => it.difference())
    == [20, 0, 0, 0]
}

// Both gaps are 57.5 points. In floats, 23/40 is just under that, and 26/40 - 3/40 is just over.
test "charts that tie show the same points" {
  inside = [sample(version: :v413, region: :eu_west)].repeat(23)
    + [sample(region: :eu_west)].repeat(3)
    + [sample()].repeat(14)
  outside = [sample(region: :eu_west)].repeat(3) + [sample()].repeat(37)
  expect rank(Sides(inside, outside), made_up_catalog).map(it => it.difference()) == [58, 58, 0, 0]
}

test "nineteen requests aren't beyond chance, even if none is like them outside" {
  count = each(19, 20)
  inside = [sample(customer: :hobby)].repeat(count) + [sample()].repeat(30)
  chart = chart_of(Sides(inside, [sample()].repeat(1000)), :customer, made_up_catalog)
  expect chart.is_beyond_chance() == (count == 20)
}

test "the charts agree with the plain model" (seed: Int) {
  var rng = random.new(seed)
  inside = batches(edit rng)
  outside = batches(edit rng)
  expect rank(Sides(inside, outside), made_up_catalog)
      .map(it => (labels(it), it.difference(), it.is_beyond_chance()))
    == Model(inside, outside)
      .charts()
      .map(it => (it.tallies.flat_map(tally => tally.values), it.points(), it.is_beyond_chance))
}
