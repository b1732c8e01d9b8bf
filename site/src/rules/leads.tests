import random
import ./group { count_group }
import ./model { Model }
import ./request { Attribute, Request }
import ./samples { batches, crowd, many_labels, sample }
import ./selection { Selection, divide }
import ../traffic/values { Customer, Endpoint, Region, Version, made_up_catalog, tags_of }

// One request for each of the 960 combinations of values.
fn even_traffic() -> List<Request> {
  Version.all.flat_map(
    version => Region.all.flat_map(
      region => Customer.all.flat_map(
        customer => Endpoint.all.map(
          endpoint => sample(
            version: version,
            region: region,
            customer: customer,
            endpoint: endpoint,
          )
        )
      )
    )
  )
}

fn matching(description: [Tag]) -> List<Request> {
  even_traffic().filter(request => request.matches(description))
}

fn summary(group: Group) -> Text {
  labels = group.description.map(tag => "{made_up_catalog.name(tag)}").join(" ")
  "{labels}: {group.inside.count}, {group.outside.count}"
}

fn leads_between(inside: List<Request>, outside: List<Request>) -> List<Text> {
  find_leads(Sides(inside, outside)).map(lead => summary(lead.group))
}

fn leads_for(inside: List<Request>) -> List<Text> { leads_between(inside, even_traffic()) }

test "a pair comes before its parts, and gets no third tag" {
  expect leads_for(matching(tags_of([:version(:v413), :region(:eu_west)])))
    == ["v4.13 eu-west: 48, 48", "eu-west: 48, 192", "v4.13: 48, 240"]
}

test "one tag is enough when the others add nothing" {
  expect leads_for(matching(tags_of([:customer(:ember)]))) == ["Ember: 120, 120"]
}

test "a cause with three tags is found" {
  inside = matching(tags_of([:version(:v411), :region(:us_west), :endpoint(:search)])).repeat(10)
  expect leads_for(inside)[0] == "v4.11 us-west /search: 80, 8"
}

// The first cause's pairs and single tags all have wider gaps than the second cause does.
test "a second cause isn't crowded out by looser wordings of the first" {
  first = matching(tags_of([:version(:v411), :region(:us_west), :endpoint(:search)])).repeat(30)
  second = matching(tags_of([:customer(:dune), :endpoint(:reports)])).repeat(4)
  found = leads_for(first + second)
  expect found.size == 4
  expect found[0] == "v4.11 us-west /search: 240, 8"
  expect found[1] == "Dune Foods /reports: 80, 20"
}

test "a box that looks like the rest has no leads" {
  expect leads_for(even_traffic()) == []
  expect leads_for([]) == []
}

test "a perfect description of nineteen requests isn't a lead" {
  inside = matching(tags_of([:customer(:hobby), :endpoint(:login)]))
  expect leads_for(inside)[0] == "Hobby Hut /login: 20, 20"
  expect leads_for(inside[..19]) == []
}

test "a box round nearly everything has no leads" {
  expect find_leads(Sides(even_traffic(), [sample()].repeat(19))) == []
  expect find_leads(Sides(even_traffic(), [])) == []
}

// Every description of up to three tags that a request matches.
fn descriptions_of(request: Request) -> List<List<Tag>> {
  tags = Attribute.all.map(attribute => Tag { attribute, value: request.value(attribute) })
  List.filled_by(15, bits => [0, 1, 2, 3].filter(i => (bits >> i) & 1 == 1).map(i => tags[i]))
}

test "the search skips no description that could stand out" (kinds: List<Request>) {
  sides = Sides(kinds.first_items(12).repeat(7), [sample()].repeat(20))
  searched = common_groups(sides).map(group => group.description)
  for description in kinds.first_items(12).flat_map(descriptions_of) {
    if stands_out(count_group(sides, description)) { expect searched.has(description) }
  }
}

// A thousand requests, of which so many have v4.13 and eu-west, just the one, and just the other.
fn thousand(both: Int = 0, newest: Int = 0, european: Int = 0) -> List<Request> {
  [sample(version: :v413, region: :eu_west)].repeat(both)
    + [sample(version: :v413)].repeat(newest)
    + [sample(region: :eu_west)].repeat(european)
    + [sample()].repeat(1000 - both - newest - european)
}

test "a lead needs a gap of ten points, however sure a smaller one is" {
  usual = each(0, 200)
  outside = thousand(newest: usual)
  expect leads_between(thousand(newest: usual + 100), outside) == ["v4.13: {usual + 100}, {usual}"]
  expect leads_between(thousand(newest: usual + 99), outside) == []
}

// v4.13 alone has a gap of 90 points. The pair is never seen outside, so it passes every z-test.
test "a second value has to widen the gap, and matching it isn't enough" {
  outside = thousand(newest: 100, european: 100)
  expect leads_between(thousand(both: 900, newest: 100), outside)
    == ["v4.13: 1000, 100", "eu-west: 900, 100"]
  expect leads_between(thousand(both: 901, newest: 99), outside)
    == ["v4.13 eu-west: 901, 0", "v4.13: 1000, 100", "eu-west: 901, 100"]
}

// Among v4.13, eu-west is all 500 in the box. Outside, 484 of 500 is 4.03 standard errors less.
test "a second value has to widen the gap by more than chance" {
  others = each(15, 16)
  outside = thousand(both: 500 - others, newest: others, european: 500) + thousand()
  found = leads_between(thousand(both: 500), outside)
  expect found.has("v4.13 eu-west: 500, {500 - others}") == (others == 16)
}

test "the leads are the plain model's best four" (seed: Int) {
  var rng = random.new(seed)
  inside = batches(edit rng)
  outside = batches(edit rng)
  (found, worthy) = (find_leads(Sides(inside, outside)), Model(inside, outside).leads())
  expect found.map(it => (it.is_looser, it.group.excess()))
    == worthy.first_items(4).map(it => (it.is_looser, it.tally.gap()))
  expect Set.of(found.map(it => summary(it.group))).size == found.size
  summaries = worthy.map(it => "{it.tally.values.join(" ")}: {it.tally.inside}, {it.tally.outside}")
  for lead in found { expect summaries.has(summary(lead.group)) }
}

// Nearly every request is from eu-west, on both sides. One outside has v4.13, and is from us-east.
test "a single request outside doesn't earn the best lead another value" {
  inside = [sample(version: :v413, region: :eu_west)].repeat(50)
  expect leads_between(inside, thousand(newest: 1, european: 990)) == ["v4.13: 50, 1"]
}

test "a second value needs twenty requests outside that have the first" {
  others = each(19, 20)
  found = leads_between(thousand(both: 500), thousand(newest: others, european: 900))
  expect found[0] == if others == 20 { "v4.13 eu-west: 500, 0" } else { "v4.13: 500, 19" }
}

// Boxes `inside`, with `same_minutes` above it and `later` beside it.
fn timed_leads(inside: [Request], same_minutes: [Request], later: [Request]) -> List<Lead> {
  outside = same_minutes.map(it => Request { ..it, ms: 1000 })
    + later.map(it => Request { ..it, second: 60, column: 1 })
  find_leads(divide(outside + inside, Selection { left: 0, right: 0, bottom: 10, top: 10 }))
}

fn warnings(inside: [Request], same_minutes: [Request]) -> List<Warning?> {
  timed_leads(inside, same_minutes, thousand().repeat(3)).map(lead => lead.warning())
}

test "ruling out timing takes twenty requests of any kind in the same minutes" {
  inside = thousand(newest: 900)
  expect warnings(inside, []) == [some(:too_few)]
  expect warnings(inside, [sample()].repeat(19)) == [some(:too_few)]
  expect warnings(inside, [sample()].repeat(20)) == [none]
}

// Both gaps pass the z-test, and both would be shown as 10 points.
test "ruling out timing takes a gap of ten points before rounding" {
  expect warnings(thousand(newest: 300), thousand(newest: 200)) == [none]
  expect warnings(thousand(newest: 300), thousand(newest: 201)) == [some(:may_be_timing)]
}

test "a lead that's rarer in the box than in the same minutes may be just timing" {
  expect warnings(thousand(newest: 500), thousand(newest: 900)) == [some(:may_be_timing)]
}

// All of the same minutes have v4.13, but none is from eu-west.
test "a lead's whole description is compared with the same minutes, even if it's looser" {
  found = timed_leads(thousand(both: 1000), thousand(newest: 1000), thousand(european: 400))
  expect found.map(it => (summary(it.group), it.is_looser, it.warning())) == [
    ("v4.13 eu-west: 1000, 0", false, none),
    ("eu-west: 1000, 400", true, none),
    ("v4.13: 1000, 1000", true, some(:may_be_timing)),
  ]
}

test "the same minutes give the model's counts and warnings, and change no lead" (seed: Int) {
  var rng = random.new(seed)
  (inside, same_minutes, later) = (batches(edit rng), batches(edit rng), batches(edit rng))
  found = timed_leads(inside, same_minutes, later)
  untimed = timed_leads(inside, [], same_minutes + later)
  expect found.map(it => (it.group, it.is_looser)) == untimed.map(it => (it.group, it.is_looser))

  worthy = Model(inside, same_minutes + later).leads().map(it => it.tally.against(same_minutes))
  for lead in found {
    values = lead.group.description.map(tag => "{made_up_catalog.name(tag)}")
    timed = worthy.first_where(it => it.values == values) else panic("the model has every lead")
    expect lead.same_minutes == Share { count: timed.outside, total: timed.outside_total }
    expect lead.warning().map(it => "{it.label}") == timed.warning()
  }
}

test "the leads are the plain model's best four, however many values there are" (seed: Int) {
  var rng = random.new(seed)
  (inside, outside) = (crowd(edit rng), crowd(edit rng))
  found = find_leads(Sides(inside, outside))
  worthy = Model(inside, outside, labels: many_labels).leads()
  expect found.map(it => (it.is_looser, it.group.excess()))
    == worthy.first_items(4).map(it => (it.is_looser, it.tally.gap()))
  for lead in found {
    Group { description, inside: boxed, outside: rest } = lead.group
    values = description.map(tag => "{tag.attribute.name} {tag.value}")
    expect worthy.any(
      it => (it.tally.values, it.tally.inside, it.tally.outside)
        == (values, boxed.count, rest.count)
    )
  }
}

test "leads that tie are in their values' usual order, wherever their requests are" {
  inside = [sample(customer: :gale), sample(customer: :ember), sample(customer: :dune)].repeat(30)
  expect leads_between(inside, thousand())
    == ["Dune Foods: 30, 0", "Ember: 30, 0", "Gale Games: 30, 0"]
}
