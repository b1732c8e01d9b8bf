import ./request { Customer, Endpoint, Region, Request, Version }
import ./samples { sample }

// One request for each of the 960 combinations of values.
fn even_traffic() -> List<Request> {
  Version.all.flat_map(
    version => Region.all.flat_map(
      region => Customer.all.flat_map(
        customer => Endpoint.all.map(
          endpoint => sample(
            version: version,
            region: region,
            customer: customer,
            endpoint: endpoint,
          )
        )
      )
    )
  )
}

fn matching(description: [Tag]) -> List<Request> {
  even_traffic().filter(request => request.matches(description))
}

fn summary(group: Group) -> Text {
  labels = group.description.map(tag => tag.label()).join(" ")
  "{labels}: {group.inside.count}, {group.outside.count}"
}

fn leads_for(inside: List<Request>) -> List<Text> {
  find_leads(Sides(inside, even_traffic())).map(lead => summary(lead.group))
}

test "a pair comes before its parts, and gets no third tag" {
  expect leads_for(matching([:version(:v413), :region(:eu_west)]))
    == ["v4.13 eu-west: 48, 48", "eu-west: 48, 192", "v4.13: 48, 240"]
}

test "one tag is enough when the others add nothing" {
  expect leads_for(matching([:customer(:ember)])) == ["Ember: 120, 120"]
}

test "a cause with three tags is found" {
  inside = matching([:version(:v411), :region(:us_west), :endpoint(:search)]).repeat(10)
  expect leads_for(inside)[0] == "v4.11 us-west /search: 80, 8"
}

// The first cause's pairs and single tags all have wider gaps than the second cause does.
test "a second cause isn't crowded out by looser wordings of the first" {
  first = matching([:version(:v411), :region(:us_west), :endpoint(:search)]).repeat(30)
  second = matching([:customer(:dune), :endpoint(:reports)]).repeat(4)
  found = leads_for(first + second)
  expect found.size == 4
  expect found[0] == "v4.11 us-west /search: 240, 8"
  expect found[1] == "Dune Foods /reports: 80, 20"
}

test "a box that looks like the rest has no leads" {
  expect leads_for(even_traffic()) == []
  expect leads_for([]) == []
}

test "a perfect description of nineteen requests isn't a lead" {
  inside = matching([:customer(:hobby), :endpoint(:login)])
  expect leads_for(inside)[0] == "Hobby Hut /login: 20, 20"
  expect leads_for(inside[..19]) == []
}

test "a box round nearly everything has no leads" {
  expect find_leads(Sides(even_traffic(), [sample()].repeat(19))) == []
  expect find_leads(Sides(even_traffic(), [])) == []
}

// Every description of up to three tags that a request matches.
fn descriptions_of(request: Request) -> List<List<Tag>> {
  tags = all_tags.filter(tag => request.has(tag))
  List.filled_by(15, bits => [0, 1, 2, 3].filter(i => (bits >> i) & 1 == 1).map(i => tags[i]))
}

test "the search skips no description that could stand out" (kinds: List<Request>) {
  sides = Sides(kinds.first_items(12).repeat(7), [sample()].repeat(20))
  searched = common_descriptions(sides)
  for description in kinds.first_items(12).flat_map(descriptions_of) {
    if stands_out(count_group(sides, description)) { expect searched.has(description) }
  }
}
