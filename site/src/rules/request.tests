import ./samples { sample }

test "a request matches a description only if it has every tag" {
  found = sample(version: :v413, region: :eu_west)
  expect found.matches([])
  expect found.matches([:version(:v413), :region(:eu_west)])
  expect not found.matches([:version(:v413), :region(:us_east)])
}

test "a request has exactly one tag of each attribute" (found: Request) {
  expect all_tags.filter(tag => found.has(tag)).map(tag => tag.attribute()) == Attribute.all
}

test "no two tags have the same label or slug" {
  expect Set.of(all_tags.map(tag => tag.slug())).size == all_tags.size
  expect Set.of(all_tags.map(tag => tag.label())).size == all_tags.size
}
