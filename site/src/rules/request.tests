import ./samples { sample }
import ../traffic/values { tags_of }

test "a request matches a description only if it has every tag" {
  found = sample(version: :v413, region: :eu_west)
  expect found.matches([])
  expect found.matches(tags_of([:version(:v413), :region(:eu_west)]))
  expect not found.matches(tags_of([:version(:v413), :region(:us_east)]))
}

test "a request has exactly one tag of each attribute" (found: Request, tag: Tag) {
  expect found.has(tag)
    == ([found.version, found.region, found.customer, found.endpoint][Int(tag.attribute)]
      == tag.value)
}
