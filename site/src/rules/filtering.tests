import ./samples { sample }
import ../traffic/values { tags_of }

test "leaving out a pair keeps the requests that have just one of its tags" {
  (both, newest, european) =
    (sample(version: :v413, region: :eu_west), sample(version: :v413), sample(region: :eu_west))
  without_pair = Filter {
    mode: :without,
    description: tags_of([:version(:v413), :region(:eu_west)]),
  }

  only_europe = Filter { mode: :only, description: tags_of([:region(:eu_west)]) }
  expect apply_filters([both, newest, european], [without_pair]) == [newest, european]
  expect apply_filters([both, newest, european], [without_pair, only_europe]) == [european]
}
