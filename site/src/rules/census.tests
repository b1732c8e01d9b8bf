import ./samples { sample }

test "kinds that take turns in one slot are each counted" {
  (one, other) = (Request { ..sample(), customer: 1 }, Request { ..sample(), customer: 9 })
  census = Census([one, one, other, one, other, other, one])
  expect [1, 9, 17].map(value => census.count([Tag { attribute: :customer, value }])) == [4, 3, 0]
  expect census.count([]) == 7
  expect census.frequent_tags(4).filter(tag => tag.attribute == :customer).map(it => it.value)
    == [1]
}
