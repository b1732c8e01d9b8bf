pub fn tags_of(values: [MadeUpValue]) -> List<Tag> { values.map(it => it.tag()) }

test "no two values have the same label or slug" {
  expect Set.of(made_up_values.map(it => it.slug())).size == made_up_values.size
  expect Set.of(made_up_values.map(it => it.label())).size == made_up_values.size
}
