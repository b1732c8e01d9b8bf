import random
import url
import ./traffic/values { MadeUpValue, tags_of }

pub fn read_address(address: Str) -> Inquiry {
  Inquiry.read(name => url.find_param(address.trim_prefix("?"), name) else "")
}

// One parameter of the address that the page would write, once it had read this one.
fn rewritten(address: Str, name: Str) -> Text? {
  url.find_param("{read_address(address).address()}".trim_prefix("?"), name)
}

// The first tag of each attribute, in the attributes' order.
fn one_of_each(tags: [Tag]) -> List<Tag> {
  Attribute.all.filter_map(
    attribute => tags.first_where(it => it.attribute == attribute).map(it => it)
  )
}

test "an inquiry reads back as it was written" (
  incident: Incident,
  seed: Int,
  box: Selection?,
  value: MadeUpValue,
  more: List<MadeUpValue>,
) {
  filters: List<Filter> = [
    Filter { mode: :only, description: [value.tag()] },
    Filter { mode: :without, description: one_of_each(tags_of(more + [value])) },
  ]
  written = Inquiry { source: :incident(incident, seed), box, filters }
  expect read_address("{written.address()}") == written
}

test "a box that's malformed, inside out or off the map is dropped" {
  expect read_box(
    each("", "1-2-3", "1-2-3-x", "1-2-3-4-5", "9-2-3-4", "1-2-9-4", "0-120-0-1", "0-1-0-35")
  ) is none
}

test "a filter that's unknown, empty or repeated is dropped, and the rest are kept" {
  found = read_address(
    "?incident=flood&seed=x&filters=only-cart~only-~only-ember-mars~never-cart~only-cart"
  )

  expect found
    == Inquiry { filters: [Filter { mode: :only, description: tags_of([:endpoint(:cart)]) }] }
}

test "a file's inquiry reads back as it was written" (
  name: Text,
  box: Selection?,
  tag: Tag,
  more: List<Tag>,
  pinned: List<Tag>,
) {
  written = Inquiry {
    source: :file(
      FileId { name: "{name}.csv", fingerprint: "0f" },
      Map.of(pinned, it => (it.attribute, it.value)),
    ),
    box,
    filters: [Filter { mode: :without, description: one_of_each(more + [tag]) }],
  }

  expect read_address("{written.address()}") == written
}

test "a link's values make one filter in any order, or none if two have the same attribute" (
  seed: Int,
  mode: Mode,
  is_file: Bool,
) {
  var rng = random.new(seed)
  var tags =
    List.filled_by(rng.between(1, 5), _ => made_up_values[rng.below(made_up_values.size)].tag())
  file = if is_file { "a.csv" } else { "" }
  source = read_address("?file={file}").source
  var written = List<Text>()
  for _ in 0..3 {
    rng.shuffle(edit tags)
    written.push("{mode.name}-{tags.map(tag => write_tag(tag, source)).join("-")}")
  }

  description = one_of_each(tags)
  expect read_address("?file={file}&filters={written.join("~")}").filters
    == if description.size == tags.size { [Filter { mode, description }] } else { [] }
}

test "a file's filters and an incident's aren't taken for each other" {
  filters = "only-cart~only-region.2~only-region.-1~only-host.2~only-region."
  expect rewritten("?filters={filters}", "filters") == "only-cart"
  expect rewritten("?file=a.csv&filters={filters}", "filters") == "only-region.2"
}

test "a link has one pin for a chart at most, and none that's malformed or an incident's" {
  pins = "region.1~cart~host.2~customer.-1~endpoint.~region.2~version.0"
  expect rewritten("?file=a.csv&pins={pins}", "pins") == "region.2~version.0"
  expect read_address("?pins={pins}") == Inquiry {}
}
