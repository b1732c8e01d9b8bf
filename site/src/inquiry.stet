// All that the person has chosen. It's kept in the address, so Back undoes a step, and a link shows
// a colleague the same thing.
import ./files/opened { FileId }
import ./rules/filtering { Filter, Mode }
import ./rules/grid { Column, Row }
import ./rules/request { Attribute, Tag, Value }
import ./rules/selection { Selection }
import ./traffic/incidents { Incident }
import ./traffic/values { made_up_values }

pub const first_seed = 1

pub type Pins = Map<Attribute, Value>

// Where the requests come from. Only an incident is made up from a seed, and only a file has charts
// that are long enough for a pin.
pub type Source = incident(Incident, seed: Int) | file(FileId, pins: Pins)

pub fn Source.pins(self) -> Pins {
  if self is :file(_, pins) { pins } else { Map() }
}

pub fn Source.with_pins(self, pins: Pins) -> Source {
  if self is :file(id, _) { :file(id, pins) } else { self }
}

pub data Inquiry {
  source: Source = :incident(:smear, first_seed),
  box: Selection? = none,
  filters: List<Filter> = [],
}

// Only this and `Inquiry.read` know the address's parameters.
pub fn Inquiry.address(self) -> Href {
  box = @box.map(it => "{it.left}-{it.right}-{it.bottom}-{it.top}") else ""
  filters = @filters.map(filter => write_filter(filter, @source)).join("~")
  match @source {
    :incident(incident, seed) => "?incident={incident.name}&seed={seed}&box={box}&filters={filters}"
    :file(id, pinned) => {
      pins = pinned.map((attribute, value) => write_file_tag(Tag { attribute, value })).join("~")
      "?file={id.name}&contents={id.fingerprint}&box={box}&pins={pins}&filters={filters}"
    }
  }
}

// `parameter` gives the text of one of an address's, or "". A link may have been cut short or
// edited, so any part that can't be read is left out.
pub fn Inquiry.read(parameter: fn(Str) -> Text) -> Inquiry {
  claim result.filters.all_distinct(filter => filter)

  name = parameter("file")
  source: Source = if name.is_empty() {
    :incident(
      Incident.from_name(parameter("incident")) else :smear,
      parameter("seed").to_int() else first_seed,
    )
  } else {
    :file(FileId { name, fingerprint: parameter("contents") }, read_pins(parameter("pins")))
  }

  Inquiry {
    source,
    box: read_box(parameter("box")),
    filters: read_filters(parameter("filters"), source),
  }
}

fn read_box(text: Str) -> Selection? {
  [some(left), some(right), some(bottom), some(top)] =
    text.split('-').list().map(it => it.to_int()) else return none
  if left > right or bottom > top { return none }
  Selection {
    left: try Column.of(left),
    right: try Column.of(right),
    bottom: try Row.of(bottom),
    top: try Row.of(top),
  }
}

fn read_pins(text: Str) -> Pins {
  var pins = Pins()
  for slug in text.split('~') {
    if read_file_tag(slug) is some(tag) { pins[tag.attribute] = tag.value }
  }

  pins
}

fn read_filters(text: Str, source: Source) -> List<Filter> {
  claim result.all_distinct(filter => filter)

  var filters = List<Filter>()
  for part in text.split('~') {
    if read_filter(part, source) is some(filter) and not filters.has(filter) {
      filters.push(filter)
    }
  }

  filters
}

fn write_filter(filter: Filter, source: Source) -> Text {
  "{filter.mode.name}-{filter.description.map(tag => write_tag(tag, source)).join("-")}"
}

fn read_filter(text: Str, source: Source) -> Filter? {
  (mode, some(slugs)) = text.cut('-') else return none
  var description = List<Tag>()
  for slug in slugs.split('-') { description.push(try read_tag(slug, source)) }

  if Set.of(description.map(tag => tag.attribute)).size < description.size { return none }
  description.sort_by(tag => Int(tag.attribute))
  Filter { mode: try Mode.from_name(mode), description }
}

fn write_tag(tag: Tag, source: Source) -> Text {
  if source is :file(_, _) { return write_file_tag(tag) }
  made_up_values.first_where(it => it.tag() == tag)?.slug()
    else panic("an incident has no other tags")
}

fn read_tag(slug: Str, source: Source) -> Tag? {
  if source is :file(_, _) { return read_file_tag(slug) }
  made_up_values.first_where(it => it.slug() == slug)?.tag()
}

// A file's value goes by its number, since an address is sent to the site, and is shared.
fn write_file_tag(tag: Tag) -> Text { "{tag.attribute.name}.{tag.value}" }

fn read_file_tag(slug: Str) -> Tag? {
  (name, some(number)) = slug.cut('.') else return none
  Tag { attribute: try Attribute.from_name(name), value: try Value.of(try number.to_int()) }
}
