// All that the person has chosen. It's kept in the address, so Back undoes a step, and a link shows
// a colleague the same thing.
import ./files/opened { FileId }
import ./rules/filtering { Filter, Mode }
import ./rules/grid { Column, Row }
import ./rules/request { Attribute, Tag, Value }
import ./rules/selection { Selection }
import ./traffic/incidents { Incident }
import ./traffic/values { all_suspects }

// Where the requests come from.
pub type Source = incident(Incident) | file(FileId)

pub data Inquiry {
  source: Source = :incident(:smear),
  seed: Int = 1,
  box: Selection? = none,
  filters: List<Filter> = [],
  pins: Map<Attribute, Value> = Map(),  // Only a file has charts that are long enough.
}

// An inquiry as the parameters of an address.
pub data Parameters {
  incident: Text = "",
  seed: Text = "",
  file: Text = "",
  contents: Text = "",
  box: Text = "",
  filters: Text = "",
  pins: Text = "",
}

pub fn Inquiry.parameters(self) -> Parameters {
  common = Parameters {
    box: @box.map(it => "{it.left}-{it.right}-{it.bottom}-{it.top}") else "",
    filters: @filters.map(filter => write_filter(filter, @source)).join("~"),
  }

  match @source {
    :incident(incident) => Parameters { ..common, incident: incident.name, seed: "{@seed}" }
    :file(id) => Parameters {
      ..common,
      file: id.name,
      contents: id.fingerprint,
      pins: @pins.map((attribute, value) => write_tag(Tag { attribute, value }, @source)).join("~"),
    }
  }
}

pub fn Inquiry.address(self) -> Href {
  to = @parameters()
  match @source {
    :incident(_) => "?incident={to.incident}&seed={to.seed}&box={to.box}&filters={to.filters}"
    :file(_) =>
      "?file={to.file}&contents={to.contents}&box={to.box}&pins={to.pins}&filters={to.filters}"
  }
}

// A link may have been cut short or edited, so any part that can't be read is left out.
pub fn Parameters.inquiry(self) -> Inquiry {
  claim result.filters.all_distinct(filter => filter)

  source: Source = if @file.is_empty() {
    :incident(Incident.from_name(@incident) else :smear)
  } else {
    :file(FileId { name: @file, fingerprint: @contents })
  }

  var filters = List<Filter>()
  for text in @filters.split('~') {
    if read_filter(text, source) is some(filter) and not filters.has(filter) {
      filters.push(filter)
    }
  }

  var pins = Map<Attribute, Value>()
  for slug in @pins.split('~') {
    if source is :file(_) and read_tag(slug, source) is some(tag) {
      pins[tag.attribute] = tag.value
    }
  }

  Inquiry { source, seed: @seed.to_int() else 1, box: read_box(@box), filters, pins }
}

fn read_box(text: Str) -> Selection? {
  [some(left), some(right), some(bottom), some(top)] =
    text.split('-').list().map(it => it.to_int()) else return none
  if left > right or bottom > top { return none }
  Selection {
    left: try Column.of(left),
    right: try Column.of(right),
    bottom: try Row.of(bottom),
    top: try Row.of(top),
  }
}

fn write_filter(filter: Filter, source: Source) -> Text {
  "{filter.mode.name}-{filter.description.map(tag => write_tag(tag, source)).join("-")}"
}

fn read_filter(text: Str, source: Source) -> Filter? {
  (mode, some(slugs)) = text.cut('-') else return none
  var description = List<Tag>()
  for slug in slugs.split('-') { description.push(try read_tag(slug, source)) }

  if Set.of(description.map(tag => tag.attribute)).size < description.size { return none }
  description.sort_by(tag => Int(tag.attribute))
  Filter { mode: try Mode.from_name(mode), description }
}

// A file's value goes by its number, since an address is sent to the site, and is shared.
fn write_tag(tag: Tag, source: Source) -> Text {
  if source is :file(_) { return "{tag.attribute.name}.{tag.value}" }
  all_suspects.first_where(it => it.tag() == tag)?.slug()
    else panic("an incident has no other tags")
}

fn read_tag(slug: Str, source: Source) -> Tag? {
  if source is :incident(_) {
    return all_suspects.first_where(it => it.slug() == slug)?.tag()
  }

  (name, some(number)) = slug.cut('.') else return none
  Tag { attribute: try Attribute.from_name(name), value: try Value.of(try number.to_int()) }
}
