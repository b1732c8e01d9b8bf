// All that the person has chosen. It's kept in the address, so Back undoes a step, and a link shows
// a colleague the same thing.
import ./rules/filtering { Filter, Mode }
import ./rules/grid { Column, Row }
import ./rules/request { Tag }
import ./rules/selection { Selection }
import ./traffic/incidents { Incident }
import ./traffic/values { all_suspects }

pub data Inquiry {
  incident: Incident = :smear,
  seed: Int = 1,
  box: Selection? = none,
  filters: List<Filter> = [],
}

// An inquiry as the parameters of an address.
pub data Parameters { incident: Text = "", seed: Text = "", box: Text = "", filters: Text = "" }

pub fn Inquiry.parameters(self) -> Parameters {
  Parameters {
    incident: @incident.name,
    seed: "{@seed}",
    box: @box.map(it => "{it.left}-{it.right}-{it.bottom}-{it.top}") else "",
    filters: @filters.map(write_filter).join("~"),
  }
}

// A link may have been cut short or edited, so any part that can't be read is left out.
pub fn Parameters.inquiry(self) -> Inquiry {
  var filters = List<Filter>()
  for text in @filters.split('~') {
    if read_filter(text) is some(filter) and not filters.has(filter) { filters.push(filter) }
  }

  Inquiry {
    incident: Incident.from_name(@incident) else :smear,
    seed: @seed.to_int() else 1,
    box: read_box(@box),
    filters,
  }
}

fn read_box(text: Str) -> Selection? {
  [some(left), some(right), some(bottom), some(top)] =
    text.split('-').list().map(it => it.to_int()) else return none
  if left > right or bottom > top { return none }
  Selection {
    left: try Column.of(left),
    right: try Column.of(right),
    bottom: try Row.of(bottom),
    top: try Row.of(top),
  }
}

fn write_filter(filter: Filter) -> Text {
  "{filter.mode.name}-{filter.description.map(write_tag).join("-")}"
}

fn read_filter(text: Str) -> Filter? {
  (mode, some(slugs)) = text.cut('-') else return none
  var filter = Filter { mode: try Mode.from_name(mode), description: [] }
  for slug in slugs.split('-') { filter.description.push(try read_tag(slug)) }

  filter
}

fn write_tag(tag: Tag) -> Text {
  all_suspects.first_where(it => it.tag() == tag)?.slug()
    else panic("an incident has no other tags")
}

fn read_tag(slug: Str) -> Tag? { all_suspects.first_where(it => it.slug() == slug)?.tag() }
