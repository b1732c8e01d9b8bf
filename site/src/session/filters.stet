// The filters that are on, and the one that's being previewed.
import ../inquiry { Inquiry }
import ../rules/filtering { Filter }
import ./choosing { choose }
import ./history
import ./sources

// A link that was edited can name a value that its file doesn't have.
pub live applied = history.chosen.filters.filter(filter => is_known(filter))

// A filter that only the map shows, while the person considers it.
pub var preview: Filter? = none

fn is_known(filter: Filter) -> Bool {
  filter.description.all(tag => sources.dataset.catalog.has(tag))
}

pub fn toggle(filter: Filter) {
  next = if @applied.has(filter) {
    @applied.filter(it => it != filter)
  } else {
    @applied + [filter]
  }

  choose(Inquiry { ..history.chosen, filters: next })
}

pub fn clear() { choose(Inquiry { ..history.chosen, filters: [] }) }

pub fn show_preview(filter: Filter) {
  if not @applied.has(filter) and @preview != filter { @preview = filter }
}

pub fn end_preview() { @preview = none }
