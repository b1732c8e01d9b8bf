// The filters that are on, and the button that turns one on from anywhere on the page.
import icons { Icon }
import ../rules/filtering { Filter }
import ../session/analysis
import ../session/filters
import ../session/sources
import ../wording
import ./names { Description }

pub view FilterBar() {
  <div class="filter-bar" tabindex="-1">
    <span class="showing" role="status">
      if filters.applied.is_empty() {
        "All {wording.requests(sources.dataset.requests.size)}"
      } else {
        "{analysis.kept.size.with_commas()} of {wording.requests(sources.dataset.requests.size)}"
      }
    </span>
    for filter in filters.applied key filter {
      <button
        class="plain filter"
        aria-label="Remove filter: {wording.filter(filter, sources.subject)}"
        on.click={toggle(event, filter)}
      >
        <span>"{filter.mode.label} "<Description tags={filter.description}/></span>
        <Icon name={icons.x}/>
      </button>
    }
    if filters.applied.size > 1 {
      <button class="link" on.click={filters.clear()}>"Remove all"</button>
    }
    if filters.preview is some(filter) {
      <span class="preview">"Preview: {wording.filter(filter, sources.subject)}"</span>
    }
  </div>
}

// Pointing at the button, or tabbing to it, shows on the map what its filter would leave.
pub view FilterButton(filter: Filter, children: view(), ...button) {
  <button
    class="plain"
    on.pointermove={if not event.touch { filters.show_preview(filter) }}
    on.pointerleave={filters.end_preview()}
    on.keyup={if event.key == "Tab" { filters.show_preview(filter) }}
    on.blur={filters.end_preview()}
    on.click={toggle(event, filter)}
    ...
  >
    children()
  </button>
}

// The first click rearranges the page, so the second of a double click would land on something
// else.
fn toggle(click: PointerEvent, filter: Filter) {
  if click.click_count <= 1 { filters.toggle(filter) }
}
