// The filters that are on, and the button that turns one on from anywhere on the page.
import icons { Icon }
import ../rules/filtering { Filter }
import ../rules/request { Tag }
import ../session
import ../wording

pub view FilterBar() {
  <div class="filter-bar" tabindex="-1">
    <span class="showing" role="status">
      if session.filters.is_empty() {
        "All {wording.requests(session.dataset.requests.size)}"
      } else {
        "{session.shown.size.with_commas()} of {wording.requests(session.dataset.requests.size)}"
      }
    </span>
    for filter in session.filters key filter {
      <button
        class="plain filter"
        aria-label="Remove filter: {wording.filter(filter, session.dataset)}"
        on.click={toggle(event, filter)}
      >
        <span>"{filter.mode.label} "<Description tags={filter.description}/></span>
        <Icon name={icons.x}/>
      </button>
    }
    if session.filters.size > 1 {
      <button class="link" on.click={session.clear_filters()}>"Remove all"</button>
    }
    if session.preview is some(filter) {
      <span class="preview">"Preview: {wording.filter(filter, session.dataset)}"</span>
    }
  </div>
}

// Each value is cut short by itself, so that a long one doesn't hide the next.
pub view Description(tags: List<Tag>) {
  for i, tag in tags key i {
    name = wording.tag(tag, session.dataset)
    if i > 0 { " " }
    <span class="tag" title={hover_title(name)}>
      if i > 0 { "+ " }
      {name}
    </span>
  }
}

// A file's value may be too long for its place, so pointing at it shows all of it.
pub fn hover_title(name: Str) -> Text? {
  if session.dataset.is_made_up { none } else { name }
}

// Pointing at the button, or tabbing to it, shows on the map what its filter would leave.
pub view FilterButton(filter: Filter, children: view(), ...button) {
  <button
    class="plain"
    on.pointermove={if not event.touch { session.show_preview(filter) }}
    on.pointerleave={session.end_preview()}
    on.keyup={if event.key == "Tab" { session.show_preview(filter) }}
    on.blur={session.end_preview()}
    on.click={toggle(event, filter)}
    ...
  >
    children()
  </button>
}

// The first click rearranges the page, so the second of a double click would land on something
// else.
fn toggle(click: PointerEvent, filter: Filter) {
  if click.click_count <= 1 { session.toggle_filter(filter) }
}
