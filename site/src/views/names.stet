// Shows values' names, which may be too long for their places.
import ../rules/request { Tag }
import ../session/sources
import ../wording

// Each value is cut short by itself, so that a long one doesn't hide the next.
pub view Description(tags: List<Tag>) {
  for i, tag in tags key i {
    name = wording.tag(tag, sources.subject)
    if i > 0 { " " }
    <span class="tag" title={hover_title(name)}>
      if i > 0 { "+ " }
      {name}
    </span>
  }
}

// Pointing at a name that may have been cut short shows all of it.
pub fn hover_title(name: Str) -> Text? {
  if sources.subject.may_have_long_names() { name } else { none }
}
