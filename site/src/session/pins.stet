// The values that are pinned. They only change which rows a chart shows, so the analysis never
// reads them.
import ../inquiry { Inquiry, Pins }
import ../rules/request { Attribute }
import ./choosing { choose }
import ./history
import ./sources

pub live by_attribute = history.chosen.source.pins()

// Returns false if there's no such value.
pub fn pin(attribute: Attribute, name: Str) -> Bool {
  var next = copy @by_attribute
  next[attribute] = sources.dataset.catalog.find(attribute, name) else return false
  set(next)
  true
}

pub fn unpin(attribute: Attribute) {
  var next = copy @by_attribute
  next.retain((pinned, _) => pinned != attribute)
  set(next)
}

fn set(next: Pins) {
  choose(Inquiry { ..history.chosen, source: history.chosen.source.with_pins(next) })
}
