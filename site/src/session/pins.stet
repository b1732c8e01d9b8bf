// The values that are pinned. They only change which rows a chart shows, so the analysis never
// reads them.
import ../rules/request { Attribute }
import ./choosing { choose }
import ./history
import ./sources

pub live by_attribute = history.chosen.pins

// Returns false if there's no such value.
pub fn pin(attribute: Attribute, name: Str) -> Bool {
  var next = copy history.chosen
  next.pins[attribute] = sources.dataset.catalog.find(attribute, name) else return false
  choose(next)
  true
}

pub fn unpin(attribute: Attribute) {
  var next = copy history.chosen
  next.pins.retain((pinned, _) => pinned != attribute)
  choose(next)
}
