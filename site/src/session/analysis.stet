// What the rules make of the requests, the filters and the box.
import ../rules/filtering { apply_filters }
import ../rules/leads { find_leads }
import ../rules/ranking
import ../rules/selection { divide }
import ./boxing
import ./filters
import ./sources

pub live kept = apply_filters(sources.dataset.requests, filters.applied)
pub live sides = divide(@kept, boxing.drawn)
pub live charts = ranking.rank(@sides, sources.dataset.catalog)
pub live leads = find_leads(@sides)

// What the map draws.
pub live mapped = if filters.preview is some(filter) {
  divide(apply_filters(@kept, [filter]), boxing.drawn)
} else {
  @sides
}
