// The requests of an incident or a file, and what it takes to read them.
import ./catalog { Catalog, has_values_of }
import ./request { Request }
import ./timeline { Timeline, is_in_column }

pub type Dataset {
  pub readonly requests: List<Request>,
  pub readonly catalog: Catalog,
  pub readonly timeline: Timeline,
}
  claim every request in @requests { belongs(request, @catalog, @timeline) }

// The request is drawn at its own time, and each of its values is in a chart.
pub spec fn belongs(request: Request, catalog: Catalog, timeline: Timeline) -> Bool {
  is_in_column(request.second, request.column, timeline) and has_values_of(catalog, request)
}

pub fn Dataset.new(
  take requests: List<Request>,
  take catalog: Catalog,
  timeline: Timeline,
) -> Dataset {
  proved require every request in requests { belongs(request, catalog, timeline) }

  Dataset { requests, catalog, timeline }
}

pub const no_requests = Dataset(
  [],
  Catalog { names: List.filled(4, ["(none)"]) },
  Timeline { start: 0, column_seconds: 60 },
)
