// Filters, which choose the requests that the whole page is about.
import ./request { Request, Tag }

pub table Mode | label: Str {
  only         | "Only"
  without      | "Without"
}

pub data Filter { mode: Mode, description: List<Tag> }

fn Filter.keeps(self, request: Request) -> Bool {
  request.matches(@description) == (@mode == :only)
}

pub fn apply_filters(requests: [Request], filters: [Filter]) -> List<Request> {
  claim result == requests.filter(request => every filter in filters {
    match filter.mode {
      :only => request.matches(filter.description)
      :without => not request.matches(filter.description)
    }
  })

  requests.filter(request => filters.all(filter => filter.keeps(request)))
}
