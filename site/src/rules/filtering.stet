// Filters, which choose the requests that the whole page is about.
import ./request { Request, Tag }

pub table Mode | label: Str {
  only         | "Only"
  without      | "Without"
}

// It names an attribute at most once, and in their usual order, so there's one way to write it.
pub data Filter { mode: Mode, description: List<Tag> }
  where every i in 1..description.size {
    Int(description[i - 1].attribute) < Int(description[i].attribute)
  }

fn Filter.keeps(self, request: Request) -> Bool {
  request.matches(@description) == (@mode == :only)
}

pub fn apply_filters(requests: [Request], filters: [Filter]) -> List<Request> {
  claim result == requests.filter(request => every filter in filters {
    match filter.mode {
      :only => request.matches(filter.description)
      :without => not request.matches(filter.description)
    }
  })

  requests.filter(request => filters.all(filter => filter.keeps(request)))
}
