// The requests themselves, for checking a figure or picking one to trace.
import fields
import extra/data_table
import ../rules/catalog { Catalog }
import ../rules/request { Attribute, Request, Tag }
import ../session
import ../wording

// The time is a number, so that it sorts in order across midnight.
data Line {
  id: Int,
  time: Int,
  ms: Int,
  version: Text,
  region: Text,
  customer: Text,
  endpoint: Text,
}

Line is fields.Fields

fn lines_for(requests: [Request], catalog: Catalog) -> List<Line> {
  requests.map(request => Line {
    id: request.id,
    time: request.second,
    ms: request.ms,
    version: name(request, :version, catalog),
    region: name(request, :region, catalog),
    customer: name(request, :customer, catalog),
    endpoint: name(request, :endpoint, catalog),
  })
}

fn name(request: Request, attribute: Attribute, catalog: Catalog) -> Text {
  catalog.name(Tag { attribute, value: request.value(attribute) })
}

fn number(line: Line) -> Text { "#{line.id.zero_pad(5)}" }

pub view RequestTable() {
  var query = data_table.Query { page_size: 10 }
  live requests = if session.box is none { session.shown } else { session.sides.inside }
  live lines = lines_for(@requests, session.dataset.catalog)
  live columns = [
    data_table.column("id", "Request"),
    data_table.column("time", "Time"),
    data_table.column("ms", "Duration", numeric: true),
    data_table.column("version", "Version"),
    data_table.column("region", "Region"),
    data_table.column("customer", "Customer"),
    data_table.column("endpoint", "Endpoint"),
  ]
  live table = data_table.table(
    @lines,
    line => number(line),
    @columns,
    @query,
    default_sort: "-ms",
    on.query: @query = value,
  )

  task return_to_first_page {
    restart on @requests

    @query.page = 1
  }

  <section class="panel requests" aria-label="Requests">
    <header>
      <h2>
        if session.box is none { "The requests" } else { "The requests in the box" }
      </h2>
    </header>
    <data_table.Table
      table={@table}
      label="Requests"
      empty="There are no requests here."
      cards={false}
      style.max-height="23rem"
    >
      view cell(line, field) {
        match field {
          "id" => "{number(line)}"
          "time" => "{wording.exact_clock(line.time, session.dataset.timeline)}"
          "ms" => "{wording.duration(line.ms)}"
          else => "{@table.cell_text(line, field)}"
        }
      }
    </data_table.Table>
    <data_table.Footer table={@table}/>
  </section>
}
