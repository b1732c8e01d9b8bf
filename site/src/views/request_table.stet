// The requests themselves, for checking a figure or picking one to trace.
import fields
import extra/data_table
import ../rules/catalog { Catalog }
import ../rules/dataset { Dataset }
import ../rules/request { Attribute, Request, Tag }
import ../session/analysis
import ../session/boxing
import ../session/sources
import ../wording
import ./names { hover_title }

// The time isn't text, so that it sorts in order across midnight.
data Line {
  id: Text,
  time: Moment,
  ms: Int,
  version: Text,
  region: Text,
  customer: Text,
  endpoint: Text,
}

Line is fields.Fields

fn lines_for(requests: [Request], dataset: Dataset) -> List<Line> {
  requests.map(request => Line {
    id: "#{request.id.zero_pad(5)}",
    time: dataset.timeline.moment(request.second),
    ms: request.ms,
    version: name(request, :version, dataset.catalog),
    region: name(request, :region, dataset.catalog),
    customer: name(request, :customer, dataset.catalog),
    endpoint: name(request, :endpoint, dataset.catalog),
  })
}

fn name(request: Request, attribute: Attribute, catalog: Catalog) -> Text {
  catalog.name(Tag { attribute, value: request.value(attribute) })
}

pub view RequestTable() {
  var query = data_table.Query { page_size: 10 }
  live requests = if boxing.drawn is none { analysis.kept } else { analysis.sides.inside }
  live lines = lines_for(@requests, sources.dataset)
  live columns = [
    data_table.column("id", "Request"),
    data_table.column("time", "Time"),
    data_table.column("ms", "Duration", numeric: true),
    data_table.column("version", "Version"),
    data_table.column("region", "Region"),
    data_table.column("customer", "Customer"),
    data_table.column("endpoint", "Endpoint"),
  ]
  live table = data_table.table(
    @lines,
    line => line.id,
    @columns,
    @query,
    default_sort: "-ms",
    on.query: @query = value,
  )

  task return_to_first_page {
    restart on @requests

    @query.page = 1
  }

  <section class="panel requests" aria-label="Requests">
    <header>
      <h2>
        if boxing.drawn is none { "The requests" } else { "The requests in the box" }
      </h2>
    </header>
    <data_table.Table
      table={@table}
      label="Requests"
      empty="There are no requests here."
      cards={false}
      style.max-height="23rem"
    >
      view cell(line, field) {
        match field {
          "time" => "{wording.exact_clock(line.time)}"
          "ms" => "{wording.duration(line.ms)}"
          else => {
            text = @table.cell_text(line, field)
            <span class="cell" title={hover_title(text)}>{text}</span>
          }
        }
      }
    </data_table.Table>
    <data_table.Footer table={@table}/>
  </section>
}
