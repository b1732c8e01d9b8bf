// The requests themselves, for checking a figure or picking one to trace.
import fields
import extra/data_table
import ../rules/request { Attribute, Request, Tag }
import ../session
import ../traffic/values { made_up_catalog }
import ../wording

data Line {
  id: Text,
  time: Text,
  ms: Int,
  version: Text,
  region: Text,
  customer: Text,
  endpoint: Text,
}

Line is fields.Fields

fn line_for(request: Request) -> Line {
  Line {
    id: "#{request.id.zero_pad(5)}",
    time: "{wording.clock(request.second)}:{(request.second % 60).zero_pad(2)}",
    ms: request.ms,
    version: name(request, :version),
    region: name(request, :region),
    customer: name(request, :customer),
    endpoint: name(request, :endpoint),
  }
}

fn name(request: Request, attribute: Attribute) -> Text {
  made_up_catalog.name(Tag { attribute, value: request.value(attribute) })
}

pub view RequestTable() {
  var query = data_table.Query { page_size: 10 }
  live requests = if session.box is none { session.shown } else { session.sides.inside }
  live lines = @requests.map(line_for)
  live columns = [
    data_table.column("id", "Request"),
    data_table.column("time", "Time"),
    data_table.column("ms", "Duration", numeric: true),
    data_table.column("version", "Version"),
    data_table.column("region", "Region"),
    data_table.column("customer", "Customer"),
    data_table.column("endpoint", "Endpoint"),
  ]
  live table = data_table.table(
    @lines,
    line => line.id,
    @columns,
    @query,
    default_sort: "-ms",
    on.query: @query = value,
  )

  task return_to_first_page {
    restart on @requests

    @query.page = 1
  }

  <section class="panel requests" aria-label="Requests">
    <header>
      <h2>
        if session.box is none { "The requests" } else { "The requests in the box" }
      </h2>
    </header>
    <data_table.Table
      table={@table}
      label="Requests"
      empty="There are no requests here."
      cards={false}
      style.max-height="23rem"
    >
      view cell(line, field) {
        if field == "ms" { {wording.duration(line.ms)} } else { {@table.cell_text(line, field)} }
      }
    </data_table.Table>
    <data_table.Footer table={@table}/>
  </section>
}
