// Percentiles, for each side of the box and as lines over the map.
import ../rules/grid { columns, height_of, percent_up, row_edges, rows }
import ../rules/percentile { Percent, percentiles }
import ../rules/request { Milliseconds, Request }
import ../session/analysis
import ../session/boxing
import ../session/sources
import ../wording

const compared: List<Percent> = [50, 75, 90, 99, 100]
pub const window_columns = 5

pub view Percentiles() {
  live inside = percentiles(analysis.sides.inside, compared)
  live outside = percentiles(analysis.sides.outside, compared)

  <section
    class="panel percentiles"
    class.long-figures={sources.subject.may_go_off_scale()}
    aria-label="Percentiles"
  >
    <header><h2>"How long they took"</h2></header>
    <dl>
      for i, percent in compared key percent {
        <Comparison percent={percent} inside={@inside.get(i)} outside={@outside.get(i)}/>
      }
    </dl>
    <div class="scale" aria-hidden="true">
      for row in 0..rows by 10 {
        <span style.left="{percent_up(row)}%">{wording.duration(row_edges[row])}</span>
      }
    </div>
    <small>
      "Each figure is the time that one of the requests took. None is an average or an estimate."
    </small>
  </section>
}

view Comparison(percent: Percent, inside: Milliseconds?, outside: Milliseconds?) {
  <div class="comparison">
    <dt>
      if percent == 100 { "Slowest" } else { "p{percent}" }
    </dt>
    <dd>
      if inside is some(ms) { <Reading ms={ms} side="In the box" class="inside"/> }
      if outside is some(ms) {
        <Reading
          ms={ms}
          side={if boxing.drawn is none { "All" } else { "Outside" }}
          class="outside"
        />
      }
    </dd>
  </div>
}

view Reading(ms: Milliseconds, side: Str, ...div) {
  <div class="reading" style.width="{height_of(ms) * 100.0 / F64(rows)}%" ...>
    <span class="sr-only">"{side}: "</span>
    <b>{wording.duration(ms)}</b>
  </div>
}

// This goes inside the map's SVG. It has a step for each five columns, and a gap if they're empty.
pub view PercentileLines(requests: List<Request>) {
  live windows = requests.group_by(request => request.column / window_columns)

  <path class="line p50" d={steps(@windows, 50)}/>
  <path class="line p99" d={steps(@windows, 99)}/>
}

fn steps(windows: Map<Int, List<Request>>, percent: Percent) -> Text {
  var path = ""
  for window in 0..columns / window_columns {
    requests = windows.get(window) else continue
    ms = percentiles(requests, [percent])[0]
    pen = if windows.has(window - 1) { "L" } else { "M" }
    y = F64(rows) - height_of(ms)
    path.add("{pen}{window * window_columns} {y.to_fixed(2)}h{window_columns}")
  }

  path
}
