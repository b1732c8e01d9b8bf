// The heat map, with its axes and its legend.
import ../rules/grid { Cell, columns, percent_across, percent_up, row_edges, rows }
import ../rules/heat { Heat, shade_floors }
import ../rules/request { Request }
import ../session/analysis
import ../session/sources
import ../wording
import ./brush { Brush }
import ./percentiles { PercentileLines }

pub view HeatMap(has_lines: Bool) {
  <div class="heat-map">
    <Markers/>
    <DurationAxis/>
    <div class="plot"><Brush><Plot has_lines={has_lines}/></Brush></div>
    <TimeAxis/>
    <p class="key-hint">
      <b>"Arrows"</b>" start or move the box, "
      <b>"Shift"</b>" with an arrow resizes it, and "
      <b>"Escape"</b>" clears it."
    </p>
  </div>
}

view Plot(has_lines: Bool) {
  <svg
    id="map"
    viewBox="0 0 {columns} {rows}"
    preserveAspectRatio="none"
    role="img"
    aria-label="Heat map of requests by time and duration"
  >
    // This layer shows through faintly wherever a filter has emptied a cell.
    <Cells requests={sources.dataset.requests} class="unfiltered"/>
    <Cells requests={analysis.mapped.outside} class="outside"/>
    <Cells requests={analysis.mapped.inside} class="inside"/>
    <path class="mortar" d={mortar}/>
    if has_lines {
      <PercentileLines requests={analysis.mapped.inside + analysis.mapped.outside}/>
    }
  </svg>
}

// There are thousands of cells, so all those of one shade share a path.
view Cells(requests: List<Request>, ...g) {
  live shades = Heat(requests).cells_by_shade()

  <g ...>
    for shade, cells in @shades key shade {
      <path class="shade-{shade}" d={cells.map(square).join("")}/>
    }
  </g>
}

fn square(cell: Cell) -> Text { "M{cell.column} {rows - 1 - cell.row}h1v1h-1z" }

// The lines between the cells.
const mortar = List.filled_by(columns, x => "M{x} 0v{rows}").join("")
  + List.filled_by(rows, y => "M0 {y}h{columns}").join("")

view Markers() {
  <div class="markers">
    for marker in sources.subject.markers() {
      <span style.left="{percent_across(marker.minute)}%">{marker.label}</span>
    }
  </div>
}

view DurationAxis() {
  <div class="duration-axis">
    for row in 0..=rows by 5 {
      <span style.bottom="{percent_up(row)}%">{wording.duration(row_edges[row])}</span>
    }
  </div>
}

view TimeAxis() {
  <div class="time-axis">
    for column in 0..=columns by 15 {
      <span style.left="{percent_across(column)}%">
        {wording.clock(column, sources.dataset.timeline)}
      </span>
    }
  </div>
}

pub view Legend() {
  <div class="legend outside">
    "Requests in a cell"
    <ol>
      for shade, floor in shade_floors key shade {
        <li class="shade-{shade}">
          if shade == 0 { "1" } else { "{floor}+" }
        </li>
      }
    </ol>
  </div>
}
