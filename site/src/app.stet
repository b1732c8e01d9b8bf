import site
import uploads
import widgets/tabs
import widgets/toasts
import widgets/tooltips
import ./files/limits
import ./session/boxing
import ./session/sources
import ./views/briefing { Briefing, SourceTabs }
import ./views/charts { Charts }
import ./views/filter_bar { FilterBar }
import ./views/heat_map { HeatMap, Legend }
import ./views/lead_list { LeadList }
import ./views/own_file { FileBriefing, MissingFile, Opener, RefusalNotice, open_first }
import ./views/percentiles { Percentiles, window_columns }
import ./views/request_table { RequestTable }
import ./wording

const config = site.Config { base: "./" }

// Nothing goes round the limit on a file's size.
claim never uses Files.read_bytes except [limits.read_unless_too_large]
claim before Files.read_text(_) { false }

view Page() {
  <uploads.DropZone class="window dark" on.files={open_first(value)}><Frame/></uploads.DropZone>
}

view Frame() {
  // The leads can be taller than the map. If losing them shortened a page that's scrolled to its
  // end, the map would slide under the pointer, so the page keeps its height until the drag is
  // over.
  var height_at_press = 0.0

  <div
    class="page dark"
    style.min-height="{if boxing.is_dragging { @height_at_press } else { 0.0 }}px"
    on.pointerdown={@height_at_press = event.height}
    on.keydown.escape={if not event.repeat { boxing.escape() }}
  >
    <header class="masthead">
      <h1><img src="icon.svg" alt="" width="26" height="26"/>"What slow requests share"</h1>
      <SourceTabs/>
      <Opener/>
    </header>
    <main>
      <RefusalNotice/>
      <tabs.Panel id="incidents" class="board">
        if sources.subject is :missing_file(id) {
          <MissingFile name={id.name}/>
        } else {
          <MapPanel/>
          <LeadList/>
          <Charts/>
          <RequestTable/>
          <Percentiles/>
        }
      </tabs.Panel>
    </main>
    <tooltips.Tooltips/>
    <toasts.ToastList/>
  </div>
}

view MapPanel() {
  var has_lines = false
  live minutes = sources.dataset.timeline.first_second(window_columns) / 60
  live step = if @minutes == 5 { "five minutes" } else { "{@minutes} minutes" }

  <section class="panel map-panel" aria-label="Heat map">
    match sources.subject {
      :incident(scenario) => <Briefing incident={scenario.incident} script={scenario.script}/>
      :file(opened) => <FileBriefing file={opened}/>
      :missing_file(_) => {}
    }
    <FilterBar/>
    <HeatMap has_lines={@has_lines}/>
    <footer>
      <Legend/>
      <label class="lines" data-tip="Draw these percentiles for every {@step}">
        <input id="lines" type="checkbox" checked={edit @has_lines}/>
        <span><b class="p50">"p50"</b>" and "<b class="p99">"p99"</b></span>
      </label>
      if boxing.drawn is some(box) {
        <div class="actions">
          <span class="bounds" role="status">{wording.bounds(box, sources.subject)}</span>
          <button class="small ghost" on.click={boxing.set(none)}>"Clear the box"</button>
        </div>
      }
    </footer>
  </section>
}
