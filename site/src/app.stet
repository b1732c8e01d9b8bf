import widgets/tooltips
import ./session
import ./views/charts { Charts }
import ./views/filter_bar { FilterBar }
import ./views/heat_map { HeatMap, Legend }
import ./views/lead_list { LeadList }
import ./wording

view Page() {
  <div class="page dark" on.keydown.escape={session.escape()}>
    <header class="masthead"><h1>"What slow requests share"</h1></header>
    <main>
      <section class="panel map-panel" aria-label="Heat map">
        <header><h2>{session.incident.alert}</h2></header>
        <FilterBar/>
        <HeatMap/>
        <footer>
          <Legend/>
          if session.box is some(box) {
            <div class="row">
              <span class="bounds" role="status">{wording.bounds(box)}</span>
              <button class="small ghost" on.click={session.set_box(none)}>"Clear the box"</button>
            </div>
          }
        </footer>
      </section>
      <LeadList/>
      <Charts/>
    </main>
    <tooltips.Tooltips/>
  </div>
}
