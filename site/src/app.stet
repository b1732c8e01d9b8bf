import ./session
import ./views/heat_map { HeatMap, Legend }

view Page() {
  <div class="page dark">
    <header class="masthead"><h1>"What slow requests share"</h1></header>
    <main>
      <section class="panel map-panel" aria-label="Heat map">
        <header><h2>{session.incident.alert}</h2></header>
        <HeatMap/>
        <footer><Legend/></footer>
      </section>
    </main>
  </div>
}
