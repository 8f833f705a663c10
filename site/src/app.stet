import ./game
import ./grid/grid { Grid }
import ./legend { Legend }
import ./map/canal_map { CanalMap }
import ./map/timeline { Timeline }
import ./status { Status }

view Page() {
  <div class="page">
    <header>
      <hgroup>
        <h1>"Turns at the Sluice"</h1>
        <p>"The watering schedule is lost. Rebuild it from the shares and the gauges."</p>
      </hgroup>
    </header>
    <main>
      <section class="panel map" aria-label="The canal">
        <CanalMap/>
        <Timeline/>
      </section>
      <section class="panel desk" aria-label="Your schedule">
        <Status/>
        <Grid/>
        <Legend/>
      </section>
    </main>
  </div>
}
