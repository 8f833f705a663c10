import widgets/tooltips
import ./commands
import ./game
import ./grid/grid { Grid }
import ./hand
import ./help { Controls, Rules }
import ./legend { Legend }
import ./list/turn_list { TurnList }
import ./map/canal_map { CanalMap }
import ./map/timeline { Timeline }
import ./picker { Picker }
import ./rules/puzzles { Level }
import ./status { Status }
import ./steady
import ./toolbar { Toolbar }

// This is all that the styles know of a puzzle's size. A short grid has the rules beneath it, a
// crowded one has smaller cells, and a tall one is closed up further to fit a laptop.
table size_classes(level: Level) -> Literal {
  :spring  => "short"
  :hamlet  => ""
  :village => "crowded"
  :valley  => "crowded tall"
}

view Page() {
  <div
    class="page"
    style.min-height="max(100dvh, {steady.foot}px)"
    on.keydown={commands.press_key(event)}
  >
    <header>
      <hgroup>
        <h1>"Turns at the Sluice"</h1>
        <p>"The watering schedule is lost. Rebuild it from the shares and the gauges."</p>
      </hgroup>
      <Picker/>
      <Controls/>
    </header>
    <main key={game.id} class={size_classes(game.id.level)}>
      <section class="panel map" aria-label="The canal">
        <CanalMap/>
        <Timeline/>
      </section>
      <section class="panel desk" aria-label="Your schedule">
        <Toolbar/>
        <Status/>
        <Grid/>
        <Legend/>
      </section>
      if hand.list_gate is some(gate) {
        <div class="panel list-panel" style.margin-top="{steady.list_gap}px">
          <TurnList key={gate} gate={gate}/>
        </div>
      }
      <div class="guide"><Rules/></div>
    </main>
    <tooltips.Tooltips/>
  </div>
}
