import ./map/canal_map { CanalMap }
import ./rules/puzzles { Id, Puzzle }

var puzzle = Puzzle(Id { level: :spring, number: 1 })

view Page() {
  <main>
    <h1>"Turns at the Sluice"</h1>
    <CanalMap puzzle={@puzzle}/>
  </main>
}
