import test_tabs { css }
import ../checks/waterworks
import ../scenes { Scene, letter }

with test_tabs

test "every gate's row shows its route, its share, its first possible hour and its turn" {
  set_time_limit(120s)
  scene = Scene(each(scenes.samples))
  (village, land, tab) = (scene.puzzle.village, scene.puzzle.land, scene.open())
  for gate, farmer in village.farmers {
    (line, entry) = (".gate.farmer-{gate}", scene.schedule[gate])
    route = land.plots[gate].route.map(letter).join("›")
    expect tab.texts(css("{line} .name small, {line} .share")) == [route, "{farmer.share}"]
    expect tab.count(css("{line} .early")) == waterworks.hours_from_sluice(land, gate)

    flows = List.filled_by(village.day, hour => waterworks.taken(entry, hour))
    expect tab.texts(css("{line} .cell")) == flows.map(flow => if flow > 0 { "{flow}" } else { "" })
    sum: List<Text> = if entry is some(turn) { ["{turn.flow} × {turn.hours}h"] } else { [] }
    expect tab.texts(css("{line} .sum span")) == sum
  }
}
