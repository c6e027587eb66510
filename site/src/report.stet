// What the page says about the world.
import ./life/mind { Mind }
import ./life/world { World }
import ./rules/grid { Cell }
import ./rules/habitat { Habitat }
import ./rules/memory { capacity }

pub fn on_cave(world: World) -> Text {
  fish = world.habitat.fish.size.with_commas()
  curious = world.school.minds.count(mind => mind.curiosity > 0).with_commas()
  "{fish} fish remember {percent_remembered(world.habitat)}% of the water · {curious} inspecting"
}

pub fn on_fish(world: World, index: Int) -> Text {
  places = world.habitat.fish[index].memory.place_count()
  "This fish is {activity(world.school.minds[index])} · {places} of {capacity} places in memory"
}

// How much of the real water at least one fish knows to be water.
fn percent_remembered(habitat: Habitat) -> Int {
  var water = 0, remembered = 0
  for y in 0..grid.rows {
    for x in 0..grid.columns {
      if habitat.cave.is_rock(Cell { x, y }) { continue }
      water += 1
      if habitat.tally.water_votes(Cell { x, y }) > 0 { remembered += 1 }
    }
  }

  remembered * 100 / max(water, 1)
}

fn activity(mind: Mind) -> Str {
  if mind.curiosity > 0 { return "inspecting a change" }
  match mind.manner() {
    :cruising => "cruising"
    :scouting => "scouting"
    :checking => "checking its memory"
    :foraging => "following a scent"
  }
}
