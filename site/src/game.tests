import shading { vec2 }
import ./hand { Tool }
import ./testing/games { play }
import ./testing/landmarks { bedrock, hall }

// Plays at 15 frames a second, and returns whether there was any tremor or splash.
fn is_disturbed(edit game: Game, seconds: Int) -> Bool {
  for _ in 0..seconds * 15 {
    if game.advance(1.0 / 15.0) or not game.world.splashes.is_empty() { return true }
  }

  false
}

test "the cave keeps still during a long drag of the chisel" {
  set_time_limit(5m)
  var game = Game(1)
  game.apply([:press(:carve, vec2(210, 8)), :move(vec2(210, 40))])
  expect not is_disturbed(edit game, 25)
}

test "whatever tool is held down, the cave keeps still until 19 seconds after it's let go" {
  set_time_limit(10m)
  var game = Game(1)

  // The press is on bare rock, so that it makes no splash of its own.
  game.apply([:press(each(Tool.all), vec2(2, 2))])
  expect not is_disturbed(edit game, 55)
  game.apply([:release])
  expect not is_disturbed(edit game, 18)
  expect is_disturbed(edit game, 40)
}

test "the world takes 60 steps a second, at any frame rate" {
  rate = each(15, 24, 60, 144)
  var game = Game(1)
  for _ in 0..rate * 2 { _ = game.advance(1 / F32(rate)) }
  expect (game.world.seconds * 60).round() == 120
}

test "a drag that's interrupted while nothing can be drawn puts its boulder back" {
  var game = Game(1)
  before = copy game.world.habitat.cave
  game.apply([:press(:stone, hall), :move(bedrock)])
  game.wait([each(Touch.interrupt, Touch.lapse), :release])
  play(edit game, [], 2s)
  expect game.world.habitat.cave == before
}

test "an undo keeps the cave still as a press does, unless there's nothing to undo" {
  set_time_limit(5m)
  var game = Game(1)
  has_cut = each(false, true)
  at = if has_cut { bedrock } else { vec2(-20, -20) }
  play(edit game, [:press(:carve, at), :release], 5s)
  game.apply([:undo])
  expect game.hand.edits == (if has_cut { 2 } else { 1 })
  expect is_disturbed(edit game, 18) == not has_cut
}
