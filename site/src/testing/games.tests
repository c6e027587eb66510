// Plays a game by its touches, with no page.
import shading { Vec2 }
import ../cave_file
import ../game { Game }
import ../hand { Hand, Tool, Touch }
import ../life/world { World }

pub fn drag(tool: Tool, from: Vec2, to: Vec2) -> List<Touch> {
  [:press(tool, from), :move(to), :release]
}

// Touches a bare world, with a hand that starts empty.
pub fn apply(edit world: World, touches: [Touch]) {
  var hand = Hand()
  for touch in touches { hand.apply(touch, edit world) }
}

// The time passes after the touches, as one frame.
pub fn play(edit game: Game, touches: [Touch], time: Duration) {
  game.apply(touches)
  _ = game.advance(F32(time.ms()) / 1000)
}

pub fn file_of(game: Game) -> List<u8> {
  cave_file.write(game.snapshot()) else panic("it has no file")
}
