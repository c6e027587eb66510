import shading { Vec2, vec2 }
import ./hand { Tool, Touch }

const hall = vec2(136, 102)
const alcove = vec2(122, 31)
const bedrock = vec2(222, 12)

// Plays at 10 frames a second, and returns the number of tremors.
fn play(edit game: Game, frames: Int) -> Int {
  var tremors = 0
  for _ in 0..frames {
    if game.advance([], 0.1) { tremors += 1 }
  }

  tremors
}

fn drag(edit game: Game, tool: Tool, from: Vec2, to: Vec2) {
  _ = game.advance([:press(tool, from), :move(to), :release], 0)
}

fn file_of(game: Game) -> List<u8> { write(game.snapshot()) }

fn reopened(game: Game) -> Game { read(file_of(game)) else panic("a saved file has to open") }

// Random generators can only be compared by how they're written.
fn are_alike(a: Game, b: Game) -> Bool {
  a.world.habitat == b.world.habitat
    and a.world.school.minds == b.world.school.minds
    and a.world.boulders == b.world.boulders
    and a.world.food == b.world.food
    and file_of(a) == file_of(b)
}

test "a cave that's saved while a carved boulder sinks goes on just as it would have" {
  set_time_limit(5m)
  var game = Game(1)
  _ = play(edit game, 200)
  drag(edit game, :carve, vec2(136, 92), vec2(136, 118))
  drag(edit game, :food, vec2(160, 102), vec2(160, 102))
  drag(edit game, :stone, vec2(129, 98), vec2(154, 98))
  _ = play(edit game, 1)
  expect game.world.boulders.any(stone => stone.is_sinking() and stone.shape.blocks.size == 76)
  expect file_of(game).size < 5_000_000

  var twin = reopened(game)
  expect are_alike(twin, game)
  expect play(edit game, 600) == 1 and play(edit twin, 600) == 1
  expect twin.world.habitat.fish.size == 2295 and are_alike(twin, game)
}

test "whatever the hand holds, a cave comes back as if the drag had been interrupted" {
  (tool, from) =
    each((Tool.stone, hall), (Tool.stone, alcove), (Tool.carve, hall), (Tool.follow, hall))
  var game = Game(1)
  _ = game.advance([:press(tool, from), :move(bedrock)], 0.5)
  var twin = reopened(game)
  expect twin.hand.carried is none and twin.hand.followed is none and not twin.hand.is_working()

  _ = game.advance([:interrupt], 0)
  expect are_alike(twin, game)
  _ = play(edit twin, 20)
  expect twin.world.boulders.size == 12
  if tool == :stone { expect twin.world.habitat.cave == Game(1).world.habitat.cave }
}

test "a file that's empty, is text, is cut short or has a byte changed is refused" {
  file = file_of(Game(1))
  expect read(file) is not none
  expect read([]) is none and read("A cave, with fish.") is none
  expect read(file[..file.size / 2]) is none and read(file + [0]) is none
  for at in [0, signature.size, file.size / 2, file.size - 1] {
    var changed = copy file
    changed[at] ^= 1
    expect read(changed) is none
  }
}
