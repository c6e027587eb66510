import bytes { Tree }
import random
import shading { vec2 }
import ./hand { Tool, Touch }
import ./life/space
import ./testing/forgery { forge, parts_of, with_few_fish, with_part, with_size }
import ./testing/games { drag, file_of, play }
import ./testing/landmarks { alcove, bedrock, hall }

// Plays at 10 frames a second, and returns the number of tremors.
fn play_frames(edit game: Game, frames: Int) -> ignorable Int {
  var tremors = 0
  for _ in 0..frames {
    if game.advance(0.1) { tremors += 1 }
  }

  tremors
}

fn reopened(game: Game) -> Game { read(file_of(game)) else panic("a saved file has to open") }

// Random generators can only be compared by how they're written.
fn are_alike(a: Game, b: Game) -> Bool {
  a.world.habitat == b.world.habitat
    and a.world.school.minds == b.world.school.minds
    and a.world.boulders == b.world.boulders
    and a.world.food == b.world.food
    and file_of(a) == file_of(b)
}

test "a cave that's saved while a carved boulder sinks goes on just as it would have" {
  set_time_limit(5m)
  var game = Game(1)
  play_frames(edit game, 200)
  game.apply(drag(:carve, vec2(136, 92), vec2(136, 118)))
  game.apply(drag(:food, vec2(160, 102), vec2(160, 102)))
  game.apply(drag(:stone, vec2(129, 98), vec2(154, 98)))
  play_frames(edit game, 1)
  expect game.world.boulders.any(stone => stone.is_sinking() and stone.shape.blocks.size == 76)
  expect file_of(game).size < 5_000_000

  var twin = reopened(game)
  expect are_alike(twin, game)
  expect play_frames(edit game, 600) == 1 and play_frames(edit twin, 600) == 1
  expect twin.world.habitat.fish.size == 2295 and are_alike(twin, game)
}

test "a cave that's saved while a wall sweeps fish out goes on just as it would have" {
  set_time_limit(5m)
  var game = Game(1)
  game.apply(drag(:carve, vec2(100, 40), vec2(145, 40)))
  play_frames(edit game, 40)
  play(edit game, [:undo], 50ms)
  expect game.world.mend.is_closing()

  var twin = reopened(game)
  play_frames(edit game, 20)
  play_frames(edit twin, 20)
  expect are_alike(twin, game) and twin.world.mend.cells.is_empty() and not twin.hand.has_cuts()
}

// Older programs wrote and read this same part, so the file is changed here by its name.
fn with_pause(file: [u8], is_paused: Bool) -> List<u8> {
  forge(with_part(with_few_fish(parts_of(file)), "world.mend.is_paused", :int(Int(is_paused))))
}

test "a file says only whether a wall is paused, and one that waited for a boulder goes on" {
  set_time_limit(2m)
  is_lifted = each(false, true)
  var game = Game(1)
  game.apply(drag(:carve, bedrock, bedrock) + [:undo])
  if is_lifted { game.apply([:press(:stone, hall)]) }
  file = file_of(game)
  expect with_pause(file, is_lifted) == forge(with_few_fish(parts_of(file)))

  // With no boulder in the hand, a pause means that fish are trapped.
  for is_paused in [false, true] {
    opened = read(with_pause(file, is_paused)) else panic("it's refused")
    is_stuck = is_paused and not is_lifted
    expect opened.is_wall_waiting_for_fish() == is_stuck
    expect opened.world.mend.is_closing() == not is_stuck
  }
}

test "whatever the hand holds, a cave comes back as if the drag had been interrupted" {
  (tool, from) =
    each((Tool.stone, hall), (Tool.stone, alcove), (Tool.carve, hall), (Tool.follow, hall))
  var game = Game(1)
  play(edit game, [:press(tool, from), :move(bedrock)], 500ms)
  var twin = reopened(game)
  expect twin.hand.carried is none and twin.hand.followed is none and not twin.hand.is_working()

  game.apply([:interrupt])
  expect are_alike(twin, game)
  play_frames(edit twin, 20)
  expect twin.world.boulders.size == 12
  if tool == :stone { expect twin.world.habitat.cave == Game(1).world.habitat.cave }
}

test "a file that's empty, is text, is cut short or has a byte changed is refused" {
  file = file_of(Game(1))
  expect read(file) is not none
  expect read([]) is none and read("A cave, with fish.") is none
  expect read(file[..file.size / 2]) is none and read(file + [0]) is none
  for at in [0, signature.size, file.size / 2, file.size - 1] {
    var changed = copy file
    changed[at] ^= 1
    expect read(changed) is none
  }
}

const minds = "world.school.minds"
const fish = "world.habitat.fish"

// A moment that has some of everything: food, a splash, a wall that has yet to close, a boulder in
// the hand and a carved one that's sinking.
fn sample() -> Tree {
  var game = Game(1)
  game.apply(drag(:carve, vec2(136, 92), vec2(136, 118)))
  game.apply(drag(:food, alcove, alcove))
  game.apply(drag(:stone, vec2(129, 98), vec2(154, 98)))
  game.apply(drag(:carve, bedrock, bedrock))
  play(edit game, [:undo, :press(:stone, game.world.boulders[0].shape.outline.center)], 350ms)
  with_few_fish(parts_of(file_of(game)))
}

fn is_refused(tree: Tree) -> Bool { read(forge(tree)) is none }

test "a file that's sound but for one broken rule is refused" {
  set_time_limit(2m)
  tree = sample()
  expect not is_refused(tree) and not is_refused(with_size(tree, "world.food.crumbs", 400))
  expect is_refused(with_size(tree, "world.food.crumbs", 401))

  // These are a fish in rock, one with no mind, and one whose heading isn't a number.
  expect is_refused(with_part(tree, "{fish}.0.at.y", :int(2 * 256)))
  expect is_refused(with_size(tree, minds, 2))
  expect is_refused(with_part(tree, "{minds}.0.heading.x", :f32(F32.nan())))

  // This memory has a 145th place, and the next has a place in the wrong slot.
  expect is_refused(with_size(tree, "{fish}.0.memory.known", 145))
  expect is_refused(with_part(tree, "{fish}.0.memory.known.143", :int(1)))

  // One boulder would grow back, one has a cell outside its shape, and two have the same cells.
  expect is_refused(with_part(tree, "world.boulders.10.shape.is_carved", :int(0)))
  expect is_refused(with_size(tree, "world.boulders.10.shape.blocks", 1))
  expect is_refused(with_size(tree, "world.boulders", 12))

  // This wall would close on rock.
  expect is_refused(with_part(tree, "world.mend.cells.0.y", :int(2)))
}

test "whatever extreme a part of a file has, it's refused, or else plays on and can be saved" {
  set_time_limit(10m)
  tree = sample()
  var opened = 0, refused = 0
  for (path, value) in forgery.extremes(tree, "") {
    var game = read(forge(with_part(tree, path, value))) else {
      refused += 1
      continue
    }

    opened += 1
    play_frames(edit game, 2)
    game.apply(drag(:stone, vec2(154, 98), alcove))
    game.apply(drag(:follow, hall, hall))
    play_frames(edit game, 1)
    expect game.status() != "" and game.snapshot().is_sound()
  }

  expect opened > 50 and refused > 150
}

test "however a cave is played with, each moment of it is one that opens" {
  set_time_limit(5m)
  seed = u16(each(0..3))
  var game = Game(seed), rng = random.new(seed)
  for turn in 0..120 {
    // Most touches are on boulders, and some are far outside the cave.
    stones = game.world.boulders.map(stone => stone.shape.outline.center)
    at = space.somewhere_within(
      edit rng,
      if turn % 7 == 0 { 400 } else { 9 },
      rng.choice(stones) else hall,
    )
    touches: [Touch] = [
      :press(:stone, at),
      :press(Tool.all[rng.below(4)], at),
      :move(at),
      :release,
      :lapse,
    ]
    play(edit game, [touches[rng.below(5)]], 50ms * rng.below(3))
    expect game.snapshot().is_sound()
  }

  game.apply([:interrupt])
  expect are_alike(reopened(game), game)
}

test "a cave that could hang the page is neither read nor written, until its stones have sunk" {
  set_time_limit(5m)
  tree = sample()
  expect not is_refused(with_size(tree, "world.splashes", 2000))
  expect is_refused(with_size(tree, "world.splashes", 2001))
  expect is_refused(with_size(with_size(tree, fish, 2879), minds, 2879))

  // These stones are on rock, where there are no fish.
  var game = Game(1)
  for _ in 0..50 { game.apply(drag(:stone, vec2(-50, -50), vec2(-50, -50))) }
  fifty = with_few_fish(parts_of(file_of(game)))
  expect not is_refused(fifty) and is_refused(with_size(fifty, "world.boulders", 63))
  game.apply(drag(:stone, bedrock, bedrock))
  expect write(game.snapshot()) is none
  play_frames(edit game, 1)
  expect are_alike(reopened(game), game)

  // These would all startle the same 300 fish.
  crowd = with_size(with_size(fifty, fish, 300), minds, 300)
  at = game.world.fish_position(2)
  var near = with_part(crowd, "world.boulders.12.shape.is_carved", :int(1))
  near = with_part(near, "world.boulders.12.shape.outline.center.x", :f32(at.x))
  near = with_part(near, "world.boulders.12.shape.outline.center.y", :f32(at.y))
  near = with_size(near, "world.boulders", 13)
  expect not is_refused(with_size(near, "world.boulders", 12 + 30))
  expect is_refused(with_size(near, "world.boulders", 12 + 40))
}

test "a file of over 10 MB is refused, though it's sound" {
  set_time_limit(5m)
  var game = Game(1)
  game.apply(drag(:stone, hall, vec2(-50, -50)))
  tree = with_part(with_few_fish(parts_of(file_of(game))), "world.boulders.11.has_settled", :int(1))
  expect not is_refused(with_size(tree, "world.boulders", 100))
  huge = forge(with_size(tree, "world.boulders", 5500))
  expect huge.size > 10_000_000 and read(huge) is none
}
