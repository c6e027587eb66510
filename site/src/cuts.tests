// Which cells an undo turns back to wall. All of this is in cave 1.
import random
import shading { vec2 }
import ./game { Game }
import ./hand { Tool, Touch }
import ./life/space
import ./rules/grid { Cell }
import ./testing/games { drag, play }
import ./testing/landmarks { alcove, bedrock, grotto, hall }
import ./testing/worlds { is_rock, least_room, water_in }

const first_cut: List<Touch> = drag(:carve, vec2(212, 12), vec2(232, 12))

// Returns how many more cells of water there are, five seconds after these touches.
fn water_made_by(edit game: Game, touches: [Touch]) -> Int {
  before = water_in(game.world)
  play(edit game, touches, 5s)
  water_in(game.world) - before
}

test "an undo makes the wall just as it was, and buries the crumbs in the cut" {
  set_time_limit(5m)
  var game = Game(1)
  before = copy game.world.habitat.cave
  expect not game.hand.has_cuts() and water_made_by(edit game, [:undo]) == 0
  expect water_made_by(edit game, first_cut + drag(:food, bedrock, bedrock)) == 280
  expect game.world.food.crumbs.size == 9 and game.hand.has_cuts()
  play(edit game, [:undo], 5s)
  expect game.world.habitat.cave == before and game.world.food.crumbs.is_empty()
  expect not game.hand.has_cuts()
}

test "of two cuts that cross, the newer is undone first, however it ended" {
  set_time_limit(5m)
  var game = Game(1)
  game.apply(first_cut)
  ending = each(Touch.release, Touch.interrupt, Touch.lapse, Touch.press(:follow, hall))
  second: [Touch] = [:press(:carve, bedrock), :move(vec2(222, 30)), ending, :release]
  expect water_made_by(edit game, second) == 170
  expect water_made_by(edit game, [:undo]) == -170 and water_made_by(edit game, [:undo]) == -280
}

test "a press that only carves a boulder isn't a cut, and what it took stays gone" {
  set_time_limit(5m)
  var game = Game(1)
  sealed = game.world.grotto_waters[0]
  expect water_made_by(edit game, drag(:carve, bedrock, grotto)) == 262
  game.apply(drag(:carve, vec2(136, 92), vec2(136, 118)))
  expect water_made_by(edit game, [:undo]) == -262 and not game.hand.has_cuts()
  expect game.world.boulders[0].cells.size == 76

  cave = game.world.habitat.cave
  expect sealed.size == 441 and not sealed.any(cell => cave.is_rock(cell))
  expect sealed.all(cell => space.water_beside(cell, cave).all(next => sealed.has(next)))
}

test "only the last ten cuts are undone, the newest first" {
  var game = Game(1)
  holes = List.filled_by(11, k => vec2(10, F32(76 + k * 11)))
  for at in holes { game.apply(drag(:carve, at, at)) }
  for presses in 1..=11 {
    play(edit game, [:undo], 100ms)
    open = holes.map(
      at => space.cells_within(5, at).count(cell => not game.world.habitat.cave.is_rock(cell))
    )
    expect open == List.filled_by(11, k => if k < max(11 - presses, 1) { 80 } else { 0 })
  }
}

test "a boulder in the cut keeps its cells, and leaves water when it's lifted" {
  set_time_limit(5m)
  var game = Game(1)
  play(edit game, first_cut + drag(:stone, hall, bedrock), 5s)
  expect water_made_by(edit game, [:undo]) == -130 and game.world.boulders.size == 12
  expect water_made_by(edit game, [:press(:stone, bedrock)]) == 150
}

test "an undo does nothing while any tool is held down, or the world waits" {
  var game = Game(1)
  game.apply(first_cut)
  game.wait([:undo])
  play(edit game, [:press(each(Tool.all), vec2(-20, -20)), :undo, :release], 200ms)
  expect game.hand.has_cuts() and not is_rock(game.world, bedrock)
}

// Rock that's no boulder's.
fn wall_of(game: Game, area: [Cell]) -> Set<Cell> {
  stones = Set.of(game.world.boulders.flat_map(stone => copy stone.cells))
  Set.of(area.filter(cell => game.world.habitat.cave.is_rock(cell) and not stones.has(cell)))
}

test "however fast cuts, stones and undos come, wall returns only where an undone cut took it" {
  set_time_limit(10m)
  seed = u16(each(0..4))
  var game = Game(seed), rng = random.new(seed)
  area = space.cells_within(50, alcove)

  // The model has each cut's cells, and those of undone cuts that aren't rock yet.
  var cuts = List<Set<Cell>>(), owed = Set<Cell>()
  for _ in 0..60 {
    spots = List.filled_by(2, _ => space.somewhere_within(edit rng, 30, alcove))
    wall = wall_of(game, area)
    match rng.below(5) {
      0 | 1 => {
        game.apply(drag(:carve, spots[0], spots[1]))
        cut = wall.union(owed).difference(wall_of(game, area)).difference(game.world.mend.cells)
        owed.remove_all(cut)
        if not cut.is_empty() { cuts.push(cut) }
        if cuts.size > 10 { _ = cuts.remove(0) }
      }
      2 => game.apply(drag(:stone, spots[0], spots[1]))
      else => {
        game.apply([:undo])
        if cuts.pop() is some(cut) { owed.add_all(cut) }
      }
    }

    owed.retain(cell => not game.world.habitat.cave.is_rock(cell))
    play(edit game, [], 150ms * rng.below(3))
    expect owed.has_all(wall_of(game, area).difference(wall))
    owed.retain(cell => not game.world.habitat.cave.is_rock(cell))
    expect owed.same_as(game.world.mend.cells) and game.hand.has_cuts() == not cuts.is_empty()
    expect game.snapshot().is_sound() and least_room(game.world.habitat) >= 100
  }
}

// The water that's joined to a cell, without crossing any that's `shut`.
fn water_joined(game: Game, start: Cell, shut: Set<Cell>) -> Set<Cell> {
  var water = Set<Cell>(), waiting: List<Cell> = [start]
  while waiting.pop() is some(cell) {
    if not shut.has(cell) and water.add(cell) {
      waiting += space.water_beside(cell, game.world.habitat.cave)
    }
  }

  water
}

// Some fish's water has wall to close, and would then have no 100 cells left in one piece.
fn are_fish_trapped(game: Game) -> Bool {
  closing = game.world.mend.cells
  var seen = Set<Cell>()
  for fish in game.world.habitat.fish {
    if seen.has(fish.at.cell()) { continue }
    water = water_joined(game, fish.at.cell(), Set()).keys()
    seen.extend(water)
    has_room = water.any(cell => water_joined(game, cell, closing).size >= 100)
    if not has_room and water.any(cell => closing.has(cell)) { return true }
  }

  false
}

test "the wall is said to wait for fish just while they're trapped, whatever the hand is doing" {
  set_time_limit(10m)
  var game = Game(1), rng = random.new(each(0..3)), answers = Set<Bool>()
  (plug, chamber) = (vec2(243, 21), vec2(262, 36))
  game.apply(first_cut + drag(:carve, vec2(232, 12), chamber))
  for at in [vec2(250, 27), vec2(238, 17), bedrock] { game.apply(drag(:food, at, at)) }
  play(edit game, [], 15s)
  play(edit game, drag(:stone, hall, plug), 2s)
  moves: List<List<Touch>> = [
    [:undo],
    [:undo],
    [:interrupt],
    [:press(:stone, plug)],
    [:press(:stone, game.world.boulders[0].shape.outline.center)],
    drag(:stone, plug, plug),
  ]

  for _ in 0..25 {
    play(edit game, moves[rng.below(moves.size)], 300ms * rng.below(3))
    expect game.is_wall_waiting_for_fish() == are_fish_trapped(game)
    answers.add(game.is_wall_waiting_for_fish())
  }

  expect answers.size == 2
}
