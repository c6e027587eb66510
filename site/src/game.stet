// The world, together with the two things that change it: the viewer's hand, and the cave's own
// unrest.
import bytes { Bytes }
import shading { Vec2 }
import ./hand { Hand, Touch }
import ./life/school { step_seconds }
import ./life/shape { Shape }
import ./life/unrest { Unrest }
import ./life/world { World, leaves_fish_alone }
import ./report

// `unspent` is time that has passed, but isn't yet enough for a step. It starts partway, so that
// frames that come a little early or late still get one step each.
pub type Game {
  pub readonly world: World,
  pub readonly hand: Hand = Hand(),
  unrest: Unrest,
  unspent: F32 = step_seconds / 4,
}
  // The fish that's followed is one of the world's.
  claim if @hand.followed is some(index) { 0 <= index < @world.habitat.fish.size }

pub fn Game.new(seed: u16) -> Game { Game { world: World(seed), unrest: Unrest(seed) } }

// One moment of a game. All that it has of the hand is the boulder that was `lifted`, as that lay.
pub data Snapshot { world: World, unrest: Unrest, unspent: F32, lifted: Shape? }
pub Snapshot is Bytes

pub fn Snapshot.is_sound(self) -> Bool {
  @world.is_sound()
    and @unrest.is_sound()
    and 0 <= @unspent < step_seconds
    and (@lifted?.is_sound() else true)
}

pub fn Game.snapshot(self) -> Snapshot {
  claim identical(result.world, @world) and identical(result.unrest, @unrest)

  Snapshot { world: @world, unrest: @unrest, unspent: @unspent, lifted: @hand.lifted }
}

// The game goes on with an empty hand, as if any drag had been interrupted.
pub fn Game.resume(take snapshot: Snapshot) -> Game {
  claim leaves_fish_alone(old snapshot.world, result.world)
  claim old snapshot.lifted is not none or identical(result.world, old snapshot.world)
  claim identical(result.unrest, old snapshot.unrest)
    and identical(result.unspent, old snapshot.unspent)
  claim result.hand.carried is none and result.hand.followed is none

  var Snapshot { world, unrest, unspent, lifted } = take snapshot
  if lifted is some(stone) { world.drop_stone(stone) }
  Game { world, unrest, unspent }
}

pub fn Game.apply(edit self, touches: [Touch]) {
  claim leaves_fish_alone(old @world, @world)

  for touch in touches {
    if touch is :press(_, _) or (touch is :undo and @hand.can_undo()) { @unrest.postpone() }
    @hand.apply(touch, edit @world)
  }
}

// Returns true if there was a tremor.
pub fn Game.advance(edit self, seconds: F32) -> Bool {
  claim @world.habitat.fish.size == old @world.habitat.fish.size

  if @hand.is_working() { @unrest.postpone() }

  @unspent += seconds
  while @unspent >= step_seconds {
    @world.step()
    @unspent -= step_seconds
  }

  @unrest.advance(edit @world, seconds)
}

// While nothing can be drawn, the world stands still. The hand can let go, but does no work unseen.
pub fn Game.wait(edit self, touches: [Touch]) {
  claim leaves_fish_alone(old @world, @world)
  claim every cell in @world.mend.cells { old @world.mend.cells.has(cell) }

  for touch in touches {
    if touch is not (:press(_, _) | :move(_) | :undo) { @hand.apply(touch, edit @world) }
  }
}

pub fn Game.followed_position(self) -> Vec2? { @world.fish_position(try @hand.followed) }

pub fn Game.is_wall_waiting_for_fish(self) -> Bool { @world.mend.has_trapped_fish(@world.habitat) }

pub fn Game.status(self) -> Text {
  if @hand.followed is some(index) { report.on_fish(@world, index) } else { report.on_cave(@world) }
}
