// How a fish picks its way. It plans much further ahead than it can sense, from memory alone. This
// module is never shown the real cave, which is why fish swerve around rocks that have gone.
import shading { Vec2, direction, saturate }
import ../rules/fish { Fish }
import ../rules/grid { Cell }
import ../rules/memory { Memory }
import ./space

// How far ahead a fish plans, in cells.
const foresight = 10

// The turns that a fish considers, as rotations. The first is straight on.
const turns: [Vec2; _] = [
  direction(0), direction(0.45), direction(-0.45), direction(0.95), direction(-0.95),
  direction(1.6), direction(-1.6),
]

// A remembered wall repels a fish that's within `berth` cells, and attracts one that's further off
// by `wall_appeal`. `daring` is positive for a fish that's drawn to water that it doesn't know.
// `conformity` is how much it goes along with other fish. A cruiser's dislike of strange water has
// to outweigh a stream, since most fish know a boulder mainly as a place where they've never been.
pub table Manner | pace: F32 | berth: F32 | wall_appeal: F32 | daring: F32 | conformity: F32 {
  cruising       | 1         | 10         | 0                | -2          | 1
  scouting       | 1         | 7          | 0                | 0.6         | 0.5
  checking       | 0.6       | 2.5        | 0.4              | 0.2         | 0.15
  foraging       | 1.2       | 3          | 0                | 0           | 0.3
}

// `wall` is how many cells lie before a remembered wall, and `strange` is the share of the way that
// the fish doesn't know.
data Outlook { wall: F32 = foresight, strange: F32 = 0 }

// `confidence` is 1 if the way straight ahead is clear and familiar, and nears 0 if it isn't.
pub data Route { heading: Vec2, confidence: F32 }

// The way that's nearest to what the fish desires, given the walls that it remembers.
pub fn choose(fish: Fish, manner: Manner, heading: Vec2, desire: Vec2) -> Route {
  var outlooks = [Outlook {}; turns.size], wish = desire
  for k, turn in turns {
    way = heading.rotate(turn)
    outlooks[k] = look(fish, way)
    wish += way * outlooks[k].pull(manner)
  }

  wish = wish.normalize_or_zero()
  var best = heading, best_score: F32 = -99
  for k, outlook in outlooks {
    way = heading.rotate(turns[k])
    score = way.dot(wish) + outlook.room(manner) * 1.5 + outlook.strange * manner.daring
    if score > best_score { (best, best_score) = (way, score) }
  }

  // Leaning toward the wish fills in the gaps between the few turns that were tried.
  Route {
    heading: (best + wish * 0.5).normalize_or_zero(),
    confidence: (0.3 + outlooks[0].room(manner) * 0.7) * (1 - outlooks[0].strange * 0.6),
  }
}

fn look(fish: Fish, way: Vec2) -> Outlook {
  from = space.position(fish.at)
  var strange: F32 = 0, last = fish.at.cell()
  for distance in 1..=foresight {
    cell = space.nearest_cell(from + way * F32(distance))
    belief = fish.memory.recall(cell)
    if belief == :rock or is_pinched(fish.memory, last, cell) {
      return Outlook { wall: F32(distance - 1), strange }
    }

    if belief == :unknown { strange += 1 / F32(foresight) }
    last = cell
  }

  Outlook { strange }
}

// No fish can slip between two rocks that touch at a corner, so it mustn't plan to.
fn is_pinched(memory: Memory, from: Cell, to: Cell) -> Bool {
  from.x != to.x
    and from.y != to.y
    and memory.recall(Cell { x: from.x, y: to.y }) == :rock
    and memory.recall(Cell { x: to.x, y: from.y }) == :rock
}

fn Outlook.room(self, manner: Manner) -> F32 { saturate(@wall / manner.berth) }

fn Outlook.pull(self, manner: Manner) -> F32 {
  if @wall < manner.berth { return (1 - @room(manner)).powi(2) * -1.6 }
  if @wall < foresight { manner.wall_appeal } else { 0 }
}
