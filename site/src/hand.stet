// The viewer's hand, which turns presses and drags into changes to the world.
import shading { Vec2 }
import ./life/shape { Shape }
import ./life/world { World, leaves_fish_alone }
import ./rules/grid { Cell }

pub table Tool | label: Str | key: Str | hint: Str {
  stone        | "Stone"    | "1"      | "Drag a boulder away to leave its ghost, or press the water to add one."
  carve        | "Carve"    | "2"      | "Drag through the rock. A new passage stays dark until a fish finds it."
  food         | "Food"     | "3"      | "Scatter food to lure the fish. They make their home where they're fed."
  follow       | "Follow"   | "4"      | "Press a fish to see the little that it remembers. The ring is all that it can feel."
}

// What the viewer did, and where in the cave. A press ends with a `release` only if the viewer lets
// go. A second finger or a canceled touch will `interrupt` it, and it will `lapse` if its release
// can't be heard.
pub type Touch =
  | press(Tool, Vec2)
  | move(Vec2)
  | release
  | interrupt
  | lapse
  | leave
  | let_fish_go
  | undo

const most_cuts = 10

// `using` is the tool that's held down. `grip` reaches from the hand to the center of the stone
// that it carries. `lifted` is that stone as it lay, unless it's a new one.
// `edits` counts each undo, and each finished press of a tool that changes the cave. `cutting` has
// the wall that this press has taken so far, and `cuts` what earlier ones took, the oldest first.
pub type Hand {
  pub readonly at: Vec2? = none,
  pub readonly carried: Shape? = none,
  pub readonly followed: Int? = none,
  pub readonly edits: Int = 0,
  using: Tool? = none,
  pub readonly lifted: Shape? = none,
  grip: Vec2 = Vec2.zero(),
  last_sprinkle: Vec2 = Vec2.zero(),
  cutting: List<Cell> = [],
  cuts: List<List<Cell>> = [],
}
  claim @cuts.size <= 10 and every cut in @cuts { not cut.is_empty() }
  claim @using == :carve or @cutting.is_empty()

pub fn Hand.new() -> Hand { Hand {} }

pub fn Hand.is_working(self) -> Bool { @using is not none }

pub fn Hand.has_cuts(self) -> Bool { not @cuts.is_empty() }

pub fn Hand.can_undo(self) -> Bool { @has_cuts() and not @is_working() }

pub fn Hand.apply(edit self, touch: Touch, edit world: World) {
  claim leaves_fish_alone(old world, world)

  // An undo asks for the newest cut's water to be wall again, and for nothing else. It does nothing
  // while a tool is held down.
  spec is_undone = touch is :undo and old @using is none and old @cuts.size > 0
  claim if is_undone {
    newest = old @cuts.size - 1
    @cuts == (old @cuts)[..newest]
      and identical(world.habitat, old world.habitat)
      and identical(world.boulders, old world.boulders)
      and every cell: Cell {
        world.mend.cells.has(cell)
          == (not world.habitat.cave.is_rock(cell)
            and (old world.mend.cells.has(cell) or (old @cuts)[newest].has(cell)))
      }
  } else {
    every cell in world.mend.cells { old world.mend.cells.has(cell) }
  }

  claim touch is not :undo
    or is_undone
    or (identical(self, old self) and identical(world, old world))

  // A cut has just the cells that were the cave's own wall until this same press took them.
  spec ends_press = touch is (:press(_, _) | :release | :interrupt | :lapse)
  claim every cell: Cell {
    @cutting.has(cell)
      == ((not ends_press and old @cutting.has(cell))
        or ((old world).is_wall(cell) and not world.is_wall(cell)))
  }

  // The list changes only as a cut ends, when it keeps the last ten.
  claim is_undone
    or @cuts
      == if old @cutting.is_empty() or not ends_press {
        old @cuts
      } else {
        (old @cuts)[max(old @cuts.size - 9, 0)..] + [old @cutting]
      }

  match touch {
    :press(tool, at) => @press(tool, at, edit world)
    :move(to) => @move(to, edit world)
    :release => @end_press(@carried, edit world)
    :interrupt => @end_press(@lifted, edit world)
    :lapse => @lapse(edit world)
    :leave => @at = none
    :let_fish_go => @followed = none
    :undo => @undo(edit world)
  }
}

fn Hand.press(edit self, tool: Tool, at: Vec2, edit world: World) {
  // A release can go missing, as when a menu opens.
  @lapse(edit world)
  (@using, @at) = (tool, at)
  match tool {
    :stone => {
      @lifted = world.lift_stone(at)
      stone = @lifted else world.pick_stone(at)
      (@carried, @grip) = (stone, stone.outline.center - at)
    }
    :carve => @cutting += world.carve(at, at)
    :food => @sprinkle(at, 9, edit world)
    :follow => @followed = world.nearest_fish(at)
  }
}

fn Hand.move(edit self, to: Vec2, edit world: World) {
  if @using == :carve { @cutting += world.carve(@at else to, to) }
  if @using == :food and (to - @last_sprinkle).length() > 6 { @sprinkle(to, 2, edit world) }
  if edit @carried is some(stone) { stone = stone.moved_to(to + @grip) }
  @at = to
}

fn Hand.sprinkle(edit self, at: Vec2, crumbs: Int, edit world: World) {
  world.drop_food(at, crumbs)
  @last_sprinkle = at
}

// The viewer may not have let go, so a boulder that would be lost goes back instead.
fn Hand.lapse(edit self, edit world: World) {
  has_room = @carried is some(stone) and world.has_room_for(stone)
  @end_press(if has_room { @carried } else { @lifted }, edit world)
}

fn Hand.end_press(edit self, take dropped: Shape?, edit world: World) {
  if dropped is some(stone) { world.drop_stone(stone) }
  if @is_working() and @using != :follow { @edits += 1 }
  (@using, @carried, @lifted) = (none, none, none)
  if not @cutting.is_empty() { @cuts.push(replace(edit @cutting, [])) }
  if @cuts.size > most_cuts { _ = @cuts.remove(0) }
}

fn Hand.undo(edit self, edit world: World) {
  if not @can_undo() { return }
  world.restore_wall(@cuts.remove(@cuts.size - 1))
  @edits += 1
}
