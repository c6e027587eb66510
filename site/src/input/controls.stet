// What the viewer has asked of the hand. The pointer and the keys note it here, and the next frame
// acts on it.
import shading { Vec2 }
import ../hand { Tool, Touch }
import ../viewport
import ./press { Aimer, Press }

pub var tool = Tool.stone
var touches: List<Touch> = []
var held = Press.idle

// Where in the cave the lantern last was, which is where the keys go on from.
var lantern: Vec2? = none
var aimer = Aimer.keys

// A key moves the lantern across the window's shorter side in this many presses.
const presses_per_window: F32 = 75

pub fn choose(chosen: Tool) {
  @tool = chosen
  @touches.push(:let_fish_go)
}

pub fn undo() { @touches.push(:undo) }

pub fn take_touches() -> List<Touch> { replace(edit @touches, []) }

// Nothing that was asked of one cave is done to the next.
pub fn start_afresh() {
  (@tool, @touches, @lantern, @aimer) = (:stone, [], none, :keys)
}

pub fn is_held_by(pointer: Int) -> Bool { @held.is_held_by(pointer) }

pub fn may_aim(pointer: Int) -> Bool { @held.may_be_aimed_by(pointer, @aimer) }

pub fn aim(by: Aimer, at: Vec2) {
  (@lantern, @aimer) = (at, by)
  @touches.push(:move(at))
}

pub fn nudge(way: Vec2) { aim(:keys, step_toward(way)) }

// Where the lantern would be after a key's step in this direction. It stays in the window.
fn step_toward(way: Vec2) -> Vec2 {
  seen = viewport.shown.rectangle()
  step = min(seen.size.x, seen.size.y) / presses_per_window
  from = @lantern else viewport.shown.center
  (from + way * step).max(seen.top_left).min(seen.top_left + seen.size)
}

pub fn hide_lantern() { @touches.push(:leave) }

pub fn press_by_pointer(pointer: Int, at: Vec2) {
  @held.give_to_pointer(pointer)
  @aimer = :pointer
  use_tool(at)
}

pub fn press_by_key() {
  if @held.lower_key() { use_tool(step_toward(Vec2.zero())) }
}

fn use_tool(at: Vec2) {
  @lantern = at
  @touches.push(:press(@tool, at))
}

pub fn end_press(ending: Touch) {
  if @held.end() { @touches.push(ending) }
}

pub fn lift_pointer(pointer: Int, ending: Touch) {
  if is_held_by(pointer) { end_press(ending) }
}

pub fn lift_key(ending: Touch) {
  if @held.lift_key() { @touches.push(ending) }
}
