// What the viewer has asked for. Handlers note it here, and the next frame acts on it.
import shading { Camera2d, Vec2, vec2 }
import ./hand { Tool, Touch }
import ./life/space { cave_size }

pub var tool = Tool.stone
var touches: List<Touch> = []

pub fn choose(chosen: Tool) { @tool = chosen }

pub fn take_touches() -> List<Touch> { replace(edit @touches, []) }

// The part of the cave that a window of this shape shows.
pub fn view_of(window: Vec2) -> Camera2d {
  size = window * (cave_size / window).max_abs_component()
  Camera2d { top_left: (cave_size - size) / 2, size }
}

fn in_cave(event: PointerEvent) -> Vec2 {
  window = vec2(F32(event.width), F32(event.height))
  view_of(window).top_left + vec2(F32(event.x), F32(event.y)) / window * view_of(window).size
}

pub fn press(event: PointerEvent) {
  if event.button == 0 { @touches.push(:press(@tool, in_cave(event))) }
}

pub fn move(event: PointerEvent) { @touches.push(:move(in_cave(event))) }

pub fn release() { @touches.push(:release) }

pub fn leave() { @touches.push(:leave) }
