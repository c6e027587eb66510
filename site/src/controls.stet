// What the viewer has asked for. Handlers note it here, and the next frame acts on it.
import shading { Vec2 }
import extra/gestures { Motion }
import ./camera { Camera }
import ./hand { Tool, Touch }

// What the pointers that are down are doing. A finger is `undecided` at first, since it may be the
// start of a pinch.
type Drag = undecided | working | moving_camera

pub var tool = Tool.stone
var touches: List<Touch> = []
var pointers = gestures.Pointers()
var drag = Drag.undecided

// The camera that's `shown` glides toward the one that's `wanted`.
pub var wanted = Camera {}
pub var shown = Camera {}

pub fn choose(chosen: Tool) {
  @tool = chosen
  @touches.push(:let_fish_go)
}

pub fn take_touches() -> List<Touch> { replace(edit @touches, []) }

pub fn open_camera(window: Vec2) { (@wanted, @shown) = (Camera(window), Camera(window)) }

pub fn advance_camera(window: Vec2, followed: Vec2?, seconds: F32) {
  @wanted.window = window
  match followed {
    // The camera lags behind a fish, so that the cave doesn't lurch at each of its turns.
    some(fish) => @shown.glide_toward(@wanted.close_on(fish), seconds * 0.15)
    none => @shown.glide_toward(@wanted, seconds)
  }
}

pub fn move_camera(motion: Motion) { @wanted.follow(motion) }

pub fn zoom_by(scale: F64) {
  move_camera(Motion { x: @wanted.window.x / 2, y: @wanted.window.y / 2, scale })
}

pub fn press(event: PointerEvent) {
  @pointers.press(event)
  if @pointers.count() > 1 or event.button != 0 {
    @touches.push(:release)
    @drag = :moving_camera
  } else if event.touch {
    @drag = :undecided
  } else {
    start_work(event.x, event.y)
  }
}

fn start_work(x: F64, y: F64) {
  @touches.push(:press(@tool, @shown.cave_point(x, y)))
  @drag = :working
}

pub fn move(event: PointerEvent) {
  if @pointers.move(event) is some(motion) {
    if @drag == :undecided { start_work(motion.x - motion.dx, motion.y - motion.dy) }
    if @drag == :moving_camera { move_camera(motion) }
  }

  @touches.push(:move(@shown.cave_point(event.x, event.y)))
}

pub fn release(event: PointerEvent) {
  is_tap = @pointers.lift(event)
  if is_tap and @drag == :undecided { start_work(event.x, event.y) }
  @touches.push(:release)
}

pub fn cancel(event: PointerEvent) {
  @pointers.cancel(event)
  @touches.push(:release)
}

pub fn leave() { @touches.push(:leave) }
