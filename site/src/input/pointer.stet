// What the mouse and the fingers mean.
import browser
import shading { Vec2 }
import extra/gestures { Motion }
import ../viewport
import ./controls

// Whether the pointers that are down move the camera. A finger is `undecided` at first, since it
// may be the start of a pinch.
type Drag = undecided | moves_camera | leaves_camera

var pointers = gestures.Pointers()
var drag = Drag.undecided

// When a button was last clicked that then went from over the cave. The second click of a double
// click falls on the cave, and may come this much later. Both are in milliseconds.
var uncovered_at: F64? = none
const double_click_time = 500.0

pub fn note_uncovering(event: PointerEvent) { @uncovered_at = event.time_stamp }

fn is_second_click(event: PointerEvent) -> Bool {
  @uncovered_at is some(time) and event.time_stamp - time <= double_click_time
}

fn cave_point(event: PointerEvent) -> Vec2 { viewport.shown.cave_point(event.x, event.y) }

pub fn press(event: PointerEvent) {
  @pointers.press(event)
  if @pointers.count() > 1 or event.button != 0 {
    controls.end_press(if @pointers.count() > 1 { :interrupt } else { :lapse })
    @drag = :moves_camera
  } else if is_second_click(event) {
    @drag = :leaves_camera
  } else if event.touch {
    @drag = :undecided
  } else {
    start_work(event.id, cave_point(event))
  }
}

fn start_work(pointer: Int, at: Vec2) {
  controls.press_by_pointer(pointer, at)
  @drag = :leaves_camera
}

pub fn move(event: PointerEvent) {
  if @pointers.move(event) is some(motion) { follow_drag(event.id, motion) }
  if controls.is_held_by(event.id) and not is_main_button_down(event) {
    catch_up_with_release(event)
  } else if controls.may_aim(event.id) {
    controls.aim(:pointer, cave_point(event))
  }
}

fn follow_drag(pointer: Int, motion: Motion) {
  match @drag {
    // One finger has moved by itself, so its press began where it landed.
    :undecided =>
      start_work(pointer, viewport.shown.cave_point(motion.x - motion.dx, motion.y - motion.dy))
    :moves_camera => viewport.follow(motion)
    :leaves_camera => {}
  }
}

fn is_main_button_down(event: PointerEvent) -> Bool {
  mouse = browser.event_of(event.handle)?.as<MouseEvent>() else panic("a handler has its event")
  (mouse.buttons & 1) == 1
}

// A button that's let go while another is down is only reported by a move, which names it. If this
// one doesn't, its release went unheard, somewhere before here.
fn catch_up_with_release(event: PointerEvent) {
  if event.button == 0 {
    controls.aim(:pointer, cave_point(event))
    controls.end_press(:release)
    @drag = :moves_camera
  } else {
    controls.end_press(:lapse)
    controls.aim(:pointer, cave_point(event))
  }
}

pub fn release(event: PointerEvent) {
  is_tap = @pointers.lift(event)
  if is_tap and @drag == :undecided { start_work(event.id, cave_point(event)) }
  controls.lift_pointer(event.id, :release)
}

pub fn cancel(event: PointerEvent) {
  @pointers.cancel(event)
  controls.lift_pointer(event.id, :interrupt)
}

pub fn leave(event: PointerEvent) {
  if controls.may_aim(event.id) { controls.hide_lantern() }
}

pub fn turn_wheel(event: PointerEvent) {
  viewport.follow(gestures.wheel(event, always_zooms: true))
}
