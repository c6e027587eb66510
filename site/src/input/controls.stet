// What the viewer has asked for. Handlers note it here, and the next frame acts on it.
import browser
import shading { Vec2 }
import extra/gestures
import ../hand { Tool, Touch }
import ../viewport

// What the pointers that are down are doing. A finger is `undecided` at first, since it may be the
// start of a pinch.
type Drag = undecided | working | moving_camera | ignored

// What's holding the tool down. Letting go of anything else doesn't end its press.
type Holder = pointer(id: Int) | key

pub var tool = Tool.stone
var touches: List<Touch> = []
var pointers = gestures.Pointers()
var drag = Drag.undecided
var holder: Holder? = none

// Where in the cave the lantern last was, which is where the keys go on from.
var aim: Vec2? = none
var is_key_held = false

// A pointer was the last to move the lantern, and not the keys.
var is_pointer_aiming = false

// When a button was last clicked that then went from over the cave. The second click of a double
// click falls on the cave, and may come this much later. Both are in milliseconds.
var uncovered_at: F64? = none
const double_click_time = 500.0

// A key moves the lantern across the window's shorter side in this many presses.
const presses_per_window: F32 = 75

pub fn choose(chosen: Tool) {
  @tool = chosen
  @touches.push(:let_fish_go)
}

pub fn undo() { @touches.push(:undo) }

pub fn note_uncovering(event: PointerEvent) { @uncovered_at = event.time_stamp }

pub fn take_touches() -> List<Touch> { replace(edit @touches, []) }

// Nothing that was asked of one cave is done to the next.
pub fn start_afresh() {
  (@tool, @touches, @aim, @is_pointer_aiming) = (:stone, [], none, false)
}

fn start_press(by: Holder, at: Vec2) {
  (@holder, @aim) = (by, at)
  @touches.push(:press(@tool, at))
}

fn end_press(by: Holder, ending: Touch) {
  if @holder != by { return }
  @holder = none
  @touches.push(ending)
}

pub fn press(event: PointerEvent) {
  @pointers.press(event)
  if @pointers.count() > 1 or event.button != 0 {
    if @holder is some(by) {
      end_press(by, if @pointers.count() > 1 { :interrupt } else { :lapse })
    }

    @drag = :moving_camera
  } else if @uncovered_at is some(time) and event.time_stamp - time <= double_click_time {
    @drag = :ignored
  } else if event.touch {
    @drag = :undecided
  } else {
    start_work(event.id, event.x, event.y)
  }
}

fn start_work(id: Int, x: F64, y: F64) {
  start_press(:pointer(id), viewport.shown.cave_point(x, y))
  (@drag, @is_pointer_aiming) = (:working, true)
}

pub fn move(event: PointerEvent) {
  if @pointers.move(event) is some(motion) {
    if @drag == :undecided {
      start_work(event.id, motion.x - motion.dx, motion.y - motion.dy)
    }

    if @drag == :moving_camera { viewport.follow(motion) }
  }

  if not may_aim(event) { return }

  // A button that's let go while another is down is only reported by a move, which names it. If
  // this one doesn't, its release went unheard, somewhere before here.
  has_let_go = @holder == :pointer(event.id) and not is_main_button_down(event)
  if has_let_go and event.button != 0 { end_press(:pointer(event.id), :lapse) }
  move_hand(viewport.shown.cave_point(event.x, event.y), is_pointer: true)
  if has_let_go and event.button == 0 {
    end_press(:pointer(event.id), :release)
    @drag = :moving_camera
  }
}

// A tool that's at work would be dragged all the way to a pointer that's somewhere else.
fn may_aim(event: PointerEvent) -> Bool {
  if @holder is some(:pointer(id)) {
    id == event.id
  } else {
    @is_pointer_aiming or not @is_key_held
  }
}

fn is_main_button_down(event: PointerEvent) -> Bool {
  mouse = browser.event_of(event.handle)?.as<MouseEvent>() else panic("a handler has its event")
  (mouse.buttons & 1) == 1
}

fn move_hand(to: Vec2, is_pointer: Bool = false) {
  (@aim, @is_pointer_aiming) = (to, is_pointer)
  @touches.push(:move(to))
}

pub fn release(event: PointerEvent) {
  is_tap = @pointers.lift(event)
  if is_tap and @drag == :undecided { start_work(event.id, event.x, event.y) }
  end_press(:pointer(event.id), :release)
}

pub fn cancel(event: PointerEvent) {
  @pointers.cancel(event)
  end_press(:pointer(event.id), :interrupt)
}

pub fn leave(event: PointerEvent) {
  if may_aim(event) { @touches.push(:leave) }
}

// Where the lantern would be after a press in this direction. It stays in the window.
fn aim_toward(way: Vec2) -> Vec2 {
  seen = viewport.shown.rectangle()
  step = min(seen.size.x, seen.size.y) / presses_per_window
  ((@aim else viewport.shown.center) + way * step).max(seen.top_left).min(seen.top_left + seen.size)
}

pub fn nudge(way: Vec2) { move_hand(aim_toward(way)) }

pub fn hold_key() {
  if @is_key_held { return }
  @is_key_held = true
  start_press(:key, aim_toward(Vec2.zero()))
}

pub fn release_key() { end_key(:release) }

fn end_key(ending: Touch) {
  end_press(:key, ending)
  @is_key_held = false
}

// A key that's let go in another window is never reported.
task release_on_leaving {
  loop {
    await Window.wait_for(["blur"])
    end_key(:lapse)
  }
}
