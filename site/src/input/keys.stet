// What each key means.
import shading { vec2 }
import extra/gestures
import widgets/shortcuts { Command }
import ../cave_menu
import ../hand { Tool }
import ../viewport
import ./controls

const commands: List<Command<Tool>> =
  Tool.all.map(tool => Command { id: tool, label: tool.label, keys: tool.key })

var listener = shortcuts.Listener()

// The lantern's keys are only named once there's a sign of a keyboard.
pub var has_keyboard = false

pub fn press(event: KeyEvent) {
  if cave_menu.is_asking { return }
  @has_keyboard = true
  if @listener.press(event, commands) is some(tool) { controls.choose(tool) }

  // No button has a use for the camera's keys, so they're the page's wherever the focus is.
  (key, window) = (KeyEvent { ..event, target_is_self: true }, viewport.wanted.window)
  if gestures.key(key, window.x, window.y) is some(motion) { viewport.follow(motion) }
  if is_undo(event) {
    // A browser may have its own use for Cmd and Z, such as reopening a tab.
    event.prevent_default()
    if not event.repeat { controls.undo() }
  }

  if event.ctrl or event.meta or event.alt { return }
  match event.key.lower_ascii() {
    "w" => controls.nudge(vec2(0, -1))
    "a" => controls.nudge(vec2(-1, 0))
    "s" => controls.nudge(vec2(0, 1))
    "d" => controls.nudge(vec2(1, 0))
    "e" => controls.press_by_key()
    else => {}
  }
}

// Elsewhere, adding Shift to Ctrl or Cmd asks for a redo, so it mustn't lose another cut.
fn is_undo(event: KeyEvent) -> Bool {
  is_redo = event.shift and (event.ctrl or event.meta)
  event.key.lower_ascii() == "z" and not is_redo and not event.alt
}

// If AltGr has been pressed meanwhile, the key has another name.
pub fn lift(event: KeyEvent) {
  if event.key.lower_ascii() == "e" or event.code == "KeyE" { controls.lift_key(:release) }
}

// A key that's let go in another window is never reported.
task lift_on_leaving {
  loop {
    await Window.wait_for(["blur"])
    controls.lift_key(:lapse)
  }
}
