// The buttons along the bottom, and the keys.
import icons { Icon }
import shading { vec2 }
import extra/gestures
import widgets/shortcuts { Command }
import ./caption { Caption }
import ./cave_menu
import ./controls
import ./hand { Tool }

const commands: List<Command<Tool>> =
  Tool.all.map(tool => Command { id: tool, label: tool.label, keys: tool.key })

var listener = shortcuts.Listener()

// The lantern's keys are only named once there's a sign of a keyboard.
var has_keyboard = false

pub fn press_key(event: KeyEvent) {
  if cave_menu.is_asking { return }
  @has_keyboard = true
  if @listener.press(event, commands) is some(tool) { controls.choose(tool) }

  // No button has a use for the camera's keys, so they're the page's wherever the focus is.
  (key, window) = (KeyEvent { ..event, target_is_self: true }, controls.wanted.window)
  if gestures.key(key, window.x, window.y) is some(motion) { controls.move_camera(motion) }
  if is_undo(event) {
    // A browser may have its own use for Cmd and Z, such as reopening a tab.
    event.prevent_default()
    if not event.repeat { controls.undo() }
  }

  if event.ctrl or event.meta or event.alt { return }
  match event.key.lower_ascii() {
    "w" => controls.nudge(vec2(0, -1))
    "a" => controls.nudge(vec2(-1, 0))
    "s" => controls.nudge(vec2(0, 1))
    "d" => controls.nudge(vec2(1, 0))
    "e" => controls.hold_key()
    else => {}
  }
}

// Elsewhere, adding Shift to Ctrl or Cmd asks for a redo, so it mustn't lose another cut.
fn is_undo(event: KeyEvent) -> Bool {
  is_redo = event.shift and (event.ctrl or event.meta)
  event.key.lower_ascii() == "z" and not is_redo and not event.alt
}

// If AltGr has been pressed meanwhile, the key has another name.
pub fn lift_key(event: KeyEvent) {
  if event.key.lower_ascii() == "e" or event.code == "KeyE" { controls.release_key() }
}

table icon_of(tool: Tool) -> icons.Drawing {
  :stone  => icons.mountain
  :carve  => icons.pickaxe
  :food   => icons.shrimp
  :follow => icons.fish
}

pub view Toolbar() {
  <div class="words">
    <p class="hint"><Caption text={controls.tool.hint}/></p>
    if @has_keyboard {
      <p class="keys"><Caption text="W, A, S and D move the lantern. Hold E to use the tool."/></p>
    }
  </div>
  <div class="tools" role="group" aria-label="Tools">
    for tool in Tool.all {
      <button
        class="ghost"
        aria-pressed={tool == controls.tool}
        data-tip={tool.label}
        data-tip-keys={tool.key}
        on.click={controls.choose(tool)}
      >
        <Icon name={icon_of(tool)}/>
        {tool.label}
      </button>
    }
  </div>
}

pub view UndoButton(has_cuts: Bool) {
  <button
    class="undo"
    disabled={not has_cuts}
    data-tip="Undo cut"
    data-tip-keys="z"
    on.click={controls.undo()}
    // A held Enter would press it again and again.
    on.keydown={if event.key == "Enter" and event.repeat { event.prevent_default() }}
  >
    "Undo cut"
  </button>
}
