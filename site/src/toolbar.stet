// The buttons along the bottom, and the keys.
import icons { Icon }
import shading { vec2 }
import extra/gestures
import widgets/shortcuts { Command }
import ./caption { Caption }
import ./cave_menu
import ./controls
import ./hand { Tool }

const commands: List<Command<Tool>> =
  Tool.all.map(tool => Command { id: tool, label: tool.label, keys: tool.key })

var listener = shortcuts.Listener()

// The lantern's keys are only named once there's a sign of a keyboard.
var has_keyboard = false

pub fn press_key(event: KeyEvent) {
  if cave_menu.is_asking { return }
  @has_keyboard = true
  if @listener.press(event, commands) is some(tool) { controls.choose(tool) }

  // No button has a use for the camera's keys, so they're the page's wherever the focus is.
  (key, window) = (KeyEvent { ..event, target_is_self: true }, controls.wanted.window)
  if gestures.key(key, window.x, window.y) is some(motion) { controls.move_camera(motion) }
  if event.ctrl or event.meta or event.alt { return }
  match event.key.lower_ascii() {
    "w" => controls.nudge(vec2(0, -1))
    "a" => controls.nudge(vec2(-1, 0))
    "s" => controls.nudge(vec2(0, 1))
    "d" => controls.nudge(vec2(1, 0))
    "e" => controls.hold_key()
    else => {}
  }
}

pub fn lift_key(event: KeyEvent) {
  if event.key.lower_ascii() == "e" { controls.release_key() }
}

table icon_of(tool: Tool) -> icons.Drawing {
  :stone  => icons.mountain
  :carve  => icons.pickaxe
  :food   => icons.shrimp
  :follow => icons.fish
}

pub view Toolbar() {
  <footer>
    <p class="hint"><Caption text={controls.tool.hint}/></p>
    if @has_keyboard {
      <p class="keys"><Caption text="W, A, S and D move the lantern. Hold E to use the tool."/></p>
    }
    <div class="tools" role="group" aria-label="Tools">
      for tool in Tool.all {
        <button
          class="ghost"
          aria-pressed={tool == controls.tool}
          data-tip={tool.label}
          data-tip-keys={tool.key}
          on.click={controls.choose(tool)}
        >
          <Icon name={icon_of(tool)}/>
          {tool.label}
        </button>
      }
    </div>
  </footer>
}
