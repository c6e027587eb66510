// The buttons along the bottom, and their keys.
import icons { Icon }
import extra/gestures
import widgets/shortcuts { Command }
import ./controls
import ./hand { Tool }

const commands: List<Command<Tool>> =
  Tool.all.map(tool => Command { id: tool, label: tool.label, keys: tool.key })

var listener = shortcuts.Listener()

pub fn press_key(event: KeyEvent) {
  if @listener.press(event, commands) is some(tool) { controls.choose(tool) }
  window = controls.wanted.window
  if gestures.key(event, window.x, window.y) is some(motion) { controls.move_camera(motion) }
}

table icon_of(tool: Tool) -> icons.Drawing {
  :stone  => icons.mountain
  :carve  => icons.pickaxe
  :food   => icons.shrimp
  :follow => icons.fish
}

pub view Toolbar() {
  <footer>
    <p class="hint">{controls.tool.hint}</p>
    <div class="tools" role="group" aria-label="Tools">
      for tool in Tool.all {
        <button
          class="ghost"
          aria-pressed={tool == controls.tool}
          data-tip={tool.label}
          data-tip-keys={tool.key}
          on.click={controls.choose(tool)}
        >
          <Icon name={icon_of(tool)}/>
          {tool.label}
        </button>
      }
    </div>
  </footer>
}
