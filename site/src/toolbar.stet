// The buttons along the bottom.
import icons { Icon }
import ./caption { Caption }
import ./hand { Tool }
import ./input/controls
import ./input/keys

table icon_of(tool: Tool) -> icons.Drawing {
  :stone  => icons.mountain
  :carve  => icons.pickaxe
  :food   => icons.shrimp
  :follow => icons.fish
}

pub view Toolbar() {
  <div class="words">
    <p class="hint"><Caption text={controls.tool.hint}/></p>
    if keys.has_keyboard {
      <p class="keys"><Caption text="W, A, S and D move the lantern. Hold E to use the tool."/></p>
    }
  </div>
  <div class="tools" role="group" aria-label="Tools">
    for tool in Tool.all {
      <button
        class="ghost"
        aria-pressed={tool == controls.tool}
        data-tip={tool.label}
        data-tip-keys={tool.key}
        on.click={controls.choose(tool)}
      >
        <Icon name={icon_of(tool)}/>
        {tool.label}
      </button>
    }
  </div>
}

pub view UndoButton(has_cuts: Bool) {
  <button
    class="undo"
    disabled={not has_cuts}
    data-tip="Undo cut"
    data-tip-keys="z"
    on.click={controls.undo()}
    // A held Enter would press it again and again.
    on.keydown={if event.key == "Enter" and event.repeat { event.prevent_default() }}
  >
    "Undo cut"
  </button>
}
