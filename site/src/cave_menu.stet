// The Cave button and its choices. Handlers note what's wanted here, and the next frame acts on it.
import browser
import widgets/dialog
import widgets/floating { Placement }
import widgets/menus
import widgets/toasts
import ./cave_file
import ./game { Game }
import ./input/pointer

var is_save_wanted = false
var replacement: Game? = none
pub var is_asking = false

pub fn save_if_wanted(game: Game) {
  // A moment that's overrun has no file, so saving waits for a later one.
  if not @is_save_wanted or game.world.is_overrun() { return }
  @is_save_wanted = false
  contents = cave_file.write(game.snapshot())
    else return toasts.show("This cave has too many stones to be saved.")
  Files.download(cave_file.named(contents))
}

pub fn take_replacement() -> Game? { @replacement.take() }

// With no file, it offers a new cave.
action offer(file: File?) {
  restart if running

  var opened: Game? = none
  if file is some(chosen) {
    opened = await read(chosen)
    if opened is none {
      return toasts.show("That file isn't a cave that can be opened.")
    }
  }

  dismiss_toasts()
  @is_asking = true
  on_exit(() => @is_asking = false)
  if await dialog.confirm(
    "Replace this cave?",
    accept: "Replace",
    decline: "Cancel",
    is_destructive: true,
  ) {
    @replacement = opened else Game(u16(Random.below(65536)))
  }
}

fn read(file: File) -> Game? { cave_file.read(try await cave_file.contents_of(file)) }

// A toast could cover the question, or outlast its cave. Only its own button takes it away.
fn dismiss_toasts() {
  for index in reverse 0..Window.find(".toast button", "").size {
    Window.click_match(".toast button", index)
  }
}

pub view CaveMenu() {
  var chooser: HTMLInputElement? = none

  fn choose_file() {
    input = @chooser else return

    // Otherwise the same file couldn't be chosen twice.
    input.value = ""
    input.show_picker()
  }

  <div class="cave-menu">
    <menus.Popover popup_label="Cave" placement={Placement { side: :top }}>
      view label() { "Cave" }
      <div class="choices" on.pointerup={pointer.note_uncovering(event)}>
        <Choice label="Save to a file" on.pick={@is_save_wanted = true}/>
        <Choice label="Open a file" on.pick={choose_file()}/>
        <Choice label="New cave" on.pick={offer(none)}/>
      </div>
    </menus.Popover>
    // The choices have closed by the time that a file is chosen, so this can't be among them.
    <input
      type="file"
      hidden
      aria-label="Cave file"
      on.mount={@chooser = element}
      on.change={for file in event.files { offer(file) }}
    />
  </div>
}

pub view Question() {
  // A click doesn't leave the question, but the release that makes one does.
  <div on.pointerup={pointer.note_uncovering(event)}><dialog.ConfirmDialog/></div>
}

view Choice(label: Str, on.pick) {
  <button
    on.click={
      menus.close_popover()
      on.pick()
    }
  >
    {label}
  </button>
}
