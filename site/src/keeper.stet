// Keeps the cave in this browser, and brings it back.
import worker
import widgets/toasts
import ./caption { Caption }
import ./cave_file
import ./game { Game, Snapshot }

const cave_key = "cave"

// This is a port so that a test can have the browser withhold the cave.
pub port KeptCave {
  fetch() within 10s -> found(List<u8>) | missing | withheld
}

pub data InBrowser {}

pub InBrowser is KeptCave {
  fn fetch(self) -> KeptCave.fetch {
    match await Storage.get_file(cave_key) {
      :found(file) => :found(await Files.read_bytes(file) else return :withheld)
      :missing => :missing
      :failed(_) => :withheld
    }
  }
}

// The browser wouldn't hand over the kept cave. That may be whole, so it isn't written over.
var is_withheld = false

// The browser didn't store the cave, the last time that it was asked to.
var was_refused = false

live is_failing = @is_withheld or @was_refused

fn may_keep() -> Bool { not @is_withheld }

pub fn new_cave() -> Game { Game(u16(Random.below(65536))) }

// The cave that a visit starts with.
pub fn bring_back() -> Game {
  match await KeptCave.fetch() {
    :found(contents) => {
      if cave_file.read(contents) is some(game) {
        greet("The fish remember this cave.")
        return game
      }

      greet("The kept cave couldn't be read, so this is a new one.")
    }
    :missing => {}
    else => @is_withheld = true
  }

  new_cave()
}

// A tab that's opened in the background has no frames until it's looked at.
action greet(words: Text) {
  overlap if running

  _ = await Window.next_frame()
  toasts.show(words)
}

// Writing a file takes several frames' time, so a worker does it.
pub fn keep_smoothly(game: Game) {
  if may_keep() { write_in_worker(game.snapshot()) }
}

action write_in_worker(snapshot: Snapshot) {
  queue if running

  // Copying the snapshot to the worker takes as long as making it did, so it gets another frame.
  await sleep(20ms)
  store(await worker.run(() => cave_file.write(snapshot)) else cave_file.write(snapshot))
}

// This is for a tab that may be about to close.
pub fn keep_at_once(game: Game) {
  // An earlier moment mustn't be stored after this one.
  write_in_worker.stop()
  if may_keep() { store(cave_file.write(game.snapshot())) }
}

action store(contents: List<u8>) {
  overlap if running

  @was_refused = not await Storage.set_file(cave_key, cave_file.named(contents))
}

pub view Notice() {
  <div class="notice" role="status">
    if @is_failing {
      <p><Caption text="This cave isn't being kept. Save it to a file."/></p>
    }
  </div>
}
