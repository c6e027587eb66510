// Keeps the cave in this browser, and brings it back.
import storage
import worker
import widgets/toasts
import ./caption { Caption }
import ./cave_file
import ./game { Game, Snapshot }

const cave_key = "cave"
const ticket_key = "keeper"

// Keeping starts a second after a press, and has the next second to finish. A worker usually takes
// under 100 ms of that.
const longest_keeping = 900ms
const patience_with_worker = 400ms

// This is a port so that a test can have the browser withhold the cave.
pub port KeptCave {
  fetch() within 10s -> found(List<u8>) | missing | withheld
}

pub data InBrowser {}

pub InBrowser is KeptCave {
  fn fetch(self) -> KeptCave.fetch {
    match await Storage.get_file(cave_key) {
      :found(file) => :found(await cave_file.contents_of(file) else return :withheld)
      :missing => :missing
      :failed(_) => :withheld
    }
  }
}

// The browser wouldn't hand over the kept cave. That may be whole, so it isn't written over.
var is_withheld = false

// The cave couldn't be stored, the last time that was tried.
var was_refused = false

// Keeping has taken too long, and still hasn't finished.
var is_late = false

// Of all the tabs, the one with the highest ticket keeps its cave. That ticket is in storage.
var ticket = 0
var is_outranked = false
live other_tabs = storage.watch(ticket_key, on.outside_change: _ = compare_tickets())

// A tab that can't store its ticket yet is still outranked by any that's opened later, since a
// ticket is the time. It's in microseconds, whose last digits are random to settle a tie.
fn take_ticket() {
  @ticket = max(highest_ticket() + 1, Clock.now().ms() * 1000 + Random.below(1000))
  @is_outranked = false
  _ = compare_tickets()
}

fn highest_ticket() -> Int { Storage.get(:local, ticket_key)?.to_int() else 0 }

// Returns true if this tab's ticket is the one in storage.
fn compare_tickets() -> Bool {
  highest = highest_ticket()
  if highest > @ticket { @is_outranked = true }
  if @is_outranked { return false }
  if highest == @ticket or Storage.set(:local, ticket_key, "{@ticket}") { return true }
  @was_refused = true
  false
}

fn may_keep() -> Bool {
  claim not (result and old @is_withheld)

  not @is_withheld and compare_tickets()
}

// The cave that a visit starts with.
pub fn bring_back() -> Game {
  seed = u16(Random.below(65536))
  take_ticket()
  match await KeptCave.fetch() {
    :found(contents) => {
      if cave_file.read(contents) is some(game) {
        greet("The fish remember this cave.")
        return game
      }

      greet("The kept cave couldn't be read, so this is a new one.")
    }
    :missing => {}
    else => @is_withheld = true
  }

  Game(seed)
}

// A tab that's opened in the background has no frames until it's looked at.
action greet(words: Text) {
  overlap if running

  _ = await Window.next_frame()
  toasts.show(words)
}

// Writing a file takes several frames' time, so a worker does it, unless that's too slow.
pub fn keep_smoothly(game: Game) {
  if may_keep() { write_in_worker(game.snapshot()) }
}

action write_in_worker(snapshot: Snapshot) {
  queue if running

  // Copying the snapshot to the worker takes as long as making it did, so it gets another frame.
  await sleep(20ms)
  written = await race(
    () => await worker.run(() => cave_file.write(snapshot)),
    () => {
      await sleep(patience_with_worker)
      none
    },
  )
  store(written else cave_file.write(snapshot))
}

// Giving up on a worker also ends the download of its script, so a slow one would never finish.
// This one is left to take as long as it needs.
task fetch_worker { _ = await worker.run(() => true) }

task watch_for_delay {
  run while write_in_worker.running or store.running

  await sleep(longest_keeping)
  @is_late = true
  on_exit(() => @is_late = false)
  await sleep(forever)
}

// This is for a tab that may be about to close.
pub fn keep_at_once(game: Game) {
  // An earlier moment mustn't be stored after this one.
  write_in_worker.stop()
  if may_keep() { store(cave_file.write(game.snapshot())) }
}

action store(written: List<u8>?) {
  overlap if running

  await store_if_keeper(written)
}

// This is the only way to write over the kept cave.
pub fn store_if_keeper(written: List<u8>?) {
  claim before Storage.set_file(_, _) { last may_keep() returned true }

  // Another tab may have been opened while the file was being written.
  if not may_keep() { return }
  @was_refused =
    not (written is some(contents) and await Storage.set_file(cave_key, cave_file.named(contents)))
}

// The next frame keeps the cave if this is set.
var is_wanted_now = false

pub fn take_request() -> Bool { replace(edit @is_wanted_now, false) }

// This moment has no file, so the next one that has is kept.
pub fn put_off() { (@was_refused, @is_wanted_now) = (true, true) }

fn take_over() {
  take_ticket()
  @is_wanted_now = true
}

// The viewer has agreed to lose the kept cave, even one that was withheld.
pub fn replace_kept() {
  @is_withheld = false
  take_over()
}

pub view Notice() {
  if @is_outranked and not @is_withheld {
    <p><Caption text="Another tab is keeping its cave."/></p>
    <button on.click={take_over()}>"Keep this one"</button>
  } else if @is_withheld or @was_refused or @is_late {
    <p><Caption text="This cave isn't being kept. Save it to a file."/></p>
  }
}
