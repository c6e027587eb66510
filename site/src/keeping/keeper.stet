// Keeps the cave in this browser, and brings it back. The schedule says when it's kept, the ticket
// says by which tab, and the writer does it.
import widgets/toasts
import ../cave_file
import ../game { Game }
import ./notice
import ./schedule { Schedule }
import ./ticket
import ./writer

// This is a port so that a test can have the browser withhold the cave.
pub port KeptCave {
  fetch() within 10s -> found(List<u8>) | missing | withheld
}

pub data InBrowser {}

pub InBrowser is KeptCave {
  fn fetch(self) -> KeptCave.fetch {
    match await Storage.get_file(writer.cave_key) {
      :found(file) => :found(await cave_file.contents_of(file) else return :withheld)
      :missing => :missing
      :failed(_) => :withheld
    }
  }
}

// The cave that a visit starts with.
pub fn bring_back() -> Game {
  seed = u16(Random.below(65536))
  ticket.take_next()
  match await KeptCave.fetch() {
    :found(contents) => {
      if cave_file.read(contents) is some(game) {
        greet("The fish remember this cave.")
        return game
      }

      greet("The kept cave couldn't be read, so this is a new one.")
    }
    :missing => {}
    else => writer.spare_kept_cave()
  }

  Game(seed)
}

// A tab that's opened in the background has no frames until it's looked at.
action greet(words: Text) {
  overlap if running

  _ = await Window.next_frame()
  toasts.show(words)
}

var timetable = Schedule(0)

// `now` is the time of a cave's first frame.
pub fn start_schedule(now: F64) { @timetable.restart(now.to_int_clamped()) }

// `frame` is none if the tab has just been hidden.
pub fn keep_if_due(game: Game, frame: F64?) {
  if game.world.is_overrun() { return put_off() }
  plan = @timetable.plan(frame.map(now => now.to_int_clamped()), game.hand.edits)
  if plan.at_once { writer.keep_at_once(game) }
  if plan.smoothly { writer.keep_smoothly(game) }
}

// This moment has no file, so the next one that has is kept.
fn put_off() {
  notice.note_miss()
  @timetable.hurry()
}

fn take_over() {
  ticket.take_next()
  @timetable.hurry()
}

// The viewer has agreed to lose the kept cave, even one that was withheld.
pub fn replace_kept() {
  writer.give_up_kept_cave()
  take_over()
}

pub view Status() {
  <notice.Notice
    is_withheld={writer.is_withheld}
    is_outranked={ticket.is_outranked}
    on.take_over={take_over()}
  />
}
