// The line that says when this tab's cave isn't being kept.
import ../caption { Caption }

// Keeping starts a second after a press, and has the next second to finish.
const longest_keeping = 900ms

// The browser has refused a write, or a moment has had no file, and no cave has been stored since.
var has_missed = false

// Keeping has taken too long, and still hasn't finished.
var is_late = false

pub fn note_miss() { @has_missed = true }

pub fn note_stored() { @has_missed = false }

// This is run for as long as keeping is under way, and then stopped.
pub fn warn_once_late() {
  await sleep(longest_keeping)
  @is_late = true
  on_exit(() => @is_late = false)
  await sleep(forever)
}

pub view Notice(is_withheld: Bool, is_outranked: Bool, on.take_over) {
  if is_outranked and not is_withheld {
    <p><Caption text="Another tab is keeping its cave."/></p>
    <button on.click={on.take_over()}>"Keep this one"</button>
  } else if is_withheld or @has_missed or @is_late {
    <p><Caption text="This cave isn't being kept. Save it to a file."/></p>
  }
}
