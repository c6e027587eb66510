// When the cave is kept. Times are in milliseconds.

const interval = 10_000

// Presses often come in a run, which is then kept as one.
const delay_after_work = 1000

// `edits` is the hand's count, as it was last seen.
pub type Schedule { pub readonly due: Int, edits: Int = 0, is_hurried: Bool = false }

pub fn Schedule.new(now: Int) -> Schedule { Schedule { due: now + interval } }

// Starts on another cave. If that has been asked for already, it's still kept at once.
pub fn Schedule.restart(edit self, now: Int) {
  self = Schedule { ..Schedule(now), is_hurried: @is_hurried }
}

// Has the next moment kept at once.
pub fn Schedule.hurry(edit self) { @is_hurried = true }

// How one moment is to be kept, if at all. Keeping it at once doesn't put the regular keeping off.
pub data Plan { at_once: Bool = false, smoothly: Bool = false }

// `frame` is the time, or none if the tab has just been hidden, and so may be about to close.
pub fn Schedule.plan(edit self, frame: Int?, edits: Int) -> Plan {
  is_hurried = replace(edit @is_hurried, false)
  now = frame else return Plan { at_once: true }
  Plan { at_once: is_hurried, smoothly: @advance(now, edits) }
}

// Returns true if the regular keeping is due now.
fn Schedule.advance(edit self, now: Int, edits: Int) -> Bool {
  // It's kept as soon as it's due, and nothing puts that off, however many presses follow.
  claim result == (now >= old @due)
  claim if result { @due == now + 10_000 } else { @due <= old @due }
  claim if edits != old @edits { result or @due <= now + 1000 }

  if edits != @edits { @due = min(@due, now + delay_after_work) }
  @edits = edits
  if now < @due { return false }
  @due = now + interval
  true
}
