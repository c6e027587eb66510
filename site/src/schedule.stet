// When the cave is next to be kept. Times are in milliseconds.

const interval = 10_000

// Presses often come in a run, which is then kept as one.
const delay_after_work = 1000

// `finished_presses` is the hand's count, as it was last seen.
pub type Schedule { pub readonly due: Int, finished_presses: Int = 0 }

pub fn Schedule.new(now: Int) -> Schedule { Schedule { due: now + interval } }

// Returns true if the cave has to be kept now.
pub fn Schedule.advance(edit self, now: Int, finished_presses: Int) -> Bool {
  // It's kept as soon as it's due, and nothing puts that off, however many presses follow.
  claim result == (now >= old @due)
  claim if result { @due == now + 10_000 } else { @due <= old @due }
  claim if finished_presses != old @finished_presses { result or @due <= now + 1000 }

  if finished_presses != @finished_presses { @due = min(@due, now + delay_after_work) }
  @finished_presses = finished_presses
  if now < @due { return false }
  @due = now + interval
  true
}
