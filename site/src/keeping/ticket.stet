// Of all the tabs, the one with the highest ticket keeps its cave. That ticket is in storage.
import storage
import ./notice

const ticket_key = "keeper"

var number = 0
pub var is_outranked = false
live other_tabs = storage.watch(ticket_key, on.outside_change: _ = present())

// A tab that can't store its ticket yet is still outranked by any that's opened later, since a
// ticket is the time. It's in microseconds, whose last digits are random to settle a tie.
pub fn take_next() {
  @number = max(highest_stored() + 1, Clock.now().ms() * 1000 + Random.below(1000))
  @is_outranked = false
  _ = present()
}

fn highest_stored() -> Int { Storage.get(:local, ticket_key)?.to_int() else 0 }

// Stores this tab's ticket, unless it's outranked. Returns true if it's then the one in storage.
pub fn present() -> Bool {
  highest = highest_stored()
  if highest > @number { @is_outranked = true }
  if @is_outranked { return false }
  if highest == @number or Storage.set(:local, ticket_key, "{@number}") { return true }
  notice.note_miss()
  false
}
