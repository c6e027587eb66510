// Who holds the tool down, and who may aim it. The key is E.

// The key can stay down after a pointer has taken its press over, or ended it. It's then spent, and
// starts nothing more until it's let go.
pub type Press = idle | by_key | by_pointer(id: Int, has_spent_key: Bool) | spent_key

// What last moved the lantern.
pub type Aimer = keys | pointer

pub fn Press.is_held_by(self, pointer: Int) -> Bool { self is :by_pointer(id, _) and id == pointer }

// A tool that's at work would be dragged all the way to a pointer that's somewhere else.
pub fn Press.may_be_aimed_by(self, pointer: Int, last: Aimer) -> Bool {
  match self {
    :idle => true
    :by_pointer(id, _) => id == pointer
    :by_key | :spent_key => last == :pointer
  }
}

fn Press.is_key_down(self) -> Bool { self is (:by_key | :spent_key | :by_pointer(_, true)) }

pub fn Press.give_to_pointer(edit self, id: Int) { self = :by_pointer(id, @is_key_down()) }

// Returns true if that starts a press.
pub fn Press.lower_key(edit self) -> Bool {
  if @is_key_down() { return false }
  self = :by_key
  true
}

// Returns true if that ends a press.
pub fn Press.lift_key(edit self) -> Bool {
  was_holding = self == :by_key
  self = if self is :by_pointer(id, _) { :by_pointer(id, false) } else { :idle }
  was_holding
}

// Ends the press, whoever holds it. Returns true if there was one.
pub fn Press.end(edit self) -> Bool {
  was_held = self is (:by_key | :by_pointer(_, _))
  self = if @is_key_down() { :spent_key } else { :idle }
  was_held
}
