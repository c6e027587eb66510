type Id = Int where 0 <= it < 2
type Step = lower_key | lift_key | give_to_pointer(Id) | end
type Holder = nobody | key | pointer(Id)

test "a press agrees with a plain note of who holds the tool and of the key" (steps: List<Step>) {
  var press = Press.idle, holder = Holder.nobody, is_key_down = false
  for step in steps {
    match step {
      :lower_key => {
        expect press.lower_key() == not is_key_down
        if not is_key_down { holder = :key }
        is_key_down = true
      }
      :lift_key => {
        expect press.lift_key() == (holder == :key)
        if holder == :key { holder = :nobody }
        is_key_down = false
      }
      :give_to_pointer(id) => {
        press.give_to_pointer(id)
        holder = :pointer(id)
      }
      :end => {
        expect press.end() == (holder != :nobody)
        holder = :nobody
      }
    }

    expect press.is_held_by(0) == (holder == :pointer(0))
    expect press.may_be_aimed_by(0, :pointer) == (holder != :pointer(1))
    expect press.may_be_aimed_by(0, :keys)
      == (holder == :pointer(0) or (holder == :nobody and not is_key_down))
  }
}
