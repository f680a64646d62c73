// The manager's changes to the rooms and the doors between them.
import ./refusal { Refusal }
import ./room { Layout, Room }
import ./state { State }
import ./valid

// One in each side wall. The planner's search for a row of connecting rooms is short because of it.
const max_doors = 2

pub fn set_layout(edit state: State, number: Str, layout: Layout) {
  claim if succeeds and valid.holds_keep_promises(old state) { valid.holds_keep_promises(state) }

  var room = state.rooms.get(number) else Room { layout }
  room.layout = layout
  state.rooms.put(number, room)
  check_holder(state, number)
}

pub fn remove_room(edit state: State, number: Str) {
  claim if succeeds and valid.holds_keep_promises(old state) { valid.holds_keep_promises(state) }

  if state.room(number).attendant() is not none { fail Refusal.still_cleaning.error() }
  for other in neighbors(state, number) { disconnect(edit state, number, other) }
  state.rooms.remove(number)
  check_holder(state, number)
}

// The rooms that this one has a connecting door to.
pub fn neighbors(state: State, number: Str) -> List<Text> {
  state.doors.all().under(number).keys().map(((_, other)) => other)
}

pub fn connect(edit state: State, a: Str, b: Str) {
  if a == b { fail Refusal.door_to_itself.error() }
  if not state.rooms.has(a) or not state.rooms.has(b) { fail Refusal.no_such_room.error() }
  if state.doors.has((a, b)) { return }
  if max(state.doors.count_under(a), state.doors.count_under(b)) >= max_doors {
    fail Refusal.too_many_doors.error()
  }

  state.doors.put((a, b), ())
  state.doors.put((b, a), ())
}

pub fn disconnect(edit state: State, a: Str, b: Str) {
  claim if succeeds and valid.holds_keep_promises(old state) { valid.holds_keep_promises(state) }

  state.doors.remove((a, b))
  state.doors.remove((b, a))
  check_holder(state, a)
}

// This comes after an edit to a room or its doors, and relies on the store to undo that.
fn check_holder(state: State, number: Str) {
  if not state.suits_its_holder(number) { fail Refusal.conflict.error() }
}
