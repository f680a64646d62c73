// The manager's changes to the rooms and the doors between them.
import ./refusal { Refusal }
import ./room { Layout, Room }
import ./state { State }

// One in each side wall. The planner's search for a row of connecting rooms is short because of it.
const max_doors = 2

pub fn set_layout(edit state: State, number: Str, layout: Layout) {
  var room = state.rooms.get(number) else Room { layout }
  room.layout = layout
  state.rooms.put(number, room)
}

pub fn remove_room(edit state: State, number: Str) {
  if state.room(number).status is :cleaning(_) { fail Refusal.still_cleaning.error() }
  for other in neighbors(state, number) { disconnect(edit state, number, other) }
  state.rooms.remove(number)
}

// The rooms that this one has a connecting door to.
pub fn neighbors(state: State, number: Str) -> List<Text> {
  state.doors.all().under(number).keys().map(((_, other)) => other)
}

pub fn connect(edit state: State, a: Str, b: Str) {
  if a == b { fail Refusal.door_to_itself.error() }
  if not state.rooms.has(a) or not state.rooms.has(b) { fail Refusal.no_such_room.error() }
  if state.doors.has((a, b)) { return }
  if max(state.doors.count_under(a), state.doors.count_under(b)) >= max_doors {
    fail Refusal.too_many_doors.error()
  }

  state.doors.put((a, b), ())
  state.doors.put((b, a), ())
}

pub fn disconnect(edit state: State, a: Str, b: Str) {
  state.doors.remove((a, b))
  state.doors.remove((b, a))
}
