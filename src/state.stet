// The stored data, and the rules that every change to it has to pass.
import server/saved_state { Tx }
import server/store
import ./shift { Shift }
import ./refusal { Refusal }
import ./room { Room }

const max_rooms = 3_000
const max_shifts = 1_000

pub data ShiftIndexes { abandoned: store.Due }

pub ShiftIndexes is store.Indexes<Text, Shift> {
  fn add_keys(edit self, _attendant: Text, shift: Shift) { @abandoned.add(shift.abandoned_at()) }
}

pub type State {
  pub rooms: store.Table<Text, Room> = store.Table(),  // by number

  // Connecting doors, by the rooms on either side. Each is here twice, once from each side.
  pub doors: store.Table<(Text, Text), ()> = store.Table(),

  // Each attendant's latest shift, by their id.
  pub shifts: store.Table<Text, Shift, store.InMemory, ShiftIndexes> = store.Table(),
}

pub State is store.Tables

pub const database = saved_state.Database<State>.new()

pub fn State.room(self, number: Str) -> Room {
  @rooms.get(number) else fail Refusal.no_such_room.error()
}

pub fn State.shift(self, attendant: Str) -> Shift {
  @shifts.get(attendant) else fail Refusal.no_shift.error()
}

pub State is saved_state.Stored {
  keeps_members = true

  fn rules(before: State, after: State, edit tx: Tx) {
    // A new table won't compile until it's listed here.
    State { rooms, doors, shifts } = after

    two_sided =
      doors.all_changes(before.doors, ((a, b), _, _) => doors.has((a, b)) == doors.has((b, a)))
    tx.guard_rule("a door connects both ways", two_sided)

    tx.guard_rule(
      "the rooms are within quota",
      rooms.size() <= max_rooms,
      message: "There are too many rooms.",
    )

    tx.guard_rule(
      "the shifts are within quota",
      shifts.size() <= max_shifts,
      message: "There are too many attendants.",
    )
  }
}
