// The stored data, and the rules that every change to it has to pass.
import server/saved_state { Tx }
import server/store
import ./room { Room }

const max_rooms = 3_000

pub type State {
  pub rooms: store.Table<Text, Room> = store.Table(),  // by number
}

pub State is store.Tables

pub const database = saved_state.Database<State>.new()

pub State is saved_state.Stored {
  keeps_members = true

  fn rules(_before: State, after: State, edit tx: Tx) {
    // A new table won't compile until it's listed here.
    State { rooms } = after

    tx.guard_rule(
      "the rooms are within quota",
      rooms.size() <= max_rooms,
      message: "There are too many rooms.",
    )
  }
}
