// The rules on a room's status and its fault.
import /src/room { Status }
import /src/state { State }

pub fn rooms_move_in_order(before: State, after: State, now: Moment) -> Bool {
  after.rooms.all_changes(before.rooms, (number, was, is_now) => {
    room = is_now else return true
    if was?.status == room.status or is_step(was?.status, room.status, now) { return true }

    // A move takes two steps at once, if the guest brings a departure with them.
    was?.status == :passed and is_due_out(room.status, now) and is_just_given(after, number, now)
  })
}

// Whether a room may go straight from one status to another. `from` is none for a new room.
fn is_step(from: Status?, to: Status, now: Moment) -> Bool {
  match to {
    :occupied => true
    :queued(_, :departure) => from is some(:occupied | :queued(_, _))
    // This mustn't use housekeeping's `revisit_after`, which it checks.
    :queued(opens_at, :do_not_disturb) => from is some(:cleaning(_)) and opens_at == now + 30m
    :queued(opens_at, :abandoned) => from is some(:cleaning(_)) and opens_at == now
    :queued(opens_at, :handed_back_by(who)) => from == :cleaning(who) and opens_at == now
    :queued(opens_at, :returned) => from is some(:cleaned(_) | :passed) and opens_at == now
    :cleaning(_) => from is some(:queued(opens_at, _)) and opens_at <= now
    :cleaned(_) => from is some(:cleaning(_))
    :passed => from is some(:cleaned(_))
  }
}

internal fn is_due_out(status: Status, now: Moment) -> Bool {
  status is :queued(at, :departure) and now < at
}

fn is_just_given(state: State, number: Text, now: Moment) -> Bool {
  state.arrivals
    .all_with_key(it => it.released_room, number)
    .values()
    .any(party => party.released_at == now)
}

// A fault halves a room's price, so it lasts only from a return until the room passes, is occupied
// or has its departure posted again.
pub fn faults_follow_returns(before: State, after: State) -> Bool {
  after.rooms.all_changes(before.rooms, (_, was, is_now) => {
    room = is_now else return true
    if was?.status == room.status and was?.fault == room.fault { return true }

    match room.status {
      :queued(_, :returned) => room.fault is not none
      :occupied | :queued(_, :departure) | :passed => room.fault is none
      else => room.fault == was?.fault
    }
  })
}

pub fn cleaners_report_for_themselves(before: State, after: State, user_id: Str) -> Bool {
  after.rooms.all_changes(before.rooms, (_, was, is_now) => {
    some(:cleaning(attendant)) = was?.status else return true
    is_now?.status is not some(:cleaned(_) | :queued(_, :do_not_disturb | :handed_back_by(_)))
      or attendant == user_id
  })
}

pub fn no_room_is_passed(before: State, after: State) -> Bool {
  after.rooms.all_new_values(before.rooms, room => room.status, status => status is not :passed)
}

// These and a removal are the only ways for a queued room to skip its wait, or leave uncleaned.
pub fn no_departure_changes(before: State, after: State) -> Bool {
  after.rooms.all_changes(before.rooms, (_, was, is_now) => {
    room = is_now else return false
    was?.status == room.status or room.status is not :occupied | :queued(_, :departure)
  })
}
