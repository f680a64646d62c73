// The rules on the rooms that are held for a party, released to it or given to it by a move.
import /src/arrival { Arrival }
import /src/state { State }
import ./rooms { is_due_out }

pub fn new_holds_keep_promises(before: State, after: State) -> Bool {
  after.arrivals.all_changes(before.arrivals, (_, _, is_now) => {
    arrival = is_now else return true
    arrival.released_at is not none or after.keeps_promise_to(arrival)
  })
}

// That's by a release or a move. A move's rooms may be given a departure at once.
pub fn rooms_are_given_whole_and_inspected(before: State, after: State) -> Bool {
  after.arrivals.all_changes(before.arrivals, (_, was, is_now) => {
    arrival = is_now else return true
    if arrival.released_at is none { return true }

    is_move = was?.released_at is not none
    arrival.rooms.size == arrival.needs.size and arrival.rooms.all(number => {
      status = after.rooms.get(number)?.status
      before.rooms.get(number)?.status == :passed
        and (status == :occupied or (is_move and status is some(:queued(_, :departure))))
    })
  })
}

// A release hands over the rooms that the party held, as they were promised, and can't be undone.
pub fn releases_give_what_was_held(before: State, after: State) -> Bool {
  after.arrivals.all_changes(before.arrivals, (_, was, is_now) => {
    arrival = is_now else return true
    if was?.released_at is not none { return arrival.released_at is not none }
    if arrival.released_at is none { return true }

    held = was else return false
    arrival.rooms == held.rooms
      and arrival.needs == held.needs
      and after.suits(held.needs, held.rooms)
  })
}

// A released party changes only by a move, to rooms that suit it and that nobody holds.
// `rooms_are_given_whole_and_inspected` sees that those had passed.
pub fn moves_are_whole(before: State, after: State, now: Moment) -> Bool {
  after.arrivals.all_changes(before.arrivals, (_, was, is_now) => {
    party = was else return true
    moved = is_now else return true
    if party.released_at is none { return true }

    moved == Arrival { ..party, rooms: moved.rooms, released_at: now }
      and moved.rooms.size == party.rooms.size
      and after.suits(party.needs, moved.rooms)
      and moved.rooms.all(number => before.holders_of(number).is_empty())
      and every i in 0..party.rooms.size {
        is_room_change(before, after, party.rooms[i], moved.rooms[i], now)
      }
  })
}

// The room that's left is queued from now, and the new one gets any departure that was to come.
fn is_room_change(before: State, after: State, from: Str, to: Str, now: Moment) -> Bool {
  status = before.rooms.get(from)?.status else return false
  after.rooms.get(from)?.status == :queued(now, :departure)
    and after.rooms.get(to)?.status == if is_due_out(status, now) { status } else { :occupied }
}

// Each release and move is recorded for its rooms, and nothing else changes the record.
pub fn last_parties_are_recorded(before: State, after: State) -> Bool {
  after.arrivals.all_changes(before.arrivals, (id, _, is_now) => {
    party = is_now else return true
    party.released_at is none or party.rooms.all(number => after.last_given_to.get(number) == id)
  })
    and after.last_given_to.all_changes(before.last_given_to, (number, _, is_now) => {
      id = is_now else return false
      party = after.arrivals.get(id) else return false
      party.released_at is not none
        and party.rooms.any(given => given == number)
        and before.arrivals.get(id) != party
    })
}

// A party has left a room that has since gone to another, or been cleaned and returned.
pub fn nobody_moves_after_leaving(before: State, after: State) -> Bool {
  after.arrivals.all_changes(before.arrivals, (id, was, is_now) => {
    party = was else return true
    party.released_at is none or is_now is none or party.rooms.all(number => {
      not has_gone_to_another(before, id, number) and before.rooms.get(number)?.fault is none
    })
  })
}

// A room has no record if an earlier version saved its last party, and then this can't tell. It
// mustn't call `present_party`, which it checks.
fn has_gone_to_another(state: State, id: Text, number: Text) -> Bool {
  state.last_given_to.get(number) is some(last) and last != id
}
