// Holding rooms for a party that's expected, and releasing them to it.
import /src/arrival { Arrival, Held }
import /src/refusal { Refusal }
import /src/state { State }
import /src/valid
import ./present { is_present_party }

pub fn save_arrival(edit state: State, id: Str, arrival: Arrival) {
  claim if succeeds and valid.no_room_is_held_twice(old state) {
    valid.no_room_is_held_twice(state)
  }

  if not state.keeps_promise_to(arrival) { fail Refusal.promise_broken.error() }
  state.arrivals.put(id, arrival)
  check_unshared(state, id, arrival.rooms)
}

// An arrival that hasn't been given its rooms yet.
pub fn waiting_arrival(state: State, id: Str) -> Arrival {
  arrival = state.arrival(id)
  if arrival.released_at is not none { fail Refusal.already_released.error() }
  arrival
}

pub fn release(edit state: State, id: Str, now: Moment) {
  // The store's rules say when a release is refused. This says that no other is.
  claim if (old state).arrivals.row(id) is some(party)
      and party.released_at is none
      and party.rooms.size == party.needs.size
      and every number in party.rooms { (old state).rooms.row(number)?.status == :passed } {
    succeeds and state.arrivals.row(id)?.released_at == now
  }

  claim if succeeds and state.arrivals.row(id) is some(party) {
    every number in party.rooms { is_present_party(state, id, number) }
  }

  var arrival = waiting_arrival(state, id)
  if arrival.rooms.size != arrival.needs.size { fail Refusal.no_rooms_held.error() }
  if not arrival.rooms.all(number => state.rooms.get(number)?.status == :passed) {
    fail Refusal.not_passed.error()
  }

  for number in arrival.rooms {
    var room = state.room(number)
    room.occupy()
    state.rooms.put(number, room)
    state.last_given_to.put(number, id)
  }

  arrival.released_at = now
  arrival.in_lobby_since = none
  state.arrivals.put(id, arrival)
}

// This comes after the rooms are held, and relies on the store to undo that.
internal fn check_unshared(state: State, id: Str, numbers: Held) {
  claim succeeds == is_sole_holder(state, id, numbers)

  if numbers.any(number => state.holders_of(number).any(holder => holder != id)) {
    fail Refusal.room_held.error()
  }
}

internal spec fn is_sole_holder(state: State, id: Str, numbers: Held) -> Bool {
  every number in numbers {
    every holder: Text {
      if valid.is_held_by(state, holder, number) { holder == id }
    }
  }
}
