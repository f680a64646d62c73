// The front desk's changes to arrivals and the rooms that are held for them.
import ./room { Room }
import ./arrival { Arrival, Held }
import ./refusal { Refusal }
import ./state { State }

pub fn save_arrival(edit state: State, id: Str, arrival: Arrival) {
  if not state.keeps_promise_to(arrival) { fail Refusal.promise_broken.error() }
  if state.arrivals.has_conflict(id, arrival) { fail Refusal.room_held.error() }
  state.arrivals.put(id, arrival)
}

// An arrival that hasn't been given its rooms yet.
pub fn waiting_arrival(state: State, id: Str) -> Arrival {
  arrival = state.arrival(id)
  if arrival.released_at is not none { fail Refusal.already_released.error() }
  arrival
}

pub fn release(edit state: State, id: Str, now: Moment) {
  // The store's rules say when a release is refused. This says that no other is.
  claim if (old state).arrivals.row(id) is some(party)
      and party.released_at is none
      and party.rooms.size == party.needs.size
      and every number in party.rooms { (old state).rooms.row(number)?.status == :passed } {
    succeeds and state.arrivals.row(id)?.released_at == now
  }

  var arrival = waiting_arrival(state, id)
  if arrival.rooms.size != arrival.needs.size { fail Refusal.no_rooms_held.error() }
  if not arrival.rooms.all(number => state.rooms.get(number)?.status == :passed) {
    fail Refusal.not_passed.error()
  }

  for number in arrival.rooms {
    state.rooms.put(number, Room { ..state.room(number), status: :occupied })
  }

  arrival.released_at = now
  arrival.in_lobby_since = none
  state.arrivals.put(id, arrival)
}

// One party's part in a swap. `from` is empty if it has no rooms yet.
pub data Move { arrival: Text, from: Held, to: Held }

// This may fail partway, and relies on the store to undo a change that fails.
pub fn swap_rooms(edit state: State, moves: [Move]) {
  // The store's rules prove that held rooms suit their party's needs. These two say that a swap
  // can't get around that by changing the needs, or by leaving a party with no rooms.
  claim every id: Text {
    state.arrivals.row(id)?.needs == (old state).arrivals.row(id)?.needs
  }

  claim every id: Text {
    if holds_rooms(old state, id) { holds_rooms(state, id) }
  }

  if Set.of(moves.map(move => move.arrival)).size < moves.size { fail Refusal.moved_twice.error() }

  for move in moves {
    invariant every id: Text {
      if holds_rooms(old state, id) { holds_rooms(state, id) }
    }

    var arrival = waiting_arrival(state, move.arrival)
    if arrival.rooms != move.from { fail Refusal.stale_swap.error() }
    if not state.suits(arrival.needs, move.to) { fail Refusal.promise_broken.error() }
    arrival.rooms = move.to
    state.arrivals.put(move.arrival, arrival)
  }

  // Two parties that trade rooms share one until both have moved, so this check comes last.
  for move in moves {
    if move.to.any(number => state.arrivals.count_by(it => it.held_room, number) > 1) {
      fail Refusal.room_held.error()
    }
  }
}

spec fn holds_rooms(state: State, id: Text) -> Bool {
  state.arrivals.row(id) is some(party) and party.rooms.size > 0
}
