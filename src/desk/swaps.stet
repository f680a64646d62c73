// Swaps, which change the rooms that are held for several waiting parties at once.
import /src/arrival { Held }
import /src/desk { check_unshared, is_sole_holder, waiting_arrival }
import /src/refusal { Refusal }
import /src/state { State }
import /src/valid

// One party's part in a swap. `from` is empty if it has no rooms yet.
pub data Move { arrival: Text, from: Held, to: Held }

// This may fail partway, and relies on the store to undo a change that fails.
pub fn swap_rooms(edit state: State, moves: [Move]) {
  // The store's rules prove that held rooms suit their party's needs. These two say that a swap
  // can't get around that by changing the needs, or by leaving a party with no rooms.
  claim every id: Text {
    state.arrivals.row(id)?.needs == (old state).arrivals.row(id)?.needs
  }

  claim every id: Text {
    if holds_rooms(old state, id) { holds_rooms(state, id) }
  }

  claim if succeeds and valid.no_room_is_held_twice(old state) {
    valid.no_room_is_held_twice(state)
  }

  claim if can_swap(old state, moves) { succeeds }
  claim if succeeds {
    every move in moves { state.arrivals.row(move.arrival)?.rooms == move.to }
  }

  claim every id: Text {
    if not is_moved(moves, id) { state.arrivals.row(id) == (old state).arrivals.row(id) }
  }

  claim every id: Text {
    if (old state).arrivals.row(id)?.released_at is not none {
      state.arrivals.row(id) == (old state).arrivals.row(id)
    }
  }

  if Set.of(moves.map(move => move.arrival)).size < moves.size { fail Refusal.moved_twice.error() }

  for done, move in moves {
    invariant every id: Text {
      every number: Text {
        if valid.is_held_by(state, id, number) {
          valid.is_held_by(old state, id, number) or any i in 0..done { moves[i].takes(id, number) }
        }
      }
    }

    invariant every id: Text {
      if not is_moved(moves[..done], id) { state.arrivals.row(id) == (old state).arrivals.row(id) }
    }

    invariant every i in 0..done { state.arrivals.row(moves[i].arrival)?.rooms == moves[i].to }

    var arrival = waiting_arrival(state, move.arrival)
    if arrival.rooms != move.from { fail Refusal.stale_swap.error() }
    if not state.suits(arrival.needs, move.to) { fail Refusal.promise_broken.error() }
    arrival.rooms = move.to
    state.arrivals.put(move.arrival, arrival)
  }

  // Two parties that trade rooms share one until both have moved, so this check comes last.
  for done, move in moves {
    // Each party that's been checked has its new rooms to itself.
    invariant every i in 0..done { is_sole_holder(state, moves[i].arrival, moves[i].to) }

    check_unshared(state, move.arrival, move.to)
  }
}

// Tries a swap without making it.
pub fn would_accept(state: State, moves: [Move]) -> Bool {
  claim result == can_swap(state, moves)

  moved = Set.of(moves.map(move => move.arrival))
  moved.size == moves.size
    and moves.all(move => {
      party = state.arrivals.get(move.arrival) else return false
      party.released_at is none and party.rooms == move.from and state.suits(party.needs, move.to)
    })
    and moves.all(move => move.to.all(number => state.holders_of(number).all(id => moved.has(id))))
    and no_room_goes_twice(moves)
}

fn no_room_goes_twice(moves: [Move]) -> Bool {
  claim result == every one in moves {
    every other in moves {
      every number in one.to {
        if other.to.has(number) { one.arrival == other.arrival }
      }
    }
  }

  taker = Map.of_pairs(moves.flat_map(move => move.to.map(number => (number, move.arrival))))
  moves.all(move => move.to.all(number => taker.get(number) == move.arrival))
}

// Each party moves once, from the rooms that it holds to ones that suit it. Each of those goes to
// just one party, and is free or is given up in the same swap.
pub spec fn can_swap(state: State, moves: [Move]) -> Bool {
  moves.all_distinct(move => move.arrival)
    and every move in moves { is_current_and_suits(state, move) }
    and every move in moves {
      every number in move.to {
        every id: Text {
          if valid.is_held_by(state, id, number) { is_moved(moves, id) }
        }
      }
    }
    and every one in moves {
      every other in moves {
        every number in one.to {
          if other.to.has(number) { one.arrival == other.arrival }
        }
      }
    }
}

spec fn is_current_and_suits(state: State, move: Move) -> Bool {
  state.arrivals.row(move.arrival) is some(party)
    and party.released_at is none
    and party.rooms == move.from
    and valid.is_as_promised(state, party.needs, move.to)
}

spec fn is_moved(moves: [Move], id: Text) -> Bool {
  any move in moves { move.arrival == id }
}

spec fn holds_rooms(state: State, id: Text) -> Bool {
  state.arrivals.row(id) is some(party) and party.rooms.size > 0
}

spec fn Move.takes(self, id: Text, number: Text) -> Bool {
  @arrival == id and any taken in @to { taken == number }
}
