// Swaps, which change the rooms that are held for several waiting parties at once.
import /src/arrival { Held }
import /src/refusal { Refusal }
import /src/state { State }
import /src/valid
import ./holds { check_unshared, is_sole_holder, waiting_arrival }

// One party's part in a swap, which the API lists under `moves`. `from` is empty if the party holds
// no rooms yet.
pub data Leg { arrival: Text, from: Held, to: Held }

// This may fail partway, and relies on the store to undo a change that fails.
pub fn swap_rooms(edit state: State, legs: [Leg]) {
  // The store's rules prove that held rooms suit their party's needs. These two say that a swap
  // can't get around that by changing the needs, or by leaving a party with no rooms.
  claim every id: Text {
    state.arrivals.row(id)?.needs == (old state).arrivals.row(id)?.needs
  }

  claim every id: Text {
    if holds_rooms(old state, id) { holds_rooms(state, id) }
  }

  claim if succeeds and valid.no_room_is_held_twice(old state) {
    valid.no_room_is_held_twice(state)
  }

  claim if can_swap(old state, legs) { succeeds }
  claim if succeeds {
    every leg in legs { state.arrivals.row(leg.arrival)?.rooms == leg.to }
  }

  claim every id: Text {
    if not takes_part(legs, id) { state.arrivals.row(id) == (old state).arrivals.row(id) }
  }

  claim every id: Text {
    if (old state).arrivals.row(id)?.released_at is not none {
      state.arrivals.row(id) == (old state).arrivals.row(id)
    }
  }

  if Set.of(legs.map(leg => leg.arrival)).size < legs.size { fail Refusal.moved_twice.error() }

  for done, leg in legs {
    invariant every id: Text {
      every number: Text {
        if valid.is_held_by(state, id, number) {
          valid.is_held_by(old state, id, number) or any i in 0..done { legs[i].takes(id, number) }
        }
      }
    }

    invariant every i in 0..done { state.arrivals.row(legs[i].arrival)?.rooms == legs[i].to }

    var arrival = waiting_arrival(state, leg.arrival)
    if arrival.rooms != leg.from { fail Refusal.stale_swap.error() }
    if not state.suits(arrival.needs, leg.to) { fail Refusal.promise_broken.error() }
    arrival.rooms = leg.to
    state.arrivals.put(leg.arrival, arrival)
  }

  // Two parties that trade rooms share one until both legs are done, so this check comes last.
  for done, leg in legs {
    // Each party that's been checked has its new rooms to itself.
    invariant every i in 0..done { is_sole_holder(state, legs[i].arrival, legs[i].to) }

    check_unshared(state, leg.arrival, leg.to)
  }
}

// Tries a swap without making it.
pub fn would_accept(state: State, legs: [Leg]) -> Bool {
  claim result == can_swap(state, legs)

  parties = Set.of(legs.map(leg => leg.arrival))
  parties.size == legs.size
    and legs.all(leg => {
      party = state.arrivals.get(leg.arrival) else return false
      party.released_at is none and party.rooms == leg.from and state.suits(party.needs, leg.to)
    })
    and legs.all(leg => leg.to.all(number => state.holders_of(number).all(id => parties.has(id))))
    and no_room_goes_twice(legs)
}

fn no_room_goes_twice(legs: [Leg]) -> Bool {
  claim result == every one in legs {
    every other in legs {
      every number in one.to {
        if other.to.has(number) { one.arrival == other.arrival }
      }
    }
  }

  taker = Map.of_pairs(legs.flat_map(leg => leg.to.map(number => (number, leg.arrival))))
  legs.all(leg => leg.to.all(number => taker.get(number) == leg.arrival))
}

// Each party has one leg, from the rooms that it holds to ones that suit it. Each of those goes to
// just one party, and is free or is given up in the same swap.
pub spec fn can_swap(state: State, legs: [Leg]) -> Bool {
  legs.all_distinct(leg => leg.arrival)
    and every leg in legs { is_current_and_suits(state, leg) }
    and every leg in legs {
      every number in leg.to {
        every id: Text {
          if valid.is_held_by(state, id, number) { takes_part(legs, id) }
        }
      }
    }
    and every one in legs {
      every other in legs {
        every number in one.to {
          if other.to.has(number) { one.arrival == other.arrival }
        }
      }
    }
}

spec fn is_current_and_suits(state: State, leg: Leg) -> Bool {
  state.arrivals.row(leg.arrival) is some(party)
    and party.released_at is none
    and party.rooms == leg.from
    and valid.is_as_promised(state, party.needs, leg.to)
}

spec fn takes_part(legs: [Leg], id: Text) -> Bool {
  any leg in legs { leg.arrival == id }
}

spec fn holds_rooms(state: State, id: Text) -> Bool {
  state.arrivals.row(id) is some(party) and party.rooms.size > 0
}

spec fn Leg.takes(self, id: Text, number: Text) -> Bool {
  @arrival == id and any taken in @to { taken == number }
}
