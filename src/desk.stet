// The front desk's changes to arrivals and the rooms that are held for them.
import ./arrival { Arrival }
import ./refusal { Refusal }
import ./state { State }

pub fn save_arrival(edit state: State, id: Str, arrival: Arrival) {
  if not state.keeps_promise_to(arrival) { fail Refusal.promise_broken.error() }
  if state.arrivals.has_conflict(id, arrival) { fail Refusal.room_held.error() }
  state.arrivals.put(id, arrival)
}
