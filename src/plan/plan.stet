// What the desk is told: where each party would go, by which swaps, and when rooms will be ready.
import /src/desk/swaps { Leg }
import /src/state { State }
import ./demands { Demands }
import ./forecast { Forecast }
import ./matching { Placement }
import ./suggestions

pub data Plan { placements: List<Placement>, swaps: List<List<Leg>>, times: Forecast }

pub fn Plan.new(state: State, now: Moment) -> Plan {
  var placements = matching.place(state, now)

  // The queue still cleans toward the rooms of a swap that's dropped, so these times stay right.
  times = Forecast(state, Demands(placements, now), now)
  swaps = suggestions.swaps_for(placements).filter(legs => not only_delays(legs, times))

  swapping = Set.of(swaps.flat_map(legs => legs.map(leg => leg.arrival)))
  for edit placement in placements {
    if not swapping.has(placement.id) { placement.rooms = placement.arrival.rooms }
  }

  Plan { placements, swaps, times }
}

// The matcher judges a party's rooms as if one attendant began them at once. With the real crew, a
// swap that looked like a gain may be a loss.
fn only_delays(legs: [Leg], times: Forecast) -> Bool {
  legs.any(leg => delays(leg, times)) and not legs.any(leg => helps(leg, times))
}

// Rooms have no ready time if no shift will reach them, and that's later than any time.
fn delays(leg: Leg, times: Forecast) -> Bool {
  own_at = times.ready_at(leg.from) else return false
  new_at = times.ready_at(leg.to) else return true
  own_at < new_at
}

// Any rooms are a help to a party that holds none.
fn helps(leg: Leg, times: Forecast) -> Bool {
  if leg.from.is_empty() { return true }

  new_at = times.ready_at(leg.to) else return false
  own_at = times.ready_at(leg.from) else return true
  new_at <= own_at - matching.least_gain
}
