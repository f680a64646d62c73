// What the desk is told: where each party would go, by which swaps, and when rooms will be ready.
import /src/desk/swaps { Leg }
import /src/state { State }
import ./demands { Demands }
import ./forecast { Forecast }
import ./matching { Placement }
import ./suggestions

pub data Plan { placements: List<Placement>, swaps: List<List<Leg>>, times: Forecast }

pub fn Plan.new(state: State, now: Moment) -> Plan {
  var placements = matching.place(state, now)

  // The queue still cleans toward the rooms of a swap that's dropped, so these times stay right.
  times = Forecast(state, Demands(placements, now), now)
  swaps = suggestions.swaps_for(placements).filter(legs => not only_delays(legs, times))

  swapping = Set.of(swaps.flat_map(legs => legs.map(leg => leg.arrival)))
  for edit placement in placements {
    if not swapping.has(placement.id) { placement.rooms = placement.arrival.rooms }
  }

  Plan { placements, swaps, times }
}

// The matcher judges a party's rooms as if one attendant began them at once. With the real crew, a
// swap that looked like a gain may be a loss.
fn only_delays(legs: [Leg], times: Forecast) -> Bool {
  gains = legs.map(leg => gain_from(leg, times))
  gains.any(gain => gain < 0s) and gains.all(gain => gain < matching.least_gain)
}

fn gain_from(leg: Leg, times: Forecast) -> Duration {
  if leg.from.is_empty() { return forever }

  (times.ready_at(leg.from) else matching.no_time) - (times.ready_at(leg.to) else matching.no_time)
}
