// What the desk is told: where each party would go, by which swaps, and when rooms will be ready.
import /src/desk { Move }
import /src/state { State }
import ./demands { Demands }
import ./forecast { Forecast }
import ./matching { Placement }
import ./suggestions

pub data Plan { placements: List<Placement>, swaps: List<List<Move>>, times: Forecast }

pub fn Plan.new(state: State, now: Moment) -> Plan {
  placements = matching.place(state, now)
  times = Forecast(state, Demands(placements, now), now)
  Plan { swaps: suggestions.swaps_for(placements), placements, times }
}
