// Counts, for each kind of need, the parties that no clean room is waiting for.
import /src/arrival { Needs }
import /src/state { State }
import ./forecast { Forecast }
import ./matching { Placement }

// Each party is counted once, as it would stand after the suggested swaps.
pub data Shortage {
  needs: Needs,
  ready: Int = 0,
  in_time: Int = 0,
  late: Int = 0,  // This includes those whose rooms no shift will reach.
  no_room: Int = 0,
}

// The need of the most urgent party comes first.
pub fn count(
  state: State,
  placements: [Placement],
  times: Forecast,
  now: Moment,
) -> List<Shortage> {
  var by_needs = Map<Needs, Shortage>()
  for placement in placements {
    due_at = placement.arrival.due_at(now)
    if due_at > now + matching.horizon { continue }

    needs: Needs = placement.arrival.needs.map(features => Set.of(features).keys().sorted())
    statuses = placement.rooms.map(number => state.room(number).status)
    edit shortage = by_needs.get_or_insert(needs, Shortage { needs })
    if statuses.is_empty() or statuses.has(:occupied) {
      shortage.no_room += 1
    } else if statuses.all(status => status is :passed) {
      shortage.ready += 1
    } else if times.ready_at(placement.rooms) is some(ready_at) and ready_at <= due_at {
      shortage.in_time += 1
    } else {
      shortage.late += 1
    }
  }

  by_needs.values().filter(shortage => shortage.in_time + shortage.late + shortage.no_room > 0)
}
