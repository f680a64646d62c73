// What the front desk can expect: who is still to get rooms, and when they'll be ready.
import json { Json }
import server/http { Request }
import server/verbs { Verbs }
import /src/plan/shortages { Shortage }
import /src/access { Desk }
import /src/arrival { Held }
import /src/plan/demands { Demands }
import /src/plan/forecast { Forecast }
import /src/plan/matching { Placement }
import /src/state { database }
import ./arrivals { ArrivalView }

pub fn add_routes(edit router: http.Router<Text>) {
  router.read("GET /arrivals", list_waiting)
  router.read("GET /shortages", list_shortages)
}

data Suggestion { rooms: Held, ready_at: Moment? }

// `ready_at` is for the rooms that the party holds now.
data Waiting { arrival: ArrivalView, ready_at: Moment?, suggested: Suggestion? }

data WaitingList is Json { waiting: List<Waiting> }

fn list_waiting(_: Desk, request: Request) -> WaitingList {
  now = Clock.now()
  database.read(request, state => {
    placements = matching.place(state, now)
    times = Forecast(state, Demands(placements, now), now)
    WaitingList { waiting: placements.map(placement => view_of(placement, times)) }
  })
}

fn view_of(placement: Placement, times: Forecast) -> Waiting {
  Placement { id, arrival, rooms } = placement
  suggestion = Suggestion { rooms, ready_at: times.ready_at(rooms) }
  Waiting {
    arrival: arrivals.view_of(id, arrival),
    ready_at: times.ready_at(arrival.rooms),
    suggested: if rooms == arrival.rooms { none } else { suggestion },
  }
}

data ShortageList is Json { shortages: List<Shortage> }

fn list_shortages(_: Desk, request: Request) -> ShortageList {
  now = Clock.now()
  database.read(request, state => {
    placements = matching.place(state, now)
    times = Forecast(state, Demands(placements, now), now)
    ShortageList { shortages: shortages.count(state, placements, times, now) }
  })
}
