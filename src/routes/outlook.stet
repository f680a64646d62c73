// What the front desk can expect: who is still to get rooms, and when they'll be ready.
import json { Json }
import server/http { Request }
import server/verbs { Verbs }
import /src/plan/shortages { Shortage }
import /src/access { Desk }
import /src/arrival { Held }
import /src/offers { Offers }
import /src/plan/forecast { Forecast }
import /src/plan/matching { Placement }
import /src/plan/plan { Plan }
import /src/state { database }
import ./arrivals { ArrivalView }
import ./times { Time, if_writable }

pub fn add_routes(edit router: http.Router<Text>) {
  router.read("GET /arrivals", list_waiting)
  router.read("GET /shortages", list_shortages)
}

data Suggestion { rooms: Held, ready_at: Time? }

// `ready_at` is for the rooms that the party holds now.
data Waiting { arrival: ArrivalView, ready_at: Time?, suggested: Suggestion? }

data WaitingList is Json { waiting: List<Waiting> }

fn list_waiting(_: Desk, request: Request) -> WaitingList {
  now = Clock.now()
  (waiting, offers) = database.read(request, state => {
    Plan { placements, swaps, times } = Plan(state, now)
    checked = Offers(state, swaps, now)
    offered = Map.of(checked.swaps.flat_map(legs => legs), leg => (leg.arrival, leg.to))
    (placements.map(placement => view_of(placement, offered, times)), checked)
  })

  offers.log_withheld()
  WaitingList { waiting }
}

fn view_of(placement: Placement, offered: Map<Text, Held>, times: Forecast) -> Waiting {
  Placement { id, arrival, .. } = placement
  Waiting {
    arrival: arrivals.view_of(id, arrival),
    ready_at: if_writable(times.ready_at(arrival.rooms)),
    suggested: offered.get(id)
      .map(rooms => Suggestion { rooms, ready_at: if_writable(times.ready_at(rooms)) }),
  }
}

data ShortageList is Json { shortages: List<Shortage> }

fn list_shortages(_: Desk, request: Request) -> ShortageList {
  now = Clock.now()
  database.read(request, state => {
    Plan { placements, times, .. } = Plan(state, now)
    ShortageList { shortages: shortages.count(state, placements, times, now) }
  })
}
