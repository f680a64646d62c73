// The front desk's routes for swapping rooms between parties.
import json { Json }
import server/http { Request, Response }
import server/verbs { Verbs }
import /src/plan/plan { Plan }
import /src/access { Desk }
import /src/desk/swaps { Leg, swap_rooms }
import /src/offers { Offers }
import /src/state { database }

pub fn add_routes(edit router: http.Router<Text>) {
  router.read("GET /swaps", suggest_swaps)

  // One swap may have a leg for each room in the hotel.
  router.with(http.Options { max_body: 1 << 20 }, group => group.write("POST /swaps", make_swap))
}

data Swap is Json { moves: List<Leg> }

data SwapList is Json { swaps: List<Swap> }

fn suggest_swaps(_: Desk, request: Request) -> SwapList {
  now = Clock.now()
  offers = database.read(request, state => Offers(state, Plan(state, now).swaps, now))

  offers.log_withheld()
  SwapList { swaps: offers.swaps.map(legs => Swap { moves: legs }) }
}

fn make_swap(caller: Desk, request: Request, form: Swap) -> Response {
  database.write(request, caller.by, (state, _) => {
    swap_rooms(edit state, form.moves)
    http.empty(204)
  })
}
