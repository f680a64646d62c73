// The front desk's routes for arriving parties.
import error
import json { Json }
import server/http { Request, Response }
import server/jobs
import server/verbs { Verbs }
import /src/access { Desk }
import /src/arrival { Arrival, Held, Needs, PartyName }
import /src/desk/departures { WrongGuest }
import /src/desk/holds
import /src/desk/moves
import /src/room { RoomNumber }
import /src/state { database }
import ./rooms { wrong_guest }
import ./times { Time }

pub fn add_routes(edit router: http.Router<Text>) {
  router.read("GET /arrivals/:id", show_arrival)
  router.write("POST /arrivals", add_arrival)
  router.write("PATCH /arrivals/:id", change_arrival)
  router.write("DELETE /arrivals/:id", cancel_arrival)
  router.write("POST /arrivals/:id/release", release)
  router.write("POST /arrivals/:id/move", move_party)

  router.background(() => {
    jobs.when_due(
      database,
      state => state.arrivals.times(it => it.forgotten),
      (state, _, id) => state.arrivals.remove(id),
    )
  })
}

pub data ArrivalView is Json {
  id: Text,
  name: Text,
  arrives_at: Moment,
  needs: Needs,
  rooms: Held,
  in_lobby: Bool,
  released_at: Moment?,
}

pub fn view_of(id: Str, arrival: Arrival) -> ArrivalView {
  Arrival { name, arrives_at, needs, rooms, in_lobby_since, released_at } = arrival
  in_lobby = in_lobby_since is not none
  ArrivalView { id, name, arrives_at, needs, rooms, in_lobby, released_at }
}

fn show_arrival(_: Desk, request: Request, id: Str) -> ArrivalView {
  database.read(request, state => view_of(id, state.arrival(id)))
}

data ArrivalForm is Json {
  name: PartyName,
  arrives_at: Moment,
  needs: Needs,
  rooms: Held = [],
  in_lobby: Bool = false,
}

fn form_of(arrival: Arrival) -> ArrivalForm {
  Arrival { name, arrives_at, needs, rooms, .. } = arrival
  ArrivalForm { name, arrives_at, needs, rooms, in_lobby: arrival.in_lobby_since is not none }
}

fn ArrivalForm.to_arrival(self, came_at: Moment) -> Arrival {
  ArrivalForm { name, arrives_at, needs, rooms, in_lobby } = self
  Arrival { name, arrives_at, needs, rooms, in_lobby_since: if in_lobby { came_at } else { none } }
}

// The form's field isn't a Time, since a patch starts from the saved one, which an earlier version
// may not have checked.
fn check_arrives_at(time: Moment) {
  _ = error.check_field("arrives_at", Time.of(time), "must be in the years 0000 to 9999 in UTC")
}

fn add_arrival(caller: Desk, request: Request, form: ArrivalForm) -> Response {
  check_arrives_at(form.arrives_at)
  database.write(request, caller.by, (state, tx) => {
    (id, arrival) = (tx.new_id(), form.to_arrival(tx.now))
    if state.arrivals.has(id) { panic("a new id isn't in use") }
    holds.save_arrival(edit state, id, arrival)
    http.json_of(201, view_of(id, arrival))
  })
}

fn change_arrival(
  caller: Desk,
  request: Request,
  id: Str,
  patch: http.Patch<ArrivalForm>,
) -> Response {
  database.write(request, caller.by, (state, tx) => {
    current = holds.waiting_arrival(state, id)
    changed = patch.applied_to(form_of(current)).to_arrival(current.in_lobby_since else tx.now)
    if changed.arrives_at != current.arrives_at { check_arrives_at(changed.arrives_at) }
    holds.save_arrival(edit state, id, changed)
    http.json_of(200, view_of(id, changed))
  })
}

fn cancel_arrival(caller: Desk, request: Request, id: Str) -> Response {
  database.write(request, caller.by, (state, _) => {
    _ = state.arrival(id)
    state.arrivals.remove(id)
    http.empty(204)
  })
}

fn release(caller: Desk, request: Request, id: Str) -> Response {
  database.write(request, caller.by, (state, tx) => {
    holds.release(edit state, id, tx.now)
    http.json_of(200, view_of(id, state.arrival(id)))
  })
}

// `to` isn't a Held, so that a list of any wrong length gets `wrong_count`.
data MoveForm is Json { to: List<RoomNumber> }

fn move_party(caller: Desk, request: Request, id: Str, form: MoveForm) -> Response {
  database.write(request, caller.by, (state, tx) => {
    moves.move_party(edit state, id, form.to, tx.now) catch WrongGuest(present) {
      return wrong_guest(present)
    }

    http.json_of(200, view_of(id, state.arrival(id)))
  })
}
