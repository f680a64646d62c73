// The attendants' routes.
import json { Json }
import server/http { Request, Response }
import server/verbs { Verbs }
import /src/plan/demands { Demands }
import /src/access { Attendant }
import /src/housekeeping { Report }
import /src/plan/dispatch
import /src/room { RoomNumber }
import /src/state { database }
import ./rooms { RoomView }

pub fn add_routes(edit router: http.Router<Text>) {
  router.write("POST /next-room", next_room)
  router.write("POST /rooms/:number/cleaned", cleaned)
  router.write("POST /rooms/:number/do-not-disturb", do_not_disturb)
  router.write("POST /rooms/:number/hand-back", hand_back)
  router.write("POST /rooms/:number/decline", decline)
}

data NextRoom is Json {
  answer: Text,
  task: Text? = none,
  room: RoomView? = none,
  ask_again_at: Moment? = none,
}

fn next_room(attendant: Attendant, request: Request) -> Response {
  // Matching is the slow part, so it's done where other writers don't wait for it. It only ranks
  // the rooms. Whether one can be assigned is decided in the change.
  now = Clock.now()
  wanted = database.read(request, state => Demands.of(state, now))

  database.write(request, attendant.by, (state, tx) => {
    reply = match dispatch.next_room(edit state, tx.user_id, wanted, tx.now) {
      :clean(number) => NextRoom {
        answer: "clean",
        task: if state.room(number).is_being_serviced() { "service" } else { "departure" },
        room: rooms.view_of(state, number, tx.now),
      }
      :doors_closed(until) => NextRoom { answer: "doors_closed", ask_again_at: until }
      :out_of_points => NextRoom { answer: "out_of_points" }
      :nothing_to_clean => NextRoom { answer: "nothing_to_clean" }
    }

    http.json_of(200, reply)
  })
}

fn cleaned(attendant: Attendant, request: Request, number: RoomNumber) -> Response {
  report(attendant, request, number, :cleaned)
}

fn do_not_disturb(attendant: Attendant, request: Request, number: RoomNumber) -> Response {
  report(attendant, request, number, :do_not_disturb)
}

fn hand_back(attendant: Attendant, request: Request, number: RoomNumber) -> Response {
  report(attendant, request, number, :handed_back)
}

fn decline(attendant: Attendant, request: Request, number: RoomNumber) -> Response {
  report(attendant, request, number, :declined)
}

fn report(attendant: Attendant, request: Request, number: Str, outcome: Report) -> Response {
  database.write(request, attendant.by, (state, tx) => {
    housekeeping.report(edit state, tx.user_id, number, outcome, tx.now)
    rooms.room_reply(state, number, tx.now)
  })
}
