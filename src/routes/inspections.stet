// The inspectors' routes.
import json { Json }
import server/http { Request, Response }
import server/verbs { Verbs }
import /src/plan/demands { Demands }
import /src/access { Inspector }
import /src/room { Fault, RoomNumber }
import /src/state { database }
import ./rooms { RoomList }

pub fn add_routes(edit router: http.Router<Text>) {
  router.read("GET /inspections", list_cleaned)
  router.write("POST /rooms/:number/pass", pass)
  router.write("POST /rooms/:number/return", send_back)
}

fn list_cleaned(_: Inspector, request: Request) -> RoomList {
  now = Clock.now()
  database.read(request, state => {
    wanted = Demands.of(state, now)
    cleaned = state.rooms.all().keys().filter(number => state.room(number).status is :cleaned(_))
    in_turn = cleaned.sorted_by(number => wanted.turn_of(number))
    RoomList { rooms: in_turn.map(number => rooms.view_of(state, number, now)) }
  })
}

fn pass(inspector: Inspector, request: Request, number: RoomNumber) -> Response {
  database.write(request, inspector.by, (state, tx) => {
    var room = state.room(number)
    room.pass()
    state.rooms.put(number, room)
    rooms.room_reply(state, number, tx.now)
  })
}

data Return is Json { fault: Fault }

fn send_back(inspector: Inspector, request: Request, number: RoomNumber, form: Return) -> Response {
  database.write(request, inspector.by, (state, tx) => {
    var room = state.room(number)
    room.send_back(form.fault, tx.now)
    state.rooms.put(number, room)
    rooms.room_reply(state, number, tx.now)
  })
}
