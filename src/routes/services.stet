// The routes for servicing the rooms of guests who stay on.
import json { Json }
import server/http { Request, Response }
import server/verbs { Verbs }
import /src/access { Desk }
import /src/desk
import /src/housekeeping
import /src/room { Points, RoomNumber }
import /src/state { database }
import ./rooms

pub fn add_routes(edit router: http.Router<Text>) {
  router.write("POST /services", ask_for_all)
  router.write("PUT /rooms/:number/service", ask_for_one)
  router.write("DELETE /rooms/:number/service", decline)
}

data WindowForm is Json { from: Moment?, until: Moment }
data Asked is Json { rooms: List<Text> }

fn ask_for_all(caller: Desk, request: Request, form: WindowForm) -> Response {
  database.write(request, caller.by, (state, tx) => {
    numbers = desk.ask_for_services(edit state, form.from else tx.now, form.until, tx.now)
    http.json_of(200, Asked { rooms: numbers })
  })
}

data ServiceForm is Json { from: Moment?, until: Moment, points: Points? }

fn ask_for_one(caller: Desk, request: Request, number: RoomNumber, form: ServiceForm) -> Response {
  ServiceForm { from, until, points } = form
  database.write(request, caller.by, (state, tx) => {
    desk.ask_for_service(edit state, number, from else tx.now, until, points, tx.now)
    rooms.room_reply(state, number, tx.now)
  })
}

fn decline(caller: Desk, request: Request, number: RoomNumber) -> Response {
  database.write(request, caller.by, (state, tx) => {
    housekeeping.decline_service(edit state, number, tx.now)
    rooms.room_reply(state, number, tx.now)
  })
}
