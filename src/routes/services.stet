// The routes for servicing the rooms of guests who stay on.
import format { Flat }
import json { Json }
import server/http { Request, Response }
import server/verbs { Verbs }
import /src/access { AnyStaff, Desk }
import /src/desk/services
import /src/plan/demands { Demands }
import /src/plan/forecast { Forecast }
import /src/room { Points, RoomNumber }
import /src/state { database }
import ./rooms { ServiceView }
import ./times { Time, if_writable }

pub fn add_routes(edit router: http.Router<Text>) {
  router.read("GET /services", list_services)
  router.write("POST /services", ask_for_all)
  router.write("PUT /rooms/:number/service", ask_for_one)
  router.write("DELETE /rooms/:number/service", decline)
}

data Listed { room: Text, service: Flat<ServiceView>, expected_at: Time? }
data ServiceList is Json { services: List<Listed> }

fn list_services(_: AnyStaff, request: Request) -> ServiceList {
  now = Clock.now()
  database.read(request, state => {
    times = Forecast(state, Demands.of(state, now), now)
    listed = state.rooms.all().to_list().filter_map(((number, room)) => {
      service = rooms.view_of_service(try room.service, now)
      expected_at = if_writable(times.serviced_at(number))
      Listed { room: number, service: Flat(service), expected_at }
    })

    ServiceList { services: listed }
  })
}

data WindowForm is Json { from: Time?, until: Time }
data Asked is Json { rooms: List<Text> }

fn ask_for_all(caller: Desk, request: Request, form: WindowForm) -> Response {
  database.write(request, caller.by, (state, tx) => {
    numbers = services.ask_for_services(edit state, form.from else tx.now, form.until, tx.now)
    http.json_of(200, Asked { rooms: numbers })
  })
}

data ServiceForm is Json { from: Time?, until: Time, points: Points? }

fn ask_for_one(caller: Desk, request: Request, number: RoomNumber, form: ServiceForm) -> Response {
  ServiceForm { from, until, points } = form
  database.write(request, caller.by, (state, tx) => {
    services.ask_for_service(edit state, number, from else tx.now, until, points, tx.now)
    rooms.room_reply(state, number, tx.now)
  })
}

fn decline(caller: Desk, request: Request, number: RoomNumber) -> Response {
  database.write(request, caller.by, (state, tx) => {
    services.decline_service(edit state, number, tx.now)
    rooms.room_reply(state, number, tx.now)
  })
}
