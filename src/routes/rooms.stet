// The routes for rooms, their doors and their departures.
import json { Json }
import server/http { Request, Response }
import server/verbs { Verbs }
import /src/access { AnyStaff, Desk, Manager }
import /src/building
import /src/desk/departures { WrongGuest }
import /src/refusal { Refusal }
import /src/room { Features, Floor, Layout, Points, Reason, RoomNumber }
import /src/service { Service }
import /src/state { database, State }
import ./times { Time }

pub fn add_routes(edit router: http.Router<Text>) {
  router.read("GET /rooms", list_rooms)
  router.read("GET /rooms/:number", show_room)
  router.write("PUT /rooms/:number", put_room)
  router.write("DELETE /rooms/:number", remove_room)
  router.write("PUT /rooms/:number/doors/:other", add_door)
  router.write("DELETE /rooms/:number/doors/:other", remove_door)
  router.write("PUT /rooms/:number/departure", post_departure)
  router.write("DELETE /rooms/:number/departure", cancel_departure)
}

// All staff see this, so it says nothing about guests.
pub data RoomView is Json {
  number: Text,
  floor: Int,
  points: Int,
  features: Features,
  connects_to: List<Text>,
  status: Text,
  fault: Text?,
  reason: Text? = none,
  from: Moment? = none,
  attendant: Text? = none,
  service: ServiceView?,
}

pub data ServiceView is Json {
  status: Text,
  from: Moment,
  until: Moment,
  points: Int,
  attendant: Text?,
}

pub fn view_of_service(service: Service, now: Moment) -> ServiceView {
  Service { from, until, points, stage } = service
  status = match stage {
    :waiting(_) => if service.is_waiting(now) { "waiting" } else { "missed" }
    :under_way(_) => "under_way"
    :done => "done"
    :declined => "declined"
  }

  ServiceView {
    status,
    from,
    until,
    points,
    attendant: if stage is :under_way(who) { who } else { none },
  }
}

pub fn view_of(state: State, number: Str, now: Moment) -> RoomView {
  room = state.room(number)
  Layout { floor, points, features } = room.layout
  connects_to = building.neighbors(state, number)
  view = RoomView {
    number,
    floor,
    points,
    features,
    connects_to,
    status: "occupied",
    fault: room.fault,
    service: room.service.map(service => view_of_service(service, now)),
  }

  match room.status {
    :occupied => view
    :queued(from, reason) => RoomView { ..view, status: "queued", from, reason: word_for(reason) }
    :cleaning(attendant) => RoomView { ..view, status: "cleaning", attendant }
    :cleaned(_) => RoomView { ..view, status: "cleaned" }
    :passed => RoomView { ..view, status: "passed" }
  }
}

// Staff aren't told who gave a room up, or whether they said so.
table word_for(reason: Reason) -> Str {
  :departure                       => "departure"
  :do_not_disturb                  => "do_not_disturb"
  :returned                        => "returned"
  :abandoned or :handed_back_by(_) => "handed_back"
}

pub fn room_reply(state: State, number: Str, now: Moment) -> Response {
  http.json_of(200, view_of(state, number, now))
}

pub data RoomList is Json { rooms: List<RoomView> }

fn list_rooms(_: AnyStaff, request: Request) -> RoomList {
  now = Clock.now()
  database.read(request, state => {
    RoomList { rooms: state.rooms.all().keys().map(number => view_of(state, number, now)) }
  })
}

fn show_room(_: AnyStaff, request: Request, number: RoomNumber) -> RoomView {
  now = Clock.now()
  database.read(request, state => view_of(state, number, now))
}

data LayoutForm is Json { floor: Floor, points: Points, features: Features }

fn put_room(caller: Manager, request: Request, number: RoomNumber, form: LayoutForm) -> Response {
  LayoutForm { floor, points, features } = form
  database.write(request, caller, (state, tx) => {
    building.set_layout(edit state, number, Layout { floor, points, features })
    room_reply(state, number, tx.now)
  })
}

fn remove_room(caller: Manager, request: Request, number: RoomNumber) -> Response {
  database.write(request, caller, (state, _) => {
    building.remove_room(edit state, number)
    http.empty(204)
  })
}

fn add_door(caller: Manager, request: Request, number: RoomNumber, other: RoomNumber) -> Response {
  database.write(request, caller, (state, tx) => {
    building.connect(edit state, number, other)
    room_reply(state, number, tx.now)
  })
}

fn remove_door(
  caller: Manager,
  request: Request,
  number: RoomNumber,
  other: RoomNumber,
) -> Response {
  database.write(request, caller, (state, tx) => {
    building.disconnect(edit state, number, other)
    room_reply(state, number, tx.now)
  })
}

// With no time, the guest has just left. `arrival` is their party's id.
data Departure is Json { at: Time?, arrival: Text? }

fn post_departure(caller: Desk, request: Request, number: RoomNumber, form: Departure) -> Response {
  database.write(request, caller.by, (state, tx) => {
    departures.post_departure(
      edit state,
      number,
      form.at else tx.now,
      form.arrival,
      tx.now,
    ) catch WrongGuest(present) {
      return wrong_guest(present)
    }

    room_reply(state, number, tx.now)
  })
}

data WrongGuestReply is Json { error: Text, message: Text, arrival: Text, name: Text }

// Like any other refusal, but it also says whose room it is.
pub fn wrong_guest(present: WrongGuest) -> Response {
  WrongGuest { arrival, name } = present
  refusal = Refusal.wrong_guest
  reply = WrongGuestReply { error: refusal.name, message: "{refusal.message}", arrival, name }
  http.json(refusal.status, json.encode(reply))
}

fn cancel_departure(caller: Desk, request: Request, number: RoomNumber) -> Response {
  database.write(request, caller.by, (state, tx) => {
    departures.cancel_departure(edit state, number)
    room_reply(state, number, tx.now)
  })
}
