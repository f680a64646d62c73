// The routes that describe the building.
import json { Json }
import server/http { Request, Response }
import server/verbs { Verbs }
import /src/access { Manager }
import /src/room { Features, Floor, Layout, Points, Room, RoomNumber }
import /src/state { database }

pub fn add_routes(edit router: http.Router<Text>) { router.write("PUT /rooms/:number", put_room) }

data LayoutForm is Json { floor: Floor, points: Points, features: Features }

data RoomView is Json { number: Text, floor: Int, points: Int, features: Features, status: Text }

fn put_room(caller: Manager, request: Request, number: RoomNumber, form: LayoutForm) -> Response {
  LayoutForm { floor, points, features } = form
  database.write(request, caller, (state, _) => {
    room = Room { layout: Layout { floor, points, features } }
    state.rooms.put(number, room)
    http.json_of(200, RoomView { number, floor, points, features, status: room.status.name })
  })
}
