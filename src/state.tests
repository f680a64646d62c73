import ./arrival { Held, Needs }
import ./room { Layout, Status }

// These build a hotel for tests that need no server.
pub const noon = Moment.epoch() + 12h

// A room of 3 points, whose floor is its number's hundreds.
pub fn put_room(edit hotel: State, number: Int, features: Features, status: Status) {
  hotel.rooms.put("{number}", Room {
    layout: Layout { floor: number / 100, points: 3, features },
    status,
  })
}

// A party that's due at noon is in the lobby.
pub fn put_arrival(edit hotel: State, id: Str, due_in: Duration, needs: Needs, rooms: Held) {
  in_lobby_since: Moment? = if due_in == 0s { noon } else { none }
  hotel.arrivals.put(id, Arrival {
    name: "Lee",
    arrives_at: noon + due_in,
    needs,
    rooms,
    in_lobby_since,
  })
}
