import random
import ./building
import ./arrival { Held, Needs }
import ./room { Layout, Status }

// These build a hotel for tests that need no server.
pub const noon = Moment.from_seconds(1_803_902_400)  // on 2027-03-01

// A room of 3 points, whose floor is its number's hundreds.
pub fn put_room(edit hotel: State, number: Int, features: Features, status: Status) {
  hotel.rooms.put("{number}", Room {
    layout: Layout { floor: number / 100, points: 3, features },
    status,
  })
}

// A party that's due at noon is in the lobby.
pub fn put_arrival(edit hotel: State, id: Str, due_in: Duration, needs: Needs, rooms: Held) {
  in_lobby_since: Moment? = if due_in == 0s { noon } else { none }
  hotel.arrivals.put(id, Arrival {
    name: "Lee",
    arrives_at: noon + due_in,
    needs,
    rooms,
    in_lobby_since,
  })
}

// A small hotel in any state, with few features so that parties compete for rooms.
pub fn random_hotel(seed: u64) -> State {
  kinds: List<Features> = [[], [], ["king"], ["view"], ["king", "view"]]
  statuses: List<Status> = [
    :occupied,
    :queued(noon, :departure),
    :queued(noon, :departure),
    :queued(noon + 25m, :do_not_disturb),
    :queued(noon + 3h, :departure),
    :cleaned(noon),
    :passed,
  ]
  times = [0s, 0s, -2h, 20m, 90m, 5h, 48h]
  numbers = [101, 102, 103, 104, 201, 202, 203, 204, 501, 502, 503, 504]

  var rng = random.new(seed), hotel = State {}
  for at, number in numbers {
    put_room(edit hotel, number, kinds[rng.below(kinds.size)], statuses[rng.below(statuses.size)])
    if at > 0 and rng.below(3) > 0 {
      building.connect(edit hotel, "{numbers[at - 1]}", "{number}")
    }
  }

  var next = 0
  while next + 3 <= numbers.size {
    size = [1, 1, 1, 2, 3][rng.below(5)]
    needs: Needs = List.filled_by(size, _ => kinds[rng.below(4)])
    row: Held =
      numbers[next..next + size].map(number => RoomNumber.of("{number}") else panic("digits"))
    is_held = hotel.suits(needs, row) and rng.below(5) > 0
    put_arrival(
      edit hotel,
      "party{next}",
      times[rng.below(times.size)],
      needs,
      if is_held { row } else { [] },
    )
    next += size + rng.below(2)
  }

  hotel
}
