// Random hotels for the planner's tests.
import random
import /src/arrival { Arrival, Held, Needs }
import /src/building
import /src/housekeeping
import /src/room { Features, Layout, Room, RoomNumber, Status }
import /src/shift { Shift, Terms }
import /src/state { State, day_shift, noon, put_arrival, put_room, put_status }

// A small hotel in any state, with few features so that parties compete for rooms.
pub fn random_hotel(seed: u64) -> State {
  kinds: List<Features> = [[], [], ["king"], ["view"], ["king", "view"]]
  statuses: List<Status> = [
    :occupied,
    :queued(noon, :departure),
    :queued(noon, :departure),
    :queued(noon + 25m, :do_not_disturb),
    :queued(noon + 3h, :departure),
    :cleaned(noon),
    :passed,
  ]
  times = [0s, 0s, -2h, 20m, 90m, 5h, 48h]
  numbers = [101, 102, 103, 104, 201, 202, 203, 204, 501, 502, 503, 504]

  var rng = random.new(seed), hotel = State {}
  for at, number in numbers {
    put_room(edit hotel, number, kinds[rng.below(kinds.size)], statuses[rng.below(statuses.size)])
    if at > 0 and rng.below(3) > 0 {
      building.connect(edit hotel, "{numbers[at - 1]}", "{number}")
    }
  }

  var next = 0
  while next + 3 <= numbers.size {
    size = [1, 1, 1, 2, 3][rng.below(5)]
    needs: Needs = List.filled_by(size, _ => kinds[rng.below(4)])
    row: Held =
      numbers[next..next + size].map(number => RoomNumber.of("{number}") else panic("digits"))
    is_held = hotel.suits(needs, row) and rng.below(5) > 0
    put_arrival(
      edit hotel,
      "party{next}",
      times[rng.below(times.size)],
      needs,
      if is_held { row } else { [] },
    )
    next += size + rng.below(2)
  }

  hotel
}

// A random hotel whose rooms differ in points. Some are being cleaned, and times aren't round.
pub fn uneven_hotel(seed: u64) -> State {
  var rng = random.new(~seed), hotel = random_hotel(seed)
  for (number, room) in hotel.rooms.all().to_list() {
    layout = Layout { ..room.layout, points: 1 + rng.below(6) }
    hotel.rooms.put(number, Room { ..room, layout })
    :queued(opens_at, reason) = room.status else continue
    put_status(edit hotel, number, :queued(opens_at + 1m * (rng.below(40) - 20), reason))

    started_at = noon - 1m * rng.below(30)
    if rng.below(3) == 0 {
      put_status(edit hotel, number, :queued(started_at, reason))
      housekeeping.add_shift(edit hotel, number, Terms { ..day_shift, starts_at: started_at }, noon)
      housekeeping.assign(edit hotel, number, number, started_at)
    }
  }

  for (id, party) in hotel.arrivals.all().to_list() {
    hotel.arrivals.put(id, Arrival { ..party, arrives_at: party.arrives_at + 1m * rng.below(30) })
  }

  hotel
}

// An uneven hotel in which some departures and arrivals are up to a day later.
pub fn two_day_hotel(seed: u64) -> State {
  var rng = random.new(seed +% 1), hotel = uneven_hotel(seed)
  for (number, room) in hotel.rooms.all().to_list() {
    :queued(opens_at, :departure) = room.status else continue
    if rng.below(2) == 0 {
      put_status(edit hotel, number, :queued(opens_at + 1h * rng.below(24), :departure))
    }
  }

  for (id, party) in hotel.arrivals.all().to_list() {
    arrives_at = party.arrives_at + 1h * rng.below(24)
    if rng.below(2) == 0 { hotel.arrivals.put(id, Arrival { ..party, arrives_at }) }
  }

  hotel
}

// A hotel with more parties than rooms for them. Those in the lobby came up to six hours ago.
pub fn overbooked_hotel(seed: u64) -> State {
  kinds: List<Features> = [[], ["king"], ["view"], ["king", "view"]]
  var rng = random.new(seed +% 2), hotel = two_day_hotel(seed)
  for extra in 0..1 + rng.below(5) {
    needs: Needs = List.filled_by([1, 1, 1, 2, 3][rng.below(5)], _ => kinds[rng.below(kinds.size)])
    put_arrival(edit hotel, "extra{extra}", [0s, 0s, 3h, 20h][rng.below(4)], needs, [])
  }

  for (id, party) in hotel.arrivals.all().to_list() {
    if party.in_lobby_since is none { continue }
    hotel.arrivals.put(id, Arrival { ..party, in_lobby_since: noon - 10m * rng.below(37) })
  }

  hotel
}

// One corridor of uneven rooms, most of them clean or open, and families that hold some of them.
pub fn family_hotel(seed: u64, families: Size) -> State {
  var rng = random.new(seed), hotel = State {}
  for number in 101..=112 {
    (points, status) = (1 + rng.below(6), Status.queued(noon - 1h, :departure))
    hotel.rooms.put("{number}", Room { layout: Layout { floor: 1, points, features: [] }, status })
    if number > 101 and rng.below(8) > 0 {
      building.connect(edit hotel, "{number - 1}", "{number}")
    }

    match rng.below(12) {
      0..=3 => put_status(edit hotel, "{number}", :passed)
      4 => put_status(edit hotel, "{number}", :cleaned(noon))
      5 => {
        put_status(edit hotel, "{number}", :passed)
        expect hotel.rooms.update("{number}", room => room.send_back("dust", noon))
      }
      6 => {
        hotel.shifts.put("{number}", Shift(Terms { ..day_shift, starts_at: noon - 1h }))
        housekeeping.assign(edit hotel, "{number}", "{number}", noon - 1m * rng.below(40))
      }
      7 => put_status(edit hotel, "{number}", :queued(noon + 1m * rng.below(90), :departure))
      else => {}
    }
  }

  for family in 0..families {
    size = 2 + rng.below(3)
    needs: Needs = List.filled_by(size, _ => [])
    row: Held =
      List.filled_by(size, i => { RoomNumber.of("{101 + 4 * family + i}") else panic("digits") })

    is_held = hotel.suits(needs, row) and rng.below(5) > 0
    due_in = [0s, 0s, 40m, 3h][rng.below(4)]
    put_arrival(edit hotel, "family{family}", due_in, needs, if is_held { row } else { [] })
  }

  hotel
}
