import /src/arrival { Needs }
import /src/building
import /src/room { RoomNumber, Status }
import /src/state { noon, put_arrival, put_room }
import ./hotels { family_hotel, overbooked_hotel, two_day_hotel }

const dirty: Status = :queued(noon, :departure)

fn planned(hotel: State) -> Text {
  place(hotel, noon).map(placement => placement.id + "=" + placement.rooms.join("+")).join(" ")
}

test "the family in the lobby gets the clean connecting rooms that two later guests held" {
  var hotel = State {}
  for number in [101, 102] { put_room(edit hotel, number, [], :passed) }
  for number in [201, 202] { put_room(edit hotel, number, [], dirty) }
  building.connect(edit hotel, "101", "102")
  building.connect(edit hotel, "201", "202")
  put_arrival(edit hotel, "family", 0s, [[], []], ["201", "202"])
  put_arrival(edit hotel, "ann", 3h, [[]], ["101"])
  put_arrival(edit hotel, "bo", 4h, [[]], ["102"])
  expect planned(hotel) == "family=101+102 ann=201 bo=202"

  // If one of them was promised something that only their room has, nobody moves.
  put_room(edit hotel, 102, ["view"], :passed)
  put_arrival(edit hotel, "bo", 4h, [["view"]], ["102"])
  expect planned(hotel) == "family=201+202 ann=101 bo=102"
}

test "a party is moved away from a closed door, unless it will open in good time" {
  var hotel = State {}
  put_room(edit hotel, 101, [], :queued(noon + 30m, :do_not_disturb))
  put_room(edit hotel, 102, [], dirty)
  put_arrival(edit hotel, "ann", 1h, [[]], ["101"])
  expect planned(hotel) == "ann=102"
  put_arrival(edit hotel, "ann", 6h, [[]], ["101"])
  expect planned(hotel) == "ann=101"
}

test "the lobby takes a clean room from a party that hasn't turned up, but not from one that has" {
  var hotel = State {}
  put_room(edit hotel, 101, [], :passed)
  put_room(edit hotel, 102, [], dirty)
  put_arrival(edit hotel, "ann", 0s, [[]], ["102"])
  put_arrival(edit hotel, "bo", -3h, [[]], ["101"])
  expect planned(hotel) == "ann=101 bo=102"
  put_arrival(edit hotel, "bo", 0s, [[]], ["101"])
  expect planned(hotel) == "ann=102 bo=101"
}

test "the only accessible room is left for the party that was promised one" {
  var hotel = State {}
  put_room(edit hotel, 101, ["accessible"], :passed)
  put_room(edit hotel, 102, [], each(dirty, :passed))
  put_arrival(edit hotel, "ann", 0s, [[]], [])
  put_arrival(edit hotel, "bo", 6h, [["accessible"]], [])
  expect planned(hotel) == "ann=102 bo=101"
}

test "next week's parties and departures aren't matched yet" {
  var hotel = State {}
  expect planned(hotel) == ""
  put_room(edit hotel, 101, [], :passed)
  put_room(edit hotel, 102, ["view"], :queued(noon + 168h, :departure))
  put_arrival(edit hotel, "ann", 168h, [[]], [])
  put_arrival(edit hotel, "bo", 1h, [["view"]], [])
  expect planned(hotel) == "bo= ann="
}

test "the lobby isn't left overnight to keep a clean room for tomorrow's party" {
  var hotel = State {}
  put_room(edit hotel, 101, ["view"], :passed)
  put_room(edit hotel, 102, [], :queued(noon + 19h, :departure))
  put_arrival(edit hotel, "ann", 0s, [[]], each([], ["102"]))
  put_arrival(edit hotel, "bo", 22h, [["view"]], [])
  expect planned(hotel) == "ann=101 bo="
}

test "the only accessible room that's free today is left for today's party that needs one" {
  var hotel = State {}
  put_room(edit hotel, 101, ["accessible"], :passed)
  put_room(edit hotel, 102, [], dirty)
  put_room(edit hotel, 103, ["accessible"], :queued(noon + 19h, :departure))
  put_arrival(edit hotel, "ann", 0s, [[]], [])
  put_arrival(edit hotel, "bo", 6h, [["accessible"]], [])
  expect planned(hotel) == "ann=102 bo=101"
}

fn could_be_ready(hotel: State, rooms: [RoomNumber], time: Moment) -> Bool {
  not rooms.is_empty() and rooms.all(number => {
    supply.soonest_ready(hotel, hotel.room(number), noon) is some(at) and at <= time
  })
}

// The rooms that the desk holds for nobody, and that would do for a party of one room on its own.
fn unheld_in_time_for(hotel: State, party: Arrival) -> List<RoomNumber> {
  numbers = hotel.rooms.all().keys().filter_map(number => RoomNumber.of(number))
  numbers.filter(number => {
    hotel.holders_of(number).is_empty()
      and hotel.suits(party.needs, [number])
      and could_be_ready(hotel, [number], max(party.due_at(noon), noon + 1h))
  })
}

// Only a party that's ahead in line can cost another its room, and only if it has no other choice.
fn check_long_wait(hotel: State, placements: [Placement], turn: Size) {
  for number in unheld_in_time_for(hotel, placements[turn].arrival) {
    taker = placements.first_where(other => other.rooms.has(number)) else continue
    if not taker.arrival.rooms.is_empty() { continue }

    needs_ahead = placements[..turn].flat_map(other => other.arrival.needs)
    expect needs_ahead.any(features => hotel.suits([features], [number]))
    expect unheld_in_time_for(hotel, taker.arrival)
      .all(spare => placements.any(other => other.rooms.has(spare)))
  }
}

test "nobody waits over four hours for a room while theirs is offered to someone who needs it less" {
  set_time_limit(120s)
  for seed in 0..5_000 {
    hotel = two_day_hotel(u64(seed))
    placements = place(hotel, noon)
    for turn, placement in placements {
      // A move that gains under five minutes isn't suggested.
      latest = placement.arrival.due_at(noon) + 4h + 5m
      if latest < noon + 24h and not could_be_ready(hotel, placement.rooms, latest) {
        check_long_wait(hotel, placements, turn)
      }
    }
  }
}

fn cleaning_left(hotel: State, number: Str) -> Duration {
  room = hotel.room(number)
  if room.status is :queued(_, _) { return 10m * room.points_to_clean() }
  :cleaning(attendant) = room.status else return 0s
  job = hotel.shift(attendant).job else panic("it's their job")
  max(job.started_at + 10m * job.points - noon, 0s)
}

fn is_clean_or_open(hotel: State, number: Str) -> Bool {
  status = hotel.room(number).status
  status is not :occupied and not (status is :queued(opens_at, _) and noon < opens_at)
}

// Attendants are sent to the rooms of a placement even if its swap isn't suggested or made.
test "a party whose rooms are clean or open isn't steered to more cleaning for its own sake" {
  set_time_limit(120s)
  for seed in 0..2_000 {
    for hotel in [family_hotel(u64(seed), 1 + seed % 3), two_day_hotel(u64(seed))] {
      placements = place(hotel, noon)
      for Placement { id, arrival, rooms } in placements {
        own = arrival.rooms
        if own.is_empty() or not own.all(number => is_clean_or_open(hotel, number)) { continue }
        if placements.any(other => other.id != id and other.rooms.any(it => own.has(it))) {
          continue
        }

        expect rooms.sum(it => cleaning_left(hotel, it)) <= own.sum(it => cleaning_left(hotel, it))
      }
    }
  }
}

// When these rooms would have passed, if one attendant began at `start` and took them in the best
// order. It tries every order.
fn passed_at(hotel: State, rooms: [RoomNumber], start: Moment) -> Moment {
  times = rooms.map(first => {
    status = hotel.room(first).status
    if status is :occupied { return never_ready }
    opens_at = if status is :queued(from, _) { from } else { start }
    cleaned_at = max(opens_at, start) + cleaning_left(hotel, first)
    rest_at = passed_at(hotel, rooms.filter(other => other != first), cleaned_at)
    if status is :passed { rest_at } else { max(cleaned_at + 10m, rest_at) }
  })

  times.min() else start
}

pub fn soonest_for(hotel: State, rooms: [RoomNumber]) -> Moment {
  if rooms.is_empty() { never_ready } else { passed_at(hotel, rooms, noon) }
}

test "a family alone in the lobby gets the rooms that one attendant would finish first" {
  set_time_limit(120s)
  for seed in 0..1_000 {
    hotel = family_hotel(u64(seed), 1)
    Placement { arrival, rooms, .. } = place(hotel, noon)[0]
    if arrival.in_lobby_since is none { continue }

    numbers = hotel.rooms.all().keys().filter_map(number => RoomNumber.of(number))
    own_at = soonest_for(hotel, arrival.rooms)
    var best_at = never_ready
    for first in 0..=numbers.size - arrival.needs.size {
      row = numbers[first..first + arrival.needs.size]
      if hotel.suits(arrival.needs, row) { best_at = min(best_at, soonest_for(hotel, row)) }
    }

    expect soonest_for(hotel, rooms) == if best_at <= own_at - 5m { best_at } else { own_at }
  }
}

// Each way to give a party some of these rooms.
fn rows_among(hotel: State, needs: Needs, numbers: [RoomNumber]) -> List<List<RoomNumber>> {
  var rows: List<List<RoomNumber>> = [[]]
  for size in 1..=needs.size {
    longer = rows.flat_map(row => numbers.map(number => row + [number]))
    rows = longer.filter(row => hotel.suits(needs[..size], row))
  }

  rows
}

// The rooms that are offered to parties that hold none, and are behind this turn.
fn offered_behind(placements: [Placement], turn: Size) -> List<RoomNumber> {
  placements[turn + 1..]
    .filter(other => other.arrival.rooms.is_empty())
    .flat_map(other => other.rooms)
}

test "a party with no rooms isn't offered any that would suit one ahead of it in the lobby" {
  set_time_limit(120s)
  for seed in 0..5_000 {
    hotel = overbooked_hotel(u64(seed))
    placements = place(hotel, noon)
    for turn, Placement { arrival, rooms, .. } in placements {
      if arrival.in_lobby_since is none or not rooms.is_empty() { continue }
      expect rows_among(hotel, arrival.needs, offered_behind(placements, turn)).is_empty()
    }
  }
}

test "nobody's whole wait in the lobby is over four hours for a later party that holds no rooms" {
  set_time_limit(120s)
  for seed in 0..5_000 {
    hotel = overbooked_hotel(u64(seed))
    placements = place(hotel, noon)
    for turn, Placement { arrival, rooms, .. } in placements {
      ready_at = soonest_for(hotel, rooms)

      // A gain of under five minutes isn't sought, and one that shrinks to that isn't suggested.
      if ready_at <= (arrival.in_lobby_since else continue) + 4h + 5m { continue }
      for row in rows_among(hotel, arrival.needs, offered_behind(placements, turn)) {
        expect soonest_for(hotel, row) > ready_at - 10m
      }
    }
  }
}

test "a freed room goes to the lobby, whatever it and the later party hold meanwhile" {
  var hotel = State {}
  put_room(edit hotel, 101, ["king", "accessible"], dirty)
  put_room(edit hotel, 102, ["king"], :passed)
  put_room(edit hotel, 103, ["king"], :queued(noon + 1h, :departure))
  for number in 104..=105 {
    put_room(edit hotel, number, ["accessible"], each(:occupied, :queued(noon + 22h, :departure)))
  }

  put_arrival(edit hotel, "lee", 0s, [["accessible"]], each([], ["104"]))
  put_arrival(edit hotel, "kim", 30m, [["king"]], ["101"])
  put_arrival(edit hotel, "pat", 6h, [["king"]], ["102"])
  put_arrival(edit hotel, "bo", 20h, [["accessible"]], each([], ["105"]))
  expect planned(hotel).starts_with("lee=101 kim=102 pat=103 bo=")
}
