import /src/building
import /src/room { RoomNumber, Status }
import /src/state { noon, put_arrival, put_room, two_day_hotel }

const dirty: Status = :queued(noon, :departure)

fn planned(hotel: State) -> Text {
  place(hotel, noon).map(placement => placement.id + "=" + placement.rooms.join("+")).join(" ")
}

test "the family in the lobby gets the clean connecting rooms that two later guests held" {
  var hotel = State {}
  for number in [101, 102] { put_room(edit hotel, number, [], :passed) }
  for number in [201, 202] { put_room(edit hotel, number, [], dirty) }
  building.connect(edit hotel, "101", "102")
  building.connect(edit hotel, "201", "202")
  put_arrival(edit hotel, "family", 0s, [[], []], ["201", "202"])
  put_arrival(edit hotel, "ann", 3h, [[]], ["101"])
  put_arrival(edit hotel, "bo", 4h, [[]], ["102"])
  expect planned(hotel) == "family=101+102 ann=201 bo=202"

  // If one of them was promised something that only their room has, nobody moves.
  put_room(edit hotel, 102, ["view"], :passed)
  put_arrival(edit hotel, "bo", 4h, [["view"]], ["102"])
  expect planned(hotel) == "family=201+202 ann=101 bo=102"
}

test "a party is moved away from a closed door, unless it will open in good time" {
  var hotel = State {}
  put_room(edit hotel, 101, [], :queued(noon + 30m, :do_not_disturb))
  put_room(edit hotel, 102, [], dirty)
  put_arrival(edit hotel, "ann", 1h, [[]], ["101"])
  expect planned(hotel) == "ann=102"
  put_arrival(edit hotel, "ann", 6h, [[]], ["101"])
  expect planned(hotel) == "ann=101"
}

test "the lobby takes a clean room from a party that hasn't turned up, but not from one that has" {
  var hotel = State {}
  put_room(edit hotel, 101, [], :passed)
  put_room(edit hotel, 102, [], dirty)
  put_arrival(edit hotel, "ann", 0s, [[]], ["102"])
  put_arrival(edit hotel, "bo", -3h, [[]], ["101"])
  expect planned(hotel) == "ann=101 bo=102"
  put_arrival(edit hotel, "bo", 0s, [[]], ["101"])
  expect planned(hotel) == "ann=102 bo=101"
}

test "the only accessible room is left for the party that was promised one" {
  var hotel = State {}
  put_room(edit hotel, 101, ["accessible"], :passed)
  put_room(edit hotel, 102, [], each(dirty, :passed))
  put_arrival(edit hotel, "ann", 0s, [[]], [])
  put_arrival(edit hotel, "bo", 6h, [["accessible"]], [])
  expect planned(hotel) == "ann=102 bo=101"
}

test "next week's parties and departures aren't matched yet" {
  var hotel = State {}
  expect planned(hotel) == ""
  put_room(edit hotel, 101, [], :passed)
  put_room(edit hotel, 102, ["view"], :queued(noon + 168h, :departure))
  put_arrival(edit hotel, "ann", 168h, [[]], [])
  put_arrival(edit hotel, "bo", 1h, [["view"]], [])
  expect planned(hotel) == "bo= ann="
}

test "the lobby isn't left overnight to keep a clean room for tomorrow's party" {
  var hotel = State {}
  put_room(edit hotel, 101, ["view"], :passed)
  put_room(edit hotel, 102, [], :queued(noon + 19h, :departure))
  put_arrival(edit hotel, "ann", 0s, [[]], each([], ["102"]))
  put_arrival(edit hotel, "bo", 22h, [["view"]], [])
  expect planned(hotel) == "ann=101 bo="
}

test "the only accessible room that's free today is left for today's party that needs one" {
  var hotel = State {}
  put_room(edit hotel, 101, ["accessible"], :passed)
  put_room(edit hotel, 102, [], dirty)
  put_room(edit hotel, 103, ["accessible"], :queued(noon + 19h, :departure))
  put_arrival(edit hotel, "ann", 0s, [[]], [])
  put_arrival(edit hotel, "bo", 6h, [["accessible"]], [])
  expect planned(hotel) == "ann=102 bo=101"
}

fn could_be_ready(hotel: State, rooms: [RoomNumber], time: Moment) -> Bool {
  not rooms.is_empty() and rooms.all(number => {
    supply.soonest_ready(hotel, hotel.room(number), noon) is some(at) and at <= time
  })
}

// The rooms that the desk holds for nobody, and that would do for a party of one room on its own.
fn unheld_in_time_for(hotel: State, party: Arrival) -> List<RoomNumber> {
  numbers = hotel.rooms.all().keys().filter_map(number => RoomNumber.of(number))
  numbers.filter(number => {
    hotel.holders_of(number).is_empty()
      and hotel.suits(party.needs, [number])
      and could_be_ready(hotel, [number], max(party.due_at(noon), noon + 1h))
  })
}

// Only a party that's ahead in line can cost another its room, and only if it has no other choice.
fn check_long_wait(hotel: State, placements: [Placement], turn: Size) {
  for number in unheld_in_time_for(hotel, placements[turn].arrival) {
    taker = placements.first_where(other => other.rooms.has(number)) else continue
    if not taker.arrival.rooms.is_empty() { continue }

    needs_ahead = placements[..turn].flat_map(other => other.arrival.needs)
    expect needs_ahead.any(features => hotel.suits([features], [number]))
    expect unheld_in_time_for(hotel, taker.arrival)
      .all(spare => placements.any(other => other.rooms.has(spare)))
  }
}

test "nobody waits over four hours for a room while theirs is offered to someone who needs it less" {
  set_time_limit(120s)
  for seed in 0..5_000 {
    hotel = two_day_hotel(u64(seed))
    placements = place(hotel, noon)
    for turn, placement in placements {
      // A move that gains under five minutes isn't suggested.
      latest = placement.arrival.due_at(noon) + 4h + 5m
      if latest < noon + 24h and not could_be_ready(hotel, placement.rooms, latest) {
        check_long_wait(hotel, placements, turn)
      }
    }
  }
}
