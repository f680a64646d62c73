import random
import tasks
import /src/arrival { Held, Needs }
import /src/building
import /src/desk/services
import /src/room { RoomNumber }
import /src/shift { Shift, Terms }
import /src/state { noon, put_arrival, put_room }
import ./hotels { two_day_hotel }

// Its only attendant who isn't in a room may start late, and have few points.
fn short_staffed_hotel(seed: u64) -> State {
  var rng = random.new(seed), hotel = two_day_hotel(seed)
  starts_at = noon + 20m * rng.below(3)
  hotel.shifts.put("bo", Shift(Terms { starts_at, ends_at: noon + 8h, max_points: rng.below(30) }))
  hotel
}

// By the ready times that the desk is shown, and counting none as next year.
fn gains_from(legs: [Leg], times: Forecast) -> List<Duration> {
  next_year = noon + 24h * 365
  legs.map(leg => {
    if leg.from.is_empty() { return forever }
    (times.ready_at(leg.from) else next_year) - (times.ready_at(leg.to) else next_year)
  })
}

test "by the ready times, a suggested swap helps someone or delays nobody" {
  set_time_limit(120s)
  for seed in 0..5_000 {
    hotel = short_staffed_hotel(u64(seed))
    Plan { placements, swaps, times } = Plan(hotel, noon)
    for legs in swaps {
      gains = gains_from(legs, times)
      expect gains.any(gain => gain >= 5m) or gains.all(gain => gain >= 0s)
    }

    // No swap that helps is lost, and shortages are counted for just the ones that are suggested.
    for legs in suggestions.swaps_for(matching.place(hotel, noon)) {
      if gains_from(legs, times).any(gain => gain >= 5m) { expect swaps.has(legs) }
    }

    expect suggestions.swaps_for(placements) == swaps
  }
}

// A test counts CPU time in steps, so its limit is the same on any machine. The built server takes
// far less.
fn plan_quickly(hotel: State) -> Plan {
  tasks.isolated(limits: tasks.Limits { cpu: :total(10s) }, () => Plan(hotel, noon))
}

// 3,000 rooms. The first 400 are in a row, have a view and have passed, and families with these
// needs hold them all. 500 guests who are due sooner would each like one.
fn crowded_hotel(needs: Needs, has_door: fn(Int) -> Bool) -> State {
  var hotel = State {}
  for number in 0..3_000 {
    if number < 400 {
      put_room(edit hotel, number, ["view"], :passed)
    } else {
      put_room(edit hotel, number, [], :queued(noon, :departure))
    }

    if number > 0 and (number < 400 or has_door(number)) {
      building.connect(edit hotel, "{number - 1}", "{number}")
    }
  }

  for family in 0..400 / needs.size {
    rooms: Held = List.filled_by(needs.size, i => {
      RoomNumber.of("{family * needs.size + i}") else panic("digits")
    })

    put_arrival(edit hotel, "family{family}", 10h, needs, rooms)
  }

  for guest in 0..500 { put_arrival(edit hotel, "guest{guest}", 1h, [[]], []) }

  hotel
}

test "a plan is quick when hundreds want the rooms of families that can't move" {
  set_time_limit(120s)
  plan = plan_quickly(crowded_hotel([[], [], [], ["view"]], _ => true))
  expect plan.placements.count(placement => not placement.rooms.is_empty()) == 600
}

test "a plan is quick whatever the families need, and wherever the doors are" {
  set_time_limit(120s)
  needs: Needs = each([["view"]], [[], []], [["view"], []], [[], [], []], [[], [], [], []])
  row_size = each(1, 2, 3, 3_000)
  expect plan_quickly(crowded_hotel(needs, number => number % row_size != 0)).placements.size
    == 500 + 400 / needs.size
}

test "a plan is quick when thousands are stranded in the lobby, and a swap frees a room for one" {
  set_time_limit(120s)
  var hotel = State {}
  for number in 0..2_997 { put_room(edit hotel, number, [], :passed) }
  put_room(edit hotel, 2_997, ["king", "accessible"], :queued(noon, :departure))
  put_room(edit hotel, 2_998, ["king"], :passed)
  put_room(edit hotel, 2_999, ["king"], :queued(noon + 1h, :departure))
  put_arrival(edit hotel, "kim", 30m, [["king"]], ["2997"])
  put_arrival(edit hotel, "pat", 6h, [["king"]], ["2998"])
  for guest in 0..5_998 {
    due_in = if guest < 3_000 { 0s } else { 20h }
    put_arrival(edit hotel, guest.zero_pad(4), due_in, [["accessible"]], [])
  }

  expect plan_quickly(hotel).placements[0].rooms == ["2997"]
}

test "a plan is quick whatever points the crew has, while it waits for doors to open" {
  set_time_limit(120s)
  var hotel = State {}
  for number in 0..3_000 {
    put_room(edit hotel, number, [], :queued(noon + 6s * number, :departure))
  }

  step = each(-1, 0, 1)
  for at in 0..1_000 {
    terms = Terms { starts_at: noon, ends_at: noon + 8h, max_points: 2_000 + step * at }
    hotel.shifts.put(at.zero_pad(4), Shift(terms))
  }

  expect plan_quickly(hotel).times.ready_at(["2999"]) == noon + 6s * 2_999 + 40m
}

test "a plan is quick when every room has a service, and a departure after it" {
  set_time_limit(120s)
  var hotel = State {}
  for number in 0..3_000 {
    until = noon + 2h + 7s * number
    put_room(edit hotel, number, [], :queued(until, :departure))
    services.ask_for_service(edit hotel, "{number}", noon + 5s * number, until, none, noon)
  }

  for at in 0..each(16, 1_000) {
    terms = Terms { starts_at: noon + 1s * at, ends_at: noon + 240h, max_points: 2_000 + at }
    hotel.shifts.put(at.zero_pad(4), Shift(terms))
  }

  times = plan_quickly(hotel).times
  expect times.serviced_at("0") == noon + 20m and times.ready_at(["2999"]) is not none
}
