import /src/desk/swaps { swap_rooms }
import /src/offers { Offers }
import /src/state { State, noon, put_arrival, put_room }
import ./hotels { family_hotel, overbooked_hotel, random_hotel, two_day_hotel, uneven_hotel }

test "legs that don't depend on each other are separate swaps" {
  var hotel = State {}
  put_room(edit hotel, 101, ["king"], :passed)
  put_room(edit hotel, 102, ["king"], :queued(noon, :departure))
  put_room(edit hotel, 103, ["twin"], :passed)
  put_arrival(edit hotel, "ann", 0s, [["king"]], ["102"])
  put_arrival(edit hotel, "bo", 1h, [["twin"]], [])
  put_arrival(edit hotel, "cy", 5h, [["king"]], ["101"])
  swaps = swaps_for(matching.place(hotel, noon))
  expect swaps.map(legs => legs.map(leg => leg.arrival).join("+")) == ["ann+cy", "bo"]
}

fn soonest_for(hotel: State, id: Str) -> Moment {
  matching.soonest_for(hotel, hotel.arrival(id).rooms)
}

// A sound suggestion is accepted, helps someone and makes nobody late.
fn check_suggestions(hotel: State) {
  proposed = swaps_for(matching.place(hotel, noon))
  expect Offers(hotel, proposed, noon).swaps == proposed

  var after_all = copy hotel
  for legs in proposed {
    var after = copy hotel
    swap_rooms(edit after, legs)
    swap_rooms(edit after_all, legs)

    for leg in legs {
      party = hotel.arrival(leg.arrival)
      in_time = if party.in_lobby_since is none { max(party.arrives_at, noon + 1h) } else { noon }
      expect soonest_for(after, leg.arrival) <= max(soonest_for(hotel, leg.arrival), in_time)
    }

    expect legs.any(leg => {
      soonest_for(after, leg.arrival) <= soonest_for(hotel, leg.arrival) - 5m
    })
  }
}

test "each suggestion is accepted, helps someone and makes nobody late" (seed: u64) {
  check_suggestions(random_hotel(seed))
}

test "suggestions are sound when rooms differ in points, and some are being cleaned" {
  set_time_limit(120s)
  for seed in 0..5_000 { check_suggestions(uneven_hotel(u64(seed))) }
}

test "suggestions are sound when some departures and arrivals are tomorrow's" {
  set_time_limit(120s)
  for seed in 0..5_000 { check_suggestions(two_day_hotel(u64(seed))) }
}

test "suggestions are sound when families compete for rows" {
  set_time_limit(120s)
  for seed in 0..2_000 { check_suggestions(family_hotel(u64(seed), 3)) }
}

test "suggestions are sound when there are too few rooms, and the lobby has waited for hours" {
  set_time_limit(120s)
  for seed in 0..5_000 { check_suggestions(overbooked_hotel(u64(seed))) }
}

test "a party that finds a readier room and has to give it up stays where it was" {
  var hotel = State {}
  put_room(edit hotel, 101, ["king"], :passed)
  for number in 102..=103 { put_room(edit hotel, number, [], :queued(noon, :departure)) }
  put_arrival(edit hotel, "ann", 1h, [[]], ["103"])
  put_arrival(edit hotel, "bo", 90m, [["king"]], [])
  expect swaps_for(matching.place(hotel, noon)) == [[Leg { arrival: "bo", from: [], to: ["101"] }]]

  check_suggestions(random_hotel(31178))  // the generated hotel that first showed this
}

test "a party that gives up a readier room isn't offered another that gains under five minutes" {
  var hotel = State {}
  put_room(edit hotel, 101, ["king"], :passed)
  put_room(edit hotel, 102, [], :queued(noon, :departure))
  gain = each(5m - 1ms, 5m)
  put_room(edit hotel, 103, [], :queued(noon + gain, :departure))
  put_arrival(edit hotel, "ann", 1h, [[]], ["103"])
  put_arrival(edit hotel, "bo", 90m, [["king"]], [])
  swaps = swaps_for(matching.place(hotel, noon))
  expect swaps.any(legs => legs.any(leg => leg.arrival == "ann")) == (gain == 5m)
}
