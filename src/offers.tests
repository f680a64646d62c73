import ./arrival { Held }
import ./building
import ./state { noon, put_arrival, put_room }

// Ann is in the lobby, and her room could be ready at 12:40. Bo is due at `bo_due_in`, and his has
// passed. 103 is free, and could be ready at 13:10.
fn hotel_with(bo_due_in: Duration) -> State {
  var hotel = State {}
  put_room(edit hotel, 101, [], :queued(noon, :departure))
  put_room(edit hotel, 102, ["view"], :passed)
  put_room(edit hotel, 103, [], :queued(noon + 30m, :do_not_disturb))
  put_room(edit hotel, 104, [], :occupied)
  put_arrival(edit hotel, "ann", 0s, [[]], ["101"])
  put_arrival(edit hotel, "bo", bo_due_in, [[]], ["102"])
  hotel
}

const ann_up = Leg { arrival: "ann", from: ["101"], to: ["102"] }
const bo_down = Leg { arrival: "bo", from: ["102"], to: ["101"] }

fn is_offered(hotel: State, legs: List<Leg>) -> Bool {
  offers = Offers(hotel, [legs], noon)
  expect offers.swaps.size + offers.withheld == 1
  offers.withheld == 0
}

test "a swap that the desk would refuse is withheld" {
  var hotel = hotel_with(5h)
  expect is_offered(hotel, [ann_up, bo_down])
  expect not is_offered(hotel, [ann_up])
  expect not is_offered(hotel, [ann_up, bo_down, bo_down])
  expect not is_offered(hotel, [ann_up, Leg { ..bo_down, to: ["102"] }])
  expect not is_offered(hotel, [ann_up, Leg { ..bo_down, from: [] }])
  expect not is_offered(hotel, [ann_up, Leg { ..bo_down, to: [] }])

  put_arrival(edit hotel, "bo", 5h, [["view"]], ["102"])
  expect not is_offered(hotel, [ann_up, bo_down])
}

test "a swap that would keep a party waiting is withheld" {
  bo_to_closed_door = Leg { ..bo_down, to: ["103"] }
  expect is_offered(hotel_with(70m), [ann_up, bo_to_closed_door])
  expect not is_offered(hotel_with(69m), [ann_up, bo_to_closed_door])
  expect not is_offered(hotel_with(5h), [ann_up, Leg { ..bo_down, to: ["104"] }])

  // One that's overdue may wait for up to an hour, but one in the lobby may not.
  expect is_offered(hotel_with(-3h), [ann_up, bo_down])
  expect not is_offered(hotel_with(0s), [ann_up, bo_down])
}

test "connecting rooms are judged by all the cleaning that they still need" {
  var hotel = State {}
  for number in [101, 201, 202] { put_room(edit hotel, number, [], :queued(noon, :departure)) }
  put_room(edit hotel, 102, [], :passed)
  for first in [101, 201] { building.connect(edit hotel, "{first}", "{first + 1}") }

  (nearer, further): (Held, Held) = (["101", "102"], ["201", "202"])
  put_arrival(edit hotel, "family", 0s, [[], []], further)
  expect is_offered(hotel, [Leg { arrival: "family", from: further, to: nearer }])

  due_in = each(0s, 69m, 70m)
  put_arrival(edit hotel, "family", due_in, [[], []], nearer)
  expect is_offered(hotel, [Leg { arrival: "family", from: nearer, to: further }])
    == (due_in == 70m)
}
