import tasks
import time
import server/scenarios { Reply, kill, start, wait }
import /src/main {
  add_dirty_room, add_room, ask_for_service, ask_for_services, book, hire, make_next_ready,
  move_party, post_departure, put_on_shift,
}

import ./guests { Hotel, expect_wrong_guest, with_lee }

with scenarios

fn Hotel.status_of(self, number: Int) -> Text { @desk.get("/rooms/{number}").text_at("status") }

fn Hotel.expect_queued(self, number: Int, from: Str) {
  room = @desk.get("/rooms/{number}")
  expect room.text_at("status") == "queued" and room.text_at("reason") == "departure"
  expect room.text_at("from") == from
}

// Returns the time of the move.
fn Hotel.move(self, party: Str, to: [Int]) -> Text {
  reply = move_party(@desk, party, to)
  expect reply.status() == 200
  reply.text_at("released_at")
}

// The move has to leave the party and every room as they were.
fn Hotel.expect_refused(self, party: Str, to: [Int], status: Int, code: Str) {
  paths: List<Text> = ["/rooms", "/arrivals/{party}"]
  before = paths.map(path => @desk.get(path).body)
  reply = move_party(@desk, party, to)
  expect reply.status() == status and reply.text_at("error") == code
  expect paths.map(path => @desk.get(path).body) == before
}

// As well as Lee, a family has 201 and 202, and 301 and 302 have passed. The scene is given its id.
fn with_family(scene: fn(Hotel, Text)) {
  with_lee((hotel, _) => {
    for first in [201, 301] { hotel.add_passed([first, first + 1]) }
    scene(hotel, hotel.check_in([201, 202]))
  })
}

fn time_at(reply: Reply, field: Str) -> Moment {
  time.parse(reply.text_at(field)) else panic("a time")
}

test "a move occupies the new room, and queues the old one from now" {
  with_lee((hotel, lee) => {
    wait(10m)
    asked_at = Clock.now()
    moved = move_party(hotel.desk, lee, [102])
    expect moved.status() == 200 and moved.json_at("rooms") == `["102"]`
    expect asked_at - 1ms <= time_at(moved, "released_at") <= Clock.now()
    expect hotel.status_of(102) == "occupied"
    hotel.expect_queued(101, moved.text_at("released_at"))

    kill()
    start([])
    expect hotel.desk.get("/arrivals/{lee}").body == moved.body

    ann = put_on_shift(hotel.boss, "ann", 48)
    ann.expect_given(101, "departure")
    expect ann.points() == 3
  })
}

test "a family moves to as many rooms as it has" {
  with_family((hotel, family) => {
    wrong: List<List<Int>> = [[], [301], [301, 302, 102], [301, 302, 102, 101, 999]]
    for to in wrong { hotel.expect_refused(family, to, 400, "wrong_count") }

    moved_at = hotel.move(family, [301, 302])
    for number in 301..=302 { expect hotel.status_of(number) == "occupied" }
    for number in 201..=202 { hotel.expect_queued(number, moved_at) }
  })
}

test "only the desk moves a party, once it's released, and to a room that isn't occupied" {
  with_lee((hotel, lee) => {
    kim = book(hotel.desk, 1h, `[["king"]]`)
    add_room(hotel.boss, 103, ["king"])
    hotel.expect_refused(kim, [102], 409, "not_released")
    hotel.expect_refused("nobody", [102], 404, "no_such_arrival")
    hotel.expect_refused(lee, [999], 404, "no_such_room")
    for number in [103, 101] { hotel.expect_refused(lee, [number], 409, "room_occupied") }
    for other in [hotel.cleaner, hire(hotel.boss, "ivy", :inspector)] {
      expect move_party(other.client, lee, [102]).status() == 403
    }

    expect hotel.desk.get("/arrivals/{lee}").json_at("rooms") == `["101"]`
    expect hotel.status_of(101) == "occupied" and hotel.status_of(102) == "passed"
  })
}

test "a waiting service is removed by a move, and doesn't follow the guest" {
  with_lee((hotel, lee) => {
    expect ask_for_service(hotel.desk, 101).status() == 200
    _ = hotel.move(lee, [102])
    expect not hotel.desk.get("/rooms").contains(`"service"`)
    expect ask_for_services(hotel.desk).json_at("rooms") == `[]`
  })
}

test "a service that's under way is finished before the room that was left is given out" {
  with_lee((hotel, lee) => {
    (ann, bob) = (put_on_shift(hotel.boss, "ann", 48), put_on_shift(hotel.boss, "bob", 48))
    expect ask_for_service(hotel.desk, 101).status() == 200
    ann.expect_given(101, "service")
    _ = hotel.move(lee, [102])

    closed = bob.ask()
    expect closed.text_at("answer") == "doors_closed"
    expect 19m < time_at(closed, "ask_again_at") - Clock.now() <= 20m
    expect ann.client.post("/rooms/101/cleaned", "").status() == 200
    expect ann.points() == 2
    bob.expect_given(101, "departure")
  })
}

test "a party can be moved again, and is the present party of its last room" {
  with_lee((hotel, lee) => {
    hotel.add_passed([103])
    (first, second) = (hotel.move(lee, [102]), hotel.move(lee, [103]))
    hotel.expect_queued(101, first)
    hotel.expect_queued(102, second)
    expect hotel.status_of(103) == "occupied"
    expect post_departure(hotel.desk, 103, none).text_at("arrival") == lee
    expect post_departure(hotel.desk, 103, lee).status() == 200
  })
}

test "a party is moved only to a room that has passed" {
  with_lee((hotel, lee) => {
    add_dirty_room(hotel.boss, 103, ["king"])
    hotel.expect_refused(lee, [103], 409, "not_passed")
    hotel.cleaner.expect_given(103, "departure")
    hotel.expect_refused(lee, [103], 409, "not_passed")
    expect hotel.cleaner.clean_next_room() == "103"
    hotel.expect_refused(lee, [103], 409, "not_passed")

    expect hotel.boss.post("/rooms/102/return", `{"fault":"dust"}`).status() == 200
    hotel.expect_refused(lee, [102], 409, "not_passed")
    expect post_departure(hotel.desk, 101, lee, 20h).status() == 200
    hotel.expect_refused(lee, [101], 409, "not_passed")
  })
}

test "a move keeps every feature and door that was promised" {
  with_family((hotel, family) => {
    for to in [[301, 102], [301, 301]] { hotel.expect_refused(family, to, 409, "promise_broken") }
    add_room(hotel.boss, 302, ["twin"])
    hotel.expect_refused(family, [301, 302], 409, "promise_broken")
  })
}

test "a move doesn't take a room that's held for another party, but may leave one" {
  with_lee((hotel, lee) => {
    kim = book(hotel.desk, 48h, `[["king"]]`, `["102"]`)
    hotel.expect_refused(lee, [102], 409, "room_held")
    expect hotel.desk.patch("/arrivals/{kim}", `{"rooms":["101"]}`).status() == 200
    _ = hotel.move(lee, [102])
    expect hotel.desk.post("/arrivals/{kim}/release", "").text_at("error") == "not_passed"
  })
}

test "a party isn't moved once its room is being turned over, or has gone to another" {
  with_lee((hotel, lee) => {
    expect post_departure(hotel.desk, 101, lee).status() == 200
    hotel.cleaner.expect_given(101, "departure")
    hotel.expect_refused(lee, [102], 409, "already_vacated")
    expect make_next_ready(hotel.boss, hotel.cleaner) == "101"
    for number in 101..=102 { hotel.expect_refused(lee, [number], 409, "already_vacated") }

    kim = hotel.check_in([101])
    hotel.expect_refused(lee, [102], 409, "wrong_guest")
    expect move_party(hotel.desk, lee, [102]).text_at("arrival") == kim
  })
}

test "a family isn't moved if just its second room, old or new, stands in the way" {
  with_family((hotel, family) => {
    match each(0..4) {
      0 => {
        expect hotel.boss.post("/rooms/302/return", `{"fault":"dust"}`).status() == 200
        hotel.expect_refused(family, [301, 302], 409, "not_passed")
      }
      1 => {
        _ = book(hotel.desk, 1h, `[[]]`, `["302"]`)
        hotel.expect_refused(family, [301, 302], 409, "room_held")
      }
      2 => {
        expect post_departure(hotel.desk, 202, family).status() == 200
        hotel.cleaner.expect_given(202, "departure")
        hotel.expect_refused(family, [301, 302], 409, "already_vacated")
      }
      else => {
        expect hotel.boss.delete("/rooms/202").status() == 204
        hotel.expect_refused(family, [301, 302], 404, "no_such_room")
      }
    }
  })
}

test "a move with several faults gets the first refusal" {
  with_family((hotel, family) => {
    kim = book(hotel.desk, 1h, `[[]]`, `["302"]`)
    hotel.expect_refused("nobody", [1, 2, 3, 4, 5], 404, "no_such_arrival")
    hotel.expect_refused(kim, [1, 2, 3, 4, 5], 409, "not_released")
    hotel.expect_refused(family, [999], 400, "wrong_count")
    hotel.expect_refused(family, [101, 999], 404, "no_such_room")

    expect hotel.boss.post("/rooms/302/return", `{"fault":"dust"}`).status() == 200
    hotel.expect_refused(family, [302, 101], 409, "room_occupied")
    hotel.expect_refused(family, [302, 102], 409, "promise_broken")
    hotel.expect_refused(family, [302, 301], 409, "room_held")
  })
}

test "a party is remembered for a day after its last move" {
  with_lee((hotel, lee) => {
    hotel.add_passed([103])
    wait(23h)
    _ = hotel.move(lee, [102])
    wait(23h)
    expect post_departure(hotel.desk, 102, "another").text_at("arrival") == lee
    wait(2h)
    hotel.expect_refused(lee, [103], 404, "no_such_arrival")

    // This is what README.md tells the desk to do.
    _ = hotel.check_in([103])
    expect post_departure(hotel.desk, 102, none).status() == 200
  })
}

test "a checkout that's still to come goes with the guest" {
  with_lee((hotel, lee) => {
    checkout = post_departure(hotel.desk, 101, none, 20h).text_at("from")
    hotel.expect_queued(101, hotel.move(lee, [102]))
    hotel.expect_queued(102, checkout)

    ann = put_on_shift(hotel.boss, "ann", 48)
    expect ann.clean_next_room() == "101"
    expect ann.ask().text_at("answer") == "doors_closed"
  })
}

test "each room's checkout goes to the matching new room, however soon it is" {
  with_family((hotel, family) => {
    hotel.add_passed([401, 402])
    checkout = post_departure(hotel.desk, 201, family, each(1m, 20h)).text_at("from")
    _ = hotel.move(family, [302, 301])
    hotel.expect_queued(302, checkout)
    expect hotel.status_of(301) == "occupied"

    _ = hotel.move(family, [401, 402])
    hotel.expect_queued(401, checkout)
    expect hotel.status_of(402) == "occupied"
  })
}

test "a departure that's already due doesn't go with the guest, and nor does a do-not-disturb" {
  with_lee((hotel, lee) => {
    expect post_departure(hotel.desk, 101, lee).status() == 200
    if each(false, true) {
      hotel.cleaner.expect_given(101, "departure")
      expect hotel.cleaner.client.post("/rooms/101/do-not-disturb", "").status() == 200
    }

    hotel.expect_queued(101, hotel.move(lee, [102]))
    expect hotel.status_of(102) == "occupied"
  })
}

test "whatever fails, a family is moved whole or not at all" {
  set_time_limit(5m)
  with_family((hotel, family) => {
    checkout = post_departure(hotel.desk, 202, family, 20h).text_at("from")
    before = hotel.desk.get("/rooms").body
    reply = simulate(() => hotel.desk.post("/arrivals/{family}/move", `{"to":["301","302"]}`))

    party = hotel.desk.get("/arrivals/{family}")
    if party.json_at("rooms") == `["201","202"]` {
      expect reply.end is not :status(200) and hotel.desk.get("/rooms").body == before
      return
    }

    expect party.json_at("rooms") == `["301","302"]` and hotel.status_of(301) == "occupied"
    hotel.expect_queued(302, checkout)
    for number in 201..=202 { hotel.expect_queued(number, party.text_at("released_at")) }
  })
}

test "when two moves, a hold and a return race for one room, no party shares it or gets it dirty" {
  with_lee((hotel, lee) => {
    hotel.add_passed([103])
    parties = [lee, hotel.check_in([103])]
    (kim, rival) = (book(hotel.desk, 1h, `[[]]`), each("hold", "return"))
    statuses = simulate(only: [], () => tasks.map_index(3, i => {
      if i < 2 { return move_party(hotel.desk, parties[i], [102]).status() }
      if rival == "hold" {
        return hotel.desk.patch("/arrivals/{kim}", `{"rooms":["102"]}`).status()
      }

      hotel.boss.post("/rooms/102/return", `{"fault":"a leak"}`).status()
    }))

    // An occupied room can be held for its next party, so a hold that comes second succeeds too.
    if rival == "return" {
      expect statuses.sorted() == [200, 409, 409]
    } else {
      expect statuses[2] == 200 and statuses[..2].sorted() is [200 | 409, 409]
    }

    for i, number in [101, 103] {
      (rooms, status) = if statuses[i] == 200 {
        ("102", "queued")
      } else {
        ("{number}", "occupied")
      }

      expect hotel.desk.get("/arrivals/{parties[i]}").text_at("rooms.0") == rooms
      expect hotel.status_of(number) == status
    }
  })
}

test "when one party is moved twice at once, the room in between is queued too" {
  with_lee((hotel, lee) => {
    hotel.add_passed([103])
    _ = simulate(only: [], () => tasks.map_index(2, i => hotel.move(lee, [102 + i])))
    last = hotel.desk.get("/arrivals/{lee}").text_at("rooms.0")
    for number in 101..=103 {
      expect hotel.status_of(number) == if "{number}" == last { "occupied" } else { "queued" }
    }
  })
}

test "once a later party has moved out of a room, it has no present party" {
  with_lee((hotel, lee) => {
    hotel.add_passed([103])
    kim = hotel.turn_over(101, lee)
    _ = hotel.move(kim, [102])
    for named in [some(kim), none] {
      expect post_departure(hotel.desk, 101, named, 15m).status() == 200
    }

    hotel.expect_refused(lee, [103], 409, "already_vacated")
    expect hotel.status_of(103) == "passed"
  })
}

test "a party that has left can't be moved once the next is deleted, even after a restart" {
  with_lee((hotel, pat) => {
    sam = hotel.turn_over(101, pat, "Sam")
    checkout = post_departure(hotel.desk, 101, none, 20h).text_at("from")
    hotel.expect_refused(pat, [102], 409, "wrong_guest")

    expect hotel.desk.delete("/arrivals/{sam}").status() == 204
    hotel.expect_refused(pat, [102], 409, "already_vacated")
    kill()
    start([])
    hotel.expect_refused(pat, [102], 409, "already_vacated")

    hotel.expect_queued(101, checkout)
    expect hotel.status_of(102) == "passed"
    expect put_on_shift(hotel.boss, "ann", 48).ask().text_at("answer") == "doors_closed"
  })
}

test "a party that has left can't be moved once its room has been removed and added again" {
  with_lee((hotel, lee) => {
    kim = hotel.turn_over(101, lee)
    expect hotel.boss.delete("/rooms/101").status() == 204
    add_room(hotel.boss, 101, ["king"])
    expect hotel.desk.delete("/arrivals/{kim}").status() == 204
    hotel.expect_refused(lee, [102], 409, "already_vacated")
  })
}

test "when the last of a room's three parties is deleted, neither of the others is in it again" {
  with_lee((hotel, lee) => {
    kim = hotel.turn_over(101, lee)
    sam = hotel.turn_over(101, kim, "Sam")
    expect_wrong_guest(move_party(hotel.desk, lee, [102]), sam, "Sam")

    expect hotel.desk.delete("/arrivals/{sam}").status() == 204
    for party in [lee, kim] { hotel.expect_refused(party, [102], 409, "already_vacated") }
    expect hotel.desk.put("/rooms/101/departure", `{}`).status() == 200
  })
}

test "a family that has left one room is still in the other, and `wrong_guest` comes first" {
  with_family((hotel, family) => {
    expect hotel.desk.delete("/arrivals/{hotel.turn_over(201, family)}").status() == 204
    hotel.expect_refused(family, [301, 302], 409, "already_vacated")
    expect post_departure(hotel.desk, 202, none).text_at("arrival") == family

    sam = hotel.turn_over(202, family, "Sam")
    hotel.expect_refused(family, [301, 302], 409, "wrong_guest")
    expect move_party(hotel.desk, family, [301, 302]).text_at("arrival") == sam
  })
}

test "a party that's given a room anew is its present party again" {
  with_lee((hotel, lee) => {
    _ = hotel.move(lee, [102])
    expect make_next_ready(hotel.boss, hotel.cleaner) == "101"
    expect post_departure(hotel.desk, 101, hotel.check_in([101])).status() == 200
    expect make_next_ready(hotel.boss, hotel.cleaner) == "101"

    _ = hotel.move(lee, [101])
    expect post_departure(hotel.desk, 101, none).text_at("arrival") == lee
    expect make_next_ready(hotel.boss, hotel.cleaner) == "102"
    _ = hotel.move(lee, [102])
  })
}

test "a party isn't moved while its old room has a fault" {
  with_lee((hotel, lee) => {
    expect post_departure(hotel.desk, 101, lee).status() == 200
    expect hotel.cleaner.clean_next_room() == "101"
    expect hotel.boss.post("/rooms/101/return", `{"fault":"dust"}`).status() == 200
    hotel.expect_refused(lee, [102], 409, "already_vacated")
    expect hotel.desk.get("/rooms/101").text_at("fault") == "dust"
  })
}

test "a move gets `already_vacated` for its old room's fault before `wrong_guest` for its party" {
  with_lee((hotel, lee) => {
    kim = hotel.turn_over(101, lee)
    expect post_departure(hotel.desk, 101, kim).status() == 200
    expect hotel.cleaner.clean_next_room() == "101"
    expect hotel.boss.post("/rooms/101/return", `{"fault":"dust"}`).status() == 200
    hotel.expect_refused(lee, [102], 409, "already_vacated")

    expect hotel.desk.delete("/rooms/101/departure").status() == 200
    expect_wrong_guest(move_party(hotel.desk, lee, [102]), kim, "Kim")
  })
}

test "calling off a returned room's departure clears its fault, and lets its guest move" {
  with_lee((hotel, lee) => {
    expect post_departure(hotel.desk, 101, lee).status() == 200
    expect hotel.cleaner.clean_next_room() == "101"
    expect hotel.boss.post("/rooms/101/return", `{"fault":"dust"}`).status() == 200

    called_off = hotel.desk.delete("/rooms/101/departure")
    expect called_off.text_at("status") == "occupied" and not called_off.contains("fault")
    expect ask_for_service(hotel.desk, 101).status() == 200
    hotel.cleaner.expect_given(101, "service")
    expect not hotel.cleaner.ask().contains("fault")
    _ = hotel.move(lee, [102])
  })
}
