import tasks
import server/scenarios { anonymous, kill, start }
import /src/main {
  add_dirty_room, add_room, book, departure_form, hire, make_next_ready, put_on_shift, with_hotel,
}

import /src/access { Role }
import ./guests { expect_wrong_guest, with_lee }

with scenarios

const king = `{"floor":1,"points":3,"features":["king"]}`

test "a manager adds a room, which starts as occupied" {
  with_hotel(boss => {
    expect anonymous().put("/rooms/101", king).status() == 401
    expect boss.put("/rooms/101", king).text_at("status") == "occupied"
  })
}

test "a room's number, points and features are checked" {
  with_hotel(boss => {
    expect boss.put("/rooms/12A", king).status() == 404
    expect boss.put("/rooms/101", king.replace("3", "0")).text_at("field") == "points"
    expect boss.put("/rooms/101", king.replace("king", "King")).text_at("field") == "features[0]"
  })
}

test "the desk posts a departure, moves it and calls it off" {
  with_hotel(boss => {
    add_room(boss, 101, ["king"])
    desk = hire(boss, "dee", :desk).client
    expect desk.put("/rooms/102/departure", `{}`).text_at("error") == "no_such_room"
    expect desk.put("/rooms/101/departure", `{}`).text_at("status") == "queued"

    late = desk.put("/rooms/101/departure", `{"at":"2027-03-01T14:00:00+01:00"}`)
    expect late.text_at("from") == "2027-03-01T13:00:00.000Z"

    // A new layout doesn't take the room out of the queue.
    expect boss.put("/rooms/101", king).text_at("status") == "queued"
    expect desk.delete("/rooms/101/departure").text_at("status") == "occupied"
  })
}

test "a door connects two rooms both ways, and a room has at most two" {
  with_hotel(boss => {
    for number in 101..=104 { add_room(boss, number, []) }
    expect boss.put("/rooms/102/doors/102", "").text_at("error") == "door_to_itself"
    expect boss.put("/rooms/102/doors/999", "").status() == 404
    for other in [101, 103, 103] {
      expect boss.put("/rooms/102/doors/{other}", "").status() == 200
    }

    expect boss.put("/rooms/104/doors/102", "").text_at("error") == "too_many_doors"
    expect boss.get("/rooms/101").json_at("connects_to") == `["102"]`

    expect boss.delete("/rooms/101/doors/102").status() == 200
    expect boss.get("/rooms").json_at("rooms.1.connects_to") == `["103"]`

    expect boss.delete("/rooms/103").status() == 204
    expect boss.get("/rooms/102").json_at("connects_to") == `[]`
  })
}

test "the last guest's departure is refused once the room has gone to the next" {
  with_lee((hotel, lee) => {
    other = book(hotel.boss, 1h, `[["king"]]`)
    forms: List<Text> = [
      `{}`,
      departure_form(Clock.now() - 3h, none),
      departure_form(Clock.now() + 5h, none),
      departure_form(Clock.now() + 20h, other),
    ]

    for _ in 0..2 {
      for form in forms {
        expect_wrong_guest(hotel.boss.put("/rooms/101/departure", form), lee, "Lee")
      }

      expect hotel.boss.get("/rooms/101").text_at("status") == "occupied"
      kill()
      start([])
    }
  })
}

test "a departure is moved into a party's first six hours only by naming it" {
  with_lee((hotel, lee) => {
    posted = hotel.boss.put("/rooms/101/departure", departure_form(Clock.now() + 7h, none))
    expect posted.status() == 200
    expect_wrong_guest(hotel.boss.put("/rooms/101/departure", `{}`), lee, "Lee")
    expect hotel.boss.get("/rooms/101").text_at("from") == posted.text_at("from")

    expect hotel.boss.put("/rooms/101/departure", departure_form(none, lee)).status() == 200
    expect hotel.cleaner.next_room() == "101"
  })
}

test "a refused departure tells only the desk whose room it is, and has a message" {
  with_lee((hotel, _) => {
    role = each(Role.attendant, Role.inspector, Role.desk)
    reply = hire(hotel.boss, "sam", role).client.put("/rooms/101/departure", `{}`)
    expect reply.contains("Lee") == (role is :desk)
    if role is :desk {
      expect reply.text_at("message").starts_with("That room was released")
    }
  })
}

test "a departure has to name the room's latest party, if it has had one" {
  with_lee((hotel, lee) => {
    kim = hotel.turn_over(101, lee)
    expect_wrong_guest(
      hotel.boss.put("/rooms/101/departure", departure_form(none, lee)),
      kim,
      "Kim",
    )
    expect hotel.boss.put("/rooms/101/departure", departure_form(none, kim)).status() == 200

    add_room(hotel.boss, 103, ["king"])
    expect hotel.boss.put("/rooms/103/departure", departure_form(none, lee)).status() == 200
  })
}

test "a cleaned room is refused as vacated whoever is named, and a departure can be called off" {
  with_lee((hotel, lee) => {
    expect hotel.boss.put("/rooms/101/departure", departure_form(none, lee)).status() == 200
    expect hotel.cleaner.clean_next_room() == "101"
    expect hotel.boss.put("/rooms/101/departure", departure_form(none, each(none, "other")))
        .text_at("error")
      == "already_vacated"
    expect hotel.boss.delete("/rooms/101/departure").text_at("status") == "occupied"
  })
}

test "when a late departure races with a release, the new party's room isn't queued" {
  with_hotel(boss => {
    add_dirty_room(boss, 101, [])
    id = book(boss, 1h, `[[]]`, `["101"]`)
    expect make_next_ready(boss, put_on_shift(boss, "ann", 9)) == "101"
    statuses = simulate(only: [], () => tasks.map_index(2, i => {
      if i == 0 { return boss.post("/arrivals/{id}/release", "").status() }
      boss.put("/rooms/101/departure", `{}`).status()
    }))

    expect statuses == [200, 409]
    expect boss.get("/rooms/101").text_at("status") == "occupied"
  })
}
