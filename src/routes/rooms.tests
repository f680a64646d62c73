import json
import tasks
import server/scenarios { Reply, TestClient, anonymous, kill, start }
import /src/main {
  Hired, add_dirty_room, add_room, book, departure_form, hire, make_next_ready, put_on_shift,
  with_hotel,
}

import /src/access { Role }

with scenarios

const king = `{"floor":1,"points":3,"features":["king"]}`

test "a manager adds a room, which starts as occupied" {
  with_hotel(boss => {
    expect anonymous().put("/rooms/101", king).status() == 401
    expect boss.put("/rooms/101", king).text_at("status") == "occupied"
  })
}

test "a room's number, points and features are checked" {
  with_hotel(boss => {
    expect boss.put("/rooms/12A", king).status() == 404
    expect boss.put("/rooms/101", king.replace("3", "0")).text_at("field") == "points"
    expect boss.put("/rooms/101", king.replace("king", "King")).text_at("field") == "features[0]"
  })
}

test "the desk posts a departure, moves it and calls it off" {
  with_hotel(boss => {
    add_room(boss, 101, ["king"])
    desk = hire(boss, "dee", :desk).client
    expect desk.put("/rooms/102/departure", `{}`).text_at("error") == "no_such_room"
    expect desk.put("/rooms/101/departure", `{}`).text_at("status") == "queued"

    late = desk.put("/rooms/101/departure", `{"at":"2027-03-01T14:00:00+01:00"}`)
    expect late.text_at("from") == "2027-03-01T13:00:00.000Z"

    // A new layout doesn't take the room out of the queue.
    expect boss.put("/rooms/101", king).text_at("status") == "queued"
    expect desk.delete("/rooms/101/departure").text_at("status") == "occupied"
  })
}

test "a door connects two rooms both ways, and a room has at most two" {
  with_hotel(boss => {
    for number in 101..=104 { add_room(boss, number, []) }
    expect boss.put("/rooms/102/doors/102", "").text_at("error") == "door_to_itself"
    expect boss.put("/rooms/102/doors/999", "").status() == 404
    for other in [101, 103, 103] {
      expect boss.put("/rooms/102/doors/{other}", "").status() == 200
    }

    expect boss.put("/rooms/104/doors/102", "").text_at("error") == "too_many_doors"
    expect boss.get("/rooms/101").json_at("connects_to") == `["102"]`

    expect boss.delete("/rooms/101/doors/102").status() == 200
    expect boss.get("/rooms").json_at("rooms.1.connects_to") == `["103"]`

    expect boss.delete("/rooms/103").status() == 204
    expect boss.get("/rooms/102").json_at("connects_to") == `[]`
  })
}

// Has room 101 cleaned, passed and released to a new party, and returns the party's id.
fn move_in(boss: TestClient, attendant: Hired, name: Str) -> Text {
  id = book(boss, 0s, `[["king"]]`, `["101"]`)
  expect boss.patch("/arrivals/{id}", json.object().put("name", name).finish()).status() == 200
  expect make_next_ready(boss, attendant) == "101"
  expect boss.post("/arrivals/{id}/release", "").status() == 200
  id
}

// The scene is given the manager, an attendant and Lee's id.
fn with_lee_in_101(scene: fn(TestClient, Hired, Text)) {
  with_hotel(boss => {
    add_dirty_room(boss, 101, ["king"])
    ann = put_on_shift(boss, "ann", 48)
    scene(boss, ann, move_in(boss, ann, "Lee"))
  })
}

fn expect_wrong_guest(reply: Reply, id: Str, name: Str) {
  expect reply.status() == 409 and reply.text_at("error") == "wrong_guest"
  expect reply.text_at("arrival") == id and reply.text_at("name") == name
}

test "the last guest's departure is refused once the room has gone to the next" {
  with_lee_in_101((boss, _, lee) => {
    other = book(boss, 1h, `[["king"]]`)
    forms: List<Text> = [
      `{}`,
      departure_form(Clock.now() - 3h, none),
      departure_form(Clock.now() + 5h, none),
      departure_form(Clock.now() + 20h, other),
    ]

    for _ in 0..2 {
      for form in forms {
        expect_wrong_guest(boss.put("/rooms/101/departure", form), lee, "Lee")
      }

      expect boss.get("/rooms/101").text_at("status") == "occupied"
      kill()
      start([])
    }
  })
}

test "a departure is moved into a party's first six hours only by naming it" {
  with_lee_in_101((boss, ann, lee) => {
    posted = boss.put("/rooms/101/departure", departure_form(Clock.now() + 7h, none))
    expect posted.status() == 200
    expect_wrong_guest(boss.put("/rooms/101/departure", `{}`), lee, "Lee")
    expect boss.get("/rooms/101").text_at("from") == posted.text_at("from")

    expect boss.put("/rooms/101/departure", departure_form(none, lee)).status() == 200
    expect ann.next_room() == "101"
  })
}

test "a refused departure tells only the desk whose room it is, and has a message" {
  with_lee_in_101((boss, _, _) => {
    role = each(Role.attendant, Role.inspector, Role.desk)
    reply = hire(boss, "dee", role).client.put("/rooms/101/departure", `{}`)
    expect reply.contains("Lee") == (role is :desk)
    if role is :desk {
      expect reply.text_at("message").starts_with("That room was released")
    }
  })
}

test "a departure has to name the room's latest party, if it has had one" {
  with_lee_in_101((boss, ann, lee) => {
    expect boss.put("/rooms/101/departure", departure_form(none, lee)).status() == 200
    kim = move_in(boss, ann, "Kim")
    expect_wrong_guest(boss.put("/rooms/101/departure", departure_form(none, lee)), kim, "Kim")
    expect boss.put("/rooms/101/departure", departure_form(none, kim)).status() == 200

    add_room(boss, 102, ["king"])
    expect boss.put("/rooms/102/departure", departure_form(none, lee)).status() == 200
  })
}

test "a cleaned room is refused as vacated whoever is named, and a departure can be called off" {
  with_lee_in_101((boss, ann, lee) => {
    expect boss.put("/rooms/101/departure", departure_form(none, lee)).status() == 200
    expect ann.clean_next_room() == "101"
    expect boss.put("/rooms/101/departure", departure_form(none, each(none, "other")))
        .text_at("error")
      == "already_vacated"
    expect boss.delete("/rooms/101/departure").text_at("status") == "occupied"
  })
}

test "when a late departure races with a release, the new party's room isn't queued" {
  with_hotel(boss => {
    add_dirty_room(boss, 101, [])
    id = book(boss, 1h, `[[]]`, `["101"]`)
    expect make_next_ready(boss, put_on_shift(boss, "ann", 9)) == "101"
    statuses = simulate(only: [], () => tasks.map_index(2, i => {
      if i == 0 { return boss.post("/arrivals/{id}/release", "").status() }
      boss.put("/rooms/101/departure", `{}`).status()
    }))

    expect statuses == [200, 409]
    expect boss.get("/rooms/101").text_at("status") == "occupied"
  })
}
