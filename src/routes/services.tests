import json
import server/scenarios { Reply, TestClient, wait }
import /src/main {
  add_room, ask_for_service, book, departure_form, hire, make_next_ready, put_on_shift,
  service_form, with_hotel,
}

with scenarios

// Occupied kings of 3 points, from 101 on.
fn with_rooms(count: Int, scene: fn(TestClient)) {
  with_hotel(boss => {
    for number in 101..101 + count { add_room(boss, number, ["king"]) }
    scene(boss)
  })
}

fn depart(desk: TestClient, number: Int, after: Duration = 0s) {
  expect desk.put("/rooms/{number}/departure", departure_form(Clock.now() + after, none)).status()
    == 200
}

// Its status, or none if the room shows no service.
fn service_of(staff: TestClient, number: Int) -> Text? {
  room = staff.get("/rooms/{number}")
  if room.contains(`"service"`) { room.text_at("service.status") } else { none }
}

fn expect_refusal(reply: Reply, status: Int, code: Str) {
  expect reply.status() == status and reply.text_at("error") == code
}

test "a service costs half its room's points rounded up, or what the desk says" {
  with_rooms(1, boss => {
    asked = ask_for_service(boss, 101)
    expect asked.text_at("status") == "occupied" and asked.text_at("service.status") == "waiting"
    expect asked.int_at("service.points") == 2

    expect ask_for_service(boss, 101, points: 100).int_at("service.points") == 100
    expect ask_for_service(boss, 101, points: each(0, 101)).text_at("field") == "points"
  })
}

test "a service needs a window that's still to come, and a guest who stays for all of it" {
  with_rooms(1, boss => {
    expect_refusal(ask_for_service(boss, 102), 404, "no_such_room")
    expect_refusal(ask_for_service(boss, 101, from: -1h, until: -1m), 400, "empty_window")
    expect_refusal(ask_for_service(boss, 101, from: 4h, until: 4h), 400, "empty_window")

    leaves_at = Clock.now() + 4h
    expect boss.put("/rooms/101/departure", departure_form(leaves_at, none)).status() == 200
    form = json.object().put("until", leaves_at + 1ms).finish()
    expect_refusal(boss.put("/rooms/101/service", form), 409, "not_staying")
    expect boss.put("/rooms/101/service", json.object().put("until", leaves_at).finish()).status()
      == 200
  })
}

test "a closed door doesn't make a departing guest one who stays" {
  with_rooms(1, boss => {
    depart(boss, 101)
    ann = put_on_shift(boss, "ann", 48)
    expect ann.client.post("/rooms/{ann.next_room()}/do-not-disturb", "").status() == 200
    expect_refusal(ask_for_service(boss, 101, until: 20m), 409, "not_staying")
  })
}

test "the desk declines a waiting service, but not one that's missed" {
  with_rooms(2, boss => {
    desk = hire(boss, "dee", :desk).client
    expect_refusal(desk.delete("/rooms/101/service"), 409, "no_service")
    for number in 101..=102 { expect ask_for_service(desk, number).status() == 200 }
    expect desk.delete("/rooms/101/service").text_at("service.status") == "declined"

    wait(4h)
    expect service_of(desk, 101) == "declined" and service_of(desk, 102) == "missed"
    for number in 101..=102 {
      expect_refusal(desk.delete("/rooms/{number}/service"), 409, "no_service")
    }
  })
}

test "a departure within its window removes a waiting service for good" {
  with_rooms(1, boss => {
    expect ask_for_service(boss, 101).status() == 200
    depart(boss, 101, 5h)
    expect service_of(boss, 101) == "waiting"
    depart(boss, 101, 3h)
    expect service_of(boss, 101) is none
    expect boss.delete("/rooms/101/departure").status() == 200
    expect service_of(boss, 101) is none
  })
}

test "one that's declined or missed is shown until the room is given out for its departure" {
  with_rooms(1, boss => {
    expect ask_for_service(boss, 101, until: 1h).status() == 200
    status = each("declined", "missed")
    if status == "missed" { wait(1h) } else { _ = boss.delete("/rooms/101/service") }
    depart(boss, 101, -1h)
    expect service_of(boss, 101) == status

    expect put_on_shift(boss, "ann", 48).next_room() == "101"
    expect service_of(boss, 101) is none
    expect boss.get("/shifts").int_at("shifts.0.points_assigned") == 3
  })
}

// Returns the rooms, as JSON.
fn ask_for_each(desk: TestClient) -> Text {
  desk.post("/services", service_form()).json_at("rooms")
}

test "the desk asks for every room that qualifies, and for others one at a time" {
  with_rooms(6, boss => {
    ann = put_on_shift(boss, "ann", 48)
    for number in 104..=105 {
      depart(boss, number)
      expect make_next_ready(boss, ann) == "{number}"
    }

    expect boss.post("/arrivals/{book(boss, 0s, `[[]]`, `["105"]`)}/release", "").status() == 200
    depart(boss, 102, 24h)
    depart(boss, 103, 1h)
    expect ask_for_service(boss, 106).status() == 200
    expect boss.delete("/rooms/106/service").status() == 200

    expect ask_for_each(boss) == `["101","102"]`
    expect boss.get("/rooms/102").int_at("service.points") == 2
    expect service_of(boss, 106) == "declined"
    expect ask_for_each(boss) == `[]`
    for number in 103..=104 {
      expect_refusal(ask_for_service(boss, number), 409, "not_staying")
    }

    for number in 105..=106 { expect ask_for_service(boss, number).status() == 200 }

    expect_refusal(boss.post("/services", service_form(until: -1m)), 400, "empty_window")
    expect_refusal(ask_for_service(boss, 101, until: -1m), 400, "empty_window")
    expect ann.client.post("/services", service_form()).status() == 403
    expect ask_for_service(ann.client, 101).status() == 403
  })
}

test "a room qualifies again once its last window is over, or six hours after its release" {
  with_rooms(2, boss => {
    depart(boss, 102)
    expect make_next_ready(boss, put_on_shift(boss, "ann", 48)) == "102"
    expect boss.post("/arrivals/{book(boss, 0s, `[[]]`, `["102"]`)}/release", "").status() == 200
    expect ask_for_each(boss) == `["101"]`

    for (pause, due) in [(239m, `[]`), (1m, `["101"]`), (119m, `[]`), (1m, `["102"]`)] {
      wait(pause)
      expect ask_for_each(boss) == due
    }
  })
}
