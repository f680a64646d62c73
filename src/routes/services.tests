import json
import tasks
import time
import server/scenarios { Reply, TestClient, kill, start, wait }
import /src/main {
  Hired, add_room, ask_for_service, ask_for_services, book, depart, departure_form, hire,
  make_next_ready, put_on_shift, service_form, shift_form, with_hotel,
}

with scenarios

// Occupied kings of 3 points, from 101 on.
fn with_rooms(count: Int, scene: fn(TestClient)) {
  with_hotel(boss => {
    for number in 101..101 + count { add_room(boss, number, ["king"]) }
    scene(boss)
  })
}

// Its status, or none if the room shows no service.
fn service_of(staff: TestClient, number: Int) -> Text? {
  room = staff.get("/rooms/{number}")
  if room.contains(`"service"`) { room.text_at("service.status") } else { none }
}

fn expect_refusal(reply: Reply, status: Int, code: Str) {
  expect reply.status() == status and reply.text_at("error") == code
}

test "a service costs half its room's points rounded up, or what the desk says" {
  with_rooms(1, boss => {
    asked = ask_for_service(boss, 101)
    expect asked.text_at("status") == "occupied" and asked.text_at("service.status") == "waiting"
    expect asked.int_at("service.points") == 2

    expect ask_for_service(boss, 101, points: 100).int_at("service.points") == 100
    expect ask_for_service(boss, 101, points: each(0, 101)).text_at("field") == "points"
  })
}

test "a service needs a window that's still to come, and a guest who stays for all of it" {
  with_rooms(1, boss => {
    expect_refusal(ask_for_service(boss, 102), 404, "no_such_room")
    expect_refusal(ask_for_service(boss, 101, from: -1h, until: -1m), 400, "empty_window")
    expect_refusal(ask_for_service(boss, 101, from: 4h, until: 4h), 400, "empty_window")

    leaves_at = Clock.now() + 4h
    expect boss.put("/rooms/101/departure", departure_form(leaves_at, none)).status() == 200
    form = service_form(none, leaves_at + 1ms)
    expect_refusal(boss.put("/rooms/101/service", form), 409, "not_staying")
    expect boss.put("/rooms/101/service", service_form(none, leaves_at)).status() == 200
  })
}

test "a closed door doesn't make a departing guest one who stays" {
  with_rooms(1, boss => {
    depart(boss, 101)
    ann = put_on_shift(boss, "ann", 48)
    expect ann.client.post("/rooms/{ann.next_room()}/do-not-disturb", "").status() == 200
    expect_refusal(ask_for_service(boss, 101, until: 20m), 409, "not_staying")
  })
}

test "the desk declines a waiting service, but not one that's missed" {
  with_rooms(2, boss => {
    desk = hire(boss, "dee", :desk).client
    expect_refusal(desk.delete("/rooms/101/service"), 409, "no_service")
    for number in 101..=102 { expect ask_for_service(desk, number).status() == 200 }
    expect desk.delete("/rooms/101/service").text_at("service.status") == "declined"

    wait(4h)
    expect service_of(desk, 101) == "declined" and service_of(desk, 102) == "missed"
    for number in 101..=102 {
      expect_refusal(desk.delete("/rooms/{number}/service"), 409, "no_service")
    }
  })
}

test "a departure within its window removes a waiting service for good" {
  with_rooms(1, boss => {
    expect ask_for_service(boss, 101).status() == 200
    depart(boss, 101, 5h)
    expect service_of(boss, 101) == "waiting"
    depart(boss, 101, 3h)
    expect service_of(boss, 101) is none
    expect boss.delete("/rooms/101/departure").status() == 200
    expect service_of(boss, 101) is none
  })
}

test "a declined or missed service is shown until the room is given out for its departure" {
  with_rooms(1, boss => {
    expect ask_for_service(boss, 101, until: 1h).status() == 200
    status = each("declined", "missed")
    if status == "missed" { wait(1h) } else { _ = boss.delete("/rooms/101/service") }
    depart(boss, 101, -1h)
    expect service_of(boss, 101) == status

    expect put_on_shift(boss, "ann", 48).next_room() == "101"
    expect service_of(boss, 101) is none
    expect boss.get("/shifts").int_at("shifts.0.points_assigned") == 3
  })
}

// Returns the rooms, as JSON.
fn ask_for_each(desk: TestClient) -> Text { ask_for_services(desk).json_at("rooms") }

test "the desk asks for every room that qualifies, and for others one at a time" {
  with_rooms(6, boss => {
    ann = put_on_shift(boss, "ann", 48)
    for number in 104..=105 {
      depart(boss, number)
      expect make_next_ready(boss, ann) == "{number}"
    }

    expect boss.post("/arrivals/{book(boss, 0s, `[[]]`, `["105"]`)}/release", "").status() == 200
    depart(boss, 102, 24h)
    depart(boss, 103, 1h)
    expect ask_for_service(boss, 106).status() == 200
    expect boss.delete("/rooms/106/service").status() == 200

    expect ask_for_each(boss) == `["101","102"]`
    expect boss.get("/rooms/102").int_at("service.points") == 2
    expect service_of(boss, 106) == "declined"
    expect ask_for_each(boss) == `[]`
    for number in 103..=104 {
      expect_refusal(ask_for_service(boss, number), 409, "not_staying")
    }

    for number in 105..=106 { expect ask_for_service(boss, number).status() == 200 }

    expect_refusal(ask_for_services(boss, until: -1m), 400, "empty_window")
    expect_refusal(ask_for_service(boss, 101, until: -1m), 400, "empty_window")
    expect ask_for_services(ann.client).status() == 403
    expect ask_for_service(ann.client, 101).status() == 403
  })
}

test "a room qualifies again once its last window is over, or six hours after its release" {
  with_rooms(2, boss => {
    depart(boss, 102)
    expect make_next_ready(boss, put_on_shift(boss, "ann", 48)) == "102"
    expect boss.post("/arrivals/{book(boss, 0s, `[[]]`, `["102"]`)}/release", "").status() == 200
    expect ask_for_each(boss) == `["101"]`

    for (pause, due) in [(239m, `[]`), (1m, `["101"]`), (119m, `[]`), (1m, `["102"]`)] {
      wait(pause)
      expect ask_for_each(boss) == due
    }
  })
}

// A scene's requests take a little time.
fn expect_about(reply: Reply, path: Str, from_now: Duration) {
  at = time.parse(reply.text_at(path)) else panic("a time")
  expect from_now - 10s < at - Clock.now() <= from_now
}

test "a service is given to one attendant, outlasts a restart, and leaves its room occupied" {
  with_rooms(1, boss => {
    (ann, bob) = (put_on_shift(boss, "ann", 48), put_on_shift(boss, "bob", 48))
    party = book(boss, 0s, `[["king"]]`, `["101"]`)
    expect ask_for_service(boss, 101).text_at("service.status") == "waiting"
    ann.expect_given(101, "service")
    expect ann.points() == 2
    expect bob.ask().text_at("answer") == "nothing_to_clean"

    kill()
    start([])
    room = boss.get("/rooms/101")
    expect room.text_at("status") == "occupied" and room.text_at("service.status") == "under_way"
    expect room.text_at("service.attendant") == ann.id
    ann.expect_given(101, "service")
    expect_refusal(ask_for_service(boss, 101), 409, "still_cleaning")
    expect_refusal(boss.delete("/rooms/101"), 409, "still_cleaning")
    expect_refusal(bob.report(101, each("cleaned", "decline")), 403, "not_your_room")

    done = ann.report(101, "cleaned")
    expect done.text_at("status") == "occupied" and done.text_at("service.status") == "done"
    expect not done.contains(ann.id) and ann.points() == 2
    expect boss.get("/inspections").int_at("rooms.size") == 0
    expect_refusal(boss.post("/rooms/101/pass", ""), 409, "not_cleaned")
    expect_refusal(boss.post("/arrivals/{party}/release", ""), 409, "not_passed")
  })
}

test "a service waits for its window and its door, and is missed when no time is left" {
  with_rooms(2, boss => {
    ann = put_on_shift(boss, "ann", 48)
    expect ask_for_service(boss, 101, from: 1h).status() == 200
    expect_about(ann.ask(), "ask_again_at", 1h)

    expect ask_for_service(boss, 101).status() == 200
    ann.expect_given(101, "service")
    marked = ann.report(101, "do-not-disturb")
    expect marked.text_at("service.status") == "waiting" and ann.points() == 0
    expect_about(marked, "service.from", 30m)
    expect_about(ann.ask(), "ask_again_at", 30m)

    expect ask_for_service(boss, 101, until: 20m).status() == 200
    ann.expect_given(101, "service")
    expect ann.report(101, "do-not-disturb").text_at("service.status") == "missed"
    expect ann.ask().text_at("answer") == "nothing_to_clean"

    expect ask_for_service(boss, 102, until: 2s).text_at("service.status") == "waiting"
    wait(3s)
    expect service_of(boss, 102) == "missed"
    expect ann.ask().text_at("answer") == "nothing_to_clean"
  })
}

test "a service that's declined frees its attendant, and a departure can't be declined" {
  with_rooms(3, boss => {
    ann = put_on_shift(boss, "ann", 48)
    expect ask_for_service(boss, 101).status() == 200
    ann.expect_given(101, "service")
    expect ann.report(101, "decline").text_at("service.status") == "declined" and ann.points() == 0
    expect ann.ask().text_at("answer") == "nothing_to_clean"

    expect ask_for_service(boss, 102).status() == 200
    ann.expect_given(102, "service")
    expect boss.delete("/rooms/102/service").text_at("service.status") == "declined"
    expect ann.points() == 0
    expect_refusal(ann.report(102, "cleaned"), 409, "not_being_cleaned")
    expect_refusal(boss.delete("/rooms/102/service"), 409, "no_service")

    depart(boss, 103)
    ann.expect_given(103, "departure")
    expect_refusal(ann.report(103, "decline"), 409, "not_a_service")
  })
}

test "a service that's under way goes on after a departure, with the door closed to others" {
  with_rooms(1, boss => {
    (ann, bob) = (put_on_shift(boss, "ann", 48), put_on_shift(boss, "bob", 48))
    expect ask_for_service(boss, 101).status() == 200
    ann.expect_given(101, "service")
    depart(boss, 101)
    expect_about(bob.ask(), "ask_again_at", 20m)
    ann.expect_given(101, "service")

    expect ann.report(101, "cleaned").text_at("status") == "queued" and ann.points() == 2
    expect_refusal(boss.post("/rooms/101/pass", ""), 409, "not_cleaned")
    bob.expect_given(101, "departure")
    expect bob.points() == 3 and service_of(boss, 101) is none
  })
}

test "a service ranks like a party that's due at its end, and ready times allow for it" {
  with_rooms(0, boss => {
    for number in 101..=105 { add_room(boss, number, ["king", "only_{number}"]) }
    for number in [101, 102, 104, 105] { depart(boss, number) }
    waiting = book(boss, 0s, `[["only_101"]]`, `["101"]`)
    expect boss.patch("/arrivals/{waiting}", `{"in_lobby":true}`).status() == 200
    _ = book(boss, 1h, `[["only_102"]]`, `["102"]`)
    _ = book(boss, 6h, `[["only_104"]]`, `["104"]`)
    expect ask_for_service(boss, 103, until: 3h).status() == 200

    ann = put_on_shift(boss, "ann", 48)
    for at, ready_in in [40m, 70m, 120m] {
      expect_about(boss.get("/arrivals"), "waiting.{at}.ready_at", ready_in)
    }

    expect_about(boss.get("/services"), "services.0.expected_at", 80m)
    for number in 101..=105 {
      ann.expect_given(number, if number == 103 { "service" } else { "departure" })
      expect ann.report(number, "cleaned").status() == 200
    }
  })
}

test "a service is expected before a later departure, and gives way to an earlier one" {
  with_rooms(1, boss => {
    ann = put_on_shift(boss, "ann", 48)
    expect ask_for_service(boss, 101).status() == 200
    depart(boss, 101, 5h)
    listed = ann.client.get("/services")
    expect listed.text_at("services.0.room") == "101"
    expect listed.text_at("services.0.status") == "waiting"
    expect_about(listed, "services.0.expected_at", 20m)

    depart(boss, 101)
    expect boss.get("/services").json_at("services") == "[]"
    ann.expect_given(101, "departure")
    expect ann.points() == 3
  })
}

test "a service that no shift has the points for has no expected time" {
  with_rooms(3, boss => {
    ann = put_on_shift(boss, "ann", 5)
    expect ask_for_each(boss) == `["101","102","103"]`
    listed = boss.get("/services")
    for at in 0..2 {
      expect_about(listed, "services.{at}.expected_at", 20m * (at + 1))
    }

    expect not listed.json_at("services.2").contains("expected_at")

    for number in 101..=102 {
      ann.expect_given(number, "service")
      expect_about(boss.get("/services"), "services.{number - 101}.expected_at", 20m)
      expect ann.report(number, "cleaned").status() == 200
    }

    expect not boss.get("/services").contains("expected_at")
    expect ann.ask().text_at("answer") == "out_of_points"
    expect ask_for_service(boss, 103, points: 1).status() == 200
    ann.expect_given(103, "service")
  })
}

test "a change to a room's points doesn't reprice a job that's begun, or a service that's waiting" {
  with_rooms(2, boss => {
    ann = put_on_shift(boss, "ann", 48)
    depart(boss, 101)
    ann.expect_given(101, "departure")
    expect ask_for_service(boss, 102).status() == 200
    for number in 101..=102 { add_room(boss, number, ["king"], points: 10) }

    expect ann.report(101, "cleaned").status() == 200 and ann.points() == 3
    ann.expect_given(102, "service")
    expect ann.points() == 5
  })
}

test "shortages allow for the time and the points that services take" {
  with_rooms(2, boss => {
    (max_points, due_in) = each((48, 45m), (4, 3h))
    _ = put_on_shift(boss, "ann", max_points)
    depart(boss, 101)
    _ = book(boss, due_in, `[["king"]]`, `["101"]`)
    expect boss.get("/shortages").int_at("shortages.0.in_time") == 1
    expect ask_for_service(boss, 102, until: 10m).status() == 200
    expect boss.get("/shortages").int_at("shortages.0.late") == 1
  })
}

// Ann has just been given 101's service, which is until four hours from now. 102 has departed, and
// nobody wants it.
fn with_ann_at_service(scene: fn(TestClient, Hired)) {
  with_rooms(2, boss => {
    ann = put_on_shift(boss, "ann", 48)
    depart(boss, 102)
    expect ask_for_service(boss, 101).status() == 200
    ann.expect_given(101, "service")
    scene(boss, ann)
  })
}

test "a service that's handed back comes last for that attendant for an hour" {
  with_ann_at_service((boss, ann) => {
    wait(2h)
    from = boss.get("/rooms/101").text_at("service.from")
    expect ann.report(101, "hand-back").text_at("service.from") == from and ann.points() == 0
    expect_about(boss.get("/services"), "services.0.expected_at", 50m)
    kill()
    start([])

    match each(0..4) {
      0 => {
        wait(59m)
        return ann.expect_given(102, "departure")
      }
      1 => wait(1h)
      2 => expect ask_for_service(boss, 101).status() == 200
      else => return put_on_shift(boss, "bob", 48).expect_given(101, "service")
    }

    ann.expect_given(101, "service")
  })
}

test "a service that's under way can be finished after its window, and isn't asked for again" {
  with_ann_at_service((boss, ann) => {
    wait(5h)
    expect service_of(boss, 101) == "under_way" and ask_for_each(boss) == `[]`
    expect_about(boss.get("/services"), "services.0.expected_at", 5m)
    (word, status) = each(("cleaned", "done"), ("hand-back", "missed"), ("decline", "declined"))
    expect ann.report(101, word).text_at("service.status") == status
  })
}

test "a service goes back to waiting if its attendant is removed" {
  with_ann_at_service((boss, ann) => {
    expect boss.delete("/staff/{ann.id}").status() == 204
    put_on_shift(boss, "bob", 48).expect_given(101, "service")
  })
}

test "a service that's never reported goes back to waiting, and doesn't count as handed back" {
  with_ann_at_service((boss, ann) => {
    form = json.object().put("ends_at", Clock.now() + 30m).finish()
    expect boss.patch("/shifts/{ann.id}", form).status() == 200
    wait(89m)
    expect service_of(boss, 101) == "under_way"
    wait(2m)
    expect service_of(boss, 101) == "waiting" and ann.points() == 0
    expect boss.post("/shifts", shift_form(ann.id, 48)).status() == 201
    ann.expect_given(101, "service")
  })
}

test "a service that goes back to waiting is removed, if its guest's departure still stands" {
  with_ann_at_service((boss, ann) => {
    depart(boss, 101, 1h)
    is_called_off = each(false, true)
    if is_called_off { expect boss.delete("/rooms/101/departure").status() == 200 }
    expect service_of(boss, 101) == "under_way" and ann.points() == 2

    match each(0..3) {
      0 => expect ann.report(101, "hand-back").status() == 200
      1 => expect ann.report(101, "do-not-disturb").status() == 200
      else => expect boss.delete("/staff/{ann.id}").status() == 204
    }

    expect service_of(boss, 101) == if is_called_off { "waiting" } else { none }
    expect boss.get("/rooms/101").text_at("status")
      == if is_called_off { "occupied" } else { "queued" }
  })
}

test "when a report races the desk's decline, only one counts, and the points follow it" {
  with_ann_at_service((boss, ann) => {
    statuses = simulate(only: [], () => tasks.map_index(2, i => {
      if i == 0 {
        ann.report(101, "cleaned").status()
      } else {
        boss.delete("/rooms/101/service").status()
      }
    }))

    expect statuses.sorted() == [200, 409]
    (status, points) = if statuses[0] == 200 { ("done", 2) } else { ("declined", 0) }
    expect service_of(boss, 101) == status and ann.points() == points
  })
}

test "when attendants ask while a departure is posted, only one gets the room" {
  with_rooms(1, boss => {
    crew = [put_on_shift(boss, "ann", 48), put_on_shift(boss, "bob", 48)]
    expect ask_for_service(boss, 101).status() == 200
    replies = simulate(only: [], () => tasks.map_index(3, i => {
      if i < 2 { crew[i].ask() } else { boss.put("/rooms/101/departure", `{}`) }
    }))

    expect replies.all(reply => reply.status() == 200)
    given = replies[..2].filter(reply => reply.text_at("answer") == "clean")
    expect given.size == 1
    (status, points) = if given[0].text_at("task") == "service" {
      ("queued", 2)
    } else {
      ("cleaning", 3)
    }

    expect boss.get("/rooms/101").text_at("status") == status
    expect crew[0].points() + crew[1].points() == points
  })
}

test "of services that are equally urgent, the one that closes first is given first" {
  with_rooms(3, boss => {
    for (number, until) in [(101, 15m), (102, 5m)] {
      expect ask_for_service(boss, number, until: until, points: 3).status() == 200
    }

    depart(boss, 103)
    _ = book(boss, 10m, `[["king"]]`, `["103"]`)
    for (name, number) in [("ann", "102"), ("bob", "103"), ("cy", "101")] {
      expect put_on_shift(boss, name, 48).next_room() == number
    }
  })
}

test "a service goes before the room of a party that's due just after it, even decades from now" {
  with_rooms(2, boss => {
    (ann, until) = (put_on_shift(boss, "ann", 48), each(4h, 24h * 365 * 50) + 30s)
    depart(boss, 101)
    expect ask_for_service(boss, 102, until: until, points: 3).status() == 200
    _ = book(boss, until + 1s, `[["king"]]`, `["101"]`)
    ann.expect_given(102, "service")
  })
}
