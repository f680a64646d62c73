import tasks
import server/scenarios { wait }
import /src/main {
  add_dirty_room, add_room, book, hire, make_next_ready, post_arrival, put_on_shift, with_hotel,
}

with scenarios

test "a room is held only if it has what was promised, and only for one party" {
  with_hotel(boss => {
    add_room(boss, 101, ["king"])
    add_room(boss, 102, ["king", "view"])
    for wrong in [`["101"]`, `["999"]`, `["102","101"]`] {
      expect post_arrival(boss, 1h, `[["view","king"]]`, wrong).text_at("error") == "promise_broken"
    }

    id = book(boss, 1h, `[["view","king"]]`, `["102"]`)
    expect post_arrival(boss, 1h, `[[]]`, `["102"]`).text_at("error") == "room_held"
    expect boss.delete("/arrivals/{id}").status() == 204
    expect post_arrival(boss, 1h, `[[]]`, `["102"]`).status() == 201
  })
}

test "a party's rooms have to connect, and be different rooms" {
  with_hotel(boss => {
    for number in 101..=103 { add_room(boss, number, []) }
    expect boss.put("/rooms/101/doors/102", "").status() == 200
    expect post_arrival(boss, 1h, `[[],[]]`, `["102","103"]`).text_at("error") == "promise_broken"
    expect post_arrival(boss, 1h, `[[],[]]`, `["102"]`).text_at("error") == "promise_broken"
    twice = post_arrival(boss, 1h, `[[],[],[]]`, `["101","102","101"]`)
    expect twice.text_at("error") == "promise_broken"
    expect post_arrival(boss, 1h, `[[],[]]`, `["102","101"]`).status() == 201
  })
}

test "a change to an arrival keeps the rest, and can't promise what its room lacks" {
  with_hotel(boss => {
    add_room(boss, 101, ["king"])
    path = "/arrivals/" + book(boss, 1h, `[["king"]]`, `["101"]`)
    expect boss.patch(path, `{"in_lobby":true}`).json_at("rooms") == `["101"]`
    expect boss.patch(path, `{"needs":[["crib"]]}`).text_at("error") == "promise_broken"
    expect boss.patch(path, `{"needs":[]}`).status() == 400
    expect boss.patch(path, `{"needs":[["crib"]],"rooms":[]}`).status() == 200
    expect boss.get(path).json_at("in_lobby") == "true"
  })
}

test "a held room can't lose a promised feature or door, or be removed" {
  with_hotel(boss => {
    for number in 101..=102 { add_room(boss, number, ["king", "view"]) }
    expect boss.put("/rooms/101/doors/102", "").status() == 200
    _ = book(boss, 1h, `[["king"],[]]`, `["101","102"]`)

    expect boss.put("/rooms/101", `{"floor":1,"points":3,"features":["view"]}`).status() == 409
    expect boss.delete("/rooms/102/doors/101").status() == 409
    expect boss.delete("/rooms/101/doors/102").text_at("error") == "conflict"
    expect boss.delete("/rooms/102").status() == 409
    add_room(boss, 101, ["king"])
  })
}

test "a room is released only after it passes, and has to pass again for the next party" {
  with_hotel(boss => {
    add_dirty_room(boss, 101, [])
    ann = put_on_shift(boss, "ann", 9)
    path = "/arrivals/" + book(boss, 1h, `[[]]`)
    expect boss.post("{path}/release", "").text_at("error") == "no_rooms_held"
    expect boss.patch(path, `{"rooms":["101"]}`).status() == 200
    expect boss.post("{path}/release", "").text_at("error") == "not_passed"
    expect ann.clean_next_room() == "101"
    expect boss.post("{path}/release", "").text_at("error") == "not_passed"
    expect boss.post("/rooms/101/pass", "").status() == 200
    expect boss.post("{path}/release", "").status() == 200
    expect boss.post("{path}/release", "").text_at("error") == "already_released"
    expect boss.patch(path, `{"rooms":[]}`).text_at("error") == "already_released"

    next = book(boss, 1h, `[[]]`, `["101"]`)
    expect boss.post("/arrivals/{next}/release", "").text_at("error") == "not_passed"

    // A party is forgotten a day after it gets its rooms.
    wait(25h)
    expect boss.get(path).status() == 404 and boss.get("/arrivals/{next}").status() == 200
  })
}

test "whatever fails, connecting rooms are released together" {
  set_time_limit(5m)
  with_hotel(boss => {
    for number in 101..=102 { add_dirty_room(boss, number, []) }
    expect boss.put("/rooms/101/doors/102", "").status() == 200
    path = "/arrivals/" + book(boss, 1h, `[[],[]]`, `["101","102"]`)
    ann = put_on_shift(boss, "ann", 9)
    expect make_next_ready(boss, ann) == "101"
    expect boss.post("{path}/release", "").text_at("error") == "not_passed"
    expect make_next_ready(boss, ann) == "102"

    reply = simulate(() => boss.post("{path}/release", ""))
    is_released = boss.get(path).contains("released_at")
    if reply.end is :status(200) { expect is_released }
    for number in 101..=102 {
      expect boss.get("/rooms/{number}").text_at("status")
        == if is_released { "occupied" } else { "passed" }
    }
  })
}

test "when a release races with an inspector's return, only one succeeds" {
  with_hotel(boss => {
    add_dirty_room(boss, 101, [])
    id = book(boss, 1h, `[[]]`, `["101"]`)
    expect make_next_ready(boss, put_on_shift(boss, "ann", 9)) == "101"
    statuses = simulate(only: [], () => tasks.map_index(2, i => {
      if i == 0 { return boss.post("/arrivals/{id}/release", "").status() }
      boss.post("/rooms/101/return", `{"fault":"a leak"}`).status()
    }))

    expect statuses.sorted() == [200, 409]
  })
}

test "an arrival that's posted twice with one idempotency key is added once" {
  with_hotel(boss => {
    desk = hire(boss, "dee", :desk).client.with_header("Idempotency-Key", "lee-1")
    form = `{"name":"Lee","arrives_at":"2027-03-01T14:00:00Z","needs":[["king"]]}`
    (first, second) = (desk.post("/arrivals", form), desk.post("/arrivals", form))
    expect first.status() == 201 and second.status() == 201
    expect first.text_at("id") == second.text_at("id")
    expect boss.get("/arrivals").int_at("waiting.size") == 1
  })
}
