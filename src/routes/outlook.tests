import server/scenarios { TestClient, wait }
import /src/main {
  add_dirty_room, add_room, add_row, book, connect, depart, make_next_ready, make_passed,
  put_on_shift, with_hotel,
}

with scenarios

test "the desk sees when a party's rooms will be ready, with and without a swap" {
  with_hotel(boss => {
    add_room(boss, 101, [])
    expect boss.put("/rooms/101/departure", `{"at":"2027-03-01T13:00:00Z"}`).status() == 200
    add_dirty_room(boss, 102, [])
    _ = book(boss, 1h, `[[]]`, `["101"]`)
    expect not boss.get("/arrivals").contains("ready_at")

    ann = put_on_shift(boss, "ann", 9)
    expect ann.client.get("/arrivals").status() == 403
    listed = boss.get("/arrivals")
    expect listed.text_at("waiting.0.ready_at") == "2027-03-01T13:40:00.000Z"
    expect listed.text_at("waiting.0.suggested.rooms.0") == "102"
    expect listed.text_at("waiting.0.suggested.ready_at").starts_with("2027-03-01T09:40:")
  })
}

test "shortages are counted by need, and leave out a need that's met" {
  with_hotel(boss => {
    add_dirty_room(boss, 101, ["king"])
    expect make_next_ready(boss, put_on_shift(boss, "ann", 9)) == "101"
    for number in 102..=103 { add_dirty_room(boss, number, ["twin", "view"]) }

    _ = book(boss, 5m, `[["king"]]`)
    _ = book(boss, 10m, `[["view","twin"]]`)
    for due_in in [2h, 3h, 48h] { _ = book(boss, due_in, `[["twin","view"]]`) }
    expect boss.get("/shortages").json_at("shortages")
      == `[{"needs":[["twin","view"]],"ready":0,"in_time":1,"late":1,"no_room":1}]`
  })
}

// Their cleaner then leaves, so that the ready times count only the scene's own crew.
fn pass_beforehand(boss: TestClient, numbers: [Int]) {
  cleaner = put_on_shift(boss, "cy", 48)
  make_passed(boss, cleaner, numbers)
  expect boss.delete("/staff/{cleaner.id}").status() == 204
}

fn come_in(desk: TestClient, needs: Str, held: Str = "[]") -> Text {
  id = book(desk, 0s, needs, held)
  expect desk.patch("/arrivals/{id}", `{"in_lobby":true}`).status() == 200
  id
}

// The first in line is offered `rooms`, which is JSON, for a `time` such as "09:40".
fn expect_offered(desk: TestClient, rooms: Str, time: Str) {
  listed = desk.get("/arrivals")
  expect listed.json_at("waiting.0.suggested.rooms") == rooms
  expect listed.text_at("waiting.0.suggested.ready_at").starts_with("2027-03-01T{time}:")
  expect desk.get("/swaps").json_at("swaps.0.moves.0.to") == rooms
}

fn expect_kept(desk: TestClient, time: Str) {
  expect desk.get("/swaps").int_at("swaps.size") == 0
  expect desk.get("/arrivals").text_at("waiting.0.ready_at").starts_with("2027-03-01T{time}:")
}

test "a family with one room left to clean isn't steered to four lighter ones" {
  with_hotel(boss => {
    add_row(boss, [201, 202, 203, 204])
    pass_beforehand(boss, [201, 202, 203])
    add_row(boss, [301, 302, 303, 304], points: 2)
    _ = come_in(boss, `[["king"],["king"],["king"],["king"]]`, `["201","202","203","204"]`)
    ann = put_on_shift(boss, "ann", 48)
    expect_kept(boss, "09:40")
    expect ann.next_room() == "204"
  })
}

test "an attendant's last points go on the room that completes a family's pair" {
  with_hotel(boss => {
    add_row(boss, [201, 202])
    pass_beforehand(boss, [201])
    add_row(boss, [301, 302], points: 2)
    _ = come_in(boss, `[["king"],["king"]]`, `["201","202"]`)
    ann = put_on_shift(boss, "ann", 3)
    expect_kept(boss, "09:40")
    expect ann.next_room() == "202"
  })
}

test "a family with no rooms is offered the pair that has less cleaning left" {
  with_hotel(boss => {
    add_dirty_room(boss, 202, ["twin"])
    pass_beforehand(boss, [202])
    add_dirty_room(boss, 102, ["twin"])
    for king in [101, 201] {
      add_dirty_room(boss, king, ["king"])
      connect(boss, king, king + 1)
    }

    _ = come_in(boss, `[["king"],["twin"]]`)
    ann = put_on_shift(boss, "ann", 48)
    expect_offered(boss, `["201","202"]`, "09:40")
    expect ann.next_room() == "201"
  })
}

test "a family is still offered a pair that has less cleaning left than its own" {
  with_hotel(boss => {
    add_row(boss, [301, 302], points: 2)
    pass_beforehand(boss, [301])
    add_row(boss, [201, 202])
    _ = come_in(boss, `[["king"],["king"]]`, `["201","202"]`)
    _ = put_on_shift(boss, "ann", 48)
    expect_offered(boss, `["301","302"]`, "09:30")
  })
}

// This is the limit that README.md gives. The two could have had 301 and 302 ready at 09:30.
test "a family's rooms are judged as if one attendant did them, even when two are free" {
  with_hotel(boss => {
    add_row(boss, [201, 202])
    pass_beforehand(boss, [201])
    add_row(boss, [301, 302], points: 2)
    _ = come_in(boss, `[["king"],["king"]]`, `["201","202"]`)
    for name in ["ann", "bob"] { _ = put_on_shift(boss, name, 48) }
    expect_kept(boss, "09:40")
  })
}

test "a party gives way to tomorrow's only if its whole wait in the lobby is under four hours" {
  with_hotel(boss => {
    is_late = each(true, false)
    add_room(boss, 101, ["king", "view"])
    depart(boss, 101, 2h)
    add_room(boss, 102, ["king"])
    depart(boss, 102, if is_late { 330m } else { 3h })
    _ = come_in(boss, `[["king"]]`)
    _ = book(boss, 23h, `[["view"]]`)
    ann = put_on_shift(boss, "ann", 48)

    wait(2h)
    expect ann.next_room() == "101"
    wait(30m)
    expect make_next_ready(boss, ann) == "101"

    (listed, swaps) = (boss.get("/arrivals"), boss.get("/swaps"))
    if is_late {
      expect_offered(boss, `["101"]`, "11:30")
      expect not listed.json_at("waiting.1").contains("suggested")
      expect swaps.int_at("swaps.size") == 1 and swaps.int_at("swaps.0.moves.size") == 1
    } else {
      expect_offered(boss, `["102"]`, "12:40")
      expect listed.json_at("waiting.1.suggested.rooms") == `["101"]`
      expect swaps.json_at("swaps.1.moves.0.to") == `["101"]`
    }
  })
}

test "the only accessible room goes to the lobby when a swap frees it, and not to tomorrow's party" {
  with_hotel(boss => {
    add_dirty_room(boss, 102, ["king"])
    pass_beforehand(boss, [102])
    add_dirty_room(boss, 101, ["king", "accessible"])
    add_room(boss, 103, ["king"])
    depart(boss, 103, 1h)
    _ = put_on_shift(boss, "ann", 48)
    (lee, bo) = (come_in(boss, `[["accessible"]]`), book(boss, 20h, `[["accessible"]]`))
    (kim, pat) = (book(boss, 30m, `[["king"]]`, `["101"]`), book(boss, 6h, `[["king"]]`, `["102"]`))

    while boss.get("/swaps").int_at("swaps.size") > 0 {
      swaps = boss.get("/swaps")
      expect not swaps.contains(bo)
      expect boss.post("/swaps", swaps.json_at("swaps.0")).status() == 204
    }

    held = [lee, kim, pat, bo].map(id => boss.get("/arrivals/{id}").json_at("rooms"))
    expect held.join(" ") == `["101"] ["102"] ["103"] []`
  })
}

test "a party keeps its place in the lobby until it's marked as having left" {
  with_hotel(boss => {
    add_row(boss, [101])
    pass_beforehand(boss, [101])
    _ = put_on_shift(boss, "ann", 48)
    lee = book(boss, 5h, `[["king"]]`)
    expect boss.patch("/arrivals/{lee}", `{"in_lobby":true}`).status() == 200
    kim = come_in(boss, `[["king"]]`)

    has_left = each(false, true)
    if has_left {
      expect boss.patch("/arrivals/{lee}", `{"in_lobby":false}`).status() == 200
    }

    expect boss.patch("/arrivals/{lee}", `{"in_lobby":true}`).status() == 200

    listed = boss.get("/arrivals")
    expect listed.text_at("waiting.0.arrival.id") == if has_left { kim } else { lee }
    expect_offered(boss, `["101"]`, "09:00")
    expect not listed.json_at("waiting.1").contains("suggested")
  })
}
