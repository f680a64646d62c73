import tasks
import time
import server/scenarios { TestClient, kill, start, wait }
import /src/main {
  Hired, add_dirty_room, book, hire, make_next_ready, put_on_shift, shift_form, with_hotel,
}

with scenarios

test "an attendant is given rooms until their points run out" {
  with_hotel(boss => {
    ann = put_on_shift(boss, "ann", 8)
    expect ann.ask().text_at("answer") == "nothing_to_clean"
    for number in 101..=103 { add_dirty_room(boss, number, []) }

    expect ann.next_room() == "101"
    expect ann.clean_next_room() == "101"
    expect ann.clean_next_room() == "102"
    expect ann.ask().text_at("answer") == "out_of_points"

    expect boss.patch("/shifts/{ann.id}", `{"max_points":5}`).text_at("error") == "over_points"
    expect boss.patch("/shifts/{ann.id}", `{"max_points":9}`).int_at("points_assigned") == 6
    expect ann.next_room() == "103"
  })
}

test "nobody is given a room outside their shift" {
  with_hotel(boss => {
    add_dirty_room(boss, 101, [])
    expect hire(boss, "bo", :attendant).ask().text_at("error") == "no_shift"
    ann = put_on_shift(boss, "ann", 9)
    wait(8h)
    expect ann.ask().text_at("error") == "off_shift"
  })
}

test "a room marked do not disturb costs no points, and is revisited after half an hour" {
  with_hotel(boss => {
    for number in 101..=102 { add_dirty_room(boss, number, []) }
    ann = put_on_shift(boss, "ann", 6)
    expect ann.next_room() == "101"
    marked = ann.client.post("/rooms/101/do-not-disturb", "")
    expect marked.text_at("reason") == "do_not_disturb"
    expect ann.clean_next_room() == "102"

    wait(29m)
    expect ann.ask().text_at("ask_again_at") == marked.text_at("from")
    wait(1m)
    expect ann.next_room() == "101"
  })
}

test "only its attendant reports on a room, and one that's handed back goes to the next" {
  with_hotel(boss => {
    add_dirty_room(boss, 101, [])
    (ann, bo) = (put_on_shift(boss, "ann", 9), put_on_shift(boss, "bo", 9))
    expect ann.client.post("/rooms/101/cleaned", "").text_at("error") == "not_being_cleaned"
    expect ann.next_room() == "101"
    expect bo.client.post("/rooms/101/cleaned", "").text_at("error") == "not_your_room"
    expect boss.delete("/rooms/101").text_at("error") == "still_cleaning"
    expect ann.client.post("/rooms/101/hand-back", "").status() == 200
    expect bo.next_room() == "101"
  })
}

test "calling off a departure frees the attendant who was sent there" {
  with_hotel(boss => {
    for number in 101..=102 { add_dirty_room(boss, number, []) }
    ann = put_on_shift(boss, "ann", 3)
    expect ann.next_room() == "101"
    expect boss.put("/rooms/101/departure", `{}`).text_at("error") == "already_vacated"
    expect boss.delete("/rooms/101/departure").text_at("status") == "occupied"
    expect ann.next_room() == "102"
  })
}

test "attendants who ask at the same time, and twice each, get one room each" {
  with_hotel(boss => {
    for number in 101..=104 { add_dirty_room(boss, number, []) }
    crew = [put_on_shift(boss, "ann", 9), put_on_shift(boss, "bo", 9)]
    given = simulate(only: [], () => tasks.map_index(4, i => crew[i % 2].next_room()))
    expect given[0] == given[2] and given[1] == given[3] and given[0] != given[1]
  })
}

test "a room goes back in the queue if its attendant goes home or is removed" {
  with_hotel(boss => {
    add_dirty_room(boss, 101, [])
    expect put_on_shift(boss, "ann", 9).next_room() == "101"
    wait(8h + 59m)
    bo = put_on_shift(boss, "bo", 9)
    expect bo.ask().text_at("answer") == "nothing_to_clean"
    wait(2m)
    expect bo.next_room() == "101"

    expect boss.delete("/staff/{bo.id}").status() == 204
    expect put_on_shift(boss, "cy", 9).next_room() == "101"
  })
}

test "the queue cleans the kind of room that's short, and not one that a clean room can replace" {
  with_hotel(boss => {
    for number in 101..=103 { add_dirty_room(boss, number, ["king"]) }
    ann = put_on_shift(boss, "ann", 30)
    expect make_next_ready(boss, ann) == "101"

    for number in 501..=503 { add_dirty_room(boss, number, ["twin"]) }
    expect boss.put("/rooms/502/doors/503", "").status() == 200
    _ = book(boss, 1h, `[["king"]]`, `["103"]`)
    _ = book(boss, 3h, `[["twin"],["twin"]]`)
    expect List.filled_by(5, _ => ann.clean_next_room()) == ["502", "503", "103", "102", "501"]
  })
}

test "when the lobby's room is marked do not disturb, another of its kind is cleaned" {
  with_hotel(boss => {
    add_dirty_room(boss, 101, ["twin"])
    add_dirty_room(boss, 102, ["king"])
    add_dirty_room(boss, 901, ["twin"])
    id = book(boss, 6h, `[["twin"]]`, `["101"]`)
    expect boss.patch("/arrivals/{id}", `{"in_lobby":true}`).status() == 200

    ann = put_on_shift(boss, "ann", 30)
    expect ann.next_room() == "101"
    expect ann.client.post("/rooms/101/do-not-disturb", "").status() == 200
    expect ann.next_room() == "901"
    expect boss.get("/swaps").text_at("swaps.0.moves.0.to.0") == "901"
  })
}

test "a room can be finished after its shift, and the next shift waits for that" {
  with_hotel(boss => {
    add_dirty_room(boss, 101, [])
    ann = put_on_shift(boss, "ann", 3)
    expect ann.next_room() == "101"
    wait(8h + 30m)
    expect boss.post("/shifts", shift_form(ann.id, 3)).text_at("error") == "still_cleaning"
    expect ann.clean_next_room() == "101"

    // Extending a shift that's over doesn't start its points again, but the next shift does.
    expect boss.patch("/shifts/{ann.id}", `{"ends_at":"2027-03-01T18:00:00Z"}`)
        .int_at("points_assigned")
      == 3
    wait(1h)
    expect boss.post("/shifts", shift_form(ann.id, 3)).int_at("points_assigned") == 0
  })
}

test "when reports on one room race, only one counts, and the points follow it" {
  with_hotel(boss => {
    add_dirty_room(boss, 101, [])
    ann = put_on_shift(boss, "ann", 9)
    expect ann.next_room() == "101"
    reports = ["cleaned", "cleaned", "do-not-disturb"]
    statuses = simulate(only: [], () => tasks.map_index(3, i => {
      ann.client.post("/rooms/101/{reports[i]}", "").status()
    }))

    expect statuses.sorted() == [200, 409, 409]
    (status, points) = if statuses[2] == 200 { ("queued", 0) } else { ("cleaned", 3) }
    expect boss.get("/rooms/101").text_at("status") == status
    expect boss.get("/shifts").int_at("shifts.0.points_assigned") == points
  })
}

test "an attendant's last points go to tonight's party, and not to tomorrow's on their floor" {
  with_hotel(boss => {
    add_dirty_room(boss, 101, [])
    ann = put_on_shift(boss, "ann", 6)
    expect make_next_ready(boss, ann) == "101"

    add_dirty_room(boss, 102, ["twin"])
    add_dirty_room(boss, 201, ["king"])
    _ = book(boss, 9h, `[["king"]]`)
    _ = book(boss, 23h, `[["twin"]]`)
    expect ann.next_room() == "201"
  })
}

fn Hired.hand_back(self, number: Str) {
  expect @client.post("/rooms/{number}/hand-back", "").text_at("reason") == "handed_back"
}

// 101, 102 and 103 are queued. The lobby needs 101, and Ann has just been given it.
fn with_ann_in_101(scene: fn(TestClient, Hired)) {
  with_hotel(boss => {
    add_dirty_room(boss, 101, ["king", "sea_view"])
    for number in 102..=103 { add_dirty_room(boss, number, ["king"]) }
    id = book(boss, 0s, `[["sea_view"]]`, `["101"]`)
    expect boss.patch("/arrivals/{id}", `{"in_lobby":true}`).status() == 200

    ann = put_on_shift(boss, "ann", 48)
    expect ann.next_room() == "101"
    scene(boss, ann)
  })
}

test "an attendant gets past the rooms that they hand back, and the ready time allows for it" {
  with_ann_in_101((boss, ann) => {
    ann.hand_back("101")
    ready_at = time.parse(boss.get("/arrivals").text_at("waiting.0.ready_at")) else panic("a time")
    expect 99m < ready_at - Clock.now() <= 100m

    expect ann.next_room() == "102"
    ann.hand_back("102")
    expect List.filled_by(3, _ => ann.clean_next_room()) == ["103", "101", "102"]
  })
}

test "another attendant is given a room that's handed back at once" {
  with_ann_in_101((boss, ann) => {
    bob = put_on_shift(boss, "bob", 48)
    ann.hand_back("101")
    expect bob.next_room() == "101"

    // That ended Ann's hour.
    bob.hand_back("101")
    expect ann.next_room() == "101"
  })
}

test "a hand-back is forgotten if the departure is posted again or called off" {
  with_ann_in_101((boss, ann) => {
    ann.hand_back("101")
    if each(false, true) { expect boss.delete("/rooms/101/departure").status() == 200 }
    expect boss.put("/rooms/101/departure", `{}`).status() == 200
    expect ann.next_room() == "101"
  })
}

test "a hand-back lasts an hour, even across a restart" {
  with_ann_in_101((_, ann) => {
    ann.hand_back("101")
    kill()
    start([])
    (pause, number) = each((59m, "102"), (1h, "101"))
    wait(pause)
    expect ann.next_room() == number
  })
}

test "a room that was never reported doesn't count as handed back" {
  with_ann_in_101((boss, ann) => {
    wait(9h + 1m)
    expect boss.get("/rooms/101").text_at("reason") == "handed_back"
    expect boss.post("/shifts", shift_form(ann.id, 48)).status() == 201
    expect ann.next_room() == "101"
  })
}
