import server/scenarios
import /src/main { add_dirty_room, add_room, book, post_arrival, put_on_shift, with_hotel }

with scenarios

test "a room is held only if it has what was promised, and only for one party" {
  with_hotel(boss => {
    add_room(boss, 101, ["king"])
    add_room(boss, 102, ["king", "view"])
    for wrong in [`["101"]`, `["999"]`, `["102","101"]`] {
      expect post_arrival(boss, 1h, `[["view","king"]]`, wrong).text_at("error") == "promise_broken"
    }

    id = book(boss, 1h, `[["view","king"]]`, `["102"]`)
    expect post_arrival(boss, 1h, `[[]]`, `["102"]`).text_at("error") == "room_held"
    expect boss.delete("/arrivals/{id}").status() == 204
    expect post_arrival(boss, 1h, `[[]]`, `["102"]`).status() == 201
  })
}

test "a party's rooms have to connect, and be different rooms" {
  with_hotel(boss => {
    for number in 101..=103 { add_room(boss, number, []) }
    expect boss.put("/rooms/101/doors/102", "").status() == 200
    expect post_arrival(boss, 1h, `[[],[]]`, `["102","103"]`).text_at("error") == "promise_broken"
    expect post_arrival(boss, 1h, `[[],[]]`, `["102"]`).text_at("error") == "promise_broken"
    twice = post_arrival(boss, 1h, `[[],[],[]]`, `["101","102","101"]`)
    expect twice.text_at("error") == "promise_broken"
    expect post_arrival(boss, 1h, `[[],[]]`, `["102","101"]`).status() == 201
  })
}

test "a change to an arrival keeps the rest, and can't promise what its room lacks" {
  with_hotel(boss => {
    add_room(boss, 101, ["king"])
    path = "/arrivals/" + book(boss, 1h, `[["king"]]`, `["101"]`)
    expect boss.patch(path, `{"in_lobby":true}`).json_at("rooms") == `["101"]`
    expect boss.patch(path, `{"needs":[["crib"]]}`).text_at("error") == "promise_broken"
    expect boss.patch(path, `{"needs":[]}`).status() == 400
    expect boss.patch(path, `{"needs":[["crib"]],"rooms":[]}`).status() == 200
    expect boss.get(path).json_at("in_lobby") == "true"
  })
}

test "a held room can't lose a promised feature or door, or be removed" {
  with_hotel(boss => {
    for number in 101..=102 { add_room(boss, number, ["king", "view"]) }
    expect boss.put("/rooms/101/doors/102", "").status() == 200
    _ = book(boss, 1h, `[["king"],[]]`, `["101","102"]`)

    expect boss.put("/rooms/101", `{"floor":1,"points":3,"features":["view"]}`).status() == 409
    expect boss.delete("/rooms/102/doors/101").status() == 409
    expect boss.delete("/rooms/102").status() == 409
    add_room(boss, 101, ["king"])
  })
}
