import tasks
import server/scenarios { Reply, TestClient }
import /src/main { add_dirty_room, add_room, book, make_next_ready, put_on_shift, with_hotel }

with scenarios

fn post_swap(client: TestClient, legs: List<Leg>) -> Reply {
  client.post("/swaps", json.encode(Swap { moves: legs }))
}

test "two parties trade rooms, unless either would lose a feature" {
  with_hotel(boss => {
    add_room(boss, 101, ["king"])
    add_room(boss, 102, ["king", "view"])
    up = Leg { arrival: book(boss, 1h, `[["king"]]`, `["101"]`), from: ["101"], to: ["102"] }
    down = Leg { arrival: book(boss, 1h, `[["view"]]`, `["102"]`), from: ["102"], to: ["101"] }
    expect post_swap(boss, [up, down]).text_at("error") == "promise_broken"
    expect post_swap(boss, [up, Leg { ..down, to: [] }]).text_at("error") == "promise_broken"
    expect post_swap(boss, [up]).text_at("error") == "room_held"
    expect post_swap(boss, [up, up]).text_at("error") == "moved_twice"
    expect boss.get("/arrivals/{up.arrival}").text_at("rooms.0") == "101"

    add_room(boss, 101, ["king", "view"])
    expect post_swap(boss, [up, down]).status() == 204
    expect boss.get("/arrivals/{up.arrival}").text_at("rooms.0") == "102"
    expect post_swap(boss, [up, down]).text_at("error") == "stale_swap"
  })
}

test "when two clerks give away the same room at once, only one succeeds" {
  with_hotel(boss => {
    add_room(boss, 101, [])
    ids = [book(boss, 1h, `[[]]`), book(boss, 1h, `[[]]`)]
    statuses = simulate(only: [], () => tasks.map_index(2, i => {
      post_swap(boss, [Leg { arrival: ids[i], from: [], to: ["101"] }]).status()
    }))

    expect statuses.sorted() == [204, 409]
  })
}

test "a suggested swap can be posted as it is, and gets the lobby a room" {
  with_hotel(boss => {
    for number in 101..=102 { add_dirty_room(boss, number, []) }
    expect make_next_ready(boss, put_on_shift(boss, "ann", 9)) == "101"
    _ = book(boss, 5h, `[[]]`, `["101"]`)
    early = book(boss, 6h, `[[]]`, `["102"]`)
    expect boss.get("/swaps").int_at("swaps.size") == 0

    expect boss.patch("/arrivals/{early}", `{"in_lobby":true}`).status() == 200
    expect boss.post("/swaps", boss.get("/swaps").json_at("swaps.0")).status() == 204
    expect boss.get("/swaps").int_at("swaps.size") == 0
    expect boss.post("/arrivals/{early}/release", "").text_at("rooms.0") == "101"
  })
}

test "a party isn't moved from a room that's begun to one that nobody is free to clean" {
  with_hotel(boss => {
    add_dirty_room(boss, 101, [])
    expect boss.put("/rooms/101", `{"floor":1,"points":6,"features":[]}`).status() == 200
    id = book(boss, 80m, `[[]]`, `["101"]`)
    expect put_on_shift(boss, "ann", each(6, 30)).next_room() == "101"
    add_dirty_room(boss, 102, [])
    expect boss.get("/swaps").int_at("swaps.size") == 0
    expect boss.get("/shortages").int_at("shortages.0.in_time") == 1

    expect boss.patch("/arrivals/{id}", `{"in_lobby":true}`).status() == 200
    expect boss.get("/swaps").int_at("swaps.size") == 0
    expect not boss.get("/arrivals").contains("suggested")

    _ = put_on_shift(boss, "bo", 3)
    expect boss.get("/swaps").text_at("swaps.0.moves.0.to.0") == "102"
  })
}
