import tasks
import server/scenarios { Reply, TestClient }
import /src/main { add_room, book, with_hotel }

with scenarios

fn post_swap(client: TestClient, moves: List<Move>) -> Reply {
  client.post("/swaps", json.encode(Swap { moves }))
}

test "two parties trade rooms, unless either would lose a feature" {
  with_hotel(boss => {
    add_room(boss, 101, ["king"])
    add_room(boss, 102, ["king", "view"])
    up = Move { arrival: book(boss, 1h, `[["king"]]`, `["101"]`), from: ["101"], to: ["102"] }
    down = Move { arrival: book(boss, 1h, `[["view"]]`, `["102"]`), from: ["102"], to: ["101"] }
    expect post_swap(boss, [up, down]).text_at("error") == "promise_broken"
    expect post_swap(boss, [up, Move { ..down, to: [] }]).text_at("error") == "promise_broken"
    expect post_swap(boss, [up]).text_at("error") == "room_held"
    expect post_swap(boss, [up, up]).text_at("error") == "moved_twice"
    expect boss.get("/arrivals/{up.arrival}").text_at("rooms.0") == "101"

    add_room(boss, 101, ["king", "view"])
    expect post_swap(boss, [up, down]).status() == 204
    expect boss.get("/arrivals/{up.arrival}").text_at("rooms.0") == "102"
    expect post_swap(boss, [up, down]).text_at("error") == "stale_swap"
  })
}

test "when two clerks give away the same room at once, only one succeeds" {
  with_hotel(boss => {
    add_room(boss, 101, [])
    ids = [book(boss, 1h, `[[]]`), book(boss, 1h, `[[]]`)]
    statuses = simulate(only: [], () => tasks.map_index(2, i => {
      post_swap(boss, [Move { arrival: ids[i], from: [], to: ["101"] }]).status()
    }))

    expect statuses.sorted() == [204, 409]
  })
}
