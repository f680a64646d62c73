import server/scenarios
import /src/main { add_dirty_room, add_room, book, make_next_ready, put_on_shift, with_hotel }

with scenarios

test "the desk sees when a party's rooms will be ready, with and without a swap" {
  with_hotel(boss => {
    add_room(boss, 101, [])
    expect boss.put("/rooms/101/departure", `{"at":"2027-03-01T13:00:00Z"}`).status() == 200
    add_dirty_room(boss, 102, [])
    _ = book(boss, 1h, `[[]]`, `["101"]`)
    expect not boss.get("/arrivals").contains("ready_at")

    ann = put_on_shift(boss, "ann", 9)
    expect ann.client.get("/arrivals").status() == 403
    listed = boss.get("/arrivals")
    expect listed.text_at("waiting.0.ready_at") == "2027-03-01T13:40:00.000Z"
    expect listed.text_at("waiting.0.suggested.rooms.0") == "102"
    expect listed.text_at("waiting.0.suggested.ready_at").starts_with("2027-03-01T09:40:")
  })
}

test "shortages are counted by need, and leave out a need that's met" {
  with_hotel(boss => {
    add_dirty_room(boss, 101, ["king"])
    expect make_next_ready(boss, put_on_shift(boss, "ann", 9)) == "101"
    for number in 102..=103 { add_dirty_room(boss, number, ["twin", "view"]) }

    _ = book(boss, 5m, `[["king"]]`)
    _ = book(boss, 10m, `[["view","twin"]]`)
    for due_in in [2h, 3h, 48h] { _ = book(boss, due_in, `[["twin","view"]]`) }
    expect boss.get("/shortages").json_at("shortages")
      == `[{"needs":[["twin","view"]],"ready":0,"in_time":1,"late":1,"no_room":1}]`
  })
}
