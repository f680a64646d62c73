import server/scenarios
import /src/main { add_dirty_room, add_room, book, put_on_shift, with_hotel }

with scenarios

test "the desk sees when a party's rooms will be ready, with and without a swap" {
  with_hotel(boss => {
    add_room(boss, 101, [])
    expect boss.put("/rooms/101/departure", `{"at":"2027-03-01T13:00:00Z"}`).status() == 200
    add_dirty_room(boss, 102, [])
    _ = book(boss, 1h, `[[]]`, `["101"]`)
    expect not boss.get("/arrivals").contains("ready_at")

    ann = put_on_shift(boss, "ann", 9)
    expect ann.client.get("/arrivals").status() == 403
    listed = boss.get("/arrivals")
    expect listed.text_at("waiting.0.ready_at") == "2027-03-01T13:40:00.000Z"
    expect listed.text_at("waiting.0.suggested.rooms.0") == "102"
    expect listed.text_at("waiting.0.suggested.ready_at").starts_with("2027-03-01T09:40:")
  })
}
