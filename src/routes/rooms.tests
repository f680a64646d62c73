import server/scenarios { anonymous }
import /src/main { add_room, hire, with_hotel }

with scenarios

const king = `{"floor":1,"points":3,"features":["king"]}`

test "a manager adds a room, which starts as occupied" {
  with_hotel(boss => {
    expect anonymous().put("/rooms/101", king).status() == 401
    expect boss.put("/rooms/101", king).text_at("status") == "occupied"
  })
}

test "a room's number, points and features are checked" {
  with_hotel(boss => {
    expect boss.put("/rooms/12A", king).status() == 404
    expect boss.put("/rooms/101", king.replace("3", "0")).text_at("field") == "points"
    expect boss.put("/rooms/101", king.replace("king", "King")).text_at("field") == "features[0]"
  })
}

test "the desk posts a departure, moves it and calls it off" {
  with_hotel(boss => {
    add_room(boss, 101, ["king"])
    desk = hire(boss, "dee", :desk).client
    expect desk.put("/rooms/102/departure", `{}`).text_at("error") == "no_such_room"
    expect desk.put("/rooms/101/departure", `{}`).text_at("status") == "queued"

    late = desk.put("/rooms/101/departure", `{"at":"2027-03-01T14:00:00+01:00"}`)
    expect late.text_at("from") == "2027-03-01T13:00:00.000Z"

    // A new layout doesn't take the room out of the queue.
    expect boss.put("/rooms/101", king).text_at("status") == "queued"
    expect desk.delete("/rooms/101/departure").text_at("status") == "occupied"
  })
}

test "a door connects two rooms both ways, and a room has at most two" {
  with_hotel(boss => {
    for number in 101..=104 { add_room(boss, number, []) }
    expect boss.put("/rooms/102/doors/102", "").text_at("error") == "door_to_itself"
    expect boss.put("/rooms/102/doors/999", "").status() == 404
    for other in [101, 103, 103] {
      expect boss.put("/rooms/102/doors/{other}", "").status() == 200
    }

    expect boss.put("/rooms/104/doors/102", "").text_at("error") == "too_many_doors"
    expect boss.get("/rooms/101").json_at("connects_to") == `["102"]`

    expect boss.delete("/rooms/101/doors/102").status() == 200
    expect boss.get("/rooms").json_at("rooms.1.connects_to") == `["103"]`

    expect boss.delete("/rooms/103").status() == 204
    expect boss.get("/rooms/102").json_at("connects_to") == `[]`
  })
}
