import server/scenarios { anonymous }
import /src/main { with_hotel }

with scenarios

const king = `{"floor":1,"points":3,"features":["king"]}`

test "a manager adds a room, which starts as occupied" {
  with_hotel(boss => {
    expect anonymous().put("/rooms/101", king).status() == 401
    expect boss.put("/rooms/101", king).text_at("status") == "occupied"
  })
}

test "a room's number, points and features are checked" {
  with_hotel(boss => {
    expect boss.put("/rooms/12A", king).status() == 404
    expect boss.put("/rooms/101", king.replace("3", "0")).text_at("field") == "points"
    expect boss.put("/rooms/101", king.replace("king", "King")).text_at("field") == "features[0]"
  })
}
