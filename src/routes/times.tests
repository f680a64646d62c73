// Times at the ends of what RFC 3339 can write.
import server/scenarios { TestClient }
import /src/main { add_room, book, put_on_shift, with_hotel }

with scenarios

const last_shift = `{"ends_at":"9999-12-31T23:59:00Z"}`

test "a time that's expected after the year 9999 is left out" {
  with_hotel(boss => {
    for number in 101..=102 { add_room(boss, number, ["king"]) }
    expect boss.patch("/shifts/{put_on_shift(boss, "ann", 48).id}", last_shift).status() == 200
    _ = book(boss, 1h, `[["king"]]`, `["101"]`)
    expect boss.put("/rooms/101/departure", `{"at":"9999-12-31T23:50:00Z"}`).status() == 200
    expect not boss.get("/arrivals").contains("ready_at")

    window = `{"from":"9999-12-31T23:50:00Z","until":"9999-12-31T23:58:00Z"}`
    expect boss.put("/rooms/102/service", window).status() == 200
    listed = boss.get("/services")
    expect listed.text_at("services.0.status") == "waiting" and not listed.contains("expected_at")
  })
}

test "a departure or an arrival outside the years 0000 to 9999 is refused" {
  with_hotel(boss => {
    add_room(boss, 101, ["king"])
    for time in ["9999-12-31T23:50:00-12:00", "0000-01-01T00:10:00+12:00"] {
      expect boss.put("/rooms/101/departure", `{"at":"T"}`.replace("T", time)).status() == 400
      arrival = `{"name":"Lee","arrives_at":"T","needs":[["king"]]}`
      expect boss.post("/arrivals", arrival.replace("T", time)).status() == 400
    }

    expect boss.get("/rooms/101").text_at("status") == "occupied"
    expect boss.get("/arrivals").int_at("waiting.size") == 0
  })
}
