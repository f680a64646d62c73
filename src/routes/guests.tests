// The helpers for scenes in which guests have been given their rooms.
import json
import server/scenarios { Reply, TestClient }
import /src/main {
  Hired, add_row, book, hire, make_passed, post_departure, put_on_shift, with_hotel,
}

// `cleaner` makes rooms ready for a scene, so that its own attendants start with no points used.
pub data Hotel { boss: TestClient, desk: TestClient, cleaner: Hired }

// Lee has just been released to 101, and 102 has passed. The scene is given Lee's id.
pub fn with_lee(scene: fn(Hotel, Text)) {
  with_hotel(boss => {
    desk = hire(boss, "dee", :desk).client
    hotel = Hotel { boss, desk, cleaner: put_on_shift(boss, "cy", 48) }
    for number in 101..=102 { hotel.add_passed([number]) }
    scene(hotel, hotel.check_in([101]))
  })
}

pub fn Hotel.add_passed(self, numbers: [Int]) {
  add_row(@boss, numbers)
  make_passed(@boss, @cleaner, numbers)
}

// Releases these rooms to a new party that was promised kings, and returns its id.
pub fn Hotel.check_in(self, numbers: [Int], name: Str = "Lee") -> Text {
  needs = "[" + numbers.map(_ => `["king"]`).join(",") + "]"
  id = book(@desk, 0s, needs, json.encode(numbers.map(number => "{number}")), name)
  expect @desk.post("/arrivals/{id}/release", "").status() == 200
  id
}

// The party leaves this room, which is cleaned, passed and released to a new one. Returns that
// one's id.
pub fn Hotel.turn_over(self, number: Int, party: Str, next_name: Str = "Kim") -> Text {
  expect post_departure(@desk, number, party).status() == 200
  make_passed(@boss, @cleaner, [number])
  @check_in([number], next_name)
}

pub fn expect_wrong_guest(reply: Reply, id: Str, name: Str) {
  expect reply.status() == 409 and reply.text_at("error") == "wrong_guest"
  expect reply.text_at("arrival") == id and reply.text_at("name") == name
}
