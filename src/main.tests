// These tests run the real server on a simulated network, disk and clock. Each file in routes/ has
// the scenes for its own routes, which use the helpers here.
import json
import server/scenarios { Reply, TestClient, anonymous, as_user, kill, start }

// A scene begins on 2027-03-01, just after 09:00 UTC, and is given the manager.
pub fn with_hotel(scene: fn(TestClient)) { with_server(() => scene(log_in("boss"))) }

fn with_server(scene: fn()) {
  scenarios.run(main, settings: ["MANAGER_NAME=boss", "MANAGER_PASSWORD=boss password"], scene)
}

pub fn log_in(name: Str) -> TestClient {
  as_user(name)
    .with_login(anonymous().post("/login", "name={name}&password={name}+password", :form))
}

pub data Hired { id: Text, client: TestClient }

pub fn hire(boss: TestClient, name: Str, role: Role) -> Hired {
  form = json.object().put("name", name).put("password", "{name} password").put("role", role.name)
  Hired { id: boss.post("/staff", form.finish()).text_at("id"), client: log_in(name) }
}

// Adds a room of 3 points. Its floor is its number's hundreds.
pub fn add_room(boss: TestClient, number: Int, features: [Text]) {
  form = json.object().put("floor", number / 100).put("points", 3).put("features", features)
  expect boss.put("/rooms/{number}", form.finish()).status() == 200
}

// A shift of eight hours from now.
pub fn shift_form(attendant: Str, max_points: Int) -> Text {
  json.object()
    .put("attendant", attendant)
    .put("ends_at", Clock.now() + 8h)
    .put("max_points", max_points)
    .finish()
}

pub fn put_on_shift(boss: TestClient, name: Str, max_points: Int) -> Hired {
  attendant = hire(boss, name, :attendant)
  expect boss.post("/shifts", shift_form(attendant.id, max_points)).status() == 201
  attendant
}

pub fn add_dirty_room(boss: TestClient, number: Int, features: [Text]) {
  add_room(boss, number, features)
  expect boss.put("/rooms/{number}/departure", `{}`).status() == 200
}

pub fn Hired.ask(self) -> Reply { @client.post("/next-room", "") }

pub fn Hired.next_room(self) -> Text { @ask().text_at("room.number") }

// Returns the room that they were given.
pub fn Hired.clean_next_room(self) -> Text {
  number = @next_room()
  expect @client.post("/rooms/{number}/cleaned", "").text_at("status") == "cleaned"
  number
}

// `needs` and `held` are JSON.
pub fn post_arrival(desk: TestClient, due_in: Duration, needs: Str, held: Str) -> Reply {
  form = json.object()
    .put("name", "Lee")
    .put("arrives_at", Clock.now() + due_in)
    .put("needs", json.decode<List<List<Text>>>(needs))
    .put("rooms", json.decode<List<Text>>(held))
  desk.post("/arrivals", form.finish())
}

// Returns the new arrival's id.
pub fn book(desk: TestClient, due_in: Duration, needs: Str, held: Str = "[]") -> Text {
  post_arrival(desk, due_in, needs, held).text_at("id")
}

// Has the attendant clean their next room, passes it and returns its number.
pub fn make_next_ready(boss: TestClient, attendant: Hired) -> Text {
  number = attendant.clean_next_room()
  expect boss.post("/rooms/{number}/pass", "").status() == 200
  number
}
