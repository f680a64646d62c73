// These tests run the real server on a simulated network, disk and clock. Each file in routes/ has
// the scenes for its own routes, which use the helpers here.
import json
import server/access_test { Customer }
import server/request_search
import server/scenarios { Reply, TestClient, anonymous, as_user }
import server/two_worlds

// A scene begins on 2027-03-01, just after 09:00 UTC, and is given the manager.
pub fn with_hotel(scene: fn(TestClient)) { with_server(() => scene(log_in("boss"))) }

fn with_server(scene: fn()) {
  scenarios.run(main, settings: ["MANAGER_NAME=boss", "MANAGER_PASSWORD=boss password"], scene)
}

pub fn log_in(name: Str) -> TestClient {
  as_user(name)
    .with_login(anonymous().post("/login", "name={name}&password={name}+password", :form))
}

pub data Hired { id: Text, client: TestClient }

pub fn hire(boss: TestClient, name: Str, role: Role) -> Hired {
  form = json.object().put("name", name).put("password", "{name} password").put("role", role.name)
  Hired { id: boss.post("/staff", form.finish()).text_at("id"), client: log_in(name) }
}

// Its floor is its number's hundreds.
pub fn add_room(boss: TestClient, number: Int, features: [Text], points: Int = 3) {
  form = json.object().put("floor", number / 100).put("points", points).put("features", features)
  expect boss.put("/rooms/{number}", form.finish()).status() == 200
}

// A shift of eight hours from now.
pub fn shift_form(attendant: Str, max_points: Int) -> Text {
  json.object()
    .put("attendant", attendant)
    .put("ends_at", Clock.now() + 8h)
    .put("max_points", max_points)
    .finish()
}

pub fn put_on_shift(boss: TestClient, name: Str, max_points: Int) -> Hired {
  attendant = hire(boss, name, :attendant)
  expect boss.post("/shifts", shift_form(attendant.id, max_points)).status() == 201
  attendant
}

pub fn departure_form(at: Moment?, arrival: Text?) -> Text {
  var form = json.object()
  if at is some(time) { form = form.put("at", time) }
  if arrival is some(id) { form = form.put("arrival", id) }
  form.finish()
}

// `party` is the one that the desk says is leaving.
pub fn post_departure(desk: TestClient, number: Int, party: Text?, after: Duration = 0s) -> Reply {
  desk.put("/rooms/{number}/departure", departure_form(Clock.now() + after, party))
}

// Posts a departure that names nobody, and has to be accepted.
pub fn depart(desk: TestClient, number: Int, after: Duration = 0s) {
  expect post_departure(desk, number, none, after).status() == 200
}

pub fn add_dirty_room(boss: TestClient, number: Int, features: [Text], points: Int = 3) {
  add_room(boss, number, features, points)
  expect boss.put("/rooms/{number}/departure", `{}`).status() == 200
}

pub fn connect(boss: TestClient, one: Int, other: Int) {
  expect boss.put("/rooms/{one}/doors/{other}", "").status() == 200
}

// These are kings that are queued from now, each with a door to the next.
pub fn add_row(boss: TestClient, numbers: [Int], points: Int = 3) {
  for i, number in numbers {
    add_dirty_room(boss, number, ["king"], points)
    if i > 0 { connect(boss, numbers[i - 1], number) }
  }
}

pub fn service_form(from: Moment?, until: Moment, points: Int? = none) -> Text {
  var form = json.object().put("until", until)
  if from is some(time) { form = form.put("from", time) }
  if points is some(given) { form = form.put("points", given) }
  form.finish()
}

// The window's ends are counted from now, here and in `ask_for_services`.
pub fn ask_for_service(
  desk: TestClient,
  number: Int,
  from: Duration? = none,
  until: Duration = 4h,
  points: Int? = none,
) -> Reply {
  now = Clock.now()
  desk.put("/rooms/{number}/service", service_form(from.map(it => now + it), now + until, points))
}

pub fn ask_for_services(desk: TestClient, from: Duration? = none, until: Duration = 4h) -> Reply {
  now = Clock.now()
  desk.post("/services", service_form(from.map(it => now + it), now + until))
}

pub fn Hired.ask(self) -> Reply { @client.post("/next-room", "") }

pub fn Hired.next_room(self) -> Text { @ask().text_at("room.number") }

pub fn Hired.expect_given(self, number: Int, task: Str) {
  reply = @ask()
  expect reply.text_at("room.number") == "{number}" and reply.text_at("task") == task
}

pub fn Hired.report(self, number: Int, word: Str) -> Reply {
  @client.post("/rooms/{number}/{word}", "")
}

// Returns the room that they were given.
pub fn Hired.clean_next_room(self) -> Text {
  number = @next_room()
  expect @client.post("/rooms/{number}/cleaned", "").text_at("status") == "cleaned"
  number
}

pub fn Hired.points(self) -> Int {
  shifts = @client.get("/shifts")
  for at in 0..shifts.int_at("shifts.size") {
    if shifts.text_at("shifts.{at}.attendant") == @id {
      return shifts.int_at("shifts.{at}.points_assigned")
    }
  }

  panic("they have a shift")
}

// `needs` and `held` are JSON.
pub fn post_arrival(
  desk: TestClient,
  due_in: Duration,
  needs: Str,
  held: Str,
  name: Str = "Lee",
) -> Reply {
  (quoted, arrives_at) = (json.quote(name), json.encode(Clock.now() + due_in))
  form = "\{\"name\":{quoted},\"arrives_at\":{arrives_at},\"needs\":{needs},\"rooms\":{held}}"
  desk.post("/arrivals", form)
}

// Returns the new arrival's id.
pub fn book(
  desk: TestClient,
  due_in: Duration,
  needs: Str,
  held: Str = "[]",
  name: Str = "Lee",
) -> Text {
  post_arrival(desk, due_in, needs, held, name).text_at("id")
}

pub fn move_party(desk: TestClient, id: Str, to: [Int]) -> Reply {
  desk.post("/arrivals/{id}/move", json.object().put("to", to.map(number => "{number}")).finish())
}

// Has the attendant clean their next room, passes it and returns its number.
pub fn make_next_ready(boss: TestClient, attendant: Hired) -> Text {
  number = attendant.clean_next_room()
  expect boss.post("/rooms/{number}/pass", "").status() == 200
  number
}

// These rooms have to be the next that the attendant is given.
pub fn make_passed(boss: TestClient, attendant: Hired, numbers: [Int]) {
  for number in numbers { expect make_next_ready(boss, attendant) == "{number}" }
}

// Declines each service that they're given, until they have a departure.
fn Hired.skip_services(self) {
  while @ask().text_at("task") == "service" {
    expect @client.post("/rooms/{@next_room()}/decline", "").status() == 200
  }
}

// The tests' own requests may have put other rooms ahead of these.
fn make_ready(inspector: TestClient, attendant: Hired, numbers: [Text]) {
  while numbers.any(number => inspector.get("/rooms/{number}").text_at("status") != "passed") {
    attendant.skip_services()
    _ = make_next_ready(inspector, attendant)
  }
}

// Takes a few rooms through every step, which gives the next two tests a working request for each
// route. They call it for several teams, which all share the one hotel.
fn set_up_team(name: Str) -> Customer {
  boss = log_in("boss")
  first = 101 + boss.get("/rooms").int_at("rooms.size")
  for number in first..first + 4 { add_dirty_room(boss, number, ["king"]) }
  expect boss.put("/rooms/{first}/doors/{first + 1}", "").status() == 200

  attendant = put_on_shift(boss, "{name}-attendant", 27)
  inspector = hire(boss, "{name}-inspector", :inspector).client
  desk = hire(boss, "{name}-desk", :desk).client

  pair: List<Text> = ["{first}", "{first + 1}"]
  needs: List<List<Text>> = [["king"], []]
  form = json.object()
    .put("name", name)
    .put("arrives_at", Clock.now())
    .put("needs", needs)
    .put("rooms", pair)
    .put("in_lobby", true)
    .finish()
  family = desk.post("/arrivals", form).text_at("id")
  expect desk.patch("/arrivals/{family}", form).status() == 200

  move = json.object().put("arrival", family).put("from", pair).put("to", pair.reversed()).finish()
  expect desk.post("/swaps", `{"moves":[` + move + `]}`).status() == 204

  make_ready(inspector, attendant, pair)
  expect desk.post("/arrivals/{family}/release", "").status() == 200
  departure = "/rooms/{first}/departure"
  expect desk.put(departure, departure_form(Clock.now() + 1h, family)).status() == 200
  expect desk.delete(departure).status() == 200

  make_ready(inspector, attendant, ["{first + 2}", "{first + 3}"])
  guest = book(desk, 0s, `[["king"]]`, "[\"{first + 2}\"]")
  expect desk.post("/arrivals/{guest}/release", "").status() == 200
  expect move_party(desk, guest, [first + 3]).status() == 200
  expect desk.put("/rooms/{first + 3}/departure", departure_form(none, guest)).status() == 200

  _ = book(desk, 5h, `[["king"]]`, "[\"{first + 2}\"]")
  two_kinds: List<List<Text>> = [["king", "view"], ["twin", "crib"]]
  expected = json.object()
    .put("name", name)
    .put("arrives_at", Clock.now())
    .put("needs", two_kinds)
    .put("in_lobby", false)
  expect desk.post("/arrivals", expected.finish()).status() == 201

  attendant.skip_services()
  returned = attendant.clean_next_room()
  expect inspector.post("/rooms/{returned}/return", `{"fault":"dust"}`).status() == 200
  attendant.skip_services()
  _ = attendant.clean_next_room()
  for report in ["hand-back", "do-not-disturb"] {
    expect attendant.client.post("/rooms/{attendant.next_room()}/{report}", "").status() == 200
  }

  // Nothing is more urgent than this service, but for a party in the lobby.
  expect ask_for_service(desk, first + 1, from: 0s, until: 5m, points: 1).status() == 200
  while attendant.ask().text_at("task") != "service" { _ = attendant.clean_next_room() }
  expect attendant.client.post("/rooms/{attendant.next_room()}/decline", "").status() == 200

  expect ask_for_services(desk, from: 3h).status() == 200
  expect ask_for_service(desk, first, from: 3h).status() == 200
  expect desk.delete("/rooms/{first}/service").status() == 200
  expect ask_for_service(desk, first, from: 3h).status() == 200

  passwords =
    json.object().put("old_password", "{name}-spare password").put("password", "a new password")
  expect hire(boss, "{name}-spare", :attendant).client
      .post("/password", passwords.finish())
      .status()
    == 200

  Customer {
    people: [boss, desk, inspector, attendant.client],
    refused: [
      (desk, "/staff/*"),
      (desk, "/inspections"),
      (desk, "/next-room"),
      (desk, "POST PATCH /shifts/*"),
      (desk, "POST PUT DELETE /rooms/* except /rooms/:number/departure /rooms/:number/service"),
      (inspector, "/* except {for_all_staff} /inspections /rooms/*"),
      (inspector, "POST /shifts"),
      (inspector, "POST /services"),
      (inspector, "POST PUT DELETE /rooms/* except /rooms/:number/pass /rooms/:number/return"),
      (attendant.client, "/* except {for_all_staff} /next-room /rooms/*"),
      (attendant.client, "POST /shifts"),
      (attendant.client, "POST /services"),
      (attendant.client, "PUT DELETE /rooms/*"),
      (attendant.client, "/rooms/:number/pass"),
      (attendant.client, "/rooms/:number/return"),
    ],
  }
}

const for_all_staff = "/login /logout /password /healthz /shifts /services"

test "each role is kept to its own routes" with scenarios {
  set_time_limit(5m)
  access_test.run(with_server, set_up_team, [:shared("/*")])
}

test "no sequence of requests breaks a rule or panics" (seed: request_search.Seed) with scenarios {
  set_time_limit(5m)
  request_search.run(with_server, seed, set_up_team)
}

test "attendants and inspectors learn nothing of a guest's name" with scenarios {
  set_time_limit(5m)
  two_worlds.run(with_server, worlds => {
    boss = log_in("boss")
    for number in 101..=103 { add_dirty_room(boss, number, []) }
    (ann, ivy) = (put_on_shift(boss, "ann", 30), hire(boss, "ivy", :inspector).client)

    // The other party ties with this one, and its name sorts between the two.
    path = "/arrivals/" + book(boss, 1h, `[[]]`, `["101"]`)
    other = boss.post(
      "/arrivals",
      `{"name":"Lee","needs":[[]],"rooms":["102"],"arrives_at":`
        + boss.get(path).json_at("arrives_at")
        + "}",
    )
    expect other.status() == 201
    _ = worlds.secretly_either(
      owner: boss,
      outsiders: [ann.client, ivy, anonymous()],
      () => boss.patch(path, `{"name":"Abe"}`),
      () => boss.patch(path, `{"name":"Zsa Zsa Gabor"}`),
    )

    for _ in 0..2 { _ = ann.clean_next_room() }
    expect ivy.get("/inspections").int_at("rooms.size") == 2
    for number in 101..=102 {
      expect ivy.post("/rooms/{number}/pass", "").status() == 200
      expect ivy.post("/rooms/{number}/pass", "").status() == 409
      expect ivy.post("/rooms/{number}/return", `{"fault":"dust"}`).status() == 200
      expect ann.client.post("/rooms/{number}/cleaned", "").status() == 409
    }

    for outsider in [ann.client, ivy] {
      expect outsider.post("{path}/release", "").status() == 403
      expect outsider.post("{path}/move", `{"to":["103"]}`).status() == 403
      expect ask_for_services(outsider).status() == 403
      expect ask_for_service(outsider, 101).status() == 403
      expect outsider.delete("/rooms/101/service").status() == 403
    }

    expect anonymous().post("{path}/release", "").status() == 401
    expect anonymous().post("{path}/move", `{"to":["103"]}`).status() == 401
    expect ask_for_services(anonymous()).status() == 401
    expect ask_for_service(anonymous(), 101).status() == 401
    expect anonymous().delete("/rooms/101/service").status() == 401
    for report in ["hand-back", "do-not-disturb"] {
      expect ann.client.post("/rooms/{ann.next_room()}/{report}", "").status() == 200
    }

    add_room(boss, 104, [])
    expect ask_for_service(boss, 104, until: 5m).status() == 200
    expect ann.next_room() == "104"
    expect ann.client.post("/rooms/104/decline", "").status() == 200
    expect ivy.post("/rooms/104/decline", "").status() == 403
    expect anonymous().post("/rooms/104/decline", "").status() == 401
  })
}
