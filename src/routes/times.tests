import time
import server/scenarios { Reply, TestClient }
import /src/main { add_room, book, hire, put_on_shift, with_hotel }

with scenarios

const last_shift = `{"ends_at":"9999-12-31T23:59:00Z"}`

test "a time that's expected after the year 9999 is left out" {
  with_hotel(boss => {
    for number in 101..=102 { add_room(boss, number, ["king"]) }
    expect boss.patch("/shifts/{put_on_shift(boss, "ann", 48).id}", last_shift).status() == 200
    _ = book(boss, 1h, `[["king"]]`, `["101"]`)
    expect boss.put("/rooms/101/departure", `{"at":"9999-12-31T23:50:00Z"}`).status() == 200
    expect not boss.get("/arrivals").contains("ready_at")

    window = `{"from":"9999-12-31T23:50:00Z","until":"9999-12-31T23:58:00Z"}`
    expect boss.put("/rooms/102/service", window).status() == 200
    listed = boss.get("/services")
    expect listed.text_at("services.0.status") == "waiting" and not listed.contains("expected_at")
  })
}

test "a departure or an arrival outside the years 0000 to 9999 is refused" {
  with_hotel(boss => {
    add_room(boss, 101, ["king"])
    for at in ["9999-12-31T23:50:00-12:00", "0000-01-01T00:10:00+12:00"] {
      expect boss.put("/rooms/101/departure", `{"at":"@"}`.replace("@", at)).status() == 400
      arrival = `{"name":"Lee","arrives_at":"@","needs":[["king"]]}`
      expect boss.post("/arrivals", arrival.replace("@", at)).status() == 400
    }

    expect boss.get("/rooms/101").text_at("status") == "occupied"
    expect boss.get("/arrivals").int_at("waiting.size") == 0
  })
}

// Each text in the reply that ends as a time does has to be one.
fn expect_rfc_3339(reply: Reply) {
  for text in reply.body.split('"') {
    if text.ends_with("Z") { expect text.find('-') == 4 and time.parse(text) is not none }
  }
}

fn read_all(boss: TestClient) -> List<Text> {
  paths: List<Text> = ["/rooms", "/shifts", "/services", "/arrivals"]
  paths.map(path => {
    reply = boss.get(path)
    expect_rfc_3339(reply)
    reply.body
  })
}

test "every field takes just the times that can be written back, and refuses others as malformed" {
  (at, is_in_range) = each(
    ("0000-01-01T00:00:00Z", true),
    ("0000-01-01T12:00:00+12:00", true),
    ("9999-12-31T11:59:59.999999-12:00", true),
    ("0000-01-01T11:59:59.999999+12:00", false),
    ("9999-12-31T12:00:00-12:00", false),
    ("9999-12-31T23:59:60Z", false),
    ("+010000-01-01T00:00:00Z", false),
  )

  with_hotel(boss => {
    for number in 101..=102 { add_room(boss, number, []) }
    (ann, bo) = (put_on_shift(boss, "ann", 48).id, hire(boss, "bo", :attendant).id)
    (lee, until) = (book(boss, 1h, `[[]]`, `["101"]`), `"9999-12-31T23:58:00Z"`)
    shift = "\{\"attendant\":\"{bo}\",\"max_points\":9,"
    requests: List<(Text, Text, Text, Text)> = [
      ("PUT", "/rooms/101/departure", "at", `{"at":@}`),
      ("POST", "/arrivals", "arrives_at", `{"name":"Kim","needs":[[]],"arrives_at":@}`),
      ("PATCH", "/arrivals/{lee}", "arrives_at", `{"arrives_at":@}`),
      ("POST", "/shifts", "starts_at", shift + `"starts_at":@,"ends_at":` + until + "}"),
      ("POST", "/shifts", "ends_at", shift + `"ends_at":@}`),
      ("PATCH", "/shifts/{ann}", "starts_at", `{"starts_at":@}`),
      ("PATCH", "/shifts/{ann}", "ends_at", `{"ends_at":@}`),
      ("POST", "/services", "from", `{"from":@,"until":` + until + "}"),
      ("POST", "/services", "until", `{"until":@}`),
      ("PUT", "/rooms/102/service", "from", `{"from":@,"until":` + until + "}"),
      ("PUT", "/rooms/102/service", "until", `{"until":@}`),
    ]

    for (method, path, field, form) in requests {
      before = read_all(boss)
      reply = boss.call(method, path, form.replace("@", "\"{at}\""))
      expect reply.contains("bad_request") == not is_in_range
      if is_in_range { continue }
      expect reply.status() == 400 and reply.text_at("field") == field
      expect read_all(boss) == before
    }

    _ = read_all(boss)
  })
}

test "a time is expected just if it would fall in the year 9999 or before" {
  with_hotel(boss => {
    expect boss.patch("/shifts/{put_on_shift(boss, "ann", 48).id}", last_shift).status() == 200
    add_room(boss, 101, [])
    (second, is_in_range) = each(("19:59.999999", true), ("20:00", false))
    form = "\{\"at\":\"9999-12-31T23:{second}Z\"}"
    expect boss.put("/rooms/101/departure", form).status() == 200
    _ = book(boss, 1h, `[[]]`, `["101"]`)
    expect boss.get("/arrivals").contains("ready_at") == is_in_range
    _ = read_all(boss)
  })
}

test "no suggestion or service shows a later time, if the only shift is at the end of 9999" {
  with_hotel(boss => {
    terms = `{"starts_at":"9999-12-31T23:45:00Z","ends_at":"9999-12-31T23:59:00Z"}`
    expect boss.patch("/shifts/{put_on_shift(boss, "ann", 48).id}", terms).status() == 200
    add_room(boss, 101, [])
    if each(true, false) {
      expect boss.put("/rooms/101/departure", `{}`).status() == 200
      _ = book(boss, 1h, `[[]]`)
      expect boss.get("/arrivals").json_at("waiting.0.suggested") == `{"rooms":["101"]}`
    } else {
      expect boss.put("/rooms/101/service", `{"until":"9999-12-31T23:58:00Z"}`).status() == 200
    }

    _ = read_all(boss)
  })
}
