import server/scenarios { wait }
import /src/main { hire, put_on_shift, shift_form, with_hotel }

with scenarios

test "only an attendant is given a shift, and one at a time" {
  with_hotel(boss => {
    dee = hire(boss, "dee", :desk)
    expect boss.post("/shifts", shift_form(dee.id, 9)).text_at("error") == "no_such_attendant"

    ann = put_on_shift(boss, "ann", 9)
    expect boss.post("/shifts", shift_form(ann.id, 12)).text_at("error") == "shift_not_over"
    wait(8h)
    expect boss.post("/shifts", shift_form(ann.id, 12)).status() == 201
    expect ann.client.get("/shifts").int_at("shifts.0.max_points") == 12
  })
}

test "a shift that's already over is refused" {
  with_hotel(boss => {
    form = shift_form(hire(boss, "ann", :attendant).id, 9)
    wait(9h)
    expect boss.post("/shifts", form).text_at("error") == "empty_shift"
  })
}

test "only a manager changes a shift's points" {
  with_hotel(boss => {
    ann = put_on_shift(boss, "ann", 9)
    expect ann.client.patch("/shifts/{ann.id}", `{"max_points":3}`).status() == 403
    expect boss.patch("/shifts/{ann.id}", `{"max_points":3}`).int_at("max_points") == 3
  })
}

test "a shift can be cut short, but not to before its start" {
  with_hotel(boss => {
    ann = put_on_shift(boss, "ann", 9)
    path = "/shifts/{ann.id}"
    expect boss.patch(path, `{"starts_at":"2027-03-01T09:00:00Z"}`).status() == 200
    for wrong in [
      `{"ends_at":"2027-02-28T23:00:00Z"}`,
      `{"ends_at":"2027-03-01T09:00:00Z"}`,
      `{"starts_at":"2027-03-02T09:00:00Z"}`,
    ] {
      expect boss.patch(path, wrong).text_at("error") == "empty_shift"
    }

    wait(2h)
    expect ann.ask().text_at("answer") == "nothing_to_clean"
    expect boss.patch(path, `{"ends_at":"2027-03-01T10:00:00Z"}`).status() == 200
    expect ann.ask().text_at("error") == "off_shift"
  })
}

test "a shift that was put on the wrong day can be moved" {
  with_hotel(boss => {
    ann = put_on_shift(boss, "ann", 9)
    path = "/shifts/{ann.id}"
    next_year = `{"starts_at":"2028-03-01T09:00:00Z","ends_at":"2028-03-01T17:00:00Z"}`
    expect boss.patch(path, next_year).status() == 200
    expect ann.ask().text_at("error") == "off_shift"
    expect boss.patch(path, next_year.replace("2028", "2027")).status() == 200
    expect ann.ask().text_at("answer") == "nothing_to_clean"
  })
}
