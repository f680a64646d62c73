import error

test "a shift takes a room that just fits, and can't then be cut below it" {
  terms = Terms { starts_at: Moment.epoch(), ends_at: Moment.epoch() + 8h, max_points: 3 }
  job = Job { room: "101", points: 3, started_at: Moment.epoch() }
  var shift = Shift(terms)
  expect shift.assign(Job { ..job, points: 4 }, 1) fails error.Error { status: 409, .. }
  shift.assign(job, 1)
  expect shift.points_left() == 0
  expect shift.amend(Terms { ..terms, max_points: 2 }) fails error.Error { status: 409, .. }
}
