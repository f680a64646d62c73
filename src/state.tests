import ./housekeeping { Report }
import ./shift { Job, Terms }
import ./building
import ./desk/departures { WrongGuest }
import ./desk/moves
import ./desk/services
import ./service { HandBack, Service, Stage }
import ./arrival { Held, Needs }
import ./room { Layout, Points, Reason, Status }

// These build a hotel for tests that need no server.
pub const noon = Moment.from_seconds(1_803_902_400)  // on 2027-03-01
pub const day_shift = Terms { starts_at: noon, ends_at: noon + 8h, max_points: 9 }

// A room of 3 points, whose floor is its number's hundreds.
pub fn put_room(edit hotel: State, number: Int, features: Features, status: Status) {
  hotel.rooms.put("{number}", Room {
    layout: Layout { floor: number / 100, points: 3, features },
    status,
  })
}

// A party that's due at noon is in the lobby.
pub fn put_arrival(edit hotel: State, id: Str, due_in: Duration, needs: Needs, rooms: Held) {
  in_lobby_since: Moment? = if due_in == 0s { noon } else { none }
  hotel.arrivals.put(id, Arrival {
    name: "Lee",
    arrives_at: noon + due_in,
    needs,
    rooms,
    in_lobby_since,
  })
}

pub fn put_status(edit hotel: State, number: Str, status: Status) {
  hotel.rooms.put(number, Room { ..hotel.room(number), status })
}

// The tests below break each rule on purpose. The routes never do, so nothing else would notice if
// a rule were weakened. They name the rule, since rules overlap and one could hide another's loss.

const out_of_order = "a room is opened, cleaned and passed in that order"

// 101 and 102 have passed, Ann has cleaned 103, 104 is dirty, and 105 isn't to be disturbed.
fn busy_hotel() -> State {
  var hotel = State {}
  for number in 101..=102 { put_room(edit hotel, number, ["king"], :passed) }
  for number in 103..=104 { put_room(edit hotel, number, [], :queued(noon, :departure)) }
  put_room(edit hotel, 105, [], :queued(noon + 1m, :do_not_disturb))
  building.connect(edit hotel, "101", "102")
  put_arrival(edit hotel, "family", 1h, [["king"], []], ["101", "102"])
  put_arrival(edit hotel, "single", 1h, [[]], ["103"])
  housekeeping.add_shift(edit hotel, "ann", day_shift, noon)
  housekeeping.assign(edit hotel, "ann", "103", noon)
  housekeeping.report(edit hotel, "ann", "103", :cleaned, noon)
  hotel
}

fn is_allowed(make_edit: fn(edit State), role: access.Role = :manager) -> Bool {
  rule_broken(busy_hotel(), make_edit, role) is none
}

// The first rule that an edit breaks, if Ann makes it at noon.
fn rule_broken(before: State, make_edit: fn(edit State), role: access.Role = :manager) -> Text? {
  var after = copy before, tx = saved_state.fake_tx("ann", noon, role.rank)
  make_edit(edit after)
  saved_state.run_rules(before, after, edit tx)
  tx.broken_rule.map(broken => copy Str(broken.text()))
}

fn State.send_back(edit self, number: Str) {
  expect @rooms.update(number, room => room.send_back("dust", noon))
}

fn State.force_job(edit self, attendant: Str, number: Str, points: Points) {
  var shift = @shift(attendant)
  shift.assign(Job { room: number, points, started_at: noon }, 1)
  @shifts.put(attendant, shift)
  put_status(edit self, number, :cleaning(attendant))
}

fn State.force_release(edit self, id: Str, occupied: [Str]) {
  @arrivals.put(id, Arrival { ..@arrival(id), released_at: noon })
  for number in occupied { put_status(edit self, number, :occupied) }
  for number in @arrival(id).rooms { @last_given_to.put(number, id) }
}

test "a room passes only after it's cleaned, and only by an inspector" {
  expect is_allowed(hotel => put_status(edit hotel, "103", :passed), :inspector)
  role = each(access.Role.attendant, access.Role.desk)
  expect rule_broken(busy_hotel(), hotel => put_status(edit hotel, "103", :passed), role)
    == "only an inspector passes a room"
  expect rule_broken(busy_hotel(), hotel => put_status(edit hotel, "104", :passed)) == out_of_order
  expect rule_broken(busy_hotel(), hotel => put_status(edit hotel, "104", :cleaned(noon)))
    == out_of_order
}

test "a closed door is tried again after just half an hour" {
  pause = each(0s, 30m - 1ms, 30m, 30m + 1ms, 24h)
  broken = rule_broken(hotel_at_work(), hotel => {
    put_status(edit hotel, "104", :queued(noon + pause, :do_not_disturb))
    hotel.change_shift("ann", shift => shift.drop_job())
  })

  expect broken == if pause == 30m { none } else { out_of_order }
}

test "a closed door's time can't be moved, except by a new departure" {
  reason =
    each(Reason.do_not_disturb, Reason.abandoned, Reason.returned, Reason.handed_back_by("ann"))
  opens_at = noon + each(0s, 30m)
  expect rule_broken(
    busy_hotel(),
    hotel => put_status(edit hotel, "105", :queued(opens_at, reason)),
  ) == out_of_order
}

test "only the desk opens a closed door early, or takes its room out of the queue" {
  (role, step) = (each(access.Role.all), each(0..3))
  broken = rule_broken(
    busy_hotel(),
    hotel => match step {
      0 => put_status(edit hotel, "105", :queued(noon, :departure))
      1 => put_status(edit hotel, "105", :occupied)
      else => hotel.rooms.remove("105")
    },
    role,
  )

  expect (broken is none) == (role is :desk | :manager)
}

test "a release takes all of a party's rooms, and only ones that have passed" {
  broken = "a party is given its rooms together, once all have passed"
  expect is_allowed(hotel => hotel.force_release("family", ["101", "102"]))
  expect rule_broken(busy_hotel(), hotel => hotel.force_release("family", ["101"])) == broken
  expect rule_broken(busy_hotel(), hotel => hotel.force_release("single", ["103"])) == broken
}

test "a release can't change a party's rooms or what it was promised, or be undone" {
  broken = "a party is released to the rooms that it held"
  var before = busy_hotel()
  family = Arrival { ..before.arrival("family"), released_at: noon }
  (id, released) = each(
    ("family", Arrival { ..family, rooms: ["101"], needs: [[]] }),
    ("family", Arrival { ..family, rooms: ["102", "101"] }),
    ("family", Arrival { ..family, needs: [[], []] }),
    ("stranger", family),
  )

  expect rule_broken(before, hotel => {
    hotel.arrivals.put(id, released)
    for number in released.rooms {
      put_status(edit hotel, number, :occupied)
      hotel.last_given_to.put(number, id)
    }
  }) == broken

  expect rule_broken(before, hotel => {
    put_room(edit hotel, 101, [], :occupied)
    hotel.force_release("family", ["102"])
  }) == broken

  // The rule on moves is the first to refuse this, so the one on releases is asked by itself too.
  before.force_release("family", ["101", "102"])
  var undone = copy before
  undone.arrivals.put("family", Arrival { ..family, released_at: none })
  expect rule_broken(before, hotel => hotel = copy undone) == not_whole
  expect not party_rules.releases_give_what_was_held(before, undone)
}

test "a party can't be given rooms that lack a feature or a door" {
  broken = "a party is given only rooms that suit it"
  expect is_allowed(hotel => put_arrival(edit hotel, "new", 1h, [[]], ["104"]))
  expect rule_broken(busy_hotel(), hotel => put_arrival(edit hotel, "new", 1h, [["king"]], ["104"]))
    == broken
  expect rule_broken(
    busy_hotel(),
    hotel => put_arrival(edit hotel, "new", 1h, [[], []], ["104", "105"]),
  ) == broken
  expect rule_broken(busy_hotel(), hotel => hotel.doors.put(("104", "105"), ()))
    == "a door connects both ways"
}

test "a held room can't lose a promised feature or door, or be removed" {
  (before, broken) = (busy_hotel(), "a held room keeps what was promised")
  expect is_allowed(hotel => put_room(edit hotel, 102, [], :passed))
  expect rule_broken(before, hotel => put_room(edit hotel, 101, [], :passed)) == broken
  expect rule_broken(before, hotel => hotel.rooms.remove("103")) == broken
  expect rule_broken(before, hotel => {
    for door in [("101", "102"), ("102", "101")] { hotel.doors.remove(door) }
  }) == broken
}

test "an assignment is charged, waits for the door, and isn't wiped from the shift" {
  expect is_allowed(hotel => housekeeping.assign(edit hotel, "ann", "104", noon))
  expect rule_broken(
    busy_hotel(),
    hotel => housekeeping.assign(edit hotel, "ann", "105", noon + 1m),
  ) == out_of_order
  expect rule_broken(busy_hotel(), hotel => put_status(edit hotel, "104", :cleaning("ann")))
    == "an assigned room counts toward the shift"
  expect rule_broken(busy_hotel(), hotel => hotel.shifts.put("ann", Shift(day_shift)))
    == "points last until the shift is over"
}

test "a room is charged its points, or half of them rounded up if it was returned" {
  var before = busy_hotel()
  before.send_back("103")
  (number, price) = each(("104", 3), ("103", 2))
  points = each(1, 2, 3, 4)
  expect rule_broken(before, hotel => hotel.force_job("ann", number, points))
    == if points == price { none } else { "an assigned room counts toward the shift" }
}

test "a room is assigned only during a shift" {
  var before = busy_hotel()
  terms = each(
    Terms { ..day_shift, starts_at: noon + 1s },
    Terms { ..day_shift, starts_at: noon - 8h, ends_at: noon },
  )
  before.shifts.put("ann", Shift(terms))
  expect rule_broken(before, hotel => hotel.force_job("ann", "104", 3))
    == "an assigned room counts toward the shift"
}

test "only a return gives a room a fault, and the next departure clears it" {
  broken = "only a returned room has a fault"
  var before = busy_hotel()
  expect is_allowed(hotel => hotel.send_back("103"))
  expect rule_broken(before, hotel => _ = hotel.rooms.update("104", room => room.fault = "dust"))
    == broken
  expect rule_broken(before, hotel => put_status(edit hotel, "103", :queued(noon, :returned)))
    == broken

  before.rooms.put("104", Room { ..before.room("104"), status: :occupied, fault: "dust" })
  expect rule_broken(before, hotel => put_status(edit hotel, "104", :queued(noon, :departure)))
    == broken
}

test "a room doesn't keep its fault once it's occupied" {
  var before = busy_hotel()
  before.send_back("103")
  expect rule_broken(before, hotel => put_status(edit hotel, "103", :occupied))
    == "only a returned room has a fault"
}

// Ann has been sent to 104, and Bo has a shift.
fn hotel_at_work() -> State {
  var hotel = busy_hotel()
  housekeeping.assign(edit hotel, "ann", "104", noon)
  housekeeping.add_shift(edit hotel, "bo", day_shift, noon)
  hotel
}

fn State.change_shift(edit self, attendant: Str, change: fn(edit Shift)) {
  expect @shifts.update(attendant, shift => change(edit shift))
}

test "a room and its attendant's job begin and end together" {
  broken = "a room that's being cleaned is one attendant's job"
  before = hotel_at_work()
  job = Job { room: "104", points: 3, started_at: noon }
  expect rule_broken(before, hotel => housekeeping.take_back_room(edit hotel, "ann", noon)) is none
  expect rule_broken(before, hotel => hotel.change_shift("bo", shift => shift.assign(job, 1)))
    == broken
  expect rule_broken(before, hotel => hotel.change_shift("ann", shift => shift.drop_job()))
    == broken
  expect rule_broken(before, hotel => put_status(edit hotel, "104", :queued(noon, :abandoned)))
    == broken
  expect rule_broken(before, hotel => hotel.rooms.remove("104")) == broken
  expect rule_broken(before, hotel => hotel.shifts.remove("ann")) == broken
}

test "a job's points are kept if its room is cleaned, and only then" {
  (is_cleaned, is_kept) = (each(false, true), each(false, true))
  broken = rule_broken(hotel_at_work(), hotel => {
    put_status(
      edit hotel,
      "104",
      if is_cleaned { :cleaned(noon) } else { :queued(noon, :abandoned) },
    )
    hotel.change_shift("ann", shift => if is_kept { shift.finish_job() } else { shift.drop_job() })
  })

  expect broken == if is_cleaned == is_kept { none } else { "a finished job's points stay counted" }
}

test "nobody else says that an attendant's room is cleaned or handed back, or its door is closed" {
  var before = hotel_at_work()
  put_status(edit before, "105", :queued(noon, :departure))
  housekeeping.assign(edit before, "bo", "105", noon)
  report = each(Report.cleaned, Report.do_not_disturb, Report.handed_back)
  expect rule_broken(before, hotel => housekeeping.report(edit hotel, "ann", "104", report, noon))
    is none
  expect rule_broken(before, hotel => housekeeping.report(edit hotel, "bo", "105", report, noon))
    == "only its attendant reports on a room"
}

test "a hand-back is put down to the attendant who had the room, and dates from when it's made" {
  (who, since) = (each("ann", "bo"), noon - each(0s, 1h))
  broken = rule_broken(hotel_at_work(), hotel => {
    put_status(edit hotel, "104", :queued(since, :handed_back_by(who)))
    hotel.change_shift("ann", shift => shift.drop_job())
  })

  expect broken == if who == "ann" and since == noon { none } else { out_of_order }
}

test "a job isn't made cheaper once it's assigned" {
  broken = rule_broken(hotel_at_work(), hotel => hotel.change_shift("ann", shift => {
    shift.drop_job()
    shift.assign(Job { room: "104", points: 1, started_at: noon }, 1)
  }))

  expect broken == "points last until the shift is over"
}

test "only a manager adds, changes or removes a shift" {
  (role, step) = (each(access.Role.all), each(0..3))
  broken = rule_broken(
    busy_hotel(),
    hotel => match step {
      0 => hotel.shifts.put("bo", Shift(day_shift))
      1 => hotel.change_shift("ann", shift => shift.amend(Terms { ..day_shift, max_points: 99 }))
      else => hotel.shifts.remove("ann")
    },
    role,
  )

  expect broken
    == if role is :manager { none } else { "only a manager adds, changes or removes a shift" }
}

test "a shift ends after it starts" {
  length = each(-10h, 0s, 1s)
  terms = Terms { ..day_shift, ends_at: noon + length }
  expect is_allowed(hotel => hotel.shifts.put("bo", Shift(terms))) == (length > 0s)
}

test "rooms, arrivals and shifts have quotas" {
  over = each(0, 1)
  expect (over == 0) == is_allowed(
    hotel => for i in 5..3_000 + over { put_room(edit hotel, 200 + i, [], :occupied) }
  )
  expect (over == 0) == is_allowed(
    hotel => for i in 2..6_000 + over { put_arrival(edit hotel, "{i}", 1h, [[]], []) }
  )
  expect (over == 0)
    == is_allowed(hotel => for i in 1..1_000 + over { hotel.shifts.put("{i}", Shift(day_shift)) })
}

// The guest in 106 is staying, and wants a service of 2 points in the next four hours.
const four_hours = Service { from: noon, until: noon + 4h, points: 2 }

fn State.force_service(edit self, service: Service?) {
  @rooms.put("106", Room { ..@room("106"), service })
}

fn hotel_with(service: Service?) -> State {
  var hotel = busy_hotel()
  put_room(edit hotel, 106, [], :occupied)
  hotel.force_service(service)
  housekeeping.add_shift(edit hotel, "bo", day_shift, noon)
  hotel
}

fn hotel_serviced_by(attendant: Str) -> State {
  var hotel = hotel_with(four_hours)
  housekeeping.assign_service(edit hotel, attendant, "106", noon)
  hotel
}

// Sends Ann to 106's service, whatever its stage and window.
fn State.force_service_job(edit self, points: Points) {
  @change_shift("ann", shift => shift.assign(Job { room: "106", points, started_at: noon }, 1))
  @force_service(@room("106").service
    .map(service => Service { ..service, stage: :under_way("ann") }))
}

test "a service is charged its own points" {
  (before, broken) = (hotel_with(four_hours), "an assigned room counts toward the shift")
  points = each(1, 2, 3)
  expect rule_broken(before, hotel => hotel.force_service_job(points))
    == if points == 2 { none } else { broken }
  expect rule_broken(before, hotel => hotel.force_service(Service {
    ..four_hours,
    stage: :under_way("ann"),
  })) == broken
}

test "a service's points are kept if it's done, and only then" {
  (is_done, is_kept) = (each(false, true), each(false, true))
  broken = rule_broken(hotel_serviced_by("ann"), hotel => {
    hotel.force_service(Service { ..four_hours, stage: if is_done { :done } else { :declined } })
    hotel.change_shift("ann", shift => if is_kept { shift.finish_job() } else { shift.drop_job() })
  })

  expect broken == if is_done == is_kept { none } else { "a finished job's points stay counted" }
}

test "a service and its attendant's job begin and end together" {
  (before, broken) =
    (hotel_serviced_by("ann"), "a room that's being cleaned is one attendant's job")
  job = Job { room: "106", points: 2, started_at: noon }
  report = each(Report.all)
  expect rule_broken(before, hotel => housekeeping.report(edit hotel, "ann", "106", report, noon))
    is none
  expect rule_broken(before, hotel => hotel.change_shift("bo", shift => shift.assign(job, 1)))
    == broken
  expect rule_broken(before, hotel => hotel.change_shift("ann", shift => shift.drop_job()))
    == broken
  expect rule_broken(before, hotel => hotel.force_service(four_hours)) == broken
  expect rule_broken(before, hotel => hotel.rooms.remove("106")) == broken
}

const service_out_of_order = "a service moves in order, and within its window"

test "nobody is sent to a service outside its window, or to one that's declined or done" {
  (service, is_open) = each(
    (four_hours, true),
    (Service { ..four_hours, until: noon + 1ms }, true),
    (Service { ..four_hours, from: noon + 1ms }, false),
    (Service { ..four_hours, from: noon - 1h, until: noon }, false),
    (Service { ..four_hours, stage: :declined }, false),
    (Service { ..four_hours, stage: :done }, false),
  )

  expect rule_broken(hotel_with(service), hotel => hotel.force_service_job(2))
    == if is_open { none } else { service_out_of_order }
}

test "a service doesn't move its room, and isn't given up for a departure while it's under way" {
  broken = "a service never changes its room's status"
  var before = hotel_serviced_by("ann")
  put_status(edit before, "106", :queued(noon, :departure))
  (service, status) = each<(Service?, Status)>(
    (some(Service { ..four_hours, stage: :done }), Status.occupied),
    (none, Status.cleaning("ann")),
  )

  expect rule_broken(before, hotel => {
    hotel.rooms.put("106", Room { ..hotel.room("106"), status, service })
  }) == broken
}

test "a new service has time left and a guest who stays, and replaces none that's under way" {
  var before = hotel_with(none)
  put_status(edit before, "106", :queued(noon + 4h, :departure))
  expect rule_broken(before, hotel => hotel.force_service(four_hours)) is none

  service = each(
    Service { ..four_hours, until: noon + 4h + 1ms },
    Service { ..four_hours, from: noon + 4h },
    Service { ..four_hours, from: noon - 1h, until: noon },
    Service { ..four_hours, stage: :done },
  )

  expect rule_broken(before, hotel => hotel.force_service(service)) == service_out_of_order
  expect rule_broken(hotel_serviced_by("ann"), hotel => hotel.force_service(Service {
    ..four_hours,
    until: noon + 5h,
  })) == service_out_of_order
}

test "a waiting service isn't done, or removed while its guest stays" {
  service = each(none, some(Service { ..four_hours, stage: :done }))
  expect rule_broken(hotel_with(four_hours), hotel => hotel.force_service(service))
    == service_out_of_order
}

test "a service goes back to waiting as it was or for half an hour, if its guest still stays" {
  (from, stage, is_step) = each(
    (noon, Stage.waiting(none), true),
    (noon + 30m, Stage.waiting(none), true),
    (noon + 29m, Stage.waiting(none), false),
    (noon, Stage.waiting(HandBack { attendant: "ann", at: noon }), true),
    (noon, Stage.waiting(HandBack { attendant: "bo", at: noon }), false),
    (noon, Stage.waiting(HandBack { attendant: "ann", at: noon - 1h }), false),
  )

  var before = hotel_serviced_by("ann")
  stay = each(3h, 4h)
  put_status(edit before, "106", :queued(noon + stay, :departure))
  broken = rule_broken(before, hotel => {
    hotel.force_service(Service { ..four_hours, from, stage })
    hotel.change_shift("ann", shift => shift.drop_job())
  })

  expect broken == if is_step and stay == 4h { none } else { service_out_of_order }
}

test "nobody else says that an attendant's service is done or handed back, or its door is closed" {
  report = each(Report.cleaned, Report.do_not_disturb, Report.handed_back)
  expect rule_broken(
    hotel_serviced_by("bo"),
    hotel => housekeeping.report(edit hotel, "bo", "106", report, noon),
  ) == "only its attendant reports on a service"
}

test "only the desk asks for a service, or declines one that isn't their own" {
  role = each(access.Role.all)
  expected: Text? = if role is :desk | :manager {
    none
  } else {
    "only the desk asks for a service, or declines another's"
  }

  expect rule_broken(hotel_with(none), hotel => hotel.force_service(four_hours), role) == expected

  at = each(0..3)
  before = [hotel_with(four_hours), hotel_serviced_by("bo"), hotel_serviced_by("ann")][at]
  expect rule_broken(before, hotel => services.decline_service(edit hotel, "106", noon), role)
    == if at == 2 { none } else { expected }
}

const not_whole = "a party moves whole, and the rooms that it leaves are queued"

// The family was released to 101 and 102 an hour ago, and the connecting 201 and 202 have passed.
fn hotel_before_move() -> State {
  var hotel = busy_hotel()
  hotel.force_release("family", ["101", "102"])
  expect hotel.arrivals.update("family", family => family.released_at = noon - 1h)
  for number in 201..=202 { put_room(edit hotel, number, ["king"], :passed) }
  building.connect(edit hotel, "201", "202")
  hotel
}

fn State.force_move(edit self) {
  @arrivals.put("family", Arrival {
    ..@arrival("family"),
    rooms: ["201", "202"],
    released_at: noon,
  })

  for number in ["101", "102"] { put_status(edit self, number, :queued(noon, :departure)) }
  for number in ["201", "202"] {
    put_status(edit self, number, :occupied)
    @last_given_to.put(number, "family")
  }
}

test "only the desk moves a party" {
  role = each(access.Role.all)
  expect (rule_broken(hotel_before_move(), hotel => hotel.force_move(), role) is none)
    == (role is :desk | :manager)
}

test "a move queues every room that's left from now" {
  (number, status) =
    (each("101", "102"), each(Status.occupied, Status.queued(noon + 1h, :departure)))
  expect rule_broken(hotel_before_move(), hotel => {
    hotel.force_move()
    put_status(edit hotel, number, status)
  }) == not_whole
}

test "a move takes all of its new rooms, and only ones that have passed" {
  broken = "a party is given its rooms together, once all have passed"
  var before = hotel_before_move()
  expect rule_broken(before, hotel => {
    hotel.force_move()
    put_status(edit hotel, "202", :passed)
  }) == broken

  put_status(edit before, "202", each(Status.cleaned(noon), Status.occupied))
  expect rule_broken(before, hotel => hotel.force_move()) == broken
}

test "a move's rooms suit the party, and are held for nobody" {
  var before = hotel_before_move()
  match each(0..3) {
    0 => put_room(edit before, 201, [], :passed)
    1 => building.disconnect(edit before, "201", "202")
    else => put_arrival(edit before, "other", 1h, [[]], ["202"])
  }

  expect rule_broken(before, hotel => hotel.force_move()) == not_whole
}

test "a move dates from when it's made, and doesn't change what was promised" {
  step = each(0..2)
  expect rule_broken(hotel_before_move(), hotel => {
    hotel.force_move()
    expect hotel.arrivals.update("family", family => {
      if step == 0 { family.released_at = noon - 1h } else { family.needs = [[], []] }
    })
  }) == not_whole
}

test "a move takes a departure that's still to come to the matching room, and makes up none" {
  var before = hotel_before_move()
  (leaves_in, number) = (each(0s, 1ms, 20h), each("201", "202"))
  put_status(edit before, "102", :queued(noon + leaves_in, :departure))
  expect rule_broken(before, hotel => hotel.force_move())
    == if leaves_in == 0s { none } else { not_whole }

  broken = rule_broken(before, hotel => {
    hotel.force_move()
    put_status(edit hotel, number, :queued(noon + 20h, :departure))
  })

  expect broken == if leaves_in == 20h and number == "202" { none } else { not_whole }
}

test "only a move gives a passed room a departure" {
  checkout = Status.queued(noon + 20h, :departure)
  expect rule_broken(busy_hotel(), hotel => put_status(edit hotel, "101", checkout)) == out_of_order
  expect rule_broken(busy_hotel(), hotel => {
    hotel.force_release("family", ["102"])
    put_status(edit hotel, "101", checkout)
  }) == "a party is given its rooms together, once all have passed"
}

test "a room's last party is recorded by each release and move, and by nothing else" {
  broken = "a room's last party is the last that was given it"
  expect rule_broken(busy_hotel(), hotel => {
    hotel.force_release("family", ["101", "102"])
    hotel.last_given_to.remove("102")
  }) == broken

  var before = hotel_before_move()
  before.last_given_to.put("102", "later")
  expect rule_broken(before, hotel => hotel.last_given_to.put("102", "family")) == broken
  expect rule_broken(before, hotel => hotel.last_given_to.remove("102")) == broken
  expect rule_broken(hotel_before_move(), hotel => {
    hotel.force_move()
    hotel.last_given_to.put("202", "single")
  }) == broken
}

test "a party isn't moved out of a room that has gone to another, or been returned" {
  var before = hotel_before_move()
  if each(true, false) {
    before.last_given_to.put("102", "later")
  } else {
    put_status(edit before, "102", :cleaned(noon))
    before.send_back("102")
  }

  expect rule_broken(before, hotel => {
    hotel.force_move()
    expect hotel.rooms.update("102", room => room.fault = none)
  }) == "a party isn't moved out of a room that it has left"
}

test "where an earlier version didn't record a room's last party, it's the latest that's left" {
  var hotel = hotel_before_move()
  for number in ["101", "102"] { hotel.last_given_to.remove(number) }
  hotel.arrivals.put("earlier", Arrival { ..hotel.arrival("family"), released_at: noon - 9h })
  expect moves.move_party(edit hotel, "earlier", ["201", "202"], noon) fails WrongGuest {
    arrival: "family",
    ..,
  }

  expect rule_broken(hotel, after => moves.move_party(edit after, "family", ["201", "202"], noon))
    is none
}
