// Plays random days on the real server, beside a plain model written from NOTES.md. The proofs are
// about what's saved, so this is what ties each route to its change and its reply.
import json
import random
import time
import server/scenarios { TestClient, kill, start, wait }
import ./main {
  Hired, add_room, book, departure_form, move_party, put_on_shift, service_form, with_hotel,
}

type Stage = occupied | queued(opens_at: Moment) | cleaning(by: Size) | cleaned | passed

data HandBack { by: Size, until: Moment }

type Progress = waiting | under_way(by: Size) | done | declined | missed

data ModelService {
  from: Moment,
  until: Moment,
  points: Int,
  progress: Progress = :waiting,
  hand_back: HandBack? = none,
}

data ModelRoom {
  points: Int,
  stage: Stage = :occupied,
  was_returned: Bool = false,
  hand_back: HandBack? = none,
  service: ModelService? = none,
  leaves_at: Moment? = none,  // the departure that's posted, until the room is given out for it
}

fn ModelRoom.serviced_by(self) -> Size? {
  if @service?.progress is some(:under_way(who)) { who } else { none }
}

fn ModelRoom.is_staying(self, until: Moment) -> Bool {
  @stage is :occupied or (@leaves_at is some(at) and at >= until)
}

// Something that an attendant could be sent to do, now or later.
data Work { at: Size, task: Text, price: Int, is_open: Bool, hand_back: HandBack? }

// What they've handed back comes last. Apart from that, services and the rooms that a family is
// waiting for come before other departures.
fn Work.rank_for(self, who: Size, wanted: [Size], now: Moment) -> (Bool, Bool) {
  is_last_resort = @hand_back is some(HandBack { by, until }) and by == who and now < until
  (is_last_resort, not wanted.has(@at) and @task == "departure")
}

fn ModelRoom.price(self) -> Int {
  if @was_returned { (@points + 1) / 2 } else { @points }
}

data Worker { hired: Hired, allowed: Int, assigned: Int = 0 }

data Stay {
  party: Text,
  rooms: List<Size>,
  released_at: Moment,
  left_for_good: List<Size> = [],  // the rooms that have gone to a later party
  is_deleted: Bool = false,
}

fn Stay.is_remembered(self) -> Bool { not @is_deleted and Clock.now() < @released_at + 24h }

// Room 101 is at position 0. One family at a time holds 101 and 102.
data Day {
  boss: TestClient,
  rooms: List<ModelRoom>,
  crew: List<Worker>,
  family: Text,
  wanted: List<Size> = [0, 1],
  stays: List<Stay> = [],  // the parties that were released or moved, in that order
}

fn Day.present_in(self, at: Size) -> Stay? {
  @stays.first_where(stay => {
    stay.is_remembered() and stay.rooms.has(at) and not stay.left_for_good.has(at)
  })
}

fn Day.begin_stay(edit self, party: Str, rooms: [Size], released_at: Moment) {
  for edit earlier in @stays { earlier.left_for_good.extend(rooms) }
  @stays.push(Stay { party, rooms, released_at })
}

fn book_family(boss: TestClient) -> Text { book(boss, 1h, `[[],[]]`, `["101","102"]`) }

fn Day.new(boss: TestClient) -> Day {
  rooms: List<ModelRoom> = [1, 3, 4].map(points => ModelRoom { points })
  for at, room in rooms {
    form = json.object().put("floor", 1).put("points", room.points).put("features", List<Text>())
    expect boss.put("/rooms/{101 + at}", form.finish()).status() == 200
  }

  expect boss.put("/rooms/101/doors/102", "").status() == 200
  crew: List<Worker> = [("ann", 7), ("bo", 16)].map(((name, allowed)) => {
    hired = put_on_shift(boss, name, allowed)
    expect boss.patch("/shifts/{hired.id}", `{"ends_at":"2027-04-01T00:00:00Z"}`).status() == 200
    Worker { hired, allowed }
  })

  Day { boss, rooms, crew, family: book_family(boss) }
}

fn Day.room_of(self, who: Size) -> Size? {
  @rooms.find_where(room => room.stage == :cleaning(who) or room.serviced_by() == who)
}

fn Day.work(self, now: Moment) -> List<Work> {
  var work = List<Work>()
  for at, room in @rooms {
    if room.stage is :queued(opens_at) {
      is_open = opens_at <= now and room.serviced_by() is none
      work.push(Work {
        at,
        task: "departure",
        price: room.price(),
        is_open,
        hand_back: room.hand_back,
      })
    }

    if room.service is some(ModelService { from, points, progress: :waiting, hand_back, .. }) {
      work.push(Work { at, task: "service", price: points, is_open: from <= now, hand_back })
    }
  }

  work
}

fn Day.ask(edit self, who: Size) {
  reply = @crew[who].hired.ask()
  if @room_of(who) is some(at) {
    expect reply.text_at("room.number") == "{101 + at}"
    expect (reply.text_at("task") == "service") == (@rooms[at].serviced_by() == who)
    return
  }

  left = @crew[who].allowed - @crew[who].assigned
  now = Clock.now()
  queued = @work(now)
  affordable = queued.filter(work => work.price <= left)
  open = affordable.filter(work => work.is_open)
  if open.is_empty() {
    expect reply.text_at("answer")
      == if queued.is_empty() {
        "nothing_to_clean"
      } else if affordable.is_empty() {
        "out_of_points"
      } else {
        "doors_closed"
      }

    return
  }

  (number, task) = (reply.text_at("room.number"), reply.text_at("task"))
  given = open.first_where(work => "{101 + work.at}" == number and work.task == task)
    else panic("they're given something that's open, and fits their points")
  expect open.all(other => given.rank_for(who, @wanted, now) <= other.rank_for(who, @wanted, now))

  @crew[who].assigned += given.price
  edit room = @rooms[given.at]
  if task == "departure" {
    room = ModelRoom { points: room.points, stage: :cleaning(who), was_returned: room.was_returned }
  } else if edit room.service is some(service) {
    service.progress = :under_way(who)
    service.hand_back = none
  }
}

fn Day.report(edit self, who: Size, at: Size, word: Str) {
  if @rooms[at].serviced_by() == who { return @report_on_service(who, at, word) }

  is_theirs = @rooms[at].stage == :cleaning(who) and word != "decline"
  expect (@crew[who].hired.client.post("/rooms/{101 + at}/{word}", "").status() == 200) == is_theirs
  if not is_theirs { return }

  if word != "cleaned" { @crew[who].assigned -= @rooms[at].price() }
  if word == "hand-back" {
    @rooms[at].hand_back = HandBack { by: who, until: Clock.now() + 1h }
  }

  @rooms[at].stage = match word {
    "cleaned" => :cleaned
    "do-not-disturb" => :queued(Clock.now() + 30m)
    else => :queued(Clock.now())
  }
}

fn Day.report_on_service(edit self, who: Size, at: Size, word: Str) {
  expect @crew[who].hired.client.post("/rooms/{101 + at}/{word}", "").status() == 200
  edit service = @rooms[at].service else panic("it's under way")
  if word != "cleaned" { @crew[who].assigned -= service.points }
  if word == "hand-back" {
    service.hand_back = HandBack { by: who, until: Clock.now() + 1h }
  }

  if word == "do-not-disturb" { service.from = Clock.now() + 30m }
  service.progress = match word {
    "cleaned" => :done
    "decline" => :declined
    else => :waiting
  }
}

// Removes or misses each waiting service that can no longer be given out.
fn Day.settle_services(edit self) {
  for edit room in @rooms {
    var service = room.service else continue
    if service.progress is not :waiting { continue }
    if Clock.now() >= service.until or service.from >= service.until { service.progress = :missed }
    room.service = if room.is_staying(service.until) { service } else { none }
  }
}

fn Day.ask_for_service(edit self, at: Size, from: Moment, until: Moment, points: Int?) {
  reply = @boss.put("/rooms/{101 + at}/service", service_form(from, until, points))
  edit room = @rooms[at]
  if until <= from or until <= Clock.now() {
    expect reply.text_at("error") == "empty_window"
  } else if not room.is_staying(until) {
    expect reply.text_at("error") == "not_staying"
  } else if room.serviced_by() is not none {
    expect reply.text_at("error") == "still_cleaning"
  } else {
    expect reply.status() == 200
    room.service = ModelService { from, until, points: points else ((room.points + 1) / 2) }
  }
}

fn Day.ask_for_services(edit self, from: Moment, until: Moment) {
  reply = @boss.post("/services", service_form(from, until))
  now = Clock.now()
  if until <= from or until <= now {
    expect reply.text_at("error") == "empty_window"
    return
  }

  var numbers = List<Text>()
  for at in 0..@rooms.size {
    if @present_in(at) is some(stay) and now - stay.released_at < 6h { continue }
    edit room = @rooms[at]
    if not room.is_staying(until) or room.serviced_by() is not none { continue }
    if room.service is some(last) and last.until > now { continue }
    room.service = ModelService { from, until, points: (room.points + 1) / 2 }
    numbers.push("{101 + at}")
  }

  expect reply.json_at("rooms") == json.encode(numbers)
}

fn Day.delete_service(edit self, at: Size) {
  reply = @boss.delete("/rooms/{101 + at}/service")
  if @rooms[at].service?.progress is not some(:waiting | :under_way(_)) {
    expect reply.text_at("error") == "no_service"
    return
  }

  expect reply.status() == 200
  edit service = @rooms[at].service else panic("it has one")
  if service.progress is :under_way(who) { @crew[who].assigned -= service.points }
  service.progress = :declined
}

fn Day.depart(edit self, at: Size, named: Text?, posted_for: Moment? = none) {
  reply = @boss.put("/rooms/{101 + at}/departure", departure_form(posted_for, named))
  if @rooms[at].stage is not :occupied | :queued(_) {
    expect reply.text_at("error") == "already_vacated"
    return
  }

  leaves_at = posted_for else Clock.now()
  if @present_in(at) is some(stay) {
    names_another = named is not none and named != stay.party
    if names_another or (named is none and leaves_at < stay.released_at + 6h) {
      expect reply.text_at("error") == "wrong_guest" and reply.text_at("arrival") == stay.party
      return
    }
  }

  expect reply.status() == 200
  ModelRoom { points, service, .. } = @rooms[at]
  @rooms[at] = ModelRoom { points, stage: :queued(leaves_at), service, leaves_at }
}

fn Day.call_off(edit self, at: Size) {
  expect @boss.delete("/rooms/{101 + at}/departure").status() == 200
  if @rooms[at].stage is :cleaning(who) { @crew[who].assigned -= @rooms[at].price() }
  @rooms[at].stage = :occupied
  @rooms[at].was_returned = false
  @rooms[at].hand_back = none
  @rooms[at].leaves_at = none
}

fn Day.pass(edit self, at: Size) {
  is_allowed = @rooms[at].stage is :cleaned
  expect (@boss.post("/rooms/{101 + at}/pass", "").status() == 200) == is_allowed
  if is_allowed {
    @rooms[at].stage = :passed
    @rooms[at].was_returned = false
  }
}

fn Day.send_back(edit self, at: Size) {
  edit room = @rooms[at]
  is_allowed = room.stage is :cleaned | :passed
  expect (@boss.post("/rooms/{101 + at}/return", `{"fault":"dust"}`).status() == 200) == is_allowed
  if is_allowed {
    room = ModelRoom { ..room, stage: :queued(Clock.now()), was_returned: true }
  }
}

fn Day.release(edit self) {
  reply = @boss.post("/arrivals/{@family}/release", "")
  if not @rooms[..2].all(room => room.stage is :passed) {
    expect reply.text_at("error") == "not_passed"
    return
  }

  expect reply.json_at("rooms") == `["101","102"]`
  for at in 0..2 { @rooms[at].stage = :occupied }
  released_at = time.parse(reply.text_at("released_at")) else panic("a time")
  @begin_stay(@family, [0, 1], released_at)
  @family = book_family(@boss)
}

// Books a party that was promised only doors, and returns its id.
fn Day.hold(self, rooms: [Size]) -> Text {
  needs = "[" + rooms.map(_ => "[]").join(",") + "]"
  book(@boss, 0s, needs, json.encode(rooms.map(at => "{101 + at}")))
}

fn Day.check_in(edit self, rooms: [Size]) {
  if not rooms.all(at => @rooms[at].stage is :passed) { return }

  party = @hold(rooms)
  reply = @boss.post("/arrivals/{party}/release", "")
  released_at = time.parse(reply.text_at("released_at")) else panic("a time")
  for at in rooms { @rooms[at].stage = :occupied }
  @begin_stay(party, rooms, released_at)
}

// There are doors between 101 and 102, 103 and 104, and 105 and 106.
fn Day.refusal_of_move(self, stay: Stay, to: [Size], held: Size?) -> Text? {
  if not stay.is_remembered() { return "no_such_arrival" }
  if to.size != stay.rooms.size { return "wrong_count" }
  if to.any(at => at >= @rooms.size) { return "no_such_room" }
  if to.any(at => @rooms[at].stage is :occupied) { return "room_occupied" }
  if to is [one, other] and (one == other or one / 2 != other / 2) { return "promise_broken" }
  if to.any(at => at == held) { return "room_held" }
  if to.any(at => @rooms[at].stage is not :passed) { return "not_passed" }
  if stay.rooms.any(at => @rooms[at].was_returned) { return "already_vacated" }

  for at in stay.rooms {
    if @rooms[at].stage is not :occupied | :queued(_) { return "already_vacated" }
    if @present_in(at) is some(other) and other.party != stay.party { return "wrong_guest" }
  }

  if stay.rooms.any(at => stay.left_for_good.has(at)) { "already_vacated" } else { none }
}

// `held` is a room that another party holds meanwhile.
fn Day.move(edit self, index: Size, to: [Size], held: Size?) {
  stay = copy @stays[index]
  holder = held.map(at => @hold([at]))
  reply = move_party(@boss, stay.party, to.map(at => 101 + at))
  if holder is some(id) { expect @boss.delete("/arrivals/{id}").status() == 204 }
  if @refusal_of_move(stay, to, held) is some(code) {
    expect reply.text_at("error") == code
    return
  }

  expect reply.json_at("rooms") == json.encode(to.map(at => "{101 + at}"))
  now = time.parse(reply.text_at("released_at")) else panic("a time")
  for i, from in stay.rooms {
    ModelRoom { points, service, leaves_at, .. } = copy @rooms[from]
    @rooms[from] = ModelRoom { points, stage: :queued(now), service, leaves_at: now }
    @rooms[to[i]].stage = :occupied
    if leaves_at is some(at) and at > now {
      @rooms[to[i]] = ModelRoom { points: @rooms[to[i]].points, stage: :queued(at), leaves_at }
    }
  }

  _ = @stays.remove(index)
  @begin_stay(stay.party, to, now)
}

fn Day.delete_stay(edit self, index: Size) {
  edit stay = @stays[index]
  expect (@boss.delete("/arrivals/{stay.party}").status() == 204) == stay.is_remembered()
  stay.is_deleted = true
}

// Takes the family's rooms through every step, to a release.
fn Day.turn_over(edit self) {
  @call_off(2)
  for at in 0..2 {
    @call_off(at)
    @depart(at, @present_in(at)?.party)
    @ask(0)
    @report(0, at, "cleaned")
    @pass(at)
  }

  @release()
}

fn Day.compare(self) {
  (rooms, shifts) = (@boss.get("/rooms"), @boss.get("/shifts"))
  for at, room in @rooms {
    expect rooms.text_at("rooms.{at}.status") == match room.stage {
      :occupied => "occupied"
      :queued(_) => "queued"
      :cleaning(_) => "cleaning"
      :cleaned => "cleaned"
      :passed => "passed"
    }

    if room.leaves_at is some(leaves_at) and leaves_at > Clock.now() {
      expect rooms.json_at("rooms.{at}.from") == json.encode(leaves_at)
    }

    expect rooms.json_at("rooms.{at}").contains("fault") == room.was_returned
    expect rooms.json_at("rooms.{at}").contains("service") == (room.service is not none)
    service = room.service else continue
    expect rooms.int_at("rooms.{at}.service.points") == service.points
    expect rooms.text_at("rooms.{at}.service.status") == match service.progress {
      :under_way(_) => "under_way"
      other => "{other}"
    }
  }

  for at in 0..@crew.size {
    id = shifts.text_at("shifts.{at}.attendant")
    worker = @crew.first_where(worker => worker.hired.id == id) else panic("one of the crew")
    expect shifts.int_at("shifts.{at}.points_assigned") == worker.assigned
  }
}

test "the server agrees with a plain model of the hotel" (seed: u64) with scenarios {
  set_time_limit(5m)
  with_hotel(boss => {
    var rng = random.new(seed), day = Day(boss)
    for _ in 0..120 {
      (who, at) = (rng.below(2), rng.below(3))
      own = day.room_of(who) else at
      match rng.below(40) {
        0..=8 => day.ask(who)
        9..=14 => day.report(who, own, "cleaned")
        15 => day.report(who, at, "cleaned")
        16..=17 => day.report(who, own, "do-not-disturb")
        18 => day.report(who, own, "hand-back")
        19..=22 => day.depart(at, if rng.below(4) == 0 { none } else { day.present_in(at)?.party })
        23 => day.call_off(at)
        24..=31 => day.pass(at)
        32 => day.send_back(at)
        33..=35 => day.release()
        36..=38 => wait(16m)  // No number of these ends just as a door opens.
        else => {
          kill()
          start([])
        }
      }

      day.compare()
    }
  })
}

test "the server agrees with the model on whose departure it takes" (seed: u64) with scenarios {
  set_time_limit(5m)
  offsets = [-3h, 0s, 6h - 1ms, 6h, 20h]
  with_hotel(boss => {
    var rng = random.new(seed), day = Day(boss)
    day.crew[0].allowed = 1_000
    expect boss.patch("/shifts/{day.crew[0].hired.id}", `{"max_points":1000}`).status() == 200
    day.turn_over()

    for _ in 0..40 {
      (at, index) = (rng.below(3), rng.below(day.stays.size))
      names: List<Text?> = [none, none, none, day.stays[index].party, day.family, ""]
      times: List<Moment?> = [none, day.stays[index].released_at + offsets[rng.below(offsets.size)]]
      match rng.below(20) {
        0..=9 => day.depart(at, names[rng.below(names.size)], times[rng.below(times.size)])
        10..=11 => day.turn_over()
        12 => day.delete_stay(index)
        13 => day.ask(0)
        14 => day.call_off(at)
        15..=18 => wait(167m * (1 + rng.below(3)))  // None ends just as a party is forgotten.
        else => {
          kill()
          start([])
        }
      }

      day.compare()
    }
  })
}

test "the server agrees with the model when rooms keep being handed back" (seed: u64)
    with scenarios {
  set_time_limit(5m)
  with_hotel(boss => {
    var rng = random.new(seed), day = Day(boss)
    for at in 0..3 { day.depart(at, none) }
    for _ in 0..40 {
      (who, at) = (rng.below(2), rng.below(3))
      day.ask(who)
      own = day.room_of(who) else at
      match rng.below(20) {
        0 => day.report(who, own, "cleaned")
        1 => day.report(who, own, "do-not-disturb")
        2 => day.call_off(at)
        else => day.report(who, own, "hand-back")
      }

      match rng.below(10) {
        0..=1 => day.depart(at, none)
        2 => day.send_back(at)
        3..=5 => wait(16m * (1 + rng.below(4)))  // None ends just as an hour does.
        else => {}
      }

      day.compare()
    }
  })
}

test "the server agrees with the model when guests stay on" (seed: u64) with scenarios {
  set_time_limit(5m)

  // None of these comes just as a wait ends.
  (starts, ends, departures) = ([0s, 0s, -1h, 25m], [-1m, 7m, 41m, 201m, 201m], [0s, 0s, 101m, 7h])
  reports = ["cleaned", "cleaned", "do-not-disturb", "hand-back", "decline"]
  with_hotel(boss => {
    var rng = random.new(seed), day = Day(boss)
    if rng.below(2) == 0 { day.turn_over() }
    for _ in 0..80 {
      (who, at, now) = (rng.below(2), rng.below(3), Clock.now())
      (from, until) = (now + starts[rng.below(starts.size)], now + ends[rng.below(ends.size)])
      match rng.below(40) {
        0..=10 => day.ask(who)
        11..=18 => day.report(who, day.room_of(who) else at, reports[rng.below(reports.size)])
        19..=23 => day.ask_for_service(at, from, until, if who == 0 { none } else { 1 + at })
        24..=25 => day.ask_for_services(from, until)
        26 => day.delete_service(at)
        27..=30 => day.depart(at, day.present_in(at)?.party, now + departures[rng.below(4)])
        31..=33 => day.call_off(at)
        34 => day.pass(at)
        35..=38 => wait(16m * [1, 1, 2, 4, 12][rng.below(5)])
        else => {
          kill()
          start([])
        }
      }

      day.settle_services()
      day.compare()
    }
  })
}

// Nobody is waiting for rooms. Six have passed, and a family and a single guest then check in.
fn day_of_moves(boss: TestClient) -> Day {
  var day = Day(boss)
  expect boss.delete("/arrivals/{day.family}").status() == 204
  day.wanted = []
  day.crew[0].allowed = 1_000
  expect boss.patch("/shifts/{day.crew[0].hired.id}", `{"max_points":1000}`).status() == 200

  for number in 104..=106 {
    add_room(boss, number, [])
    day.rooms.push(ModelRoom { points: 3 })
  }

  for number in [103, 105] {
    expect boss.put("/rooms/{number}/doors/{number + 1}", "").status() == 200
  }

  for at in 0..6 {
    day.depart(at, none)
    day.clean_and_pass()
  }

  day.check_in([0, 1])
  day.check_in([2])
  day
}

fn Day.clean_and_pass(edit self) {
  @ask(0)
  at = @room_of(0) else return
  @report(0, at, "cleaned")
  @pass(at)
}

test "the server agrees with the model when guests move" (seed: u64) with scenarios {
  set_time_limit(5m)
  departures = [0s, 0s, 101m, 20h]  // None of these comes just as a wait ends.
  reports = ["cleaned", "do-not-disturb", "hand-back"]
  with_hotel(boss => {
    var rng = random.new(seed), day = day_of_moves(boss)
    for _ in 0..60 {
      (at, index, now) = (rng.below(6), rng.below(day.stays.size), Clock.now())
      rows: List<List<Size>> = [[at], [at, at ^ 1], [at, rng.below(7)]]
      row = rows[day.stays[index].rooms.size - 1]
      match rng.below(40) {
        0..=13 => day.move(index, row, if rng.below(8) == 0 { at } else { none })
        14..=16 => day.move(index, rows[rng.below(3)], none)
        17..=24 => day.clean_and_pass()
        25 => day.ask(1)
        26 => day.report(1, day.room_of(1) else at, reports[rng.below(reports.size)])
        27..=30 => day.depart(at, day.present_in(at)?.party, now + departures[rng.below(4)])
        31 => day.call_off(at)
        32..=33 => day.check_in(row)
        34..=36 => day.ask_for_service(at, now, now + 41m, none)
        37 => day.ask_for_services(now, now + 201m)
        38 => wait(16m * [1, 12, 47][rng.below(3)])
        else => {
          kill()
          start([])
        }
      }

      day.settle_services()
      day.compare()
    }
  })
}

test "the server agrees with the model when rooms go from party to party" (seed: u64)
    with scenarios {
  set_time_limit(5m)
  with_hotel(boss => {
    var rng = random.new(seed), day = day_of_moves(boss)
    for _ in 0..50 {
      (at, index) = (rng.below(6), rng.below(day.stays.size))
      Stay { party, rooms, .. } = copy day.stays[index]
      own = rooms[rng.below(rooms.size)]
      match rng.below(20) {
        0..=5 => day.move(index, if rooms.size == 1 { [at] } else { [at, at ^ 1] }, none)
        6..=11 => {
          day.depart(own, day.present_in(own)?.party)
          day.clean_and_pass()
          if rng.below(3) == 0 { day.send_back(own) } else { day.check_in([own]) }
        }
        12..=13 => day.delete_stay(day.stays.size - 1)
        14..=15 => day.depart(own, if rng.below(2) == 0 { party } else { none }, Clock.now() + 15m)
        16 => day.call_off(own)
        17..=18 => day.clean_and_pass()
        else => {
          kill()
          start([])
        }
      }

      day.compare()
    }
  })
}
