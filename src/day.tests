// Plays random days on the real server, beside a plain model written from NOTES.md. The proofs are
// about what's saved, so this is what ties each route to its change and its reply.
import json
import random
import time
import server/scenarios { TestClient, kill, start, wait }
import ./main { Hired, add_room, book, departure_form, put_on_shift, with_hotel }

type Stage = occupied | queued(opens_at: Moment) | cleaning(by: Size) | cleaned | passed

data HandBack { by: Size, until: Moment }

data ModelRoom {
  points: Int,
  stage: Stage = :occupied,
  was_returned: Bool = false,
  hand_back: HandBack? = none,
}

fn ModelRoom.is_last_resort_for(self, who: Size, now: Moment) -> Bool {
  @hand_back is some(HandBack { by, until }) and by == who and now < until
}

fn ModelRoom.price(self) -> Int {
  if @was_returned { (@points + 1) / 2 } else { @points }
}

data Worker { hired: Hired, allowed: Int, assigned: Int = 0 }

data Stay { party: Text, released_at: Moment, is_deleted: Bool = false }

fn Stay.is_remembered(self) -> Bool { not @is_deleted and Clock.now() < @released_at + 24h }

// Room 101 is at position 0. One family at a time holds 101 and 102.
data Day {
  boss: TestClient,
  rooms: List<ModelRoom>,
  crew: List<Worker>,
  family: Text,
  stays: List<Stay> = [],  // the families that were released, in that order
}

fn Day.present_in(self, at: Size) -> Stay? {
  if at < 2 { @stays.last_where(stay => stay.is_remembered()) } else { none }
}

fn book_family(boss: TestClient) -> Text { book(boss, 1h, `[[],[]]`, `["101","102"]`) }

fn Day.new(boss: TestClient) -> Day {
  rooms: List<ModelRoom> = [1, 3, 4].map(points => ModelRoom { points })
  for at, room in rooms {
    form = json.object().put("floor", 1).put("points", room.points).put("features", List<Text>())
    expect boss.put("/rooms/{101 + at}", form.finish()).status() == 200
  }

  expect boss.put("/rooms/101/doors/102", "").status() == 200
  crew: List<Worker> = [("ann", 7), ("bo", 16)].map(((name, allowed)) => {
    hired = put_on_shift(boss, name, allowed)
    expect boss.patch("/shifts/{hired.id}", `{"ends_at":"2027-04-01T00:00:00Z"}`).status() == 200
    Worker { hired, allowed }
  })

  Day { boss, rooms, crew, family: book_family(boss) }
}

fn Day.room_of(self, who: Size) -> Size? { @rooms.find_where(room => room.stage == :cleaning(who)) }

fn Day.ask(edit self, who: Size) {
  reply = @crew[who].hired.ask()
  if @room_of(who) is some(at) {
    expect reply.text_at("room.number") == "{101 + at}"
    return
  }

  left = @crew[who].allowed - @crew[who].assigned
  now = Clock.now()
  queued = @rooms.filter(room => room.stage is :queued(_))
  affordable = queued.filter(room => room.price() <= left)
  if not affordable.any(room => room.stage is :queued(opens_at) and opens_at <= now) {
    expect reply.text_at("answer")
      == if queued.is_empty() {
        "nothing_to_clean"
      } else if affordable.is_empty() {
        "out_of_points"
      } else {
        "doors_closed"
      }

    return
  }

  given = (reply.text_at("room.number").to_int() else panic("digits")) - 101
  for at, other in @rooms {
    if not (other.stage is :queued(opens_at) and opens_at <= now and other.price() <= left) {
      continue
    }

    // What they've handed back comes last. Apart from that, the family's rooms come before 103.
    expect (@rooms[given].is_last_resort_for(who, now), given == 2)
      <= (other.is_last_resort_for(who, now), at == 2)
  }

  edit room = @rooms[given]
  expect room.stage is :queued(opens_at) and opens_at <= now and room.price() <= left
  room.stage = :cleaning(who)
  room.hand_back = none
  @crew[who].assigned += room.price()
}

fn Day.report(edit self, who: Size, at: Size, word: Str) {
  is_theirs = @rooms[at].stage == :cleaning(who)
  expect (@crew[who].hired.client.post("/rooms/{101 + at}/{word}", "").status() == 200) == is_theirs
  if not is_theirs { return }

  if word != "cleaned" { @crew[who].assigned -= @rooms[at].price() }
  if word == "hand-back" {
    @rooms[at].hand_back = HandBack { by: who, until: Clock.now() + 1h }
  }

  @rooms[at].stage = match word {
    "cleaned" => :cleaned
    "do-not-disturb" => :queued(Clock.now() + 30m)
    else => :queued(Clock.now())
  }
}

fn Day.depart(edit self, at: Size, named: Text?, posted_for: Moment? = none) {
  reply = @boss.put("/rooms/{101 + at}/departure", departure_form(posted_for, named))
  if @rooms[at].stage is not :occupied | :queued(_) {
    expect reply.text_at("error") == "already_vacated"
    return
  }

  leaves_at = posted_for else Clock.now()
  if @present_in(at) is some(stay) {
    names_another = named is not none and named != stay.party
    if names_another or (named is none and leaves_at < stay.released_at + 6h) {
      expect reply.text_at("error") == "wrong_guest" and reply.text_at("arrival") == stay.party
      return
    }
  }

  expect reply.status() == 200
  @rooms[at] = ModelRoom { points: @rooms[at].points, stage: :queued(leaves_at) }
}

fn Day.call_off(edit self, at: Size) {
  expect @boss.delete("/rooms/{101 + at}/departure").status() == 200
  if @rooms[at].stage is :cleaning(who) { @crew[who].assigned -= @rooms[at].price() }
  @rooms[at].stage = :occupied
  @rooms[at].hand_back = none
}

fn Day.pass(edit self, at: Size) {
  is_allowed = @rooms[at].stage is :cleaned
  expect (@boss.post("/rooms/{101 + at}/pass", "").status() == 200) == is_allowed
  if is_allowed { @rooms[at].stage = :passed }
}

fn Day.send_back(edit self, at: Size) {
  edit room = @rooms[at]
  is_allowed = room.stage is :cleaned | :passed
  expect (@boss.post("/rooms/{101 + at}/return", `{"fault":"dust"}`).status() == 200) == is_allowed
  if is_allowed {
    room = ModelRoom { ..room, stage: :queued(Clock.now()), was_returned: true }
  }
}

fn Day.release(edit self) {
  reply = @boss.post("/arrivals/{@family}/release", "")
  if not @rooms[..2].all(room => room.stage is :passed) {
    expect reply.text_at("error") == "not_passed"
    return
  }

  expect reply.json_at("rooms") == `["101","102"]`
  for at in 0..2 { @rooms[at].stage = :occupied }
  released_at = time.parse(reply.text_at("released_at")) else panic("a time")
  @stays.push(Stay { party: @family, released_at })
  @family = book_family(@boss)
}

fn Day.delete_stay(edit self, index: Size) {
  edit stay = @stays[index]
  expect (@boss.delete("/arrivals/{stay.party}").status() == 204) == stay.is_remembered()
  stay.is_deleted = true
}

// Takes the family's rooms through every step, to a release.
fn Day.turn_over(edit self) {
  @call_off(2)
  for at in 0..2 {
    @call_off(at)
    @depart(at, @present_in(at)?.party)
    @ask(0)
    @report(0, at, "cleaned")
    @pass(at)
  }

  @release()
}

fn Day.compare(self) {
  (rooms, shifts) = (@boss.get("/rooms"), @boss.get("/shifts"))
  for at, room in @rooms {
    expect rooms.text_at("rooms.{at}.status") == match room.stage {
      :occupied => "occupied"
      :queued(_) => "queued"
      :cleaning(_) => "cleaning"
      :cleaned => "cleaned"
      :passed => "passed"
    }
  }

  for at in 0..@crew.size {
    id = shifts.text_at("shifts.{at}.attendant")
    worker = @crew.first_where(worker => worker.hired.id == id) else panic("one of the crew")
    expect shifts.int_at("shifts.{at}.points_assigned") == worker.assigned
  }
}

test "the server agrees with a plain model of the hotel" (seed: u64) with scenarios {
  set_time_limit(5m)
  with_hotel(boss => {
    var rng = random.new(seed), day = Day(boss)
    for _ in 0..120 {
      (who, at) = (rng.below(2), rng.below(3))
      own = day.room_of(who) else at
      match rng.below(40) {
        0..=8 => day.ask(who)
        9..=14 => day.report(who, own, "cleaned")
        15 => day.report(who, at, "cleaned")
        16..=17 => day.report(who, own, "do-not-disturb")
        18 => day.report(who, own, "hand-back")
        19..=22 => day.depart(at, if rng.below(4) == 0 { none } else { day.present_in(at)?.party })
        23 => day.call_off(at)
        24..=31 => day.pass(at)
        32 => day.send_back(at)
        33..=35 => day.release()
        36..=38 => wait(16m)  // No number of these ends just as a door opens.
        else => {
          kill()
          start([])
        }
      }

      day.compare()
    }
  })
}

test "the server agrees with the model on whose departure it takes" (seed: u64) with scenarios {
  set_time_limit(5m)
  offsets = [-3h, 0s, 6h - 1ms, 6h, 20h]
  with_hotel(boss => {
    var rng = random.new(seed), day = Day(boss)
    day.crew[0].allowed = 1_000
    expect boss.patch("/shifts/{day.crew[0].hired.id}", `{"max_points":1000}`).status() == 200
    day.turn_over()

    for _ in 0..40 {
      (at, index) = (rng.below(3), rng.below(day.stays.size))
      names: List<Text?> = [none, none, none, day.stays[index].party, day.family, ""]
      times: List<Moment?> = [none, day.stays[index].released_at + offsets[rng.below(offsets.size)]]
      match rng.below(20) {
        0..=9 => day.depart(at, names[rng.below(names.size)], times[rng.below(times.size)])
        10..=11 => day.turn_over()
        12 => day.delete_stay(index)
        13 => day.ask(0)
        14 => day.call_off(at)
        15..=18 => wait(167m * (1 + rng.below(3)))  // None ends just as a party is forgotten.
        else => {
          kill()
          start([])
        }
      }

      day.compare()
    }
  })
}

test "the server agrees with the model when rooms keep being handed back" (seed: u64)
    with scenarios {
  set_time_limit(5m)
  with_hotel(boss => {
    var rng = random.new(seed), day = Day(boss)
    for at in 0..3 { day.depart(at, none) }
    for _ in 0..40 {
      (who, at) = (rng.below(2), rng.below(3))
      day.ask(who)
      own = day.room_of(who) else at
      match rng.below(20) {
        0 => day.report(who, own, "cleaned")
        1 => day.report(who, own, "do-not-disturb")
        2 => day.call_off(at)
        else => day.report(who, own, "hand-back")
      }

      match rng.below(10) {
        0..=1 => day.depart(at, none)
        2 => day.send_back(at)
        3..=5 => wait(16m * (1 + rng.below(4)))  // None ends just as an hour does.
        else => {}
      }

      day.compare()
    }
  })
}
