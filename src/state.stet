// The stored data, and the rules that every change to it has to pass.
import server/saved_state { Tx }
import server/store
import ./rules/parties as party_rules
import ./rules/rooms as room_rules
import ./rules/services as service_rules
import ./rules/shifts as shift_rules
import ./valid
import ./access
import ./arrival { Arrival }
import ./shift { Shift }
import ./refusal { Refusal }
import ./room { Features, Room, RoomNumber }

const max_rooms = 3_000
const max_arrivals = 6_000
const max_shifts = 1_000

pub data ShiftIndexes { abandoned: store.Due }

pub ShiftIndexes is store.Indexes<Text, Shift> {
  fn add_keys(edit self, _attendant: Text, shift: Shift) { @abandoned.add(shift.abandoned_at()) }
}

pub data ArrivalIndexes {
  held_room: store.Index<Text>,
  released_room: store.Index<Text>,
  forgotten: store.Due,
}

pub ArrivalIndexes is store.Indexes<Text, Arrival> {
  fn add_keys(edit self, _id: Text, arrival: Arrival) {
    claim every number: Text {
      @held_room.has(number) == ((old @held_room).has(number) or arrival.holds(number))
    }

    claim every number: Text {
      @released_room.has(number) == ((old @released_room).has(number) or arrival.was_given(number))
    }

    match arrival.released_at {
      none => for number in arrival.rooms { @held_room.add_unique(number) }
      some(released_at) => {
        for number in arrival.rooms { @released_room.add(number) }
        @forgotten.add(released_at + 24h)
      }
    }
  }
}

pub type State {
  pub rooms: store.Table<Text, Room> = store.Table(),  // by number

  // Connecting doors, by the rooms on either side. Each is here twice, once from each side.
  pub doors: store.Table<(Text, Text), ()> = store.Table(),

  // Each attendant's latest shift, by their id.
  pub shifts: store.Table<Text, Shift, store.InMemory, ShiftIndexes> = store.Table(),

  pub arrivals: store.Table<Text, Arrival, store.InMemory, ArrivalIndexes> = store.Table(),

  // The id of the party that was last released or moved to each room, by the room's number. A row
  // outlasts both the party and the room, so that no earlier party counts as being there again. An
  // earlier version of this program didn't record it, and desk/present.stet allows for that.
  pub last_given_to: store.Table<Text, Text> = store.Table(),
}

pub State is store.Tables

pub const database = saved_state.Database<State>.new()

pub fn State.room(self, number: Str) -> Room {
  @rooms.get(number) else fail Refusal.no_such_room.error()
}

pub fn State.shift(self, attendant: Str) -> Shift {
  @shifts.get(attendant) else fail Refusal.no_shift.error()
}

pub fn State.arrival(self, id: Str) -> Arrival {
  @arrivals.get(id) else fail Refusal.no_such_arrival.error()
}

// Whether these are different rooms, each with the features of its need and a door to the next.
pub fn State.suits(self, needs: [Features], numbers: [RoomNumber]) -> Bool {
  claim result == valid.is_as_promised(self, needs, numbers)

  numbers.size == needs.size
    and every i in 0..numbers.size { @has_features(numbers[i], needs[i]) }
    and every i in 1..numbers.size {
      @doors.has((numbers[i - 1], numbers[i])) and not numbers[..i].has(numbers[i])
    }
}

fn State.has_features(self, number: Str, features: Features) -> Bool {
  claim result == valid.has_features(self, number, features)

  @rooms.get(number) is some(room) and features.all(feature => room.layout.features.has(feature))
}

pub fn State.keeps_promise_to(self, arrival: Arrival) -> Bool {
  arrival.rooms.is_empty() or @suits(arrival.needs, arrival.rooms)
}

// The parties that hold a room. There are several only in the middle of a change.
pub fn State.holders_of(self, number: Text) -> List<Text> {
  claim every id: Text { result.has(id) == valid.is_held_by(self, id, number) }
  claim if result.size > 0 { valid.is_held_by(self, result[0], number) }

  @arrivals.all_with_key(it => it.held_room, number).keys()
}

pub fn State.suits_its_holder(self, number: Str) -> Bool {
  claim if result {
    every id: Text {
      if @arrivals.row(id) is some(party) and party.holds(number) {
        valid.is_as_promised(self, party.needs, party.rooms)
      }
    }
  }

  @arrivals
    .all_with_key(it => it.held_room, number)
    .values()
    .all(holder => @keeps_promise_to(holder))
}

pub State is saved_state.Stored {
  keeps_members = true

  // Each rule looks only at the rows that changed, and is checked whether or not it's proved.
  fn rules(before: State, after: State, edit tx: Tx) {
    // A new table won't compile until it's listed here.
    State { rooms: _, doors: _, shifts: _, arrivals: _, last_given_to: _ } = after

    // These are proved outright, so they hold whatever rows a change starts from.
    keep_room_rules(before, after, edit tx)
    keep_service_rules(before, after, edit tx)
    keep_party_rules(before, after, edit tx)
    keep_shift_rules(before, after, edit tx)

    // These are proved only of a valid hotel, so every change is also proved to leave it valid.
    // The helpers' `proved require` lines reach the routes only because this function has its own.
    keep_rules_of_valid_hotel(before, after, edit tx)
    if not tx.skips_proof {  // Only tests skip proofs, as package.stet says.
      proved require if valid.is_valid(before) { valid.jobs_match_rooms(after) }
      proved require if valid.is_valid(before) { valid.holds_keep_promises(after) }
      proved require if valid.is_valid(before) { valid.no_room_is_held_twice(after) }
    }

    // These are only checked, as the server runs.
    check_roles(before, after, edit tx)
    check_building(before, after, edit tx)
    check_quotas(after, edit tx)
  }
}

fn keep_room_rules(before: State, after: State, edit tx: Tx) {
  in_order = room_rules.rooms_move_in_order(before, after, tx.now)
  kept_in_order = tx.keeps_rule("a room is opened, cleaned and passed in that order", in_order)
  proved require kept_in_order

  own = room_rules.cleaners_report_for_themselves(before, after, tx.user_id)
  kept_own = tx.keeps_rule("only its attendant reports on a room", own)
  proved require kept_own

  faults = room_rules.faults_follow_returns(before, after)
  kept_faults = tx.keeps_rule("only a returned room has a fault", faults)
  proved require kept_faults
}

fn keep_service_rules(before: State, after: State, edit tx: Tx) {
  status_alone = service_rules.services_leave_status_alone(before, after)
  kept_status_alone = tx.keeps_rule("a service never changes its room's status", status_alone)
  proved require kept_status_alone

  in_window = service_rules.services_move_in_order(before, after, tx.now)
  kept_in_window = tx.keeps_rule("a service moves in order, and within its window", in_window)
  proved require kept_in_window

  own = service_rules.services_are_reported_by_their_attendants(before, after, tx.user_id)
  kept_own = tx.keeps_rule("only its attendant reports on a service", own)
  proved require kept_own
}

fn keep_party_rules(before: State, after: State, edit tx: Tx) {
  inspected = party_rules.rooms_are_given_whole_and_inspected(before, after)
  kept_inspected =
    tx.keeps_rule("a party is given its rooms together, once all have passed", inspected)
  proved require kept_inspected

  whole = party_rules.moves_are_whole(before, after, tx.now)
  kept_whole = tx.keeps_rule("a party moves whole, and the rooms that it leaves are queued", whole)
  proved require kept_whole

  promises = party_rules.new_holds_keep_promises(before, after)
  kept_promises = tx.keeps_rule("a party is given only rooms that suit it", promises)
  proved require kept_promises

  recorded = party_rules.last_parties_are_recorded(before, after)
  kept_recorded = tx.keeps_rule("a room's last party is the last that was given it", recorded)
  proved require kept_recorded

  still_in = party_rules.nobody_moves_after_leaving(before, after)
  kept_still_in = tx.keeps_rule("a party isn't moved out of a room that it has left", still_in)
  proved require kept_still_in
}

fn keep_shift_rules(before: State, after: State, edit tx: Tx) {
  charged = shift_rules.assignments_are_charged(before, after, tx.now)
  kept_charged = tx.keeps_rule("an assigned room counts toward the shift", charged)
  proved require kept_charged

  points = shift_rules.points_last_the_shift(before, after, tx.now)
  kept_points = tx.keeps_rule("points last until the shift is over", points)
  proved require kept_points

  hours = shift_rules.shifts_end_after_they_start(before, after)
  kept_hours = tx.keeps_rule("a shift ends after it starts", hours)
  proved require kept_hours
}

// These depend on rows that a change may not read, such as the shift behind a room that's being
// cleaned. So their proofs assume `valid.is_valid`. Nothing has checked that of the rows that an
// earlier version saved, which only the guards protect.
fn keep_rules_of_valid_hotel(before: State, after: State, edit tx: Tx) {
  in_step = shift_rules.jobs_follow_rooms(before, after)
  tx.guard_rule("a room that's being cleaned is one attendant's job", in_step)

  counted = shift_rules.finished_jobs_stay_counted(before, after)
  tx.guard_rule("a finished job's points stay counted", counted)

  as_held = party_rules.releases_give_what_was_held(before, after)
  tx.guard_rule("a party is released to the rooms that it held", as_held)

  if not tx.skips_proof {
    proved require if valid.is_valid(before) { in_step }
    proved require if valid.is_valid(before) { counted }
    proved require if valid.is_valid(before) { as_held }
  }
}

// A route's caller is admitted before its change begins, so the change's proof doesn't know their
// role.
fn check_roles(before: State, after: State, edit tx: Tx) {
  by_inspector = room_rules.no_room_is_passed(before, after) or works_as(tx, :inspector)
  tx.guard_rule("only an inspector passes a room", by_inspector)

  by_desk = room_rules.no_departure_changes(before, after) or works_as(tx, :desk)
  tx.guard_rule("only the desk moves a departure or takes a room out of the queue", by_desk)

  asked_by_desk =
    service_rules.no_desk_work_on_services(before, after, tx.user_id) or works_as(tx, :desk)
  tx.guard_rule("only the desk asks for a service, or declines another's", asked_by_desk)

  // Otherwise points could be had by raising an allowance, or by starting a shift again.
  by_manager = shift_rules.no_terms_change(before, after) or tx.role == access.Role.manager.rank
  tx.guard_rule("only a manager adds, changes or removes a shift", by_manager)
}

fn works_as(tx: Tx, job: access.Role) -> Bool { access.may_work_as(access.role_of(tx.role), job) }

// The first is the guard for `valid.holds_keep_promises`, which is proved but never runs. No proof
// rests on the second.
fn check_building(before: State, after: State, edit tx: Tx) {
  State { rooms, doors, .. } = after
  still_suit = rooms.all_changes(before.rooms, (number, _, _) => after.suits_its_holder(number))
    and doors.all_changes(before.doors, ((number, _), _, _) => after.suits_its_holder(number))
  tx.guard_rule("a held room keeps what was promised", still_suit)

  two_sided =
    doors.all_changes(before.doors, ((a, b), _, _) => doors.has((a, b)) == doors.has((b, a)))
  tx.guard_rule("a door connects both ways", two_sided)
}

// An honest request can go over a quota, and this is what refuses it, so there's nothing to prove.
fn check_quotas(after: State, edit tx: Tx) {
  tx.guard_rule(
    "the rooms are within quota",
    after.rooms.size() <= max_rooms,
    message: "There are too many rooms.",
  )

  tx.guard_rule(
    "the shifts are within quota",
    after.shifts.size() <= max_shifts,
    message: "There are too many attendants.",
  )

  tx.guard_rule(
    "the arrivals are within quota",
    after.arrivals.size() <= max_arrivals,
    message: "There are too many arrivals.",
  )
}
