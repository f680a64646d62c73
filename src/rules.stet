// What every change has to respect, whichever route or job makes it. `State.rules` applies these.
// Each looks only at the rows that changed.
import ./arrival { Arrival }
import ./room { Points, Room, Status }
import ./service { HandBack, Service }
import ./shift { Shift }
import ./state { State }

// Whether a room may go straight from one status to another. `from` is none for a new room.
fn is_step(from: Status?, to: Status, now: Moment) -> Bool {
  match to {
    :occupied => true
    :queued(_, :departure) => from is some(:occupied | :queued(_, _))
    // This mustn't use housekeeping's `revisit_after`, which it checks.
    :queued(opens_at, :do_not_disturb) => from is some(:cleaning(_)) and opens_at == now + 30m
    :queued(opens_at, :abandoned) => from is some(:cleaning(_)) and opens_at == now
    :queued(opens_at, :handed_back_by(who)) => from == :cleaning(who) and opens_at == now
    :queued(opens_at, :returned) => from is some(:cleaned(_) | :passed) and opens_at == now
    :cleaning(_) => from is some(:queued(opens_at, _)) and opens_at <= now
    :cleaned(_) => from is some(:cleaning(_))
    :passed => from is some(:cleaned(_))
  }
}

pub fn rooms_move_in_order(before: State, after: State, now: Moment) -> Bool {
  after.rooms.all_changes(before.rooms, (number, was, is_now) => {
    room = is_now else return true
    if was?.status == room.status or is_step(was?.status, room.status, now) { return true }

    // A move takes two steps at once, if the guest brings a departure with them.
    was?.status == :passed and is_due_out(room.status, now) and is_just_given(after, number, now)
  })
}

fn is_due_out(status: Status, now: Moment) -> Bool {
  status is :queued(at, :departure) and now < at
}

fn is_just_given(state: State, number: Text, now: Moment) -> Bool {
  state.arrivals
    .all_with_key(it => it.released_room, number)
    .values()
    .any(party => party.released_at == now)
}

// These and a removal are the only ways for a queued room to skip its wait, or leave uncleaned.
pub fn no_departure_changes(before: State, after: State) -> Bool {
  after.rooms.all_changes(before.rooms, (_, was, is_now) => {
    room = is_now else return false
    was?.status == room.status or room.status is not :occupied | :queued(_, :departure)
  })
}

pub fn cleaners_report_for_themselves(before: State, after: State, user_id: Str) -> Bool {
  after.rooms.all_changes(before.rooms, (_, was, is_now) => {
    some(:cleaning(attendant)) = was?.status else return true
    is_now?.status is not some(:cleaned(_) | :queued(_, :do_not_disturb | :handed_back_by(_)))
      or attendant == user_id
  })
}

// The only change that touches both is a departure's, which removes a service that nobody is at.
pub fn services_leave_status_alone(before: State, after: State) -> Bool {
  after.rooms.all_changes(before.rooms, (_, was, is_now) => {
    room = is_now else return true
    was?.service == room.service
      or was?.status == room.status
      or (room.service is none
        and was?.service?.stage is not some(:under_way(_))
        and room.status is :queued(_, :departure) | :cleaning(_))
  })
}

pub fn services_move_in_order(before: State, after: State, now: Moment) -> Bool {
  after.rooms.all_changes(before.rooms, (_, was, is_now) => {
    room = is_now else return true
    if was?.service == room.service { return true }

    last = was?.service else return is_new_service(room, now)
    service = room.service else return may_be_removed(last, room)
    if service.stage is :waiting(_) and last.stage is not :under_way(_) {
      return is_new_service(room, now)
    }

    is_service_step(last, service, now)
      and not (service.stage is :waiting(_) and leaves_before(room, service.until))
  })
}

// This mustn't call `Room.has_guest_until`, which it checks.
fn leaves_before(room: Room, time: Moment) -> Bool { room.status is :queued(at, _) and at < time }

fn is_new_service(room: Room, now: Moment) -> Bool {
  room.service is some(Service { from, until, stage: :waiting(none), .. })
    and from < until
    and now < until
    and not leaves_before(room, until)
}

fn may_be_removed(service: Service, room: Room) -> Bool {
  room.status is :cleaning(_)
    or (service.stage is :waiting(_) | :under_way(_) and leaves_before(room, service.until))
}

// Whether a service may go straight from one stage to another.
fn is_service_step(was: Service, service: Service, now: Moment) -> Bool {
  is_door_closed = service.stage is :waiting(none) and service.from == now + 30m
  if service.from != was.from and not is_door_closed { return false }
  if service.until != was.until or service.points != was.points { return false }

  match (was.stage, service.stage) {
    (:waiting(_), :under_way(_)) => was.from <= now < was.until
    (:waiting(_), :declined) => was.from < was.until and now < was.until
    (:under_way(who), :waiting(some(hand_back))) => hand_back
      == HandBack { attendant: who, at: now }
    (:under_way(_), :waiting(none) | :done | :declined) => true
    else => false
  }
}

// Anyone else can only put it back as it was, or decline it.
pub fn services_are_reported_by_their_attendants(
  before: State,
  after: State,
  user_id: Str,
) -> Bool {
  after.rooms.all_changes(before.rooms, (_, was, is_now) => {
    last = was?.service else return true
    :under_way(attendant) = last.stage else return true
    service = is_now?.service else return true
    attendant == user_id
      or (service.from == last.from and service.stage is not :done | :waiting(some(_)))
  })
}

// Whether no service is asked for, or is removed or declined unless this user is at it or is given
// its room.
pub fn no_desk_work_on_services(before: State, after: State, user_id: Str) -> Bool {
  after.rooms.all_changes(before.rooms, (_, was, is_now) => {
    room = is_now else return true
    if was?.service?.stage is some(:under_way(attendant)) {
      return attendant == user_id or room.service?.stage is not some(:declined)
    }

    was?.service == room.service or room.attendant() == user_id
  })
}

pub fn no_room_is_passed(before: State, after: State) -> Bool {
  after.rooms.all_new_values(before.rooms, room => room.status, status => status is not :passed)
}

// This covers moves too, whose rooms may be given a departure at once.
pub fn releases_are_whole_and_inspected(before: State, after: State) -> Bool {
  after.arrivals.all_changes(before.arrivals, (_, was, is_now) => {
    arrival = is_now else return true
    if arrival.released_at is none { return true }

    is_move = was?.released_at is not none
    arrival.rooms.size == arrival.needs.size and arrival.rooms.all(number => {
      status = after.rooms.get(number)?.status
      before.rooms.get(number)?.status == :passed
        and (status == :occupied or (is_move and status is some(:queued(_, :departure))))
    })
  })
}

// A release hands over the rooms that the party held, as they were promised, and can't be undone.
pub fn releases_give_what_was_held(before: State, after: State) -> Bool {
  after.arrivals.all_changes(before.arrivals, (_, was, is_now) => {
    arrival = is_now else return true
    if was?.released_at is not none { return arrival.released_at is not none }
    if arrival.released_at is none { return true }

    held = was else return false
    arrival.rooms == held.rooms
      and arrival.needs == held.needs
      and after.suits(held.needs, held.rooms)
  })
}

// A released party changes only by a move, to rooms that suit it and that nobody holds.
// `releases_are_whole_and_inspected` sees that those had passed.
pub fn moves_are_whole(before: State, after: State, now: Moment) -> Bool {
  after.arrivals.all_changes(before.arrivals, (_, was, is_now) => {
    party = was else return true
    moved = is_now else return true
    if party.released_at is none { return true }

    moved == Arrival { ..party, rooms: moved.rooms, released_at: now }
      and moved.rooms.size == party.rooms.size
      and after.suits(party.needs, moved.rooms)
      and moved.rooms.all(number => before.holders_of(number).is_empty())
      and every i in 0..party.rooms.size {
        is_room_change(before, after, party.rooms[i], moved.rooms[i], now)
      }
  })
}

// The room that's left is queued from now, and the new one gets any departure that was to come.
fn is_room_change(before: State, after: State, from: Str, to: Str, now: Moment) -> Bool {
  status = before.rooms.get(from)?.status else return false
  after.rooms.get(from)?.status == :queued(now, :departure)
    and after.rooms.get(to)?.status == if is_due_out(status, now) { status } else { :occupied }
}

// Each release and move is recorded for its rooms, and nothing else changes the record.
pub fn last_parties_are_recorded(before: State, after: State) -> Bool {
  after.arrivals.all_changes(before.arrivals, (id, _, is_now) => {
    party = is_now else return true
    party.released_at is none or party.rooms.all(number => after.last_given_to.get(number) == id)
  })
    and after.last_given_to.all_changes(before.last_given_to, (number, _, is_now) => {
      id = is_now else return false
      party = after.arrivals.get(id) else return false
      party.released_at is not none
        and party.rooms.any(given => given == number)
        and before.arrivals.get(id) != party
    })
}

// A party has left a room that has since gone to another, or been cleaned and returned.
pub fn nobody_moves_after_leaving(before: State, after: State) -> Bool {
  after.arrivals.all_changes(before.arrivals, (id, was, is_now) => {
    party = was else return true
    party.released_at is none or is_now is none or party.rooms.all(number => {
      not has_gone_to_another(before, id, number) and before.rooms.get(number)?.fault is none
    })
  })
}

// A room has no record if an earlier version saved its last party, and then this can't tell. It
// mustn't call `present_party`, which it checks.
fn has_gone_to_another(state: State, id: Text, number: Text) -> Bool {
  state.last_given_to.get(number) is some(last) and last != id
}

pub fn new_holds_keep_promises(before: State, after: State) -> Bool {
  after.arrivals.all_changes(before.arrivals, (_, _, is_now) => {
    arrival = is_now else return true
    arrival.released_at is not none or after.keeps_promise_to(arrival)
  })
}

// What a room costs, as NOTES.md has it. This mustn't call `Room.points_to_clean`, which it checks.
fn is_price_of(points: Points, room: Room) -> Bool {
  if room.service is some(service) { return points == service.points }
  if room.fault is none { return points == room.layout.points }
  2 * points == room.layout.points or 2 * points == room.layout.points + 1
}

// A fault halves a room's price, so it lasts only from a return until the room passes, is occupied
// or has its departure posted again.
pub fn faults_follow_returns(before: State, after: State) -> Bool {
  after.rooms.all_changes(before.rooms, (_, was, is_now) => {
    room = is_now else return true
    if was?.status == room.status and was?.fault == room.fault { return true }

    match room.status {
      :queued(_, :returned) => room.fault is not none
      :occupied | :queued(_, :departure) | :passed => room.fault is none
      else => room.fault == was?.fault
    }
  })
}

// Shift's own claim bounds its points. This and the next two rules see that they're all counted.
pub fn assignments_are_charged(before: State, after: State, now: Moment) -> Bool {
  after.rooms.all_changes(before.rooms, (number, was, is_now) => {
    room = is_now else return true
    attendant = room.attendant() else return true
    if attendant_in(was) == attendant { return true }

    old_shift = before.shifts.get(attendant) else return false
    shift = after.shifts.get(attendant) else return false
    job = shift.job else return false
    old_shift.job is none
      and job.room == number
      and is_price_of(job.points, room)
      and shift.points_done == old_shift.points_done
      and shift.terms == old_shift.terms
      and shift.terms.starts_at <= now < shift.terms.ends_at
  })
}

// A job's points are kept if its room is cleaned, and given back only if it isn't.
pub fn cleaned_rooms_stay_counted(before: State, after: State) -> Bool {
  after.rooms.all_changes(before.rooms, (_, was, is_now) => {
    attendant = attendant_in(was) else return true
    if attendant_in(is_now) == attendant { return true }

    old_shift = before.shifts.get(attendant) else return false
    job = old_shift.job else return false
    is_cleaned = is_now?.status is some(:cleaned(_)) or is_now?.service?.stage is some(:done)
    shift = after.shifts.get(attendant) else return not is_cleaned
    shift.points_done == old_shift.points_done + if is_cleaned { job.points } else { 0 }
  })
}

pub fn points_last_the_shift(before: State, after: State, now: Moment) -> Bool {
  after.shifts.all_changes(before.shifts, (_, was, is_now) => {
    old_shift = was else return true
    shift = is_now else return true
    if old_shift.job is some(job) {
      return (shift.job is none or shift.job == job) and old_shift.points_done <= shift.points_done
    }

    is_next_shift = old_shift.terms.ends_at <= now < shift.terms.ends_at and shift.points_done == 0
    is_next_shift or shift.points_done == old_shift.points_done
  })
}

pub fn no_terms_change(before: State, after: State) -> Bool {
  after.shifts.all_changes(before.shifts, (_, was, is_now) => was?.terms == is_now?.terms)
}

// `valid.jobs_match_rooms`, for the rows that changed and those that they named.
pub fn jobs_follow_rooms(before: State, after: State) -> Bool {
  after.rooms.all_changes(before.rooms, (number, was, is_now) => {
    agrees_with_cleaner(after, number, was) and agrees_with_cleaner(after, number, is_now)
  })
    and after.shifts.all_changes(before.shifts, (attendant, was, is_now) => {
      agrees_with_job(after, attendant, was) and agrees_with_job(after, attendant, is_now)
    })
}

fn agrees_with_cleaner(state: State, number: Str, room: Room?) -> Bool {
  attendant = attendant_in(room) else return true
  agree(state, attendant, number)
}

fn agrees_with_job(state: State, attendant: Str, shift: Shift?) -> Bool {
  job = shift?.job else return true
  agree(state, attendant, job.room)
}

// Whether a shift and a room give the same answer on whether this attendant has this room.
fn agree(state: State, attendant: Str, number: Str) -> Bool {
  (state.shifts.get(attendant)?.job?.room == number)
    == (attendant_in(state.rooms.get(number)) == attendant)
}

fn attendant_in(room: Room?) -> Text? { (try room).attendant() }

// This isn't a `where` on Terms, since earlier versions could save a shift that breaks it.
pub fn shifts_end_after_they_start(before: State, after: State) -> Bool {
  after.shifts.all_new_values(
    before.shifts,
    shift => shift.terms,
    terms => terms.starts_at < terms.ends_at,
  )
}
