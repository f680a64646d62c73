// Sending attendants to rooms, and what they report back. These changes keep a room and its
// attendant's shift in step.
import ./room { Floor }
import ./refusal { Refusal }
import ./service { HandBack, Service }
import ./shift { Job, Shift, Terms }
import ./state { State }
import ./valid

const revisit_after = 30m

// A new shift starts from no points, so it can only replace one that's over.
pub fn add_shift(edit state: State, attendant: Str, terms: Terms, now: Moment) {
  if terms.ends_at <= max(terms.starts_at, now) { fail Refusal.empty_shift.error() }
  if state.shifts.get(attendant) is some(last) {
    if now < last.terms.ends_at { fail Refusal.shift_not_over.error() }
    if last.job is not none { fail Refusal.still_cleaning.error() }
  }

  state.shifts.put(attendant, Shift(terms))
}

// The planner only proposes a room. This is what decides that the attendant may have it.
pub fn assign(edit state: State, attendant: Str, number: Str, now: Moment) {
  proved require state.rooms.row(number)?.status is some(:queued(opens_at, _)) and opens_at <= now
  proved require state.rooms.row(number)?.service?.stage is not some(:under_way(_))

  var room = state.room(number)
  if not (room.status is :queued(from, _) and from <= now) or room.is_being_serviced() {
    panic("the planner offers only open rooms")
  }

  job = Job { room: number, points: room.points_to_clean(), started_at: now }
  start_job(edit state, attendant, job, room.layout.floor)
  room.service = none
  room.status = :cleaning(attendant)
  state.rooms.put(number, room)
}

pub fn assign_service(edit state: State, attendant: Str, number: Str, now: Moment) {
  proved require state.rooms.row(number)?.service is some(offered) and offered.is_open(now)

  var room = state.room(number)
  service = room.service else panic("the planner offers only services that were asked for")
  if not service.is_open(now) { panic("the planner offers only open services") }

  job = Job { room: number, points: service.points, started_at: now }
  start_job(edit state, attendant, job, room.layout.floor)
  room.service = Service { ..service, stage: :under_way(attendant) }
  state.rooms.put(number, room)
}

fn start_job(edit state: State, attendant: Str, job: Job, floor: Floor) {
  var shift = state.shift(attendant)
  if not shift.terms.covers(job.started_at) { fail Refusal.off_shift.error() }
  shift.assign(job, floor)
  state.shifts.put(attendant, shift)
}

pub type Report = cleaned | do_not_disturb | handed_back | abandoned | declined

pub fn report(edit state: State, attendant: Str, number: Str, outcome: Report, now: Moment) {
  // An attendant can always report on their own room, and never on another's. Only a service can be
  // declined.
  claim if valid.jobs_match_rooms(old state) {
    succeeds
      == ((old state).shifts.row(attendant)?.job?.room == number
        and (outcome is not :declined or is_being_serviced(old state, number)))
  }

  // A room that isn't cleaned goes back in the queue. The store's rules say from when.
  claim if succeeds and not is_being_serviced(old state, number) {
    state.rooms.row(number) is some(room) and match outcome {
      :cleaned => room.status is :cleaned(_)
      :do_not_disturb => room.status is :queued(_, :do_not_disturb)
      :handed_back => room.status is :queued(_, :handed_back_by(who)) and who == attendant
      :abandoned => room.status is :queued(_, :abandoned)
      :declined => false
    }
  }

  // A service that isn't finished or declined goes back to waiting, unless it's removed.
  claim if succeeds and is_being_serviced(old state, number) {
    match state.rooms.row(number)?.service {
      none => outcome is not :cleaned | :declined
      some(service) => match outcome {
        :cleaned => service.stage is :done
        :declined => service.stage is :declined
        :do_not_disturb => service.stage is :waiting(none) and service.from == now + 30m
        :handed_back => service.stage is :waiting(some(_))
        :abandoned => service.stage is :waiting(none)
      }
    }
  }

  room = state.room(number)
  assigned = room.attendant() else fail Refusal.not_being_cleaned.error()
  if assigned != attendant { fail Refusal.not_your_room.error() }
  if room.is_being_serviced() {
    end_service(edit state, attendant, number, outcome, now)
  } else {
    end_cleaning(edit state, attendant, number, outcome, now)
  }
}

spec fn is_being_serviced(state: State, number: Str) -> Bool {
  state.rooms.row(number)?.service?.stage is some(:under_way(_))
}

fn end_cleaning(edit state: State, attendant: Str, number: Str, outcome: Report, now: Moment) {
  var room = state.room(number)
  room.status = match outcome {
    :cleaned => :cleaned(now)
    :do_not_disturb => :queued(now + revisit_after, :do_not_disturb)
    :handed_back => :queued(now, :handed_back_by(attendant))
    :abandoned => :queued(now, :abandoned)
    :declined => fail Refusal.not_a_service.error()
  }

  end_job(edit state, attendant, is_cleaned: outcome is :cleaned)
  state.rooms.put(number, room)
}

fn end_service(edit state: State, attendant: Str, number: Str, outcome: Report, now: Moment) {
  var room = state.room(number)
  var service = room.service else panic("a service is under way")
  if outcome is :do_not_disturb { service.from = now + revisit_after }
  service.stage = match outcome {
    :cleaned => :done
    :do_not_disturb | :abandoned => :waiting(none)
    :handed_back => :waiting(HandBack { attendant, at: now })
    :declined => :declined
  }

  is_moot = service.stage is :waiting(_) and not room.has_guest_until(service.until)
  room.service = if is_moot { none } else { service }
  end_job(edit state, attendant, is_cleaned: outcome is :cleaned)
  state.rooms.put(number, room)
}

// Puts whatever room an attendant has back in the queue.
pub fn take_back_room(edit state: State, attendant: Str, now: Moment) {
  if state.shifts.get(attendant)?.job is some(job) {
    report(edit state, attendant, job.room, :abandoned, now)
  }
}

pub fn remove_attendant(edit state: State, attendant: Str, now: Moment) {
  take_back_room(edit state, attendant, now)
  state.shifts.remove(attendant)
}

// Frees an attendant. The caller has to take them off the room in the same change.
pub fn end_job(edit state: State, attendant: Str, is_cleaned: Bool) {
  var shift = state.shift(attendant)
  if is_cleaned { shift.finish_job() } else { shift.drop_job() }
  state.shifts.put(attendant, shift)
}
