// Sending attendants to rooms, and what they report back. These changes keep a room and its
// attendant's shift in step.
import ./room { Status }
import ./refusal { Refusal }
import ./service { Service }
import ./shift { Job, Shift, Terms }
import ./state { State }
import ./valid

const revisit_after = 30m

// A new shift starts from no points, so it can only replace one that's over.
pub fn add_shift(edit state: State, attendant: Str, terms: Terms, now: Moment) {
  if terms.ends_at <= max(terms.starts_at, now) { fail Refusal.empty_shift.error() }
  if state.shifts.get(attendant) is some(last) {
    if now < last.terms.ends_at { fail Refusal.shift_not_over.error() }
    if last.job is not none { fail Refusal.still_cleaning.error() }
  }

  state.shifts.put(attendant, Shift(terms))
}

// The planner only proposes a room. This is what decides that the attendant may have it.
pub fn assign(edit state: State, attendant: Str, number: Str, now: Moment) {
  proved require state.rooms.row(number)?.status is some(:queued(opens_at, _)) and opens_at <= now

  var shift = state.shift(attendant), room = state.room(number)
  if not shift.terms.covers(now) { fail Refusal.off_shift.error() }
  if not (room.status is :queued(from, _) and from <= now) {
    panic("the planner offers only open rooms")
  }

  shift.assign(
    Job { room: number, points: room.points_to_clean(), started_at: now },
    room.layout.floor,
  )
  room.service = none
  room.status = :cleaning(attendant)
  state.shifts.put(attendant, shift)
  state.rooms.put(number, room)
}

pub type Report = cleaned | do_not_disturb | handed_back | abandoned

pub fn report(edit state: State, attendant: Str, number: Str, outcome: Report, now: Moment) {
  // An attendant can always report on their own room, and never on another's.
  claim if valid.jobs_match_rooms(old state) {
    succeeds == ((old state).shifts.row(attendant)?.job?.room == number)
  }

  // A room that isn't cleaned goes back in the queue. The store's rules say from when.
  claim if succeeds {
    state.rooms.row(number) is some(room) and match outcome {
      :cleaned => room.status is :cleaned(_)
      :do_not_disturb => room.status is :queued(_, :do_not_disturb)
      :handed_back => room.status is :queued(_, :handed_back_by(who)) and who == attendant
      :abandoned => room.status is :queued(_, :handed_back)
    }
  }

  :cleaning(assigned) = state.room(number).status else fail Refusal.not_being_cleaned.error()
  if assigned != attendant { fail Refusal.not_your_room.error() }

  move_on(edit state, number, match outcome {
    :cleaned => :cleaned(now)
    :do_not_disturb => :queued(now + revisit_after, :do_not_disturb)
    :handed_back => :queued(now, :handed_back_by(attendant))
    :abandoned => :queued(now, :handed_back)
  })
}

// The guest has told the desk that they don't want it.
pub fn decline_service(edit state: State, number: Str, now: Moment) {
  var room = state.room(number)
  service = room.service else fail Refusal.no_service.error()
  if not service.is_waiting(now) { fail Refusal.no_service.error() }
  room.service = Service { ..service, stage: :declined }
  state.rooms.put(number, room)
}

// Puts whatever room an attendant has back in the queue.
pub fn take_back_room(edit state: State, attendant: Str, now: Moment) {
  if state.shifts.get(attendant)?.job is some(job) {
    report(edit state, attendant, job.room, :abandoned, now)
  }
}

pub fn remove_attendant(edit state: State, attendant: Str, now: Moment) {
  take_back_room(edit state, attendant, now)
  state.shifts.remove(attendant)
}

// The guest is staying after all. This works at any step, so that their room isn't given away.
pub fn cancel_departure(edit state: State, number: Str) { move_on(edit state, number, :occupied) }

// Gives a room its next status, and frees whoever was cleaning it.
fn move_on(edit state: State, number: Str, status: Status) {
  var room = state.room(number)
  if room.status is :cleaning(attendant) {
    var shift = state.shift(attendant)
    if status is :cleaned(_) { shift.finish_job() } else { shift.drop_job() }
    state.shifts.put(attendant, shift)
  }

  room.status = status
  state.rooms.put(number, room)
}
