// The rules on attendants' shifts, their jobs and their points.
import /src/room { Points, Room }
import /src/shift { Shift }
import /src/state { State }

// This isn't a `where` on Terms, since earlier versions could save a shift that breaks it.
pub fn shifts_end_after_they_start(before: State, after: State) -> Bool {
  after.shifts.all_new_values(
    before.shifts,
    shift => shift.terms,
    terms => terms.starts_at < terms.ends_at,
  )
}

pub fn no_terms_change(before: State, after: State) -> Bool {
  after.shifts.all_changes(before.shifts, (_, was, is_now) => was?.terms == is_now?.terms)
}

// Shift's own claim bounds its points. This and the next two rules see that they're all counted.
pub fn assignments_are_charged(before: State, after: State, now: Moment) -> Bool {
  after.rooms.all_changes(before.rooms, (number, was, is_now) => {
    room = is_now else return true
    attendant = room.attendant() else return true
    if attendant_in(was) == attendant { return true }

    old_shift = before.shifts.get(attendant) else return false
    shift = after.shifts.get(attendant) else return false
    job = shift.job else return false
    old_shift.job is none
      and job.room == number
      and is_price_of(job.points, room)
      and shift.points_done == old_shift.points_done
      and shift.terms == old_shift.terms
      and shift.terms.starts_at <= now < shift.terms.ends_at
  })
}

// What a room costs, as NOTES.md has it. This mustn't call `Room.points_to_clean`, which it checks.
fn is_price_of(points: Points, room: Room) -> Bool {
  if room.service is some(service) { return points == service.points }
  if room.fault is none { return points == room.layout.points }
  2 * points == room.layout.points or 2 * points == room.layout.points + 1
}

// A job's points are kept if its room is cleaned or its service is done, and given back if not.
pub fn finished_jobs_stay_counted(before: State, after: State) -> Bool {
  after.rooms.all_changes(before.rooms, (_, was, is_now) => {
    attendant = attendant_in(was) else return true
    if attendant_in(is_now) == attendant { return true }

    old_shift = before.shifts.get(attendant) else return false
    job = old_shift.job else return false
    is_cleaned = is_now?.status is some(:cleaned(_)) or is_now?.service?.stage is some(:done)
    shift = after.shifts.get(attendant) else return not is_cleaned
    shift.points_done == old_shift.points_done + if is_cleaned { job.points } else { 0 }
  })
}

pub fn points_last_the_shift(before: State, after: State, now: Moment) -> Bool {
  after.shifts.all_changes(before.shifts, (_, was, is_now) => {
    old_shift = was else return true
    shift = is_now else return true
    if old_shift.job is some(job) {
      return (shift.job is none or shift.job == job) and old_shift.points_done <= shift.points_done
    }

    is_next_shift = old_shift.terms.ends_at <= now < shift.terms.ends_at and shift.points_done == 0
    is_next_shift or shift.points_done == old_shift.points_done
  })
}

// `valid.jobs_match_rooms`, for the rows that changed and those that they named.
pub fn jobs_follow_rooms(before: State, after: State) -> Bool {
  after.rooms.all_changes(before.rooms, (number, was, is_now) => {
    agrees_with_cleaner(after, number, was) and agrees_with_cleaner(after, number, is_now)
  })
    and after.shifts.all_changes(before.shifts, (attendant, was, is_now) => {
      agrees_with_job(after, attendant, was) and agrees_with_job(after, attendant, is_now)
    })
}

fn agrees_with_cleaner(state: State, number: Str, room: Room?) -> Bool {
  attendant = attendant_in(room) else return true
  agree(state, attendant, number)
}

fn agrees_with_job(state: State, attendant: Str, shift: Shift?) -> Bool {
  job = shift?.job else return true
  agree(state, attendant, job.room)
}

// Whether a shift and a room give the same answer on whether this attendant has this room.
fn agree(state: State, attendant: Str, number: Str) -> Bool {
  (state.shifts.get(attendant)?.job?.room == number)
    == (attendant_in(state.rooms.get(number)) == attendant)
}

fn attendant_in(room: Room?) -> Text? { (try room).attendant() }
