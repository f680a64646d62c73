// Answers an attendant who asks for their next room.
import ./demands { Demands }
import /src/housekeeping
import /src/refusal { Refusal }
import /src/room { Room }
import /src/shift { Shift }
import /src/state { State }
import /src/valid
import ./priority { Asker, Chore, Workload }

pub type Answer = clean(Text) | doors_closed(until: Moment) | out_of_points | nothing_to_clean

// Someone who already has a room is told the same one, so it's safe to ask twice.
pub fn next_room(edit state: State, attendant: Str, wanted: Demands, now: Moment) -> Answer {
  // An attendant who is on shift always gets an answer, and is only ever sent to their own job.
  claim if (old state).shifts.row(attendant) is some(was)
      and was.terms.starts_at <= now < was.terms.ends_at {
    succeeds
  }

  claim if succeeds and result is :clean(number) {
    state.shifts.row(attendant)?.job?.room == number
  }

  // No room in the queue is forgotten, and nor is a service that there's still time to start.
  claim every number: Text {
    if succeeds
        and (old state).rooms.row(number) is some(room)
        and room.status is :queued(from, _)
        and (old state).shifts.row(attendant) is some(was) {
      opens_at = valid.door_opens_at(old state, room, from, now)
      allows_for(result, fits(was, room.points_to_clean()), opens_at, now)
    }
  }

  claim every number: Text {
    if succeeds
        and (old state).rooms.row(number)?.service is some(service)
        and service.stage is :waiting(_)
        and max(service.from, now) < service.until
        and (old state).shifts.row(attendant) is some(was) {
      allows_for(result, fits(was, service.points), service.from, now)
    }
  }

  // Nobody is sent back to what they've just handed back, while there's another room to clean.
  claim every number: Text {
    if succeeds
        and is_sent_back(old state, state, attendant, now)
        and (old state).shifts.row(attendant) is some(was)
        and (old state).rooms.row(number) is some(room)
        and room.status is :queued(from, _)
        and valid.door_opens_at(old state, room, from, now) <= now
        and fits(was, room.points_to_clean()) {
      just_handed_back(room, attendant, now)
    }
  }

  // Or another to service.
  claim every number: Text {
    if succeeds
        and is_sent_back(old state, state, attendant, now)
        and (old state).shifts.row(attendant) is some(was)
        and (old state).rooms.row(number) is some(room)
        and room.service is some(service)
        and service.stage is :waiting(_)
        and service.from <= now < service.until
        and fits(was, service.points) {
      just_handed_back_service(room, attendant, now)
    }
  }

  shift = state.shift(attendant)
  if shift.job is some(job) { return :clean(job.room) }
  if not shift.terms.covers(now) { fail Refusal.off_shift.error() }

  chores = wanted.chores_in(state, now)
  asker = Asker(attendant, shift.floor, workload_of(shift), crew_workload(state, now))
  at = priority.choose(chores, asker, now) else return why_idle(chores, asker)
  number = chores[at].room
  match chores[at].task {
    :departure => housekeeping.assign(edit state, attendant, number, now)
    :service(_) => housekeeping.assign_service(edit state, attendant, number, now)
  }

  :clean(number)
}

spec fn fits(shift: Shift, points: Int) -> Bool {
  shift.points_done + points <= shift.terms.max_points
}

// Nobody is turned away while work that they have the points for is open, and they're told to ask
// again by the time that it opens.
spec fn allows_for(answer: Answer, is_affordable: Bool, opens_at: Moment, now: Moment) -> Bool {
  match answer {
    :clean(_) => true
    :doors_closed(until) => now < until and (not is_affordable or until <= opens_at)
    :out_of_points => not is_affordable
    :nothing_to_clean => false
  }
}

// Whether they've been given a new job, and it's one that they just handed back.
spec fn is_sent_back(before: State, after: State, attendant: Str, now: Moment) -> Bool {
  if before.shifts.row(attendant)?.job is not none { return false }
  job = after.shifts.row(attendant)?.job else return false
  room = before.rooms.row(job.room) else return false
  if after.rooms.row(job.room)?.status is some(:cleaning(_)) {
    just_handed_back(room, attendant, now)
  } else {
    just_handed_back_service(room, attendant, now)
  }
}

spec fn just_handed_back(room: Room, attendant: Str, now: Moment) -> Bool {
  room.status is :queued(since, :handed_back_by(who)) and who == attendant and now < since + 1h
}

spec fn just_handed_back_service(room: Room, attendant: Str, now: Moment) -> Bool {
  room.service?.stage is some(:waiting(some(back)))
    and back.attendant == attendant
    and now < back.at + 1h
}

fn why_idle(chores: [Chore], asker: Asker) -> Answer {
  if chores.is_empty() { return :nothing_to_clean }

  affordable = chores.filter(chore => chore.points <= asker.points_left)
  :doors_closed(affordable.map(chore => chore.opens_at).min() else return :out_of_points)
}

pub fn workload_of(shift: Shift) -> Workload {
  Workload { assigned: shift.points_assigned(), allowed: shift.terms.max_points }
}

fn crew_workload(state: State, now: Moment) -> Workload {
  var total = Workload {}
  for shift in state.shifts.all().values() {
    if shift.terms.covers(now) { total.add(workload_of(shift)) }
  }

  total
}
