// Answers an attendant who asks for their next room.
import ./demands { Demands }
import /src/housekeeping
import /src/refusal { Refusal }
import /src/shift { Shift }
import /src/state { State }
import ./priority { Asker, Chore, Workload }

pub type Answer = clean(Text) | doors_closed(until: Moment) | out_of_points | nothing_to_clean

// Someone who already has a room is told the same one, so it's safe to ask twice.
pub fn next_room(edit state: State, attendant: Str, wanted: Demands, now: Moment) -> Answer {
  shift = state.shift(attendant)
  if shift.job is some(job) { return :clean(job.room) }
  if not shift.terms.covers(now) { fail Refusal.off_shift.error() }

  chores = wanted.chores_in(state)
  asker = Asker(shift.floor, workload_of(shift), crew_workload(state, now))
  at = priority.choose(chores, asker, now) else return why_idle(chores, asker)
  housekeeping.assign(edit state, attendant, chores[at].room, now)
  :clean(chores[at].room)
}

fn why_idle(chores: [Chore], asker: Asker) -> Answer {
  if chores.is_empty() { return :nothing_to_clean }

  affordable = chores.filter(chore => chore.points <= asker.points_left)
  :doors_closed(affordable.map(chore => chore.opens_at).min() else return :out_of_points)
}

pub fn workload_of(shift: Shift) -> Workload {
  Workload { assigned: shift.points_assigned(), allowed: shift.terms.max_points }
}

fn crew_workload(state: State, now: Moment) -> Workload {
  var total = Workload {}
  for shift in state.shifts.all().values() {
    if shift.terms.covers(now) { total.add(workload_of(shift)) }
  }

  total
}
