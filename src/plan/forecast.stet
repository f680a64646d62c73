// Estimates when each room will pass and each service will end, by playing out the rest of the
// shifts with the same choices that attendants are really given.
import /src/room { Floor, RoomNumber }
import /src/shift { Shift, Terms, time_to_clean }
import /src/state { State }
import ./demands { Demands }
import ./dispatch
import ./priority { Asker, Chore, Workload }
import ./supply { time_to_inspect }

pub type Forecast { by_room: Map<Text, Moment>, service_ends: Map<Text, Moment> }

// When the last of these rooms should pass. It's none if there are no rooms, if one's guest is
// staying, or if no shift has the time and points to reach one.
pub fn Forecast.ready_at(self, numbers: [RoomNumber]) -> Moment? {
  times = numbers.filter_map(number => @by_room.get(number))
  if times.size == numbers.size { times.max() } else { none }
}

// It's none unless the room's service is under way, or some shift will start it in time.
pub fn Forecast.serviced_at(self, number: Str) -> Moment? { @service_ends.get(number) }

pub fn Forecast.new(state: State, wanted: Demands, now: Moment) -> Forecast {
  var by_room = Map<Text, Moment>(), service_ends = Map<Text, Moment>()
  for (number, room) in state.rooms.all().to_list() {
    if supply.service_report_at(state, room, now) is some(at) { service_ends[number] = at }
    if room.status is :queued(_, _) { continue }
    if supply.soonest_ready(state, room, now) is some(ready_at) { by_room[number] = ready_at }
  }

  var crew =
    state.shifts.all().to_list().map(((attendant, shift)) => Worker(state, attendant, shift, now))
  var chores = wanted.chores_in(state, now), clock = now
  while not chores.is_empty() {
    for chore in hand_out(edit chores, edit crew, clock) {
      ends_at = clock + time_to_clean(chore.points)
      match chore.task {
        :departure => by_room[chore.room] = ends_at + time_to_inspect
        :service(_) => {
          service_ends[chore.room] = ends_at
          keep_closed(edit chores, chore.room, ends_at)
        }
      }
    }

    clock = next_event(chores, crew, clock) else break
    chores.retain(chore => not (chore.task is :service(until) and until <= clock))
  }

  Forecast { by_room, service_ends }
}

data Worker { attendant: Text, terms: Terms, free_at: Moment, floor: Floor?, workload: Workload }

fn Worker.new(state: State, attendant: Str, shift: Shift, now: Moment) -> Worker {
  var free_at = shift.terms.starts_at
  if shift.job is some(job) {
    report_at = supply.service_report_at(state, state.room(job.room), now) else job.expected_end()
    free_at = max(report_at, free_at)
  }

  workload = dispatch.workload_of(shift)
  Worker { attendant, terms: shift.terms, free_at, floor: shift.floor, workload }
}

// Has each worker who is free ask for a room, and returns the chores that they took.
fn hand_out(edit chores: List<Chore>, edit crew: List<Worker>, clock: Moment) -> List<Chore> {
  var total = Workload {}, taken = List<Chore>()
  for worker in crew {
    if worker.terms.covers(clock) { total.add(worker.workload) }
  }

  // Once someone finds nothing, only those with the points for an open room need look.
  var too_few_points = 0
  for edit worker in crew {
    if worker.free_at > clock or not worker.terms.covers(clock) { continue }

    asker = Asker(worker.attendant, worker.floor, worker.workload, total)
    if asker.points_left <= too_few_points { continue }
    at = priority.choose(chores, asker, clock) else {
      lightest =
        chores.filter_map(chore => if chore.opens_at <= clock { chore.points } else { none }).min()
      too_few_points = (lightest else break) - 1
      continue
    }

    chore = chores.remove(at)
    worker.free_at = clock + time_to_clean(chore.points)
    worker.floor = chore.floor
    worker.workload.assigned += chore.points
    total.assigned += chore.points
    taken.push(chore)
  }

  taken
}

// A service may run on past its guest's departure, which then has to wait.
fn keep_closed(edit chores: List<Chore>, number: Str, until: Moment) {
  edit departure = chores.first_where(chore => chore.room == number) else return
  departure.opens_at = max(departure.opens_at, until)
}

// The next time that a door opens or a worker is free.
fn next_event(chores: [Chore], crew: [Worker], clock: Moment) -> Moment? {
  times = chores.map(chore => chore.opens_at) + crew.map(worker => worker.free_at)
  times.filter(time => time > clock).min()
}
