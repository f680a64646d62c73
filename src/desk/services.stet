// Asking for the services of guests who stay on, and declining them.
import /src/housekeeping
import /src/refusal { Refusal }
import /src/room { Points }
import /src/service { Service, check_window }
import /src/state { State }
import ./present { present_party }

// This replaces the room's last service.
pub fn ask_for_service(
  edit state: State,
  number: Str,
  from: Moment,
  until: Moment,
  points: Points?,
  now: Moment,
) {
  var room = state.room(number)
  check_window(from, until, now)
  if not room.has_guest_until(until) { fail Refusal.not_staying.error() }
  if room.is_being_serviced() { fail Refusal.still_cleaning.error() }
  room.service = Service { from, until, points: points else room.layout.points.ceil_div(2) }
  state.rooms.put(number, room)
}

// A room that was released any more recently is still fresh.
const fresh_for = 6h

// Asks for a service of each room that's due one, and returns their numbers in order.
pub fn ask_for_services(edit state: State, from: Moment, until: Moment, now: Moment) -> List<Text> {
  claim every number: Text {
    state.rooms.row(number)?.status == (old state).rooms.row(number)?.status
  }

  check_window(from, until, now)
  numbers = state.rooms.all().keys().filter(number => is_due_a_service(state, number, until, now))
  for number in numbers { ask_for_service(edit state, number, from, until, none, now) }
  numbers
}

fn is_due_a_service(state: State, number: Text, until: Moment, now: Moment) -> Bool {
  room = state.room(number)
  if not room.has_guest_until(until) or room.is_being_serviced() { return false }
  if room.service is some(last) and now < last.until { return false }

  guests = present_party(state, number) else return true
  guests.since + fresh_for <= now
}

// The guest has told the desk that they don't want it.
pub fn decline_service(edit state: State, number: Str, now: Moment) {
  var room = state.room(number)
  service = room.service else fail Refusal.no_service.error()
  if service.stage is :under_way(attendant) {
    return housekeeping.report(edit state, attendant, number, :declined, now)
  }

  if not service.is_waiting(now) { fail Refusal.no_service.error() }
  room.service = Service { ..service, stage: :declined }
  state.rooms.put(number, room)
}
