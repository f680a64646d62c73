// Posting a room's departure, which puts it in the queue, and calling that off.
import /src/housekeeping
import /src/room { Room }
import /src/state { State }
import ./present { PresentParty, is_present_party, present_party }

// A departure that's any sooner after a release may be the last guest's, posted late.
const shortest_stay = 6h

// The room's present party, which the departure had to name.
pub data WrongGuest { arrival: Text, name: Text }

// `named` is the party that the desk says is leaving.
pub fn post_departure(edit state: State, number: Text, at: Moment, named: Text?, now: Moment) {
  // A room isn't queued while its party may still be in it, unless the desk names that party.
  claim every id: Text {
    if succeeds and is_present_party(old state, id, number) { lets_leave(old state, id, at, named) }
  }

  // No other departure is refused.
  claim if (old state).rooms.row(number)?.status is some(:occupied | :queued(_, _))
      and every id: Text {
        if is_present_party(old state, id, number) { lets_leave(old state, id, at, named) }
      } {
    succeeds
  }

  claim if succeeds {
    (old state).rooms.row(number) is some(was)
      and state.rooms.row(number) is some(room)
      and is_departure(was, room, at, now)
  } else {
    identical(state, old state)
  }

  state.rooms.put(number, with_departure(state, number, at, named, now))
}

// The room as a departure would leave it. This fails if the departure is refused.
internal fn with_departure(
  state: State,
  number: Text,
  at: Moment,
  named: Text?,
  now: Moment,
) -> Room {
  claim succeeds
    == (state.rooms.row(number)?.status is some(:occupied | :queued(_, _)) and every id: Text {
      if is_present_party(state, id, number) { lets_leave(state, id, at, named) }
    })

  claim if succeeds {
    state.rooms.row(number) is some(room) and is_departure(room, result, at, now)
  }

  var room = state.room(number)
  room.post_departure(at, now)
  if present_party(state, number) is some(PresentParty { id, since }) {
    may_leave = if named is none { since + shortest_stay <= at } else { named == id }
    if not may_leave {
      fail WrongGuest { arrival: id, name: state.arrival(id).name }
    }
  }

  room
}

// The room is queued, and loses its fault and any waiting service that the guest won't stay for.
internal spec fn is_departure(was: Room, room: Room, at: Moment, now: Moment) -> Bool {
  is_moot = was.service is some(service)
    and service.stage is :waiting(_)
    and max(max(service.from, now), at) < service.until
  room.layout == was.layout
    and room.status == :queued(at, :departure)
    and room.fault is none
    and room.service == if is_moot { none } else { was.service }
}

spec fn lets_leave(state: State, id: Text, at: Moment, named: Text?) -> Bool {
  named == id
    or (named is none and state.arrivals.row(id)?.released_at is some(time) and time + 6h <= at)
}

// The guest is staying after all. This works at any step, so that their room isn't given away.
pub fn cancel_departure(edit state: State, number: Str) {
  var room = state.room(number)
  if room.status is :cleaning(attendant) {
    housekeeping.end_job(edit state, attendant, is_cleaned: false)
  }

  room.occupy()
  state.rooms.put(number, room)
}
