// Moving a party that has been released to other rooms.
import /src/arrival { Arrival, Held, Needs }
import /src/refusal { Refusal }
import /src/room { Room, RoomNumber }
import /src/state { State }
import /src/valid
import ./departures { is_departure, with_departure }
import ./holds { check_unshared, is_sole_holder }
import ./present { is_present_party, present_party }

// Every refusal comes before the first edit.
pub fn move_party(edit state: State, id: Text, to: List<RoomNumber>, now: Moment) {
  claim succeeds == can_move(old state, id, to)
  claim if fails { identical(state, old state) }
  claim if succeeds and (old state).arrivals.row(id) is some(party) {
    state.arrivals.row(id) == Arrival { ..party, rooms: to, released_at: now }
      and every i in 0..to.size {
        is_vacated(old state, state, party.rooms[i], now)
          and is_entered(old state, state, party.rooms[i], to[i], now)
      }
  }

  claim every number in to {
    if succeeds { is_present_party(state, id, number) }
  }

  claim every number: Text {
    state.last_given_to.row(number)
      == if succeeds and is_among(to, number) { id } else { (old state).last_given_to.row(number) }
  }

  // No other party is changed, and no room that another party may be in is queued or given away.
  claim every other: Text {
    if other != id { state.arrivals.row(other) == (old state).arrivals.row(other) }
  }

  claim every number: Text {
    state.rooms.row(number) == (old state).rooms.row(number)
      or ((old state).rooms.row(number)?.status == :passed and is_among(to, number))
      or is_present_party(old state, id, number)
  }

  party = state.arrival(id)
  if party.released_at is none { fail Refusal.not_released.error() }
  if to.size != party.rooms.size { fail Refusal.wrong_count.error() }
  check_available(state, id, party.needs, to)

  left = vacated(state, id, party.rooms, now)
  entered =
    List.filled_by(to.size, i => moved_into(state.room(to[i]), state.room(party.rooms[i]), now))

  // The new rooms have passed and the old ones haven't, so no edit below undoes a new room's.
  prove every i in 0..to.size {
    every j in 0..to.size { to[i] != party.rooms[j] and (i == j or to[i] != to[j]) }
  }

  for i in 0..to.size {
    state.rooms.put(party.rooms[i], left[i])
    state.rooms.put(to[i], entered[i])
    state.last_given_to.put(to[i], id)
  }

  state.arrivals.put(id, Arrival { ..party, rooms: to, released_at: now })
}

// The party is still in its rooms, and the new ones suit it, have passed and are held for nobody.
spec fn can_move(state: State, id: Text, to: [RoomNumber]) -> Bool {
  state.arrivals.row(id) is some(party)
    and party.released_at is not none
    and to.size == party.rooms.size
    and valid.is_as_promised(state, party.needs, to)
    and every number in to {
      state.rooms.row(number)?.status == :passed
        and every holder: Text { not valid.is_held_by(state, holder, number) }
    }
    and every number in party.rooms { is_still_in(state, id, number) }
}

spec fn is_still_in(state: State, id: Text, number: Text) -> Bool {
  state.rooms.row(number) is some(room)
    and room.status is :occupied | :queued(_, _)
    and room.fault is none
    and is_present_party(state, id, number)
}

spec fn is_vacated(before: State, after: State, number: Text, now: Moment) -> Bool {
  before.rooms.row(number) is some(was)
    and after.rooms.row(number) is some(room)
    and is_departure(was, room, now, now)
}

spec fn is_entered(before: State, after: State, from: Text, to: Text, now: Moment) -> Bool {
  before.rooms.row(to) is some(was)
    and after.rooms.row(to) is some(room)
    and room.layout == was.layout
    and room.service is none
    and room.fault is none
    and if before.rooms.row(from)?.status is some(:queued(at, :departure)) and now < at {
      room.status == :queued(at, :departure)
    } else {
      room.status is :occupied
    }
}

spec fn is_among(numbers: [RoomNumber], number: Text) -> Bool {
  any one in numbers { one == number }
}

// A party's rooms, as its departure now would leave them.
fn vacated(state: State, id: Text, numbers: Held, now: Moment) -> List<Room> {
  claim succeeds == every number in numbers { is_still_in(state, id, number) }
  claim if succeeds {
    result.size == numbers.size and every i in 0..numbers.size {
      state.rooms.row(numbers[i]) is some(room) and is_departure(room, result[i], now, now)
    }
  }

  // A room with a fault has been cleaned since, and a departure would erase the fault.
  if numbers.any(number => state.rooms.get(number)?.fault is not none) {
    fail Refusal.already_vacated.error()
  }

  left = numbers.map(number => with_departure(state, number, now, id, now))

  // A room that has gone to a later party may have no present one, and then its departure isn't
  // refused. This comes last, so that `wrong_guest` names any party that's in one of them now.
  if numbers.any(number => present_party(state, number)?.id != id) {
    fail Refusal.already_vacated.error()
  }

  left
}

// A guest's checkout goes with them, if it's still to come.
fn moved_into(room: Room, left: Room, now: Moment) -> Room {
  var entered = copy room
  entered.occupy()
  if left.status is :queued(at, :departure) and now < at { entered.post_departure(at, now) }
  entered
}

// A move is a hold and a release in one, so its rooms have to be fit for both.
fn check_available(state: State, id: Str, needs: Needs, numbers: Held) {
  claim succeeds
    == (valid.is_as_promised(state, needs, numbers)
      and is_sole_holder(state, id, numbers)
      and every number in numbers { state.rooms.row(number)?.status == :passed })

  statuses = numbers.map(number => state.room(number).status)
  if statuses.has(:occupied) { fail Refusal.room_occupied.error() }
  if not state.suits(needs, numbers) { fail Refusal.promise_broken.error() }
  check_unshared(state, id, numbers)
  if not statuses.all(status => status is :passed) { fail Refusal.not_passed.error() }
}
