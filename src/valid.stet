// What's true of the whole hotel between any two changes. `State.rules` proves that every change
// keeps it true. Nothing here runs.
import ./room { Features, Room, RoomNumber }
import ./state { State }

pub spec fn is_valid(state: State) -> Bool {
  jobs_match_rooms(state) and holds_keep_promises(state) and no_room_is_held_twice(state)
}

pub proof fn a_new_hotel_is_valid() { claim is_valid(State {}) }

// A room is being cleaned or serviced by an attendant just when it's that attendant's job.
pub spec fn jobs_match_rooms(state: State) -> Bool {
  every number: Text {
    if state.rooms.row(number)?.status is some(:cleaning(attendant)) {
      state.shifts.row(attendant)?.job?.room == number
    }
  }
    and every number: Text {
      if state.rooms.row(number)?.service?.stage is some(:under_way(attendant)) {
        state.shifts.row(attendant)?.job?.room == number
      }
    }
    and every attendant: Text {
      if state.shifts.row(attendant)?.job is some(job) {
        (state.rooms.row(job.room)?.status is some(:cleaning(cleaner)) and cleaner == attendant)
          or (state.rooms.row(job.room)?.service?.stage is some(:under_way(who))
            and who == attendant)
      }
    }
}

pub proof fn no_two_attendants_have_one_room(state: State, one: Text, other: Text) {
  require is_valid(state), one != other

  claim if state.shifts.row(one)?.job is some(job) {
    state.shifts.row(other)?.job?.room != job.room
  }
}

// When to try a room that's queued from `from`. If it's being serviced, that waits for the
// service's expected end, and for five minutes at least. This mustn't call `supply.door_opens_at`,
// which it checks.
pub spec fn door_opens_at(state: State, room: Room, from: Moment, now: Moment) -> Moment {
  some(:under_way(attendant)) = room.service?.stage else return from
  soonest = max(from, now + 5m)
  job = state.shifts.row(attendant)?.job else return soonest
  max(job.started_at + 10m * job.points, soonest)
}

// Whether these are different rooms, each with all that was promised of it and a door to the next.
// This mustn't call `State.suits`, which it checks.
pub spec fn is_as_promised(state: State, needs: [Features], numbers: [RoomNumber]) -> Bool {
  numbers.size == needs.size
    and every i in 0..numbers.size { has_features(state, numbers[i], needs[i]) }
    and every i in 1..numbers.size { state.doors.row((numbers[i - 1], numbers[i])) is not none }
    and every i in 0..numbers.size {
      every j in 0..i { numbers[j] != numbers[i] }
    }
}

pub spec fn has_features(state: State, number: Str, features: Features) -> Bool {
  state.rooms.row(number) is some(room)
    and every promised in features { room.layout.features.has(promised) }
}

pub spec fn holds_keep_promises(state: State) -> Bool {
  every id: Text {
    if state.arrivals.row(id) is some(party) and party.released_at is none {
      party.rooms.size == 0 or is_as_promised(state, party.needs, party.rooms)
    }
  }
}

pub spec fn is_held_by(state: State, id: Text, number: Text) -> Bool {
  state.arrivals.row(id) is some(party) and party.holds(number)
}

pub spec fn no_room_is_held_twice(state: State) -> Bool {
  every number: Text {
    every one: Text {
      every other: Text {
        if is_held_by(state, one, number) and is_held_by(state, other, number) { one == other }
      }
    }
  }
}
