// What's true of the whole hotel between any two changes. `State.rules` proves that every change
// keeps it true. Nothing here runs.
import ./state { State }

pub spec fn is_valid(state: State) -> Bool { jobs_match_rooms(state) }

pub proof fn a_new_hotel_is_valid() { claim is_valid(State {}) }

// A room is being cleaned by an attendant just when it's that attendant's job.
pub spec fn jobs_match_rooms(state: State) -> Bool {
  every number: Text {
    if state.rooms.row(number)?.status is some(:cleaning(attendant)) {
      state.shifts.row(attendant)?.job?.room == number
    }
  }
    and every attendant: Text {
      if state.shifts.row(attendant)?.job is some(job) {
        state.rooms.row(job.room)?.status is some(:cleaning(cleaner)) and cleaner == attendant
      }
    }
}

pub proof fn no_two_attendants_have_one_room(state: State, one: Text, other: Text) {
  require is_valid(state), one != other

  claim if state.shifts.row(one)?.job is some(job) {
    state.shifts.row(other)?.job?.room != job.room
  }
}
