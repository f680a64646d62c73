// Each reason that the hotel has to refuse a request. A case's name is the reply's "error".
import error

pub table Refusal   | status: u16 | message: error.Sentence {
  own_account       | 409         | "You can't remove yourself. Ask another manager."
  no_such_room      | 404         | "There's no such room."
  door_to_itself    | 400         | "A room can't connect to itself."
  too_many_doors    | 409         | "A room can have at most two connecting doors."
  conflict          | 409         | "A party that was promised this holds the room. Move them first."
  no_such_attendant | 404         | "There's no such attendant."
  no_shift          | 404         | "That attendant has no shift."
  empty_shift       | 400         | "A shift has to end after it starts, and a new one in the future."
  shift_not_over    | 409         | "That attendant's last shift isn't over."
  still_cleaning    | 409         | "The attendant has to finish their room or hand it back first."
  over_points       | 409         | "That would be more points than the shift allows."
  off_shift         | 409         | "Your shift hasn't started, or it's over."
  already_vacated   | 409         | "That room is being cleaned, or has been."
  wrong_guest       | 409         | "That room was released to this party. Name it if it's leaving."
  not_being_cleaned | 409         | "Nobody is cleaning that room."
  not_your_room     | 403         | "Another attendant is cleaning that room."
  not_cleaned       | 409         | "That room isn't waiting for an inspection."
  empty_window      | 400         | "A service's window has to end after it starts, and after now."
  not_staying       | 409         | "That room has no guest who is staying until then."
  not_a_service     | 409         | "Only a service can be declined, and that's a departure."
  no_service        | 409         | "That room has no service that's waiting or under way."
  no_such_arrival   | 404         | "There's no such arrival."
  promise_broken    | 409         | "Those rooms don't have all that the party was promised."
  room_held         | 409         | "One of those rooms is held for another party."
  no_rooms_held     | 409         | "No rooms are held for that party yet."
  not_passed        | 409         | "Not all of the party's rooms have passed inspection."
  already_released  | 409         | "That party already has its rooms."
  not_released      | 409         | "That party is still waiting. Swap its rooms instead."
  wrong_count       | 400         | "A move needs one new room for each that the party has."
  room_occupied     | 409         | "One of those rooms is occupied."
  moved_twice       | 400         | "A swap can move each party only once."
  stale_swap        | 409         | "A party no longer holds the rooms that this swap moves it from."
}

pub fn Refusal.error(self) -> error.Error { error.new(@status, @message, code: "{self}") }
