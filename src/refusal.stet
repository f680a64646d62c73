// Each reason that the hotel has to refuse a request. A case's name is the reply's "error".
import error

pub table Refusal | status: u16 | message: error.Sentence {
  no_such_room    | 404         | "There's no such room."
  door_to_itself  | 400         | "A room can't connect to itself."
  too_many_doors  | 409         | "A room can have at most two connecting doors."
}

pub fn Refusal.error(self) -> error.Error { error.new(@status, @message, code: "{self}") }
