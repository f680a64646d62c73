// A room, and the steps that take it from one guest to the next.
import server/store
import ./refusal { Refusal }
import ./service { Service }

// Room numbers and features are compared by their spelling, so each has only one: "12a" and never
// "12A".
fn is_label(text: Str) -> Bool {
  1 <= text.size <= 32 and text.bytes.all(c => c is 'a'..='z' | '0'..='9' | '_' | '-')
}

pub type RoomNumber = Text where is_label(it), "must be 1 to 32 of a-z, 0-9, _ and -"

// Anything that a guest can be promised about one room, in the hotel's own words, such as "king",
// "suite" or "roll_in_shower".
pub type Feature = Text where is_label(it), "must be 1 to 32 of a-z, 0-9, _ and -"

pub type Features = List<Feature> where it.size <= 32
pub type Floor = Int where -20 <= it <= 300

// How much work a room is to clean.
pub type Points = Int where 1 <= it <= 100

pub data Layout { floor: Floor, points: Points, features: Features }

// Why a room is in the queue.
pub type Reason =
  | departure
  | do_not_disturb
  | abandoned  // Its attendant went home without reporting on it, or was removed.
  | returned
  | handed_back_by(attendant: Text)

// Saved rooms keep this case's first name. In old data it may also be a real hand-back, since an
// earlier version didn't record who made one.
pub Reason is store.Row { abandoned as "handed_back" }

pub type Status =
  | occupied
  | queued(from: Moment, reason: Reason)  // Its door stays closed until `from`.
  | cleaning(attendant: Text)
  | cleaned(at: Moment)  // It's waiting for an inspector.
  | passed

pub type Fault = Text where 1 <= it.size <= 1_000

// A new room counts as occupied, so that nothing happens to it until the desk posts a departure.
pub data Room {
  layout: Layout,
  status: Status = :occupied,
  fault: Fault? = none,      // why an inspector returned it
  service: Service? = none,  // the last that was asked for
} where service is none or status is :occupied | :queued(_, :departure)

// Putting a returned room right is half the work of cleaning it.
pub fn Room.points_to_clean(self) -> Points {
  claim if @fault is none {
    result == @layout.points
  } else {
    0 <= 2 * result - @layout.points <= 1
  }

  if @fault is none { @layout.points } else { @layout.points.ceil_div(2) }
}

pub fn Room.is_being_serviced(self) -> Bool { @service?.stage is some(:under_way(_)) }

// Whoever has been sent here, for its departure or for a service.
pub fn Room.attendant(self) -> Text? {
  if @status is :cleaning(attendant) { return attendant }
  some(:under_way(attendant)) = @service?.stage else return none
  attendant
}

pub fn Room.has_guest_until(self, time: Moment) -> Bool {
  @status is :occupied or (@status is :queued(leaves_at, :departure) and time <= leaves_at)
}

// An inspector's fault is about a vacant room, so it ends here.
pub fn Room.occupy(edit self) {
  @status = :occupied
  @fault = none
}

// Posting a departure again moves its time, as for a late checkout.
pub fn Room.post_departure(edit self, at: Moment, now: Moment) {
  if @status is not :occupied and @status is not :queued(_, _) {
    fail Refusal.already_vacated.error()
  }

  @status = :queued(at, :departure)
  @fault = none
  if @service is some(service) and service.is_waiting(now) and at < service.until {
    @service = none
  }
}

pub fn Room.pass(edit self) {
  if @status is not :cleaned(_) { fail Refusal.not_cleaned.error() }
  @status = :passed
  @fault = none
}

// An inspector can also take back a pass, until the room is released.
pub fn Room.send_back(edit self, fault: Fault, now: Moment) {
  if @status is not :cleaned(_) and @status is not :passed { fail Refusal.not_cleaned.error() }
  @status = :queued(now, :returned)
  @fault = fault
}
