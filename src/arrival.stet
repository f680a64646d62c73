// A party that's expected, and what it was promised.
import ./room { Features, RoomNumber }

pub type PartyName = Text where 1 <= it.size <= 200

// The features promised for each of a party's rooms. Several rooms are a row of connecting ones, in
// which each has a door to the next.
pub type Needs = List<Features> where 1 <= it.size <= 4

// The rooms that are held for a party: one for each of its needs and in their order, or none yet.
pub type Held = List<RoomNumber> where it.size <= 4

pub data Arrival {
  name: PartyName,
  arrives_at: Moment,
  needs: Needs,
  rooms: Held = [],
  in_lobby_since: Moment? = none,
  released_at: Moment? = none,  // After this its rooms are occupied, and no longer held.
}

// When the party wants its rooms, which is never in the past.
pub fn Arrival.due_at(self, now: Moment) -> Moment {
  if @in_lobby_since is none { max(@arrives_at, now) } else { now }
}

pub spec fn Arrival.holds(self, number: Text) -> Bool {
  @released_at is none and any held in @rooms { held == number }
}

pub spec fn Arrival.was_given(self, number: Text) -> Bool {
  @released_at is not none and any given in @rooms { given == number }
}
