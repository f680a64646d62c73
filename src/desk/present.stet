// A room's present party is the one that was last released or moved to it, so long as that one is
// still remembered and hasn't moved on. Every party before it has left the room for good.
import /src/state { State }

// `since` is the time of its release or move.
internal data PresentParty { id: Text, since: Moment }

internal fn present_party(state: State, number: Text) -> PresentParty? {
  claim every id: Text { (result?.id == id) == is_present_party(state, id, number) }
  claim if result is some(present) { given_at(state, present.id, number) == present.since }

  id = state.last_given_to.get(number) else return latest_remembered(state, number)
  party = try state.arrivals.get(id)
  if not party.rooms.any(given => given == number) { return none }
  PresentParty { id, since: try party.released_at }
}

// This is only for old data. An earlier version didn't record a room's last party, so until the
// room is next given to one, it's taken to be the latest that's left. A tie goes to the later
// posted.
fn latest_remembered(state: State, number: Text) -> PresentParty? {
  claim if result is some(present) {
    given_at(state, present.id, number) == present.since and is_latest(state, present.id, number)
  }

  claim every id: Text {
    if result is none { given_at(state, id, number) is none }
  }

  parties = state.arrivals.all_with_key(it => it.released_room, number).to_list()
  stays = parties.filter_map(((id, party)) => (try party.released_at, copy id))

  prove every stay in stays { given_at(state, stay.1, number) == stay.0 }
  prove every id: Text {
    if given_at(state, id, number) is some(time) { stays.has((time, id)) }
  }

  (since, id) = try stays.max()
  PresentParty { id, since }
}

internal spec fn is_present_party(state: State, id: Text, number: Text) -> Bool {
  given_at(state, id, number) is not none and match state.last_given_to.row(number) {
    some(last) => last == id
    none => is_latest(state, id, number)
  }
}

// When a party was given a room, unless it has been forgotten or has moved on.
spec fn given_at(state: State, id: Text, number: Text) -> Moment? {
  party = try state.arrivals.row(id)
  if party.was_given(number) { party.released_at } else { none }
}

spec fn is_latest(state: State, id: Text, number: Text) -> Bool {
  given_at(state, id, number) is some(latest) and every other: Text {
    if given_at(state, other, number) is some(time) { (time, other) <= (latest, id) }
  }
}
