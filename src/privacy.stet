// Proofs that a guest's name makes no difference to what attendants and inspectors are told.
// Nothing calls these. They cover a room's view and an attendant's report, and main.tests covers
// every route.
import ./arrival { PartyName }
import ./housekeeping { Report }
import ./routes/rooms { RoomView }
import ./state { State }

type Outcome<T, E> = replied(T) | refused(E)

fn outcome<T, E>(reply: fn() -> T fails E) -> Outcome<T, E> {
  :replied(reply() catch failure { return :refused(failure) })
}

fn renamed(state: State, id: Str, name: PartyName) -> State {
  var other = copy state
  var party = state.arrivals.get(id) else return other
  party.name = name
  other.arrivals.put(id, party)
  other
}

// Each of their replies that shows a room is made of these views.
pub fn rooms_hide_names(
  state: State,
  id: Str,
  name: PartyName,
  number: Str,
  now: Moment,
) -> ProofOnly<Bool> fails nothing {
  claim result

  other = renamed(state, id, name)
  first = outcome(() => rooms.view_of(state, number, now))
  second = outcome(() => rooms.view_of(other, number, now))
  proof_only(identical(first, second))
}

pub fn reports_hide_names(
  state: State,
  id: Str,
  name: PartyName,
  attendant: Str,
  number: Str,
  report: Report,
  now: Moment,
) -> ProofOnly<Bool> fails nothing {
  claim result

  first = outcome(() => reported(copy state, attendant, number, report, now))
  second = outcome(() => reported(renamed(state, id, name), attendant, number, report, now))
  proof_only(identical(first, second))
}

fn reported(
  take state: State,
  attendant: Str,
  number: Str,
  report: Report,
  now: Moment,
) -> RoomView {
  // allow(lost-edit): only the reply matters here.
  housekeeping.report(edit state, attendant, number, report, now)
  rooms.view_of(state, number, now)
}
