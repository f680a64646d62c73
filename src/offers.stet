// The swaps that the desk is shown. The planner proposes them, and this checks each one, so the
// planner's search needs no proof.
import ./desk/swaps { Leg, can_swap, would_accept }
import ./plan/supply { Work }
import ./room { RoomNumber }
import ./state { State }
import ./valid

pub type Offers { pub readonly swaps: List<List<Leg>>, withheld: Int }

pub fn Offers.new(state: State, proposed: [List<Leg>], now: Moment) -> Offers {
  claim every legs in result.swaps { is_sound(state, legs, now) }
  claim every legs in proposed {
    if is_sound(state, legs, now) { result.swaps.has(legs) }
  }

  swaps = proposed.filter(legs => {
    would_accept(state, legs) and legs.all(leg => is_fair(state, leg, now))
  })

  Offers { withheld: proposed.size - swaps.size, swaps }
}

// A swap is withheld only if the planner has a bug. That isn't a panic, since the desk would lose
// its whole list of arrivals over one suggestion.
pub fn Offers.log_withheld(self) {
  if @withheld > 0 {
    Log.line("bug: {@withheld} planned swaps failed their check")
  }
}

spec fn is_sound(state: State, legs: [Leg], now: Moment) -> Bool {
  can_swap(state, legs) and every leg in legs { keeps_nobody_waiting(state, leg, now) }
}

// As NOTES.md has it, the new rooms could all be ready no later than the party's own, or else, if
// the party isn't in the lobby, in time for it or within the hour.
spec fn keeps_nobody_waiting(state: State, leg: Leg, now: Moment) -> Bool {
  state.arrivals.row(leg.arrival) is some(party) and every number in leg.to {
    could_pass_at(state, leg.to, number, now) is some(ready_at)
      and (party.rooms.size == 0
        or any own in party.rooms {
          if could_pass_at(state, party.rooms, own, now) is some(own_at) { ready_at <= own_at }
        }
        or (party.in_lobby_since is none
          and (ready_at <= party.arrives_at or ready_at <= now + 1h)))
  }
}

// When one attendant could have finished a room and the others in its row that open no sooner, with
// ten minutes to inspect it. These three mustn't call supply's functions, which they check.
spec fn could_pass_at(state: State, row: [RoomNumber], number: Str, now: Moment) -> Moment? {
  start = try could_start_at(state, number, now)
  cleaning = row.sum(other => {
    is_no_sooner = could_start_at(state, other, now) is some(at) and start <= at
    if is_no_sooner { cleaning_left(state, other, now) } else { 0s }
  })

  start + cleaning + if state.rooms.row(number)?.status == :passed { 0s } else { 10m }
}

spec fn could_start_at(state: State, number: Str, now: Moment) -> Moment? {
  room = try state.rooms.row(number)
  match room.status {
    :occupied => none
    :queued(from, _) => max(valid.door_opens_at(state, room, from, now), now)
    else => now
  }
}

spec fn cleaning_left(state: State, number: Str, now: Moment) -> Duration {
  room = state.rooms.row(number) else return 0s
  if room.status is :queued(_, _) { return 10m * room.points_to_clean() }
  :cleaning(attendant) = room.status else return 0s
  job = state.shifts.row(attendant)?.job else return 0s
  max(job.started_at + 10m * job.points, now) - now
}

fn is_fair(state: State, leg: Leg, now: Moment) -> Bool {
  claim result == keeps_nobody_waiting(state, leg, now)

  party = state.arrivals.get(leg.arrival) else return false
  leg.to.all(number => {
    ready_at = ready_time(state, leg.to, number, now) else return false
    party.rooms.is_empty()
      or party.rooms.any(
        own => ready_at <= (ready_time(state, party.rooms, own, now) else ready_at)
      )
      or (party.in_lobby_since is none and ready_at <= max(party.arrives_at, now + 1h))
  })
}

fn ready_time(state: State, row: [RoomNumber], number: Str, now: Moment) -> Moment? {
  claim result == could_pass_at(state, row, number, now)

  // An occupied room has no time of its own, and adds nothing to another's.
  work = try work_in(state, number, now)
  work.ends_in_turn(row, other => work_in(state, other, now) else Work { from: now })
}

fn work_in(state: State, number: Str, now: Moment) -> Work? {
  supply.work_left(state, try state.rooms.get(number), now)
}
