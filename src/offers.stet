// The swaps that the desk is shown. The planner proposes them, and this checks each one, so the
// planner's search needs no proof.
import ./desk { Move }
import ./plan/supply
import ./state { State }
import ./valid

pub type Offers { pub readonly swaps: List<List<Move>>, withheld: Int }

pub fn Offers.new(state: State, proposed: [List<Move>], now: Moment) -> Offers {
  claim every moves in result.swaps { is_sound(state, moves, now) }
  claim every moves in proposed {
    if is_sound(state, moves, now) { result.swaps.has(moves) }
  }

  swaps = proposed.filter(moves => {
    desk.would_accept(state, moves) and moves.all(move => is_fair(state, move, now))
  })

  Offers { withheld: proposed.size - swaps.size, swaps }
}

// A swap is withheld only if the planner has a bug. That isn't a panic, since the desk would lose
// its whole list of arrivals over one suggestion.
pub fn Offers.log_withheld(self) {
  if @withheld > 0 {
    Log.line("bug: {@withheld} planned swaps failed their check")
  }
}

spec fn is_sound(state: State, moves: [Move], now: Moment) -> Bool {
  desk.can_swap(state, moves) and every move in moves { keeps_nobody_waiting(state, move, now) }
}

// As NOTES.md has it, each new room could be ready no later than the last of the party's own, or
// else, if the party isn't in the lobby, in time for it or within the hour.
spec fn keeps_nobody_waiting(state: State, move: Move, now: Moment) -> Bool {
  state.arrivals.row(move.arrival) is some(party) and every number in move.to {
    could_pass_at(state, number, now) is some(ready_at)
      and (party.rooms.size == 0
        or any own in party.rooms {
          if could_pass_at(state, own, now) is some(own_at) { ready_at <= own_at }
        }
        or (party.in_lobby_since is none
          and (ready_at <= party.arrives_at or ready_at <= now + 1h)))
  }
}

// When a room could pass if it were next in the queue, at ten minutes a point and ten to inspect
// it. This mustn't call `supply.soonest_ready`, which it checks.
spec fn could_pass_at(state: State, number: Str, now: Moment) -> Moment? {
  room = try state.rooms.row(number)
  match room.status {
    :occupied => none
    :queued(from, _) =>
      max(valid.door_opens_at(state, room, from, now), now) + 10m * room.points_to_clean() + 10m
    :cleaning(attendant) => {
      job = try state.shifts.row(attendant)?.job
      max(job.started_at + 10m * job.points, now) + 10m
    }
    :cleaned(_) => now + 10m
    :passed => now
  }
}

fn is_fair(state: State, move: Move, now: Moment) -> Bool {
  claim result == keeps_nobody_waiting(state, move, now)

  party = state.arrivals.get(move.arrival) else return false
  move.to.all(number => {
    ready_at = ready_time(state, number, now) else return false
    party.rooms.is_empty()
      or party.rooms.any(own => ready_at <= (ready_time(state, own, now) else ready_at))
      or (party.in_lobby_since is none and ready_at <= max(party.arrives_at, now + 1h))
  })
}

fn ready_time(state: State, number: Str, now: Moment) -> Moment? {
  claim result == could_pass_at(state, number, now)

  supply.soonest_ready(state, try state.rooms.get(number), now)
}
