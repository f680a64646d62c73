// Which room an attendant should clean next. The lobby's rooms come first, then other parties', and
// then the rest. Within each tier, each consideration is priced in minutes, and the cheapest room
// wins. So a trip that costs 25 is worth making for a room that's needed more than 25 minutes
// sooner. Rooms that the attendant has just handed back come after all others, in the same order.
import /src/room { Floor, Points }
import /src/service { HandBack }
import /src/shift { time_to_clean }

// Who a room is being cleaned for.
pub type Demand = in_lobby(since: Moment) | arriving(at: Moment) | nobody

table tier_of(demand: Demand) -> Int {
  :in_lobby(_) => 0
  :arriving(_) => 1
  :nobody      => 2
}

// A service can't be started once `until` has come.
pub type Task = departure | service(until: Moment)

// A room in the queue, or a service that's waiting.
pub data Chore {
  room: Text,
  floor: Floor,
  points: Points,
  opens_at: Moment,
  demand: Demand,
  task: Task = :departure,
  hand_back: HandBack? = none,
}

// An attendant who is asking for a room.
pub data Asker {
  attendant: Str,
  floor: Floor?,
  points_left: Int,
  is_busier_than_crew: Bool,  // They've used more of their allowance than the crew has of its own.
}

const floor_change_cost = 20
const cost_per_floor = 5
const longest_trip_cost = 60
const cost_per_point = 2
const heaviest_room_cost = 20
const hand_back_lasts = 1h

fn Asker.can_take(self, chore: Chore, now: Moment) -> Bool {
  chore.opens_at <= now and chore.points <= @points_left
}

// Returns the position of the room that they should clean.
pub fn choose(chores: [Chore], asker: Asker, now: Moment) -> Size? {
  claim if result is some(at) {
    at < chores.size and chores[at].opens_at <= now and chores[at].points <= asker.points_left
  }

  // Nobody stands idle while there's a room that they could clean.
  claim if result is none {
    every chore in chores { chore.opens_at > now or chore.points > asker.points_left }
  }

  // Nobody is sent back to a room that they've just handed back, while there's another to clean.
  claim if result is some(at) and just_handed_back(asker, chores[at], now) {
    every chore in chores {
      if asker.can_take(chore, now) { just_handed_back(asker, chore, now) }
    }
  }

  // Nobody is left in the lobby to save an attendant a trip.
  claim if result is some(at) and chores[at].demand is not :in_lobby(_) {
    every chore in chores {
      not (chore.demand is :in_lobby(_) and is_rival(asker, chore, chores[at], now))
    }
  }

  // Nor is any other party's room left for one that nobody wants, or that could wait much longer.
  claim if result is some(at) {
    every chore in chores {
      if is_rival(asker, chore, chores[at], now) { not is_far_more_urgent(chore, chores[at], now) }
    }
  }

  // Where floor and urgency don't decide, workload does.
  claim if result is some(at) {
    every chore in chores {
      if is_rival(asker, chore, chores[at], now) and is_as_near_and_urgent(chore, chores[at], now) {
        if asker.is_busier_than_crew {
          chores[at].points <= chore.points
        } else {
          chores[at].points >= chore.points
        }
      }
    }
  }

  // A tie goes to the earlier chore.
  var best: Size? = none, best_rank = (false, 0, 0, 0)
  for at, chore in chores {
    invariant if best is some(chosen) {
      chosen < at
        and best_rank == asker.rank_of(chores[chosen], now)
        and every seen in chores[..at] {
          if asker.can_take(seen, now) { best_rank <= asker.rank_of(seen, now) }
        }
    }

    if not asker.can_take(chore, now) { continue }

    rank = asker.rank_of(chore, now)
    if best is none or rank < best_rank {
      best = at
      best_rank = rank
    }
  }

  best
}

// This mustn't use `hand_back_lasts`, which it checks.
spec fn just_handed_back(asker: Asker, chore: Chore, now: Moment) -> Bool {
  chore.hand_back is some(HandBack { attendant, at })
    and attendant == asker.attendant
    and now < at + 1h
}

// Whether they could have been given `other`, and no hand-back puts it behind `chosen`.
spec fn is_rival(asker: Asker, other: Chore, chosen: Chore, now: Moment) -> Bool {
  asker.can_take(other, now)
    and (just_handed_back(asker, chosen, now) or not just_handed_back(asker, other, now))
}

// By more than the longest trip and the difference between two rooms' weights could make up for.
spec fn is_far_more_urgent(one: Chore, other: Chore, now: Moment) -> Bool {
  one.demand is :arriving(due_at) and match other.demand {
    :in_lobby(_) => false
    :arriving(other_due_at) => start_by(one, due_at, now) + 80m < start_by(other, other_due_at, now)
    :nobody => true
  }
}

spec fn is_as_near_and_urgent(one: Chore, other: Chore, now: Moment) -> Bool {
  one.floor == other.floor and match (one.demand, other.demand) {
    (:arriving(due_at), :arriving(other_due_at)) =>
      start_by(one, due_at, now) == start_by(other, other_due_at, now)
    else => one.demand == other.demand
  }
}

spec fn start_by(chore: Chore, due_at: Moment, now: Moment) -> Moment {
  max(due_at - 10m * chore.points, now)
}

// The lowest is cleaned first. The load's price has a cap, so the load also breaks a tie.
fn Asker.rank_of(self, chore: Chore, now: Moment) -> (Bool, Int, Int, Int) {
  is_last_resort = chore.hand_back is some(back)
    and back.attendant == @attendant
    and now < back.at + hand_back_lasts

  // This steers heavy rooms to those who have done the least so far.
  load = if @is_busier_than_crew { chore.points } else { -chore.points }
  load_cost = (cost_per_point * load).clamp(-heaviest_room_cost, heaviest_room_cost)
  cost = slack(chore, now) + trip_cost(@floor, chore.floor) + load_cost
  (is_last_resort, tier_of(chore.demand), cost, load)
}

// How many minutes the room can wait before it has to be started. For a party in the lobby it's
// negative, by as long as they've waited. A party that's overdue but isn't here gains nothing by
// it.
fn slack(chore: Chore, now: Moment) -> Int {
  match chore.demand {
    :in_lobby(since) => (since - now) / 1m
    :arriving(at) => max((at - now - time_to_clean(chore.points)) / 1m, 0)
    :nobody => 0
  }
}

fn trip_cost(from: Floor?, to: Floor) -> Int {
  floors = (to - (from else return 0)).abs()
  if floors == 0 {
    0
  } else {
    min(floor_change_cost + cost_per_floor * floors, longest_trip_cost)
  }
}

// The points assigned and allowed, for one attendant or for all who are on shift.
pub data Workload { assigned: Int = 0, allowed: Int = 0 }

pub fn Workload.add(edit self, other: Workload) {
  @assigned += other.assigned
  @allowed += other.allowed
}

pub fn Asker.new(attendant: Str, floor: Floor?, own: Workload, crew: Workload) -> Asker {
  claim result.points_left == own.allowed - own.assigned

  is_busier_than_crew = own.assigned * crew.allowed > crew.assigned * own.allowed
  Asker { attendant, floor, points_left: own.allowed - own.assigned, is_busier_than_crew }
}
