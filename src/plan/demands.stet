// Which rooms are wanted, and how soon. This is what steers cleaning toward the rooms that are
// short.
import /src/room { Room }
import /src/state { State }
import /src/valid
import ./matching { Placement }
import ./priority { Chore, Demand }
import ./supply

// `turn` is the place in line of the party that wants the room.
data Want { turn: Int, demand: Demand }

pub type Demands { by_room: Map<Text, Want> }

pub fn Demands.new(placements: [Placement], now: Moment) -> Demands {
  var by_room = Map<Text, Want>()
  for turn, placement in placements {
    demand: Demand = match placement.arrival.in_lobby_since {
      some(since) => :in_lobby(since)
      none => :arriving(placement.arrival.arrives_at)
    }

    for number in placement.rooms { by_room[number] = Want { turn, demand } }
  }

  // The desk may not make a suggested swap, so a room that it would free still comes before those
  // that nobody holds.
  fallback = Want { turn: placements.size, demand: :arriving(now + matching.horizon) }
  for placement in placements {
    for number in placement.arrival.rooms {
      if not by_room.has(number) { by_room[number] = fallback }
    }
  }

  Demands { by_room }
}

// Sorting by this puts the rooms of the most urgent party first, and those of none last.
pub fn Demands.turn_of(self, number: Str) -> Int { @by_room.get(number)?.turn else Int.max_value() }

// The rooms in the queue. They're in turn, so that in a tie one party's connecting rooms are all
// cleaned before the next party's are begun.
pub fn Demands.chores_in(self, state: State, now: Moment) -> List<Chore> {
  // The chores are just the queued rooms, whatever is wanted.
  claim every chore in result {
    state.rooms.row(chore.room) is some(room) and is_chore_for(state, chore, room, now)
  }

  claim every number: Text {
    if state.rooms.row(number) is some(room) and room.status is :queued(_, _) {
      any chore in result { chore.room == number }
    }
  }

  chores = state.rooms.all().to_list().filter_map(((number, room)) => {
    :queued(from, reason) = room.status else return none
    demand: Demand = @by_room.get(number)?.demand else :nobody
    Chore {
      room: number,
      floor: room.layout.floor,
      points: room.points_to_clean(),
      opens_at: supply.door_opens_at(state, room, from, now),
      demand,
      handed_back_by: if reason is :handed_back_by(attendant) { attendant } else { none },
    }
  })

  chores.sorted_by(chore => @turn_of(chore.room))
}

spec fn is_chore_for(state: State, chore: Chore, room: Room, now: Moment) -> Bool {
  room.status is :queued(from, reason)
    and chore.opens_at == valid.door_opens_at(state, room, from, now)
    and chore.points == room.points_to_clean()
    and match reason {
      :handed_back_by(attendant) => chore.handed_back_by == attendant
      else => chore.handed_back_by is none
    }
}
