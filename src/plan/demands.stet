// Which rooms are wanted, and how soon. This is what steers cleaning toward the rooms that are
// short.
import /src/room { Room }
import /src/service { HandBack }
import /src/state { State }
import /src/valid
import ./matching { Placement }
import ./priority { Chore, Demand }
import ./supply

// `turn` is the place in line of the party that wants the room.
data Want { turn: Int, demand: Demand }

pub type Demands {
  by_room: Map<Text, Want>,
  line: List<Demand>,  // by turn
}

// What the waiting parties would want, after the swaps that the matcher finds for them.
pub fn Demands.of(state: State, now: Moment) -> Demands { Demands(matching.place(state, now), now) }

pub fn Demands.new(placements: [Placement], now: Moment) -> Demands {
  var by_room = Map<Text, Want>(), line = List<Demand>()
  for turn, placement in placements {
    demand: Demand = match placement.arrival.in_lobby_since {
      some(since) => :in_lobby(since)
      none => :arriving(placement.arrival.arrives_at)
    }

    line.push(demand)
    for number in placement.rooms { by_room[number] = Want { turn, demand } }
  }

  // The desk may not make a suggested swap, so a room that it would free still comes before those
  // that nobody holds.
  fallback = Want { turn: placements.size, demand: :arriving(now + matching.horizon) }
  for placement in placements {
    for number in placement.arrival.rooms {
      if not by_room.has(number) { by_room[number] = fallback }
    }
  }

  Demands { by_room, line }
}

// Sorting by this puts the rooms of the most urgent party first, and those of none last.
pub fn Demands.turn_of(self, number: Str) -> Int { @by_room.get(number)?.turn else Int.max_value() }

// The rooms in the queue, and the services that are waiting. They're in turn, so that in a tie one
// party's connecting rooms are all cleaned before the next party's are begun.
pub fn Demands.chores_in(self, state: State, now: Moment) -> List<Chore> {
  // The chores are just the queued rooms and the waiting services, whatever is wanted.
  claim every chore in result {
    state.rooms.row(chore.room) is some(room) and match chore.task {
      :departure => is_departure_of(state, chore, room, now)
      :service(_) => is_service_of(chore, room, now)
    }
  }

  claim every number: Text {
    if state.rooms.row(number) is some(room) and room.status is :queued(_, _) {
      any chore in result { chore.room == number and chore.task is :departure }
    }
  }

  claim every number: Text {
    if state.rooms.row(number)?.service is some(service) and service.is_waiting(now) {
      any chore in result { chore.room == number and chore.task is :service(_) }
    }
  }

  rooms = state.rooms.all().to_list()
  departures = rooms.filter_map(((number, room)) => {
    :queued(from, reason) = room.status else return none
    demand: Demand = @by_room.get(number)?.demand else :nobody
    Chore {
      room: number,
      floor: room.layout.floor,
      points: room.points_to_clean(),
      opens_at: supply.door_opens_at(state, room, from, now),
      demand,
      hand_back: if reason is :handed_back_by(attendant) {
        HandBack { attendant, at: from }
      } else {
        none
      },
    }
  })

  services = rooms.filter_map(((number, room)) => {
    service = try room.service
    if not service.is_waiting(now) { return none }
    Chore {
      room: number,
      floor: room.layout.floor,
      points: service.points,
      opens_at: service.from,
      demand: :arriving(service.until),
      task: :service(service.until),
      hand_back: if service.stage is :waiting(hand_back) { hand_back } else { none },
    }
  })

  // The sort is stable, so at each place in line the services come first, by when they close.
  (services.sorted_by(closes_at) + departures).sorted_by(chore => @place_in_line(chore))
}

// A service stands where a party that was due at its `until` would.
fn Demands.place_in_line(self, chore: Chore) -> Int {
  :service(until) = chore.task else return @turn_of(chore.room)
  @line.partition_point(demand => not (demand is :arriving(at) and until < at))
}

fn closes_at(service: Chore) -> Moment {
  :service(until) = service.task else panic("only a service has a window")
  until
}

spec fn is_departure_of(state: State, chore: Chore, room: Room, now: Moment) -> Bool {
  room.status is :queued(from, reason)
    and chore.opens_at == valid.door_opens_at(state, room, from, now)
    and chore.points == room.points_to_clean()
    and match reason {
      :handed_back_by(attendant) => chore.hand_back == HandBack { attendant, at: from }
      else => chore.hand_back is none
    }
}

spec fn is_service_of(chore: Chore, room: Room, now: Moment) -> Bool {
  room.service is some(service)
    and service.stage == :waiting(chore.hand_back)
    and max(service.from, now) < service.until
    and chore.opens_at == service.from
    and chore.points == service.points
    and chore.demand == :arriving(service.until)
}
