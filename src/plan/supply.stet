// The rooms that could go to arriving parties, arranged so that it's quick to find those that suit
// a need. A room goes by its position here, which is called its slot.
import bitset { BitSet }
import /src/arrival { Needs }
import /src/building
import /src/room { Room, RoomNumber }
import /src/shift { Job, time_to_clean }
import /src/state { State }
import /src/valid

pub const time_to_inspect = 10m
const soonest_report = 5m

// What a room still needs before it can pass. Its cleaning can begin, or go on, at `from`.
pub data Work { from: Moment, cleaning: Duration = 0s, inspection: Duration = time_to_inspect }

// It's none if the room's guest is staying.
pub fn work_left(state: State, room: Room, now: Moment) -> Work? {
  match room.status {
    :occupied => none
    :queued(from, _) => Work {
      from: max(door_opens_at(state, room, from, now), now),
      cleaning: time_to_clean(room.points_to_clean()),
    }
    :cleaning(attendant) => Work {
      from: now,
      cleaning: max(job_of(state, attendant).expected_end(), now) - now,
    }
    :cleaned(_) => Work { from: now }
    :passed => Work { from: now, inspection: 0s }
  }
}

fn Work.ends_at(self) -> Moment { @from + @cleaning + @inspection }

// The soonest that a room could pass if it were next in the queue, or none if its guest is staying.
pub fn soonest_ready(state: State, room: Room, now: Moment) -> Moment? {
  work_left(state, room, now).map(work => work.ends_at())
}

// When one attendant could have a room ready, if they also had to clean each of the others in its
// row that opens no sooner. The latest of a row's times is when they'd finish its rooms in turn.
pub fn Work.ends_in_turn<T>(self, row: [T], work_of: fn(T) -> Work) -> Moment {
  cleaning = row.sum(room => {
    other = work_of(room)
    if other.from < @from { 0s } else { other.cleaning }
  })

  @from + cleaning + @inspection
}

// For a room that's queued from `from`. Its door stays closed while it's being serviced.
pub fn door_opens_at(state: State, room: Room, from: Moment, now: Moment) -> Moment {
  claim result == valid.door_opens_at(state, room, from, now)

  max(from, service_report_at(state, room, now) else from)
}

// When to expect the report on a room's service, if that's under way.
pub fn service_report_at(state: State, room: Room, now: Moment) -> Moment? {
  some(:under_way(attendant)) = room.service?.stage else return none
  max(job_of(state, attendant).expected_end(), now + soonest_report)
}

fn job_of(state: State, attendant: Str) -> Job {
  state.shifts.get(attendant)?.job else panic("a room that's being cleaned is someone's job")
}

data Vacancy { number: RoomNumber, work: Work, ready_at: Moment, feature_count: Int }

pub type Supply {
  vacancies: List<Vacancy>,  // the readiest first
  doors: List<List<Size>>,
  slots: Map<Text, Size>,
  with_feature: Map<Text, BitSet>,
  with_door: BitSet,
}

pub fn Supply.new(state: State, now: Moment) -> Supply {
  var vacancies = state.rooms.all().to_list().filter_map(((number, room)) => {
    work = try work_left(state, room, now)
    Vacancy { number, work, ready_at: work.ends_at(), feature_count: room.layout.features.size }
  })

  vacancies.sort_by(vacancy => vacancy.ready_at)

  var slots = Map<Text, Size>(), with_feature = Map<Text, BitSet>()
  for slot, vacancy in vacancies {
    slots[vacancy.number] = slot
    for feature in state.room(vacancy.number).layout.features {
      with_feature.get_or_insert(feature, BitSet()).add(slot)
    }
  }

  doors = vacancies.map(vacancy => {
    building.neighbors(state, vacancy.number).filter_map(number => slots.get(number))
  })

  var with_door = BitSet()
  for slot, neighbors in doors {
    if not neighbors.is_empty() { with_door.add(slot) }
  }

  Supply { vacancies, doors, slots, with_feature, with_door }
}

pub fn Supply.size(self) -> Size { @vacancies.size }

pub fn Supply.all_slots(self) -> BitSet { BitSet().complement(@size()) }

pub fn Supply.slot_of(self, number: Str) -> Size? { @slots.get(number) }

pub fn Supply.number_of(self, slot: Size) -> RoomNumber { @vacancies[slot].number }

// For each need, the rooms that have all of its features, and a door if it's one of several.
pub fn Supply.suiting(self, needs: Needs) -> List<BitSet> {
  needs.map(features => {
    var found = if needs.size == 1 { @all_slots() } else { copy @with_door }
    for feature in features {
      found.retain_all(@with_feature.get(feature) else return BitSet())
    }

    found
  })
}

// When all of these rooms could be ready, if one attendant did them next and in turn.
pub fn Supply.ready_at(self, row: [Size]) -> Moment {
  var latest = @vacancies[row[0]].ready_at
  for slot in row {
    latest = max(latest, @vacancies[slot].work.ends_in_turn(row, other => @vacancies[other].work))
  }

  latest
}

// How much these rooms have that some other party might need.
pub fn Supply.richness(self, row: [Size]) -> Int {
  row.sum(slot => @vacancies[slot].feature_count + @doors[slot].size)
}

// Visits each row of connecting rooms that takes one from each of `choices`, and could be ready by
// `deadline`. `visit` is also told when, and returns the deadline for the rest of the search. The
// result is how many rooms were tried as the start of a row.
pub fn Supply.each_row(
  self,
  choices: [BitSet],
  deadline: Moment,
  visit: fn([Size], Moment) -> Moment,
) -> ignorable Int {
  if choices.any(choice => choice.is_empty()) { return 0 }

  var row = List<Size>(), latest = deadline, tried = 0
  for first in choices[0].iter() {
    if @vacancies[first].ready_at > latest { break }
    tried += 1
    if choices.size == 1 {
      latest = visit([first], @vacancies[first].ready_at)
      continue
    }

    for second in @doors[first] {
      row.clear()
      row.push(first)
      if not @extend_row(edit row, second, choices) { continue }
      ready_at = @ready_at(row)
      if ready_at <= latest { latest = visit(row, ready_at) }
    }
  }

  tried
}

// A room has at most two doors, so once a row has a direction there's only one way to go on.
fn Supply.extend_row(self, edit row: List<Size>, second: Size, choices: [BitSet]) -> Bool {
  var next = second
  while choices[row.size].has(next) {
    row.push(next)
    if row.size == choices.size { return true }
    next = @doors[next].first_where(slot => not row.has(slot)) else return false
  }

  false
}
