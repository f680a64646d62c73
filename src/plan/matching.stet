// Works out which rooms each party should have, starting from those that the desk holds for it.
//
// Parties take turns, the lobby first and then by time. One that would wait looks for readier
// rooms, and may take another party's if that party can move to free ones. Longer chains aren't
// searched. Last, any that's stranded in the lobby gets first call on what later turns freed or
// gave out.
import bitset { BitSet }
import /src/arrival { Arrival, Held }
import /src/state { State }
import ./supply { Supply }

pub const horizon = 24h    // Parties due later, and rooms ready later, aren't matched yet.
const safety_margin = 2h   // A party is content with rooms that could be ready this long before it.
pub const least_gain = 5m  // A smaller one isn't worth the desk's trouble.
const grace = 1h           // See `may_wait_until`.
const longest_wait = 4h    // Rooms that would keep a party waiting longer are as bad as none.

// Once a plan has looked at this many rows that others hold, later parties take only free rooms. It
// keeps a huge, overbooked hotel quick, and takes about 400 parties after the same 400 rooms to
// reach.
const max_rows_asked_for = 150_000

// The same goes once it has tried this many free rooms for those rows' holders, since each row
// that's asked for may mean a search of the whole hotel.
const max_rooms_tried = 5_000_000

// The ready time of a party that lacks a room, because it has none or one's guest is staying. It's
// past the year 9999, so any rooms at all are readier.
const never_ready = Moment.from_seconds(500_000_000_000)

// `rooms` is empty if the party holds none, and none could be found.
pub data Placement { id: Text, arrival: Arrival, rooms: Held }

// Returns a placement for each party that hasn't been released, the most urgent first.
pub fn place(state: State, now: Moment) -> List<Placement> {
  var placements = state.arrivals.all().to_list().filter_map(((id, arrival)) => {
    if arrival.released_at is none { Placement { id, arrival, rooms: arrival.rooms } } else { none }
  })

  placements.sort_by(placement => turn_of(placement.arrival))

  var seating = Seating(Supply(state, now), now)
  for placement in placements { seating.add(placement.arrival) }
  first_holders = copy seating.holders
  for party in 0..placements.size { seating.improve(party) }
  seating.revisit_lobby()
  for party in seating.worth_moving(first_holders) {
    placements[party].rooms = seating.rooms_of(party)
  }

  placements
}

fn turn_of(arrival: Arrival) -> (Bool, Moment) {
  (arrival.in_lobby_since is none, arrival.in_lobby_since else arrival.arrives_at)
}

data Party {
  due_at: Moment,
  waits_from: Moment,  // when it came into the lobby, or else when it's due
  is_in_lobby: Bool,
  suitable: List<BitSet>,
  held: List<Size>,  // the rooms that the desk holds, but for any that's occupied
  held_ready_at: Moment = never_ready,
  row: List<Size> = [],  // This starts as `held`.
}

// Who has which rooms so far. A party goes by its turn, so a lower number is more urgent.
type Seating {
  supply: Supply,
  now: Moment,
  parties: List<Party> = [],
  holders: List<Size?>,  // by slot
  free: BitSet,          // the slots that have no holder
  rows_asked_for: Int = 0,
  rooms_tried: Int = 0,
}

fn Seating.new(take supply: Supply, now: Moment) -> Seating {
  nobody: Size? = none
  Seating { now, holders: List.filled(supply.size(), nobody), free: supply.all_slots(), supply }
}

fn Seating.add(edit self, arrival: Arrival) {
  party = @parties.size
  due_at = arrival.due_at(@now)
  @parties.push(Party {
    due_at,
    waits_from: arrival.in_lobby_since else due_at,
    is_in_lobby: arrival.in_lobby_since is not none,
    suitable: @supply.suiting(arrival.needs),
    held: arrival.rooms.filter_map(number => @supply.slot_of(number)),
  })

  @seat(party, @parties[party].held)
  @parties[party].held_ready_at = @ready_at(party)
}

// Gives a party these free rooms in place of its own.
fn Seating.seat(edit self, party: Size, take row: List<Size>) {
  for slot in @parties[party].row {
    @holders[slot] = none
    @free.add(slot)
  }

  for slot in row {
    @holders[slot] = party
    @free.remove(slot)
  }

  @parties[party].row = row
}

fn Party.is_seated(self) -> Bool { @row.size == @suitable.size }

fn Party.stranded_after(self) -> Moment { @waits_from + longest_wait }

fn Seating.ready_at(self, party: Size) -> Moment {
  if @parties[party].is_seated() { @supply.ready_at(@parties[party].row) } else { never_ready }
}

fn Seating.is_stranded(self, party: Size) -> Bool {
  @ready_at(party) > @parties[party].stranded_after()
}

// The parties that gain by moving, and those that make way for them. Any other stays where the desk
// put it, such as one that found readier rooms and then had to give them up.
fn Seating.worth_moving(self, first_holders: [Size?]) -> Set<Size> {
  var pending = List<Size>(), moving = Set<Size>()
  for party in 0..@parties.size {
    if @ready_at(party) <= @parties[party].held_ready_at - least_gain { pending.push(party) }
  }

  while pending.pop() is some(party) {
    if moving.add(party) {
      pending.append(@parties[party].row.filter_map(slot => first_holders[slot]))
    }
  }

  moving
}

fn Seating.rooms_of(self, party: Size) -> Held {
  require @parties[party].is_seated()

  @parties[party].row.map(slot => @supply.number_of(slot))
}

fn Seating.content_at(self, party: Size) -> Moment {
  max(@parties[party].due_at - safety_margin, @now)
}

fn Seating.improve(edit self, party: Size) {
  if @parties[party].due_at > @now + horizon or @ready_at(party) <= @content_at(party) { return }

  own = @parties[party].row
  deadline = @worthwhile_by(party)
  @seat(party, [])
  @seat(party, @best_free_row(party, deadline).row else own)
  if @ready_at(party) <= @content_at(party) { return }

  // Everyone who gives up a room needs another, so moving people around can't make up for too few.
  if @free.count() + @parties[party].row.size < @parties[party].suitable.size { return }
  if @rows_asked_for >= max_rows_asked_for or @rooms_tried >= max_rooms_tried { return }

  rows = @rows_to_ask_for(party)
  @rows_asked_for += rows.size
  for row in rows {
    if @try_to_take(party, row) or @rooms_tried >= max_rooms_tried { return }
  }
}

// The latest that other rooms could be ready, and still be worth moving to.
fn Seating.worthwhile_by(self, party: Size) -> Moment {
  min(@ready_at(party) - least_gain, @now + horizon)
}

data Search { row: List<Size>?, rooms_tried: Int }

fn Seating.best_free_row(self, party: Size, deadline: Moment) -> Search {
  @best_row(party, @free, deadline, _ => true)
}

// The readiest of these rooms that suit a party and are allowed, and of those the plainest.
fn Seating.best_row(
  self,
  party: Size,
  among: BitSet,
  deadline: Moment,
  is_allowed: fn([Size]) -> Bool,
) -> Search {
  var choices = copy @parties[party].suitable
  for edit choice in choices { choice.retain_all(among) }

  var best: List<Size>? = none, best_rank = (never_ready, 0)
  rooms_tried = @supply.each_row(choices, deadline, (row, ready_at) => {
    rank = (ready_at, @supply.richness(row))
    if rank < best_rank and is_allowed(row) {
      best = copy row
      best_rank = rank
    }

    min(best_rank.0, deadline)
  })

  Search { row: best, rooms_tried }
}

// The rows that would be worth moving to: the readiest first, and then those whose holders are the
// least urgent.
fn Seating.rows_to_ask_for(self, party: Size) -> List<List<Size>> {
  deadline = @worthwhile_by(party)
  var ranked = List<((Moment, Int), List<Size>)>()
  @supply.each_row(@parties[party].suitable, deadline, (row, ready_at) => {
    first_holder = @others_in(row, party).first() else party
    ranked.push(((max(ready_at, @content_at(party)), -first_holder), copy row))
    deadline
  })

  ranked.sort_by(((rank, _)) => rank)
  ranked.map(((_, row)) => row)
}

// The other parties that have any of these rooms, the most urgent first.
fn Seating.others_in(self, row: [Size], party: Size) -> List<Size> {
  var others = List<Size>()
  for slot in row {
    if @holders[slot] is some(holder) and holder != party { others.push_unique(holder) }
  }

  others.sort()
  others
}

// Moves a party to `row`, and its holders to free rooms. If one of them has nowhere to go, it
// changes nothing.
fn Seating.try_to_take(edit self, party: Size, row: [Size]) -> Bool {
  others = @others_in(row, party)
  deadlines = others.map(other => @may_wait_until(other, party))
  before = (others + [party]).map(moved => (moved, copy @parties[moved].row))

  for other in others { @seat(other, []) }
  @seat(party, row)
  for at, other in others {
    search = @best_free_row(other, deadlines[at])
    @rooms_tried += search.rooms_tried
    new_row = search.row else {
      for (moved, _) in before { @seat(moved, []) }
      for (moved, old_row) in before { @seat(moved, old_row) }
      return false
    }

    @seat(other, new_row)
  }

  true
}

// How late `holder`'s new rooms may be ready, if it gives up its own to `asker`. It's the latest
// that any of three rules allows.
fn Seating.may_wait_until(self, holder: Size, asker: Size) -> Moment {
  var latest = @unharmed_until(holder, asker)

  // A clean room isn't kept from the lobby for a party that hasn't turned up.
  if @parties[asker].is_in_lobby and not @parties[holder].is_in_lobby {
    latest = max(latest, @now + grace)
  }

  if @is_stranded(asker) { latest = max(latest, @gives_way_until(holder, asker)) }

  latest
}

// A holder loses nothing if its new rooms are no later than its own, or are early enough to content
// it. For an asker that's ahead of it in line, it gives up its safety margin too.
fn Seating.unharmed_until(self, holder: Size, asker: Size) -> Moment {
  in_time = if asker < holder { @parties[holder].due_at } else { @content_at(holder) }
  max(@ready_at(holder), in_time)
}

// Rather than leave the asker stranded, a holder gives up its safety margin, and gives back what
// this plan gained it. But it doesn't wait past the asker's own time, or until it's stranded too.
fn Seating.gives_way_until(self, holder: Size, asker: Size) -> Moment {
  askers_time = max(@parties[asker].due_at, @now + grace)
  patience = min(askers_time, @parties[holder].stranded_after())
  given_back = min(@parties[holder].held_ready_at, patience)
  max(@parties[holder].due_at, given_back)
}

// A room may come free after a party's turn, or its holder may make way only for a later party. So
// those who are stranded in the lobby look again, until none of them gains. That ends, since a gain
// never adds to the time over four hours that anyone ahead of it waits.
fn Seating.revisit_lobby(edit self) {
  loop {
    var pool = @free_or_given_out(), has_gained = false
    for party in 0..@parties.size {
      if not @parties[party].is_in_lobby { break }
      if @draw_from(party, edit pool) { has_gained = true }
    }

    if not has_gained { return }
  }
}

// The rooms that are free, or that a party has only by this plan.
fn Seating.free_or_given_out(self) -> BitSet {
  var slots = copy @free
  for party in @parties {
    if party.row == party.held { continue }
    for slot in party.row { slots.add(slot) }
  }

  slots
}

// A party that's stranded puts its rooms in the pool, and looks there for readier ones. Every party
// then takes out those that it has, so that none behind it gets them. Returns whether it gained.
fn Seating.draw_from(edit self, party: Size, edit pool: BitSet) -> Bool {
  var has_gained = false
  if @is_stranded(party) {
    for slot in @parties[party].row { pool.add(slot) }
    has_gained = @try_to_reclaim(party, pool)
  }

  for slot in @parties[party].row { pool.remove(slot) }
  has_gained
}

// Moves a party to readier rooms among these. Any later party that had one goes back to what the
// desk holds for it, which may be nothing, and takes its turn again.
fn Seating.try_to_reclaim(edit self, party: Size, among: BitSet) -> Bool {
  search = @best_row(party, among, @worthwhile_by(party), row => {
    @others_in(row, party).all(other => party < other and @can_go_back(other, row))
  })

  row = search.row else return false
  others = @others_in(row, party)
  for other in others { @seat(other, @parties[other].held) }
  @seat(party, row)
  for other in others { @improve(other) }
  true
}

// Whether a party could have the rooms that the desk holds for it, if these went to another.
fn Seating.can_go_back(self, party: Size, taken: [Size]) -> Bool {
  @parties[party].held.all(slot => not taken.has(slot) and (@holders[slot] else party) == party)
}
