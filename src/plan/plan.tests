import random
import /src/shift { Shift, Terms }
import /src/state { noon, two_day_hotel }

// Its only attendant who isn't in a room may start late, and have few points.
fn short_staffed_hotel(seed: u64) -> State {
  var rng = random.new(seed), hotel = two_day_hotel(seed)
  starts_at = noon + 20m * rng.below(3)
  hotel.shifts.put("bo", Shift(Terms { starts_at, ends_at: noon + 8h, max_points: rng.below(30) }))
  hotel
}

// By the ready times that the desk is shown, and counting none as next year.
fn gains_from(moves: [Move], times: Forecast) -> List<Duration> {
  next_year = noon + 24h * 365
  moves.map(move => {
    if move.from.is_empty() { return forever }
    (times.ready_at(move.from) else next_year) - (times.ready_at(move.to) else next_year)
  })
}

test "by the ready times, a suggested swap helps someone or delays nobody" {
  set_time_limit(120s)
  for seed in 0..5_000 {
    hotel = short_staffed_hotel(u64(seed))
    Plan { placements, swaps, times } = Plan(hotel, noon)
    for moves in swaps {
      gains = gains_from(moves, times)
      expect gains.any(gain => gain >= 5m) or gains.all(gain => gain >= 0s)
    }

    // No swap that helps is lost, and shortages are counted for just the ones that are suggested.
    for moves in suggestions.swaps_for(matching.place(hotel, noon)) {
      if gains_from(moves, times).any(gain => gain >= 5m) { expect swaps.has(moves) }
    }

    expect suggestions.swaps_for(placements) == swaps
  }
}
