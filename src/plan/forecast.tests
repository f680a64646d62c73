import random
import /src/desk/departures
import /src/desk/services
import /src/housekeeping
import /src/room { Room, Status }
import /src/state { noon, put_arrival, put_room }
import ./hotels { random_hotel }

test "ready times follow the queue, closed doors and the points that are left" {
  var hotel = State {}
  put_room(edit hotel, 101, [], :queued(noon, :departure))
  put_room(edit hotel, 102, ["view"], :queued(noon, :departure))
  put_room(edit hotel, 103, [], :queued(noon + 2h, :departure))
  put_room(edit hotel, 104, [], :queued(noon + 3h, :departure))
  put_arrival(edit hotel, "ann", 1h, [["view"]], [])
  hotel.shifts.put("bo", Shift(Terms { starts_at: noon + 5m, ends_at: noon + 8h, max_points: 9 }))

  times = Forecast(hotel, Demands.of(hotel, noon), noon)
  expect times.ready_at(["102"]) == noon + 45m
  expect times.ready_at(["101", "102"]) == noon + 75m
  expect times.ready_at(["103"]) == noon + 160m
  expect times.ready_at(["103", "104"]) is none
  expect times.ready_at([]) is none
}

test "a door is closed until its service is reported, which is expected in five minutes at least" {
  var hotel = State {}
  put_room(edit hotel, 101, [], :occupied)
  crew = each<List<Text>>(["ann"], ["ann", "bo"])
  for id in crew {
    hotel.shifts.put(id, Shift(Terms { starts_at: noon, ends_at: noon + 8h, max_points: 9 }))
  }

  services.ask_for_service(edit hotel, "101", noon, noon + 4h, none, noon)
  housekeeping.assign_service(edit hotel, "ann", "101", noon)
  departures.post_departure(edit hotel, "101", noon, none, noon)

  (now, report_at) = each((noon, noon + 20m), (noon + 16m, noon + 21m), (noon + 5h, noon + 305m))
  wanted = Demands([], now)
  expect Forecast(hotel, wanted, now).ready_at(["101"]) == report_at + 40m
  expect supply.soonest_ready(hotel, hotel.room("101"), now) == report_at + 40m
  if crew.has("bo") {
    expect dispatch.next_room(edit hotel, "bo", wanted, now) == :doors_closed(report_at)
  }
}

type Small = Int where 0 <= it <= 12

test "the forecast is what happens if attendants ask as soon as they're free" (
  seed: u64,
  crew: [(Small, Small, Small); 3],
) {
  var hotel = random_hotel(seed)
  for id, (start, length, max_points) in crew {
    starts_at = noon + 5m * start
    hotel.shifts.put("{id}", Shift(Terms {
      starts_at,
      ends_at: starts_at + 20m * length,
      max_points,
    }))
  }

  // Some rooms were handed back in the last hour or so.
  var rng = random.new(~seed)
  for (number, room) in hotel.rooms.all().to_list() {
    if room.status != :queued(noon, :departure) or rng.below(2) == 0 { continue }
    status: Status = :queued(noon - 5m * rng.below(14), :handed_back_by("{rng.below(3)}"))
    hotel.rooms.put(number, Room { ..room, status })
  }

  // Most guests who are still here want a service, and some until just before they leave.
  for (number, room) in hotel.rooms.all().to_list() {
    until = noon + 10m * (1 + rng.below(18))
    if not room.has_guest_until(until) or rng.below(4) == 0 { continue }
    services.ask_for_service(
      edit hotel,
      number,
      until - 5m * (1 + rng.below(20)),
      until,
      1 + rng.below(3),
      noon,
    )
    if rng.below(2) == 0 {
      departures.post_departure(edit hotel, number, until, none, noon)
    }
  }

  wanted = Demands.of(hotel, noon)
  times = Forecast(hotel, wanted, noon)
  var serviced = 0
  for tick in 0..72 {
    clock = noon + 5m * tick
    for id in hotel.shifts.all().keys() {
      job = hotel.shift(id).job else continue
      if clock != job.started_at + 10m * job.points { continue }
      if hotel.room(job.room).is_being_serviced() {
        expect times.serviced_at(job.room) == clock
        serviced += 1
      } else {
        expect times.by_room.get(job.room) == clock + 10m
      }

      housekeeping.report(edit hotel, id, job.room, :cleaned, clock)
    }

    for id in hotel.shifts.all().keys() {
      if hotel.shift(id).terms.covers(clock) {
        _ = dispatch.next_room(edit hotel, id, wanted, clock)
      }
    }
  }

  expect wanted.chores_in(hotel, noon + 6h).all(chore => not times.by_room.has(chore.room))
  expect times.service_ends.size == serviced
}
