const noon = Moment.epoch() + 12h

const on_first_floor = Asker {
  attendant: "ann",
  floor: 1,
  points_left: 10,
  is_busier_than_crew: false,
}

fn chore_on(floor: Floor, demand: Demand = :nobody, points: Points = 3) -> Chore {
  Chore { room: "{floor}01", floor, points, opens_at: noon, demand }
}

fn choice(chores: [Chore]) -> Size? { choose(chores, on_first_floor, noon) }

expect choice([]) is none

test "an attendant stays on their floor, or else goes to the nearest" {
  expect choice([chore_on(2), chore_on(1)]) == 1
  expect choice([chore_on(5), chore_on(2)]) == 1
}

test "a floor change is made for a room that's needed much sooner, but not slightly sooner" {
  here = chore_on(1, :arriving(noon + 3h))
  expect choice([here, chore_on(2, :arriving(noon + 2h))]) == 1
  expect choice([chore_on(2, :arriving(noon + 170m)), here]) == 1
}

test "a room that someone wants beats one that nobody does, however far away it is" {
  expect choice([chore_on(1, points: 10), chore_on(300, :arriving(noon + 23h), 1)]) == 1
}

test "the lobby comes before an overdue party, and the longest wait comes first" {
  overdue = chore_on(1, :arriving(noon - 3h))
  expect choice([overdue, chore_on(40, :in_lobby(noon))]) == 1
  expect choice([chore_on(2, :in_lobby(noon)), chore_on(2, :in_lobby(noon - 5m))]) == 1
}

test "the heavy room goes to whoever has done less" {
  chores = [chore_on(1, points: 2), chore_on(1, points: 6)]
  crew = Workload { assigned: 20, allowed: 60 }
  expect choose(chores, Asker("ann", 1, Workload { assigned: 10, allowed: 20 }, crew), noon) == 0
  expect choose(chores, Asker("ann", 1, Workload { assigned: 10, allowed: 40 }, crew), noon) == 1
}

test "the heavier of two suites goes to whoever has done less" {
  chores = [chore_on(1, points: 20), chore_on(1, points: 10)]
  fresh = Asker { ..on_first_floor, points_left: 20 }
  expect choose(chores, Asker { ..fresh, is_busier_than_crew: true }, noon) == 1
  expect choose(chores.reversed(), fresh, noon) == 1
}

test "a closed door or too many points rules a room out, even for the lobby" {
  urgent = chore_on(1, :in_lobby(noon))
  expect choice([Chore { ..urgent, opens_at: noon + 1s }, Chore { ..urgent, points: 11 }]) is none
  expect choice([Chore { ..urgent, points: 10 }]) == 0
}

test "a room comes last for just an hour for whoever handed it back, even for the lobby" {
  (who, ago) = (each("ann", "bo"), each(0s, 1h - 1ms, 1h))
  hand_back = HandBack { attendant: who, at: noon - ago }
  urgent = Chore { ..chore_on(1, :in_lobby(noon)), opens_at: noon - ago, hand_back }
  expect choice([urgent, chore_on(9)]) == if who == "ann" and ago < 1h { 1 } else { 0 }
  expect choice([urgent, chore_on(1, points: 11), Chore { ..chore_on(1), opens_at: noon + 1s }])
    == 0
}
