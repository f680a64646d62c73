# The Next Room to Clean

This is an HTTP service that runs one hotel's housekeeping queue. The front desk posts departures and arrivals, attendants ask for their next room, and inspectors pass or return it. The queue cleans first the rooms that arriving guests need, and tells the desk when those will be ready.

It uses a few words of its own:
- A **point** measures cleaning, and counts as ten minutes. Each room takes so many points, and each attendant's shift allows so many.
- A **party** is one or more guests who arrive together, and need one room or a row of connecting ones. The routes call it an arrival. What it was **promised** is the features in its `needs`.
- The desk **holds** rooms for a party that's waiting, and **releases** them to it once they've passed inspection. A **swap** changes which rooms waiting parties hold, and a **move** gives other rooms to a party that already has some.
- A room's **present party** is the one that was last given it, by a release or a move. The room has none once that party moves on, is deleted or is forgotten.
- A **service** is the cleaning of a room whose guest is staying on, within a window of time.

## Running it

    stet build
    MANAGER_NAME=boss MANAGER_PASSWORD='a long password' tmp/main

Those two settings add the first manager. The server listens on `HOST` and `PORT` (127.0.0.1:8080), and keeps its data in the folder `DATA` (./data).

In another shell, the commands below take one room from a departure to its next guest. They need curl, Python 3 and GNU date.

```sh
api() { curl -s -X "$2" "127.0.0.1:8080$3" -H "Authorization: Bearer $1" ${4:+--json "$4"}; echo; }
field() { python3 -c "import json, sys; print(json.load(sys.stdin)['$1'])"; }
login() { curl -s 127.0.0.1:8080/login --json '{"name":"'$1'","password":"a long password"}' | field token; }

boss=$(login boss)
ann_id=$(api $boss POST /staff '{"name":"ann","password":"a long password","role":"attendant"}' | field id)
api $boss POST /shifts '{"attendant":"'$ann_id'","ends_at":"'$(date -ud +8hours +%FT%TZ)'","max_points":42}'
api $boss PUT /rooms/101 '{"floor":1,"points":3,"features":["king","sea_view"]}'

api $boss PUT /rooms/101/departure '{}'
lee=$(api $boss POST /arrivals '{"name":"Lee","arrives_at":"'$(date -ud +1hour +%FT%TZ)'","needs":[["king"]]}' | field id)
api $boss GET /arrivals    # suggests room 101, ready in 40 minutes
api $boss POST /swaps '{"moves":[{"arrival":"'$lee'","from":[],"to":["101"]}]}'

ann=$(login ann)
api $ann POST /next-room
api $ann POST /rooms/101/cleaned
api $boss POST /rooms/101/pass
api $boss POST /arrivals/$lee/release
```

To check the program, run `stet prove --thorough`, and then `stet test --thorough --scripts`.

## Routes

Bodies are JSON, times are RFC 3339, and `?` marks an optional field. A manager can also do what the desk and inspectors can. A refusal looks like `{"error":"not_passed","message":"…"}`. To retry a write safely, send an `Idempotency-Key` header.

| Who | Route | What it does |
|-|-|-|
| Anyone | `POST /login` | Takes `name` and `password`, and returns a bearer `token` |
| All staff | `POST /logout`, `POST /password` | The second takes `old_password` and `password` |
| | `GET /rooms`, `/rooms/:number`, `/shifts` | A room is `occupied`, `queued`, `cleaning`, `cleaned` or `passed`, and shows its `service`, if any |
| | `GET /services` | Each room's service, with its `room` and any `expected_at` |
| Manager | `GET`, `POST /staff`, `DELETE /staff/:id` | `name`, `password`, and a `role` of `attendant`, `inspector`, `desk` or `manager` |
| | `PUT`, `DELETE /rooms/:number` | `floor`, cleaning `points` and `features` |
| | `PUT`, `DELETE /rooms/:number/doors/:other` | A connecting door |
| | `POST /shifts` | `attendant` (an id), `starts_at?`, `ends_at` and `max_points` |
| | `PATCH /shifts/:id` | `starts_at?`, `ends_at?` and `max_points?`, by the attendant's id |
| Desk | `PUT`, `DELETE /rooms/:number/departure` | Posts a departure `at?` a time, or now, for the `arrival?` that's leaving, or calls it off |
| | `PUT`, `DELETE /rooms/:number/service` | Asks for a service, with `from?`, `until` and `points?`, or declines it |
| | `POST /services` | Takes `from?` and `until`, asks for every room that qualifies, and returns those `rooms` |
| | `POST /arrivals` | `name`, `arrives_at`, `needs`, `rooms?` and `in_lobby?` |
| | `GET`, `PATCH`, `DELETE /arrivals/:id` | A patch takes any of the same fields |
| | `GET /arrivals` | Waiting parties, most urgent first, with `ready_at` and any `suggested` rooms |
| | `GET /shortages` | For each need that's short, how many parties are `ready`, `in_time`, `late` or have `no_room` |
| | `GET`, `POST /swaps` | Suggests swaps, or makes one. Each suggestion can be posted as it is, without the others |
| | `POST /arrivals/:id/release` | Gives the party all of its rooms |
| | `POST /arrivals/:id/move` | Moves a released party `to` other rooms, one for each that it has and in the same order |
| Attendant | `POST /next-room` | The `answer` is `clean` with a `room` and a `task` of `service` or `departure`, `doors_closed` with `ask_again_at`, `out_of_points` or `nothing_to_clean` |
| | `POST /rooms/:number/cleaned`, `/do-not-disturb`, `/hand-back`, `/decline` | Reports on the room that they were given. Only a service can be declined |
| Inspector | `GET /inspections` | Cleaned rooms, most wanted first |
| | `POST /rooms/:number/pass`, `/return` | A return takes a `fault` for the attendant |

`needs` lists the features that are promised for each of a party's rooms, so `[["king"],["twin","crib"]]` is a king room with a door to a twin room that has a crib. Post rooms that needn't connect as separate arrivals. A party has no `ready_at` if it has no rooms, if one of them has no departure, or if no shift will reach one.

A service is `waiting`, `under_way`, `done`, `declined` or `missed`. It shows its `from`, `until` and `points`, and its `attendant` while it's under way. Its `expected_at` is when it should be finished, and a waiting service has none if no shift is expected to start it in time.

NOTES.md has the rules for departures, moves and services, and says how rooms and swaps are chosen.

## Limits

- A hotel has up to 3,000 rooms, 6,000 arrivals and 1,000 attendants with shifts. A shift allows up to 10,000 points.
- A room has 1 to 100 points, a floor from -20 to 300, up to 32 features and up to two connecting doors. A party has up to four rooms.
- Room numbers and features are 1 to 32 of a-z, 0-9, _ and -. A party's name has up to 200 bytes, and a fault has up to 1,000.
- A posted time has to be in the years 0000 to 9999 in UTC, or it gets 400. An estimate that would be later is left out.

## Warnings

**Name the party in a departure whenever you can.** One that names nobody is taken on the desk's word, once it's for six hours or more after the present party was given the room. A departure that gets 409 `wrong_guest` comes back with that party's `arrival` and `name`, so that the desk can check and post it again.

**Attendants should check the `task`,** since a service's guest is still using the room.

**After you remove a manager, check the staff list** with `GET /staff`. They can still sign in to a spare account that they made, or as anyone they added who hasn't changed their first password. So remove any such account, and have those passwords changed.

**The choice of connecting rooms ignores the size of the crew.** They're judged as if one attendant did them in turn. So when several attendants are free, a family may be left with, or offered, one heavy room where they'd have finished several light ones sooner. The `ready_at` that's shown does allow for the whole crew, so check it before you make a swap.

**Hold rooms on the day.** A hold has no dates, so a clean room that's held for next week is kept from the lobby, unless its party has somewhere else to go.

**A party is forgotten a day after its release or its last move,** and moving it then gets 404 `no_such_arrival`. Move such a guest by hand:
1. Post them as a new arrival, with their `needs` and the new `rooms`, and release it.
2. If an old room shows a departure that's still to come, post that time for the new room, naming the new arrival.
3. Post each old room's departure for now, so that it's queued.

## What's proved, and what's only tested

These are the main claims, and `stet prove --list-claims` prints them all. The proofs take the store's library on trust, and start from an empty hotel, so nothing has checked the data that an earlier version saved. They take the desk's word for what was promised, and for a guest's having left. They don't protect a guest whose arrival was deleted or forgotten.

**These are proved of every route and background job:**
- A party is given rooms only when all of them have passed inspection and have all that it was promised, and it gets them all at once. A release gives it the rooms that it held, and can't be undone.
- A move is made whole, to rooms that nobody holds, and every room that the party leaves is queued. Nobody is moved out of a room that has a fault, or that has since gone to another party.
- A room passes only straight after it's cleaned, and only its own attendant can report it cleaned. It gets a fault only by being returned, and loses it when it passes or becomes occupied.
- The rooms that a party holds always have the features and doors that it was promised, whatever a manager does to them. No room is held for two parties.
- An attendant is given work only during their shift, and is charged its points, which are given back only if the work isn't done. They never have more points than the shift allows.
- No two attendants have the same room. Nobody is sent to a room before the time that it's queued from, which is 30 minutes after a do-not-disturb unless the desk posts its departure again.
- A service never changes its room's own status. It's given out only within its window, and never once it's declined or done.

**These are proved of the function that makes each decision.** That a route calls it with what was sent, and replies with its answer, is only tested.
- An attendant on shift gets a room whenever an open room or service fits their points. If those that fit are all closed, they're told to ask again by the time that the first opens.
- An attendant can always report on their own room, but can decline only a service.
- For an hour after they hand a room back, they aren't given it again while there's other open work that fits their points and that they haven't just handed back. The hour ends early if the room is given out, or is posted or asked for again.
- If an occupied or queued room has a present party, its departure is accepted just when it names that party, or names nobody and is for six hours or more after the party was given the room. With no present party, it's always accepted.
- A release is accepted whenever a waiting party holds its rooms and all have passed.
- A move is accepted just when the party asks for as many rooms as it has, those meet the rules above, and it's still the present party of its old ones, which are occupied or queued and have no fault. A departure or a move that's refused changes nothing.
- A swap is accepted if it takes each party once, from the rooms that it holds to ones that suit it, and no room would be shared. It changes no other party, never changes what was promised, and never leaves a party that held rooms with none.
- A room's view, and the reply to an attendant's report, don't depend on any guest's name.

**These are proved of the ranking that picks the next room,** among the open rooms that fit an attendant's points and that they haven't just handed back. Working out who wants each room and who is busier than the crew is only tested, and so is that the attendant is sent to the room that ranks first.
- The lobby's rooms go first, then other parties' rooms and services, and then rooms that nobody wants. In that middle group, none is passed over for one that could wait over 80 minutes longer.
- Between equally urgent rooms on one floor, an attendant who is busier than the crew gets the lightest, and others get the heaviest.

**These are checked as the server runs:**
- Before a swap is suggested, it's checked that it would be accepted, and that each party's new rooms could be ready no later than its own, if they were next in the queue. For a party that isn't in the lobby, it's enough that they could be ready in time for it, or within the hour. There's no limit for one that holds no rooms, or holds an occupied room with no departure. The search for swaps isn't proved, so one that failed the check would be withheld and logged.
- Every change is checked to see that only an inspector passes a room, that only the desk posts departures, moves parties and asks for services, and that only a manager changes shifts. A manager may do all of these. Doors have to connect both ways, and the limits on rooms, arrivals and shifts have to hold.

**These are only tested:**
- Good swaps are found, the lobby isn't passed over for a later party, and a family isn't steered to more cleaning.
- Ready times, shortages and `expected_at` are right, and so is the rest of the weighing of urgency, floors and workload.
- A request gets the right refusal, a stale swap is refused, and `POST /services` picks the right rooms.
- An unreported room goes back in the queue, and a party is forgotten after a day.
- Each role is kept to its own routes, a manager is always left, and someone who is removed is shut out.
- No other reply to an attendant or an inspector gives away a guest's name.
- The data outlasts a crash, and plans are quick in the largest hotel.

src/day.tests plays random days against a plain model, and test/largest_hotel.py runs the built server with 3,000 rooms, 3,000 services and 6,000 arrivals.
