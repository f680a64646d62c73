# The Next Room to Clean

An HTTP service that runs one hotel's housekeeping queue. The front desk posts departures and arrivals, attendants ask for their next room, and inspectors pass or return it. The queue cleans toward the rooms that arriving guests need, and the desk gets ready times and suggested swaps.

## Running it

    stet build
    MANAGER_NAME=boss MANAGER_PASSWORD='a long password' tmp/main

It listens on `HOST` and `PORT` (127.0.0.1:8080), and keeps its data in `DATA` (./data). The two settings above add the first manager. In another shell, this takes one room from a departure to its next guest:

```sh
api() { curl -s -X "$2" "127.0.0.1:8080$3" -H "Authorization: Bearer $1" ${4:+--json "$4"}; echo; }
field() { python3 -c "import json, sys; print(json.load(sys.stdin)['$1'])"; }
login() { curl -s 127.0.0.1:8080/login --json '{"name":"'$1'","password":"a long password"}' | field token; }

boss=$(login boss)
ann_id=$(api $boss POST /staff '{"name":"ann","password":"a long password","role":"attendant"}' | field id)
api $boss POST /shifts '{"attendant":"'$ann_id'","ends_at":"'$(date -ud +8hours +%FT%TZ)'","max_points":42}'
api $boss PUT /rooms/101 '{"floor":1,"points":3,"features":["king","sea_view"]}'

api $boss PUT /rooms/101/departure '{}'
lee=$(api $boss POST /arrivals '{"name":"Lee","arrives_at":"'$(date -ud +1hour +%FT%TZ)'","needs":[["king"]]}' | field id)
api $boss GET /arrivals    # suggests room 101, ready in 40 minutes
api $boss POST /swaps '{"moves":[{"arrival":"'$lee'","from":[],"to":["101"]}]}'

ann=$(login ann)
api $ann POST /next-room
api $ann POST /rooms/101/cleaned
api $boss POST /rooms/101/pass
api $boss POST /arrivals/$lee/release
```

## Routes

Bodies are JSON, times are RFC 3339, and `?` marks an optional field. A manager can also do what the desk and inspectors can. A refusal looks like `{"error":"not_passed","message":"…"}`. To retry a write safely, send an `Idempotency-Key` header.

| Who | Route | What it does |
|-|-|-|
| Anyone | `POST /login` | Takes `name` and `password`, and returns a bearer `token` |
| All staff | `POST /logout`, `POST /password` | The second takes `old_password` and `password` |
| | `GET /rooms`, `/rooms/:number`, `/shifts` | A room is `occupied`, `queued`, `cleaning`, `cleaned` or `passed` |
| Manager | `GET`, `POST /staff`, `DELETE /staff/:id` | `name`, `password`, and a `role` of `attendant`, `inspector`, `desk` or `manager` |
| | `PUT`, `DELETE /rooms/:number` | `floor`, cleaning `points` and `features` |
| | `PUT`, `DELETE /rooms/:number/doors/:other` | A connecting door |
| | `POST /shifts` | `attendant` (an id), `starts_at?`, `ends_at` and `max_points` |
| | `PATCH /shifts/:id` | `starts_at?`, `ends_at?` and `max_points?`, by the attendant's id |
| Desk | `PUT`, `DELETE /rooms/:number/departure` | Posts a departure `at?` a time, or now, or calls it off |
| | `POST /arrivals` | `name`, `arrives_at`, `needs`, `rooms?` and `in_lobby?` |
| | `GET`, `PATCH`, `DELETE /arrivals/:id` | A patch takes any of the same fields |
| | `GET /arrivals` | Waiting parties, most urgent first, with `ready_at` and any `suggested` rooms |
| | `GET /shortages` | For each need that's short, how many parties are `ready`, `in_time`, `late` or have `no_room` |
| | `GET`, `POST /swaps` | Suggests swaps, or makes one. Each suggestion can be posted as it is, without the others |
| | `POST /arrivals/:id/release` | Gives the party all of its rooms |
| Attendant | `POST /next-room` | The `answer` is `clean` with a `room`, `doors_closed` with `ask_again_at`, `out_of_points` or `nothing_to_clean` |
| | `POST /rooms/:number/cleaned`, `/do-not-disturb`, `/hand-back` | Reports on the room that they were given |
| Inspector | `GET /inspections` | Cleaned rooms, most wanted first |
| | `POST /rooms/:number/pass`, `/return` | A return takes a `fault` for the attendant |

`needs` lists the features promised for each of a party's rooms. Several rooms have to connect, so `[["king"],["twin","crib"]]` is a king room with a door to a twin room that has a crib. Post rooms that needn't connect as separate arrivals. `ready_at` is left out if a party has no rooms, a room has no departure, or no shift will reach it.

NOTES.md says how rooms and swaps are chosen, and lists the limits.

## What's proved, and what isn't

**Proved of every route and job,** taking the store's library on trust:
- A party is released only when every one of its rooms has passed inspection, and they all become occupied at once. A room passes only straight after it's cleaned.
- Rooms that are assigned to a party, by a swap or otherwise, have every feature that it was promised, and doors between them. A swap never changes what was promised, or leaves a party that had rooms with none.
- Every room that an attendant is given is charged to their shift, and a shift's points never exceed its allowance.
- Nobody is sent to a room before the time that it's queued from, which is its departure or its revisit. Setting that time is only tested.

**Proved of the choice of a next room:** an attendant gets one whenever an open room fits their points, and a room that's wanted for the lobby goes before any other. Working out which rooms are in the queue, and who wants them, is only tested.

**Checked on every change as the server runs:** no room is held for two parties, a held room isn't removed or stripped of a promised feature or door, and only an inspector or a manager passes a room.

**Only tested:** the weighing of urgency, floors and workload; that two attendants never get the same room; suggested swaps, ready times and shortages; which role may use which route; and recovery from crashes. test/largest_hotel.py runs the built server with 3,000 rooms and 6,000 arrivals.
