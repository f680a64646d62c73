# The Next Room to Clean

An HTTP service that runs one hotel's housekeeping queue. The front desk posts departures and arrivals, attendants ask for their next room, and inspectors pass or return it. The queue cleans toward the rooms that arriving guests need, and the desk gets ready times and suggested swaps. The rooms of guests who stay on are serviced through the same queue.

## Running it

    stet build
    MANAGER_NAME=boss MANAGER_PASSWORD='a long password' tmp/main

It listens on `HOST` and `PORT` (127.0.0.1:8080), and keeps its data in `DATA` (./data). The two settings above add the first manager. In another shell, this takes one room from a departure to its next guest:

```sh
api() { curl -s -X "$2" "127.0.0.1:8080$3" -H "Authorization: Bearer $1" ${4:+--json "$4"}; echo; }
field() { python3 -c "import json, sys; print(json.load(sys.stdin)['$1'])"; }
login() { curl -s 127.0.0.1:8080/login --json '{"name":"'$1'","password":"a long password"}' | field token; }

boss=$(login boss)
ann_id=$(api $boss POST /staff '{"name":"ann","password":"a long password","role":"attendant"}' | field id)
api $boss POST /shifts '{"attendant":"'$ann_id'","ends_at":"'$(date -ud +8hours +%FT%TZ)'","max_points":42}'
api $boss PUT /rooms/101 '{"floor":1,"points":3,"features":["king","sea_view"]}'

api $boss PUT /rooms/101/departure '{}'
lee=$(api $boss POST /arrivals '{"name":"Lee","arrives_at":"'$(date -ud +1hour +%FT%TZ)'","needs":[["king"]]}' | field id)
api $boss GET /arrivals    # suggests room 101, ready in 40 minutes
api $boss POST /swaps '{"moves":[{"arrival":"'$lee'","from":[],"to":["101"]}]}'

ann=$(login ann)
api $ann POST /next-room
api $ann POST /rooms/101/cleaned
api $boss POST /rooms/101/pass
api $boss POST /arrivals/$lee/release
```

## Routes

Bodies are JSON, times are RFC 3339, and `?` marks an optional field. A manager can also do what the desk and inspectors can. A refusal looks like `{"error":"not_passed","message":"…"}`. To retry a write safely, send an `Idempotency-Key` header.

| Who | Route | What it does |
|-|-|-|
| Anyone | `POST /login` | Takes `name` and `password`, and returns a bearer `token` |
| All staff | `POST /logout`, `POST /password` | The second takes `old_password` and `password` |
| | `GET /rooms`, `/rooms/:number`, `/shifts` | A room is `occupied`, `queued`, `cleaning`, `cleaned` or `passed`, and shows its `service`, if any |
| | `GET /services` | Each room's service, with its `room` and any `expected_at` |
| Manager | `GET`, `POST /staff`, `DELETE /staff/:id` | `name`, `password`, and a `role` of `attendant`, `inspector`, `desk` or `manager` |
| | `PUT`, `DELETE /rooms/:number` | `floor`, cleaning `points` and `features` |
| | `PUT`, `DELETE /rooms/:number/doors/:other` | A connecting door |
| | `POST /shifts` | `attendant` (an id), `starts_at?`, `ends_at` and `max_points` |
| | `PATCH /shifts/:id` | `starts_at?`, `ends_at?` and `max_points?`, by the attendant's id |
| Desk | `PUT`, `DELETE /rooms/:number/departure` | Posts a departure `at?` a time, or now, for the `arrival?` that's leaving, or calls it off |
| | `PUT`, `DELETE /rooms/:number/service` | Asks for a service, with `from?`, `until` and `points?`, or declines it |
| | `POST /services` | Takes `from?` and `until`, asks for every room that qualifies, and returns those `rooms` |
| | `POST /arrivals` | `name`, `arrives_at`, `needs`, `rooms?` and `in_lobby?` |
| | `GET`, `PATCH`, `DELETE /arrivals/:id` | A patch takes any of the same fields |
| | `GET /arrivals` | Waiting parties, most urgent first, with `ready_at` and any `suggested` rooms |
| | `GET /shortages` | For each need that's short, how many parties are `ready`, `in_time`, `late` or have `no_room` |
| | `GET`, `POST /swaps` | Suggests swaps, or makes one. Each suggestion can be posted as it is, without the others |
| | `POST /arrivals/:id/release` | Gives the party all of its rooms |
| | `POST /arrivals/:id/move` | Moves a released party `to` other rooms, one for each that it has and in the same order |
| Attendant | `POST /next-room` | The `answer` is `clean` with a `room` and a `task` of `service` or `departure`, `doors_closed` with `ask_again_at`, `out_of_points` or `nothing_to_clean` |
| | `POST /rooms/:number/cleaned`, `/do-not-disturb`, `/hand-back`, `/decline` | Reports on the room that they were given. Only a service can be declined |
| Inspector | `GET /inspections` | Cleaned rooms, most wanted first |
| | `POST /rooms/:number/pass`, `/return` | A return takes a `fault` for the attendant |

Any manager can remove any other, the first one included, but removing yourself gets 409 `own_account`. The removed one's tokens and password stop working at once, and a restart with the same settings doesn't bring them back. **After you remove a manager, check the staff list** with `GET /staff`. They can still sign in to a spare account that they made, or as anyone they added who hasn't changed their first password, so remove the one and have the other changed.

`needs` lists the features promised for each of a party's rooms. Several rooms have to connect, so `[["king"],["twin","crib"]]` is a king room with a door to a twin room that has a crib. Post rooms that needn't connect as separate arrivals. `ready_at` is left out if a party has no rooms, a room has no departure, or no shift will reach it. A `ready_at` or an `expected_at` is also left out if it would fall after the year 9999, and a posted time that's outside the years 0000 to 9999 in UTC gets 400.

In choosing connecting rooms, the planner counts all the cleaning that they still need, as if one attendant began now and did them in turn, as their doors open. A room that's being cleaned counts for the time that it has left. **That estimate ignores the size of the crew.** So when several attendants are free, a family may be left with, or offered, one heavy room where they'd have finished several light ones sooner. The `ready_at` that's shown does allow for the whole crew.

A room's present party is the one most recently released or moved to it, so long as that one hasn't moved on and is still remembered (for a day, unless the desk deletes it). Every earlier party has left for good. If a room has a present party, a departure is refused with 409 `wrong_guest` when it names any other `arrival`, or when it names none and its time is earlier than six hours after that release or move. The refusal changes nothing, and gives the present party's `arrival` and `name`, so that the desk can check and post again. `already_vacated` comes first. With no present party, `arrival` is ignored. **A later departure that names nobody is taken on the desk's word,** so name the party whenever you can.

A move occupies the new rooms, queues the old ones from now, and sets `released_at` to its own time. A departure that's still to come goes to the matching new room, which then shows as `queued` from that time. Services don't follow the guest. The new rooms have to have passed (`not_passed`), have all that the party was promised (`promise_broken`) and be held for nobody (`room_held`). If an old room's departure would be refused, as with `already_vacated` or `wrong_guest`, so is the move. It also gets `already_vacated` while an old room has a fault, or once one has gone to a later party. NOTES.md lists every refusal in order.

**To move a guest who's no longer remembered,** which gets 404 `no_such_arrival` from a day after their release or last move, do it by hand:
1. Post them as a new arrival, with their `needs` and the new `rooms`, and release it.
2. If an old room shows a departure that's still to come, post that time for the new room, naming the new arrival.
3. Post each old room's departure for now, so that it's queued.

A service is cleaning an occupied room within a window. It's `waiting`, `under_way`, `done`, `declined` or `missed`, and shows its `from`, `until` and `points`, and its `attendant` while it's under way. After a do-not-disturb, `from` is when to try again. In `GET /services`, one that's waiting or under way has `expected_at`, when it should be finished. A waiting one without it won't be started in time by any shift, so the crew is short. **Attendants should check the `task`,** since a service's guest is still using the room.

NOTES.md has the rules for services and moves, says how rooms and swaps are chosen, and lists the limits.

## What's proved, and what isn't

The proofs take the store's library on trust. They start from an empty hotel, so nothing has checked the rows that an earlier release saved. They also take the desk's word for it that a room's guest has left, once its departure is accepted. For a room whose last party was saved by an earlier version, they take the server's clock for which party was the latest.

What a party was "promised" means its `needs` as they stand, which the desk can change until the release. The rules about a room's present party protect only a guest who is still remembered, so they don't cover one whose arrival was deleted.

**Proved of every route and job:**
- A party is released only when every one of its rooms has passed inspection, and they all become occupied at once. They're the rooms that it held, they have all that it was promised, and the release can't be undone.
- After that, a party changes only by a move, until it's deleted or forgotten. A move is made whole. It gives the party as many rooms as it had, which have all passed, have all that it was promised and are held for nobody. Every room that it leaves is queued from that moment. Each new room gets the old one's departure if that's still to come, and is occupied if not.
- A party isn't moved out of a room that has a fault, or that has since been released or moved to another party.
- A room gets a fault only when it's returned, and loses it when it passes, becomes occupied or has its departure posted again.
- A room passes only straight after it's cleaned, and only its own attendant can report it cleaned, mark it do not disturb or be recorded as having handed it back.
- The rooms that a party holds always have every feature that it's promised, and doors between them, whatever a manager does to the rooms. No room is held for two parties.
- An attendant is given a room only during their shift, and is charged its points, or half rounded up if it was returned, or the service's own points for a service. The points stay counted if the room is cleaned or the service is done, and are given back if not. They never exceed the allowance, and start again only once the shift is over or has been removed.
- A shift that's added or changed ends after it starts.
- No two attendants have one room, for a departure or a service. So nobody is sent to a room while another is servicing it.
- Asking for a service, giving it out, reporting on it and declining it never change the room's own status. A room that's being cleaned for its departure, is cleaned or has passed has no service.
- A service is given out only while it's waiting, from its `from` and before its `until`. One that's declined or done stays so until it's replaced or forgotten. Only its own attendant can make it done, move its `from` or be recorded as having handed it back.
- A new service has time left in its window, and a guest who is staying until its end. It never replaces one that's under way. A service is removed only for a departure before its `until`, when its room is given out for a departure, or with the room.
- Nobody is sent to a room for its departure before the time that it's queued from. For a room marked do not disturb, that's 30 minutes after the mark. It stays queued from that time until it's given out, unless its departure is posted again (as a move does) or called off, or the room is removed.

**Proved of the function that makes each decision.** That a route calls it with what was sent, and replies with its answer, is only tested.
- An attendant on shift gets a room whenever an open one or an open service fits their points, so a closed door isn't forgotten. If those that fit are all closed, they're told to ask again by the time that the first opens, which for a room that's being serviced is when the report is expected. They can always report on their own room, but can decline only a service.
- A service that its attendant reports cleaned is done, and one that they decline is declined. After a do-not-disturb it opens again in 30 minutes, unless it's removed. A departure before `until` removes a service that's waiting, and posting one changes no other service.
- An attendant who hands back a room or a service isn't given it again for an hour, unless they've also just handed back everything else that's open and fits their points. The hour ends early if it's given out, or is posted or asked for again. That a room which was never reported doesn't count as handed back is only tested.
- The departure of an occupied or queued room is accepted just when the room has no present party, or the departure names that party, or it names nobody and is for six hours or more after the release. One that's refused changes nothing. Which party the refusal names, and that parties are forgotten after a day, are only tested.
- A release is accepted whenever the party holds its rooms and all have passed, and it becomes their present party.
- A move is accepted just when the party has been released, its new rooms are as above, and each of its old ones is occupied or queued, has no fault and hasn't gone to a later party. The party gets just the rooms that were asked for, and becomes their present party. The old rooms' services are treated as for a departure, and the new rooms have none. No other party or room changes, and a move that's refused changes nothing. Which refusal it gets is only tested.
- A swap is accepted if each party moves once, from the rooms that it holds to ones that suit it, and no room would be shared. It moves just those parties. It never changes what was promised, or leaves a party that had rooms with none. That a swap is refused if a party has moved since it was suggested is only tested.
- A room's view and the reply to an attendant's report don't depend on any guest's name.

**Proved of the ranking that picks the next room.** Working out who wants each room, which floor it's on and who is busier than the crew is only tested. So is that the attendant is sent to the room that ranks first.
- Of the open rooms that fit an attendant's points, the lobby's go first, then other parties', and then those that nobody wants. A service counts as a room for a party that's due at its `until`.
- Among those other parties' rooms, none is passed over for one that could wait over 80 minutes longer.
- Between equally urgent rooms on one floor, an attendant who is busier than the crew gets the lightest, and others get the heaviest.
- Rooms that the attendant has just handed back come after all others, in the same order.

**Checked on every call, before a swap is suggested:**
- It would be accepted at that moment, without the other suggestions.
- Each party's new rooms could be ready no later than its own. For a party that isn't in the lobby, it's enough that they could be ready in time for it, or within the hour. They're judged as if they were next in the queue, and one attendant did them in turn.

The second check sets no limit on the wait of a party that holds no rooms, or holds an occupied room with no departure posted. The checks are proved to pass exactly the swaps described, but the search for swaps isn't proved. A swap that failed them would be withheld and logged, and it's only tested that none does.

**Checked on every change as the server runs:** only an inspector passes a room, only the desk moves a released party or a departure, or takes a room out of the queue uncleaned, only the desk asks for a service or declines one that isn't their own, and only a manager adds, changes or removes a shift. A manager may do all of these. A door connects both ways, and the quotas hold.

**Also only tested:**
- The rest of the weighing of urgency, floors and workload, and how long a plan takes.
- That good swaps are found and gain five minutes, that one which would only delay people isn't suggested, and that no party waits overnight for another's sake.
- That a party with no rooms isn't offered any that would suit one ahead of it in the lobby that gets none, or that would shorten such a party's wait of over four hours.
- That a party whose rooms are clean or open isn't steered to more cleaning for its own sake.
- Ready times, shortages and `expected_at`, and that times are kept to the years 0000 to 9999.
- Which rooms `POST /services` picks, a service's default points, the desk's declining of one, which refusal a request for one gets, that it shows as missed, and that `task` is right.
- That an unreported room goes back in the queue.
- Which role may use which route, that a manager is always left, and that someone who is removed is shut out.
- That no other reply to an attendant or an inspector gives away a guest's name.
- Recovery from crashes.

src/day.tests plays random days against a plain model, and test/largest_hotel.py runs the built server with 3,000 rooms, 3,000 services and 6,000 arrivals.
