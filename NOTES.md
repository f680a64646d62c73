# Notes

README.md explains the words that these rules use.

## Rules that must always hold
1. No guest is given a room, by a release or a move, that hasn't passed inspection since it was last used.
2. A party with connecting rooms gets all of them at once, or none.
3. A swap or a move never takes away a feature that a guest was promised, connecting doors included.
4. No attendant is assigned more cleaning points than their shift allows, services included.
5. No room is held for two parties, and no two attendants are sent to one room, for a service or a departure.
6. Nobody is sent to a closed door before it's time to try it, and the room isn't forgotten afterward.
7. No departure is accepted for a time earlier than six hours after the present party's release or move, unless it names that party.
8. The hotel always has a manager, and one who has been removed can do nothing.
9. An attendant on shift gets a room whenever an open one fits their points.
10. A service never changes a room's own status, so it can't lead to a pass or a release.
11. Nobody is sent to a service outside its window, or to one that was declined.
12. A move is made whole, with every room that the party leaves put in the queue, or else it changes nothing.
13. A party whose rooms are all clean or open for cleaning is never steered, for its own sake, to rooms with more cleaning left in all.
14. A party that holds no rooms is never offered ones that would suit a party ahead of it in the lobby that holds none and is offered none.
15. Once a room has gone to a later party, an earlier one can't be moved out of it, and isn't its present party again unless it's given the room anew. That holds even if the later party is deleted, or the room is removed and added again.

## Other rules
Staff
- A role is fixed when its account is made. Only attendants clean, so nobody inspects their own work. Only the desk and managers see guests' names.
- A manager chooses each person's first password. Anyone who forgets theirs is removed and added again.
- Any manager can remove any other, the first one included, but removing yourself gets 409 `own_account`. A restart with the same settings doesn't bring anyone back.
- A write that's under way when its sender is removed saves nothing, and gets 401 or 403.

Rooms
- A new room counts as occupied until the desk posts a departure.
- A kind of room is a feature like any other. A party may be offered a room with more than it was promised, so give ordinary rooms a feature of their own if suites mustn't stand in for them.
- A room marked do not disturb is offered again after 30 minutes, as often as it takes.
- A returned room costs half its points, rounded up, and goes to any attendant. A passed room can be returned until it's released.

Departures
- A departure puts a room in the queue at its posted time, unconfirmed. An attendant who finds the guest still there marks it do not disturb.
- Posting one again moves its time, and clears a do-not-disturb or a fault. Calling one off works at any step, and clears a fault.
- It's refused with `already_vacated` while the room is being cleaned, is cleaned or has passed. Next, it's refused with `wrong_guest` if it names any party but the present one, or would break rule 7. With no present party, `arrival` is ignored.
- A party is still a room's present party after its departure is posted. If it's deleted or moves out, the room has none. A family that has left one of its rooms is still the present party of the others.

Services
- A room has one service at most, and asking again replaces it. Its points are fixed when it's asked for: half the room's, rounded up, unless the desk gives them.
- It's refused with `empty_window` unless `until` is after both `from` and now, then with `not_staying` unless the room is occupied or its departure is posted for `until` or later, and then with `still_cleaning` if the last one is under way.
- Asking for every room skips those given to their present party in the last six hours, and those whose last service is under way or has an `until` still to come, whether it's waiting, done, declined or missed.
- A service is given out from `from` and before `until`, and ranks like a room for a party due at `until`. Its attendant keeps it after `until`, and can still report it cleaned. It needs no inspection.
- The rules for points, hand-backs, unreported rooms and do-not-disturb apply to it, and its room can't be deleted while it's under way. Only a do-not-disturb moves its `from`.
- A hand-back or a do-not-disturb holds back just the service. The room's departure is still tried at its posted time, which may be sooner than 30 minutes after the sign was seen.
- A waiting service is missed once `until` comes, or at once if its door won't open before then.
- Its attendant can decline it, and so can the desk while it's waiting or under way, but not once it's missed. The attendant is freed, and gets the points back.
- A departure before `until` removes a waiting service, and calling it off doesn't restore it. It also removes one that's handed back, marked do not disturb or never reported while that departure stands, but not if it was called off while the service was under way. One that's already done, declined or missed is shown until the room is given out for its departure, which costs the full points.
- While a service is under way, its room's door is closed to everyone else. Its report is expected at its expected end, or in five minutes if that's later. That's its `expected_at`, and when its attendant counts as free.

Shifts
- An attendant has one shift at a time. The next can be added once it's over, and starts from no points. A change to a shift keeps its points, and can't allow fewer than are assigned.
- A shift has to end after it starts. A new one has to end in the future, but a change may end one in the past. Move a shift that was put on the wrong day by changing both of its times.
- An attendant has one room at a time, and asking again returns it. They may finish it after their shift ends. Its points count from when it's assigned, and are given back if it isn't cleaned.
- An unreported room goes back in the queue an hour after both the shift and its cleaning time have ended, or when its attendant is removed. Its `reason` is `handed_back`, but it doesn't count as a hand-back.

The next room
- Rooms for parties in the lobby come first, then those for other parties, and then the rest. A party that's overdue but not in the lobby counts as due now.
- A room's urgency is how soon it has to be started, so of two that are wanted at the same time, the heavier is more urgent.
- A floor change has to gain 25 minutes of urgency, and 5 more for each further floor, up to an hour.
- Between equally urgent rooms on one floor, an attendant who has used more of their allowance than the crew gets the lighter one, and others get the heavier. That's worth two minutes of urgency for each point, up to ten points.
- For an hour after an attendant hands a room back, it comes after every other open room that fits their points, even if the lobby wants it. Among the rooms that they've handed back, the usual order applies, and other attendants can be given them at once. The hour ends early when the room is next given out, when its departure is posted again or called off, or for a service when that's asked for again.
- Ready times and shortages allow ten minutes for an inspection, and allow for services and hand-backs. They and the queue assume that the desk makes the suggested swaps. A room that a swap would free is cleaned as if it were wanted tomorrow.

Holds and swaps
- Only the desk changes which rooms a party holds, and it can change what was promised until the release. A swap is made whole or not at all, and is refused if a party's rooms have changed since it was suggested.
- A party that never comes stays until the desk cancels it, and is offered a room before those that are due later.
- Rooms are sought for parties due within 24 hours, unless theirs could be ready two hours early. They're judged as if they were next in the queue, by the cleaning that they have left and when their doors open. That ignores hand-backs, so a lone attendant may be sent to a kind of room that nobody wants while the lobby waits.
- A swap has to gain some party five minutes. One isn't suggested while the ready times show that it would delay one party and gain none that much, but the queue still cleans toward its rooms.
- In a suggested swap, a party that gives up its rooms gets ones that could be ready no later, or in time for it, or within the hour if it isn't in the lobby. So the lobby may be offered a later party's clean room, even if no shift will clean that party's new one. GET /arrivals and GET /shortages show what that costs.
- A party may be offered a later room than the readiest, if another would otherwise have no room or wait over four hours. It doesn't wait over four hours itself for that, even if the other was promised something that only its room has. The four hours count from when a party came into the lobby, if it has.
- A party in the lobby that would have no room, or wait over four hours, has first call on rooms that the suggested swaps free or give to a later party. The later party goes back to what the desk holds for it, or is offered others, so this doesn't apply if its own rooms would go to someone else.
- Suggestions aren't exhaustive. A party that gives up its rooms is offered only free ones, and so are the least urgent parties when hundreds compete for hundreds of rooms.

Moves
- A move counts as a release to the new rooms. It occupies them and sets `released_at`, so the six hours for departures and services start again. A party can't keep one of its rooms and change the others.
- Each room that it leaves is queued from now, as by a departure that names the party. Services there are treated as for any departure, and don't follow the guest.
- If a room that it leaves had a departure still to come, the matching new room gets it, even within six hours of the move, and shows as `queued` from that time. One that's already due isn't carried over, and nor is a do-not-disturb.
- It's refused with `no_such_arrival`, `not_released`, `wrong_count`, `no_such_room` and `room_occupied`, in that order. Then come `promise_broken`, `room_held` and `not_passed` for the new rooms. `room_occupied` goes by a room's status, so one whose guest has a departure posted gets `not_passed`.
- After those, it's refused if an old room can't be queued, since the party seems to have left. First is `already_vacated` if one has a fault. Next is whatever its departure would get: `no_such_room`, `already_vacated` or `wrong_guest`. Last is `already_vacated` if one has gone to a later party that's no longer its present one.

Data that an earlier version saved
- If a room's last party wasn't recorded, its present party is the latest, by the server's clock, of those that are remembered and haven't moved on. That lasts until the room is next given to a party.
- A fault on an occupied room stays until its departure is called off again. A time outside the years 0000 to 9999 is shown as it was, until it's changed.
