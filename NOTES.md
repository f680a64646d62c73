# Notes

## Rules that must always hold
1. No guest is given a room, by a release or a move, that hasn't passed inspection since it was last used.
2. A party with connecting rooms gets all of them at once, or none.
3. A swap or a move never takes away a feature that a guest was promised, connecting doors included.
4. No attendant is assigned more cleaning points than their shift allows, services included.
5. No room is held for two parties, and no two attendants are sent to one room, for a service or a departure.
6. Nobody is sent to a closed door before it's time to try it, and the room isn't forgotten afterward.
7. No departure is accepted for a time earlier than six hours after the present party's release, unless it names that party.
8. The hotel always has a manager, and one who has been removed can do nothing.
9. An attendant on shift gets a room whenever an open one fits their points.
10. A service never changes a room's own status, so it can't lead to a pass or a release.
11. Nobody is sent to a service outside its window, or to one that was declined.
12. A move is made whole or not at all. One that's refused changes nothing.
13. Every room that a party moves out of goes into the queue, so none is forgotten.
14. A party whose rooms are all clean or open for cleaning is never steered, for its own sake, to rooms with more cleaning left in all.
15. A party that holds no rooms is never offered ones that would suit a party ahead of it in the lobby that holds none and is offered none.
16. Once a room has gone to a later party, an earlier one can't be moved out of it, and isn't its present party again unless it's given the room anew.

## Other rules
Staff
- One server is one hotel. A role is fixed when its account is made.
- A manager chooses each person's first password, so can sign in as them until they change it. Anyone who forgets theirs is removed and added again, which for a manager takes another manager.
- Removing a manager ends only their own account, and not the first passwords that they chose or the accounts that they made.
- A write that's under way when its sender is removed saves nothing, and gets 401 or 403.
- Only attendants clean, so nobody inspects their own work. Only the desk and managers see guests' names.

Rooms
- A new room counts as occupied until the desk posts a departure.
- A departure puts a room in the queue at its posted time, unconfirmed. An attendant who finds the guest still there marks it do not disturb.
- Ready times count ten minutes for a point, and ten for an inspection.
- A kind of room is a feature like any other. A party may be offered a room with more than it was promised, so give ordinary rooms a feature of their own if suites mustn't stand in for them.
- Posting a departure again moves its time, and clears a do-not-disturb or a fault. It's refused while the room is being cleaned, is cleaned or has passed. Calling one off works at any step, and clears a fault. If an earlier version left one on an occupied room, call the departure off again.
- A party is still a room's present party after its departure is posted, so moving that departure is checked in the same way. If it's deleted or moves out, the room has none.
- An earlier party has left a room for good even if the room is removed and added again. A family that has left one of its rooms is still the present party of the others.
- If a room's last release or move was saved by an earlier version of this program, its present party is the latest of those that are remembered and haven't moved on, until the room is next given to a party.
- A room marked do not disturb is offered again after 30 minutes, as often as it takes.
- A returned room costs half its points, rounded up, and goes to any attendant. A passed room can be returned until it's released.

Services
- A service is cleaning an occupied room within a window. A room has one at most, and asking again replaces it. Its points are fixed when it's asked for: half the room's, rounded up, unless the desk gives them.
- It's refused with `empty_window` unless `until` is after both `from` and now, then with `not_staying` unless the room is occupied or its departure is posted for `until` or later, and then with `still_cleaning` if the last one is under way.
- Asking for every room skips those released in the last six hours to their present party, and those whose last service is under way or has an `until` still to come, whether it's waiting, done, declined or missed.
- A service is given out from `from` and before `until`, and ranks like a room for a party due at `until`. Its attendant keeps it after `until`, and can still report it cleaned. It needs no inspection.
- The rules for points, hand-backs, unreported rooms and do-not-disturb apply to it, and its room can't be deleted while it's under way. Only a do-not-disturb moves its `from`.
- A do-not-disturb on a service doesn't hold back the room's departure. That's tried at its posted time, which may be sooner than 30 minutes after the sign was seen.
- Handing back a service puts just that service last, and not the room's departure. Asking for it again ends the hour.
- A waiting service is missed once `until` comes, or at once if its door won't open before then. A missed one can't be declined.
- Its attendant can decline it, and so can the desk while it's waiting or under way. The attendant is freed, and gets the points back.
- A departure before `until` removes a waiting service, and calling it off doesn't restore it. It also removes one that's handed back, marked do not disturb or never reported while that departure stands, but not if it was called off while the service was under way. One that's already done, declined or missed is shown until the room is given out for its departure, which costs the full points.
- While a service is under way, its room's door is closed to everyone else. Its report is expected at its expected end, or in five minutes if that's later. That's its `expected_at`, and when its attendant counts as free.
- Ready times and shortages allow for the time and points that services take.

Shifts
- An attendant has one shift at a time. The next can be added once it's over, and starts from no points. A change to a shift keeps its points, and can't allow fewer than are assigned.
- A shift has to end after it starts. A new one has to end in the future, but a change may end one in the past. Move a shift that was put on the wrong day by changing both of its times.
- Points count from when a room is assigned, and are given back if it isn't cleaned.
- An attendant has one room at a time, and asking again returns it. They may finish it after their shift ends.
- An unreported room goes back in the queue an hour after both the shift and its cleaning time have ended, or when its attendant is removed.

The next room
- Rooms for parties in the lobby come first, then those for other parties, and then the rest. A party that's overdue but not in the lobby counts as due now.
- For an hour after an attendant hands a room back, it comes after every other open room that fits their points, even if the lobby wants it. Among the rooms that they've handed back, the usual order applies. Other attendants can be given it at once, and ready times allow for all this.
- That hour ends early when the room is next given out, or its departure is posted again or called off. A room that goes back because it was never reported starts no such hour, though its `reason` is `handed_back` too.
- The search for swaps doesn't allow for a hand-back, and still counts that room as next in the queue. So a lone attendant may be sent to a kind of room that nobody wants while the lobby waits.
- A room's urgency is how soon it has to be started, so of two that are wanted at the same time, the heavier is more urgent.
- A floor change has to gain 25 minutes of urgency, and 5 more for each further floor, up to an hour.
- Between equally urgent rooms on one floor, an attendant who has used more of their allowance than the crew gets the lighter one, and others get the heavier. That's worth two minutes of urgency for each point, up to ten points.
- The queue, ready times and shortages assume that the desk makes the suggested swaps. A room that a swap would free is cleaned as if it were wanted tomorrow.

Swaps and arrivals
- Only the desk changes which rooms a party holds. A swap is made whole or not at all, and is refused if a party has moved since.
- A hold has no dates: it lasts until the party is released, moved or canceled. So hold rooms on the day, since a clean room that's held for next week is kept from the lobby unless its party has somewhere else to go.
- The lobby may be offered a later party's clean room, even if no shift will clean that party's new one. GET /arrivals and GET /shortages show what that costs.
- Rooms are sought for parties due within 24 hours, unless theirs could be ready two hours early. A swap has to gain some party five minutes.
- In a suggested swap, a party that gives up its rooms gets ones that could be ready no later, or in time for it, or within the hour if it isn't in the lobby. That's judged as if they were next in the queue, with one attendant doing connecting rooms in turn, so check the suggested ready times when the crew is short.
- A swap isn't suggested if the ready times show that it would delay one party and gain none five minutes. The queue still cleans toward its rooms, and it's suggested once it would help.
- A party may be offered a later room than the readiest, if another would otherwise have no room or wait over four hours. It doesn't wait over four hours itself for that, even if the other was promised something that only its room has. The four hours count from when a party came into the lobby, if it has.
- A party in the lobby that would have no room, or wait over four hours, has first call on rooms that the suggested swaps free or give to a later party. The later party goes back to what the desk holds for it, or is offered others, so this doesn't apply if its own rooms would go to someone else.
- Suggestions aren't exhaustive. A party that gives up its rooms moves only to free ones, and when hundreds compete for hundreds of rooms, the least urgent are offered only free ones.
- A party is forgotten a day after its release or its last move. One that never comes stays until the desk cancels it, and is offered a room before those that are due later.

Moves
- A move gives a released party a new room for each that it has, in the same order. It counts as a release to those rooms, so the six hours for departures and services start again.
- Each room that it leaves is queued from now, as by a departure that names the party. Services there are treated as for any departure, and don't follow the guest.
- If a room that it leaves had a departure still to come, the matching new room gets it. That departure counts as naming the party, so it may be within six hours of the move. One that's already due isn't carried over, and nor is a do-not-disturb.
- A move is refused if one of its old rooms can't be queued, since the party seems to have left and another guest may be there.
- It's refused with `no_such_arrival`, `not_released`, `wrong_count`, `no_such_room` and `room_occupied`, in that order. Then come `promise_broken`, `room_held` and `not_passed` for the new rooms, and `already_vacated` if an old room has a fault. Next is whatever the departure of an old room would get: `no_such_room`, `already_vacated` or `wrong_guest`. Last is `already_vacated` if an old room has gone to a later party that's no longer its present one.
- `room_occupied` goes by a room's status, so one whose guest has a departure posted gets `not_passed`. A party can't keep one of its rooms and change the others.

Limits
- 3,000 rooms, 6,000 arrivals and 1,000 attendants with shifts.
- A room has 1 to 100 points, a floor from -20 to 300, up to 32 features and up to two connecting doors. A party has up to four rooms, in a row. A shift allows up to 10,000 points.
- A time outside the years 0000 to 9999 that an earlier version saved is shown as it was, until it's changed.
- Room numbers and features are 1 to 32 of a-z, 0-9, _ and -. A party's name has up to 200 bytes, and a fault up to 1,000.
