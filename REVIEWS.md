# Reviews

All three bugs below have since been fixed. So have the first review's gap 1, the returned room in its gap 2, and the earlier guest in its gap 3. The other gaps stand.

## 2027-01-09, at 2d1dd12

One bug, in what the desk is advised. I saw no lost data or panic, and none of the rules that must always hold was broken.

I tried these on the built server, and used uncommitted scenes on the simulated clock where hours had to pass:
- About 55,000 random requests in 120 small hotels, with moves, services and swaps, and a kill at the end of each. No refusal changed anything, every suggested swap could be posted, and following the suggestions never went in a circle.
- Strangers, wrong roles, repeats with and without a key, 400 racing moves, a second server on the same data, data files cut short, and data saved by two earlier releases.
- Times in the years 0 and 9999, nulls, misspelled fields, names in other scripts, and README.md's example.
- 3,000 rooms in a ring with 3,000 services, 6,000 arrivals and 1,000 shifts. Each plan took under half a second.

### Bug

**1. A party in the lobby can be kept waiting over four hours for the sake of tomorrow's party.**

Input, at 09:00, with rooms of 3 points and Ann on an eight-hour shift of 48:
- Room 101 (`king`, `view`) departs at 11:00, and 102 (`king`) departs at 14:30.
- Lee is in the lobby and needs `[["king"]]`. Bo is due at 08:00 tomorrow and needs `[["view"]]`. Neither holds a room.
- `GET /arrivals` suggests 101 for Lee, ready at 11:40, and nothing for Bo. The desk doesn't hold it yet.
- Ann is given 101 at 11:00. It's cleaned and passed at 11:30, and the desk looks again.

Right answer: 101 for Lee, ready now. NOTES.md says that a party "doesn't wait over four hours itself" so that another can have a room, "even if the other was promised something that only its room has". Lee has been in the lobby since 09:00, and 102 would make that a wait of 6 hours 10 minutes.

What it did: `GET /arrivals` and `GET /swaps` suggested 102 for Lee, ready at 15:10, and the clean 101 for Bo, who is over 20 hours away.

### For the owner to decide

README.md or NOTES.md allows each of these. I saw each happen, and it could hurt a guest.

1. **A move can send an attendant to strip another guest's room.** Pat leaves 101, and it's released to Sam, whose checkout is posted for tomorrow. The desk deletes Sam's arrival, and then moves Pat to 104 by mistake. That's accepted: 101 is queued from now and given out as a `departure`, and Sam's checkout goes to 104. Without the delete, such a move gets `wrong_guest`.
2. **A party that has checked out can be moved.** That's refused while its old room is being cleaned or has passed, but accepted while the room is queued, even after an inspector has returned it. The new room is then `occupied` with nobody in it, and the inspector's fault is erased.
3. **A checkout that names a guest who has moved goes to their old room.** Zed moves from 105 to 106. A departure of 105 for tomorrow that names Zed is accepted, so the empty 105 isn't cleaned until tomorrow, and 106 has no checkout. If an earlier guest of the old room is still remembered, it's refused instead, but the reply names that earlier guest.
4. **A late guest who is moved loses their checkout.** Lee's departure was due five minutes ago, and the door says do not disturb. After a move, the new room is `occupied` with no departure, and nothing says so.
5. **A family in the lobby can be offered rooms that are a week away.** It holds 201, which has passed, and 202, whose departure isn't posted yet. Bo is due in 20 hours with no room. The suggested swap gives Bo 201, and the family 301 and 302, whose guests leave in seven days.
6. **A room whose attendant has gone home shows as nearly ready.** Ann takes 101 at 09:00 and never reports, and her shift ends at 17:00. At 17:30, with nobody on shift, its party's `ready_at` is 17:40. By 18:01 it has none.

These were put to the owner before and settled, and still happen:
- A removed manager signed in to a spare account that they'd made, and removed the first manager.
- After a hand-back, a lone attendant was sent to a twin that nobody wanted, while the lobby waited for a king and another king was in the queue.
- The only clean room stayed held for next week's party, with nothing for the lobby. A no-show from three days ago was offered a room ahead of a party due in ten minutes.
- The lobby was offered the clean room of a party due in an hour, whose new room no shift would reach.

## 2027-01-09, second review, at 9280f95

Two more bugs, both in which rooms are suggested and cleaned. I saw no lost data or panic, and none of the rules that must always hold was broken. The code hasn't changed since the review above, so its bug is still open.

That review asked whether suggestions can be posted, so this one asked whether they're good. I used the built server, and uncommitted scenes on the simulated clock:
- About 18,000 small random hotels, comparing each party's suggestion with every row of rooms that it could have had. Then the same hotel with and without a spare row of rooms, or a later party.
- Accounts: old tokens after a change of password, odd names and passwords, a removed manager's name used again, restarts with another `MANAGER_NAME`, and a list of 301 staff.
- One idempotency key used by two people, after a refusal and across a kill. Times with offsets, a data folder behind a link, and a restart after three days with work unreported.
- 300 races among a family's release, a return, a swap and the removal of its door.
- 300 attendants asking at once in a hotel of 3,000 rooms and 6,000 arrivals. All were answered within 8 seconds.

### Bugs

**1. A family whose rooms are nearly ready is steered to rooms that are all dirty, and waits longer or gets none.**

Input, at 09:00, with only Ann on shift, who has points to spare:
- 201 to 204 are kings of 3 points, connected in a row. 201, 202 and 203 have passed, and 204 is queued from now.
- A family in the lobby needs four kings, and holds 201 to 204. `GET /arrivals` gives it a `ready_at` of 09:40.
- The desk posts departures for now for 301 to 304, another row of kings, of 2 points each. Nobody holds or wants them.

Right answer: no swap, and Ann is given 204, so the family is still ready at 09:40. SPEC.md has the queue clean toward what arriving guests need, and NOTES.md says "A swap has to gain some party five minutes". This one costs the only party 50 minutes.

What it did: it suggested 301 to 304, ready at 10:30, and changed the `ready_at` of the family's own rooms to 11:00. So a desk that checks the ready times, as NOTES.md advises for a short crew, sees a gain of 30 minutes. Ignoring the swap was worse: Ann was still given 301, 302, 303 and 304, and didn't get 204 until 10:20.

I also saw it with two rooms:
- The family holds 201 (passed) and 202 (queued, 3 points), 301 and 302 are queued at 2 points each, and Ann has 3 points left, which is just enough for 202. She was given 301, and then `out_of_points`. The family's `ready_at` went from 40 minutes off to none.
- Every room has 3 points, and the family needs `[["king"],["twin"]]` and holds nothing. Of two such pairs, 101 and 102 are both queued, while 201 is queued and the twin 202 has passed. It suggested 101 and 102, in 70 minutes, and sent Ann to 101. Without that pair, it suggested 201 and 202, in 40.

**2. A swap frees the only room that suits a guest in the lobby, and gives it to tomorrow's party.**

Input, with rooms of 3 points and Ann on shift:
- 101 (`king`, `accessible`) is queued from now, 102 (`king`) has passed, and 103 (`king`) departs in an hour.
- Lee is in the lobby, needs `[["accessible"]]` and holds nothing.
- Kim is due in 30 minutes and holds 101. Pat is due in six hours and holds 102. Both need `[["king"]]`.
- Bo is due in 20 hours, needs `[["accessible"]]` and holds nothing.

Right answer: if Kim moves out of 101, it goes to Lee, who is first in line and needs just what Bo does. NOTES.md says that a party "doesn't wait over four hours itself" so that another can have a room, and README.md that "no party waits overnight for another's sake". NOTES.md lets the search miss a swap, but here it found the swap and gave the room to the wrong party.

What it did: it suggested one swap, of Kim to 102, Pat to 103 and Bo to 101, and nothing for Lee. After that was posted and 101 had passed, Lee still had no suggestion and counted as `no_room`, while the clean room was held for Bo. Without Bo, following the suggestions got Lee 101.

### For the owner to decide

README.md or NOTES.md allows each of these, and I saw each happen.

1. **No points are kept for an arrival whose room isn't vacant yet.** Ann has 6 points left. Lee is due in five hours and holds 101, which departs in two. Ann is given two rooms that nobody wants, and then gets `out_of_points`, so Lee's room isn't cleaned. Rule 9 requires this.
2. **Asking for tomorrow's services leaves out guests who will need one.** `POST /services` for a window that starts in 18 hours skipped a guest who had just checked in, and a room whose service today was done but whose `until` was an hour off. The reply lists only the rooms that it picked.
3. **A service can be missed to save a trip, though there's time for everything.** Ann is on floor 1. The service of 901 has to start within 28 minutes, and 102 is wanted in 90. She's given 102, the service is missed, and then she has nothing to clean. README.md tells the desk that its lack of an `expected_at` means that the crew is short.
4. **Two attendants can end up in one room.** The desk calls off 101's departure while Ann is cleaning it, and posts it again. Bob is given 101 at once. Nothing tells Ann until she reports it cleaned, which gets `not_your_room`.
