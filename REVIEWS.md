# Reviews

## 2027-01-09, at 2d1dd12

One bug, in what the desk is advised. I saw no lost data or panic, and none of the rules that must always hold was broken.

I tried these on the built server, and used uncommitted scenes on the simulated clock where hours had to pass:
- About 55,000 random requests in 120 small hotels, with moves, services and swaps, and a kill at the end of each. No refusal changed anything, every suggested swap could be posted, and following the suggestions never went in a circle.
- Strangers, wrong roles, repeats with and without a key, 400 racing moves, a second server on the same data, data files cut short, and data saved by two earlier releases.
- Times in the years 0 and 9999, nulls, misspelled fields, names in other scripts, and README.md's example.
- 3,000 rooms in a ring with 3,000 services, 6,000 arrivals and 1,000 shifts. Each plan took under half a second.

### Bug

**1. A party in the lobby can be kept waiting over four hours for the sake of tomorrow's party.**

Input, at 09:00, with rooms of 3 points and Ann on an eight-hour shift of 48:
- Room 101 (`king`, `view`) departs at 11:00, and 102 (`king`) departs at 14:30.
- Lee is in the lobby and needs `[["king"]]`. Bo is due at 08:00 tomorrow and needs `[["view"]]`. Neither holds a room.
- `GET /arrivals` suggests 101 for Lee, ready at 11:40, and nothing for Bo. The desk doesn't hold it yet.
- Ann is given 101 at 11:00. It's cleaned and passed at 11:30, and the desk looks again.

Right answer: 101 for Lee, ready now. NOTES.md says that a party "doesn't wait over four hours itself" so that another can have a room, "even if the other was promised something that only its room has". Lee has been in the lobby since 09:00, and 102 would make that a wait of 6 hours 10 minutes.

What it did: `GET /arrivals` and `GET /swaps` suggested 102 for Lee, ready at 15:10, and the clean 101 for Bo, who is over 20 hours away.

### For the owner to decide

README.md or NOTES.md allows each of these. I saw each happen, and it could hurt a guest.

1. **A move can send an attendant to strip another guest's room.** Pat leaves 101, and it's released to Sam, whose checkout is posted for tomorrow. The desk deletes Sam's arrival, and then moves Pat to 104 by mistake. That's accepted: 101 is queued from now and given out as a `departure`, and Sam's checkout goes to 104. Without the delete, such a move gets `wrong_guest`.
2. **A party that has checked out can be moved.** That's refused while its old room is being cleaned or has passed, but accepted while the room is queued, even after an inspector has returned it. The new room is then `occupied` with nobody in it, and the inspector's fault is erased.
3. **A checkout that names a guest who has moved goes to their old room.** Zed moves from 105 to 106. A departure of 105 for tomorrow that names Zed is accepted, so the empty 105 isn't cleaned until tomorrow, and 106 has no checkout. If an earlier guest of the old room is still remembered, it's refused instead, but the reply names that earlier guest.
4. **A late guest who is moved loses their checkout.** Lee's departure was due five minutes ago, and the door says do not disturb. After a move, the new room is `occupied` with no departure, and nothing says so.
5. **A family in the lobby can be offered rooms that are a week away.** It holds 201, which has passed, and 202, whose departure isn't posted yet. Bo is due in 20 hours with no room. The suggested swap gives Bo 201, and the family 301 and 302, whose guests leave in seven days.
6. **A room whose attendant has gone home shows as nearly ready.** Ann takes 101 at 09:00 and never reports, and her shift ends at 17:00. At 17:30, with nobody on shift, its party's `ready_at` is 17:40. By 18:01 it has none.

These were put to the owner before and settled, and still happen:
- A removed manager signed in to a spare account that they'd made, and removed the first manager.
- After a hand-back, a lone attendant was sent to a twin that nobody wanted, while the lobby waited for a king and another king was in the queue.
- The only clean room stayed held for next week's party, with nothing for the lobby. A no-show from three days ago was offered a room ahead of a party due in ten minutes.
- The lobby was offered the clean room of a party due in an hour, whose new room no shift would reach.
