# Notes

## Open questions
- Should rooms whose guests are staying on be cleaned through this queue too? SPEC.md speaks only of departures and arrivals, so for now only a departure puts a room in the queue.
- Should a room wait for the desk to confirm that its guest has gone? For now it joins the queue at its posted departure time, since many guests leave without telling the desk. An attendant who finds the guest still there marks it do not disturb.
- How long does a point take? For now ten minutes, and an inspection takes ten more. Ready times rest on both.

## Rules that must always hold
1. No guest is given a room that hasn't passed inspection since it was last used.
2. A party with connecting rooms gets all of them at once, or none.
3. A swap never takes away a feature that a guest was promised, connecting doors included.
4. No attendant is assigned more cleaning points than their shift allows.
5. No room is held for two parties, and no two attendants are sent to one room.
6. Nobody is sent to a closed door before it's time to try it, and the room isn't forgotten afterward.
