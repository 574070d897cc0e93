# Notes

## Rules that must always hold
1. A guest who needs an escort is let further into a restricted area only just behind the host who
   is responsible for them right now. That host is recorded there, isn't safe in an open evacuation,
   and their latest swipe opened the same door, in the same direction, from 0 to 120 seconds earlier.
2. Nobody is locked in. A door toward the exit opens for any badge, and every area has a way out.
   That's so during an evacuation too.
3. Everyone recorded as inside is on the roll call exactly once, and nobody else is.
4. Nobody is let in on an expired or canceled pass, an unknown badge, or after being dismissed.
5. A guest always has exactly one host, who changes only when a colleague accepts a handover.
6. A guest whom the records show alone in a restricted area is on the stranded list, unless
   they're safe in the open evacuation. A host who is safe in it is no escort.
7. A badge stands for one person at a time.
8. A pass keeps the day and the need for an escort that it was issued with. A cancellation or a
   check-out is final.
9. Nobody drops off the roll call by time. It takes their own badge, or reception's sign-out,
   check-out or closing of an evacuation.
10. Only reception and the roles over it can learn a badge's code.
11. Only the named owner can change another owner's account, and nobody can remove the named owner.
    That's the current owner whom `ADMIN_NAME` named when the server started, if there was one.
12. Everyone recorded as inside at any time during an evacuation is on its list exactly once, and is
    safe only if they've been ticked off since their last swipe that left them inside.
13. Closing an evacuation never takes a missing person off the roll call.
14. At most one evacuation is open, and a closed one is kept unchanged for good.
15. Only reception and the roles over it can have a name forgotten, and only that of a guest who has
    been checked out. It can't be undone.
16. Forgetting a guest changes nothing but that guest's name.
17. Nobody is safe by a tick that reached the service over 2 seconds before a swipe that left them
    inside, unless a restart lost that swipe. A pipelined tick has reached it once it's read.
18. Waiting ticks never keep anyone in.
19. The next saved swipe puts each person where their latest unsaved exit led, unless a sign-out,
    check-out, closing, restart or that area's removal has dropped it.
20. Whatever `GET /plan` returns is accepted back unchanged.

## Other rules
Doors
- The administrator says which doors lead toward the exit, by naming each one's inner and outer side.
  It isn't worked out from distances, so a new fire exit changes no other door.
- The way out opens even if it leads through a restricted area. A guest who is then alone there is
  listed as stranded.
- A reader is believed over the record. Nobody is refused for being thought to be somewhere else,
  and someone who is refused is recorded on the reader's side of the door, even if that's outside.
- Someone for whom a door opens is taken to have gone through it. Swipes count in the order that
  they arrive, and only each person's latest is kept.
- Each swipe is decided afresh. Unlike the other writes, it ignores an `idempotency-key` header.
- An unknown badge opens the way out, but puts nobody on the roll call.
- An exit that can't be saved, or isn't within 2 seconds, is answered with `is_saved: false`. The
  next swipe that can be saved, at any door, counts it first. Until then the reports and handovers go
  by the old place. It's dropped if, before that, the server restarts, reception signs or checks the
  person out, or the area that it led to is removed. Only after a restart can a guest still
  follow the entry that came before it, for the rest of that entry's 120 seconds.
- An exit counts for whoever held the badge when it was swiped, even if the badge has since been taken,
  replaced or given to someone else. A change of holder that's still waiting for the disk hasn't
  happened yet, unless nobody held the badge before it.
- A sign-out drops the person's earlier unsaved exits, whether or not they're on the roll call, and no
  later one. That's by the order in which the server reads them, even if the sign-out's save is slow.
- An entry that can't be saved gets an error, and doesn't count as a swipe. One that's saved counts
  even if the reader gave up waiting, so with a slow disk someone can be recorded beyond a door that
  stayed shut.
- The store rewrites its files a minute after each start, and then about every eight hours. If the
  disk is slow or hung just then, nothing is answered until that's done, not even an exit or the roll
  call. Readers have to time out and open toward the exit, and no second process answers for them.
  The same happens if a write fails while an earlier save is still stalled, until that save ends.
- A plan is refused if an area has no door toward the exit, if such doors form a circle, or if it
  drops an area that someone is in. The last plan to be saved wins.
- A door has one key, which ends when it's replaced or the door is removed, and not when the
  administrator who issued it leaves. One who kept it can report badges there until it's replaced.
- A way out needn't have a working reader, and the key to an occupied room's only exit can be
  revoked. Getting out then rests on how the reader is set up, and those exits aren't recorded.

Guests
- A pass is for the day on which it's issued, until midnight at the office. It opens every area.
  That's by the server's clock, so setting the clock back to its day makes it good again.
- A guest can't be checked out while recorded in a restricted area. Sign them out first if they've gone.
- The reports sort names by their bytes, so "de Vries" and "Émile" come after "Zoe".
- A host's swipe still counts for their guests after a restart. One that was saved by a release
  that didn't keep its door counts for none.
- The 120 seconds are by the server's clock, so a swipe doesn't count while the clock is set back to
  before it. But a step back of up to a minute only makes the service's time stand still.
- A host who leaves without badging, or whose exit is lost, stays recorded in the room until they
  badge again or reception signs them out.
- A guest is stranded if they need an escort and are in a restricted area without one, or are still
  inside on a pass that has expired or been canceled.
- A guest shows as stranded for the moment between their host's badge and their own.
- A guest who needs an escort and is in a restricted area can only be accepted by a colleague who is
  there. An offer stands until it's accepted, replaced or called off, or the guest is checked out.
- Reception may offer any guest to any employee, who still has to accept.
- Passes are kept for good, and so are their guests' names unless they're forgotten.
- Repeating the `idempotency-key` of a pass's issue or an evacuation's start gets the first answer, in
  its first order, but with `Former guest` for anyone who has since been forgotten.

Evacuations
- An exit that the disk missed counts from when it was made. If it led to an area, it ends an earlier
  tick but not a later one, even if the person then badged outside or was signed out. It doesn't put
  someone back on the roll call once closing has signed them out.
- Until such an exit is saved, it counts only for who is listed and who is safe. The line's `area`, the
  stranded list and handovers go by what's saved. A restart before any swipe or change to the
  evacuation is saved loses that exit, and the tick then stands.
- A tick doesn't change the roll call, so accepting a guest who is safe, but still recorded in a
  restricted area where they need an escort, takes a colleague who is recorded there and isn't safe.
- A guest who is forgotten stays on the open evacuation's list, missing or safe as before. Their line
  says `Former guest`, is sorted by that name, and goes into the fire log that way.
- A closed evacuation keeps the name of a guest who is forgotten afterward, and shows it to reception and
  the roles over it. Forgetting that guest still gets 204, and works everywhere else.
- A tick that arrives within 2 seconds of a swipe may count as before it or after it.
- A tick that's out of turn is refused whether or not anyone has swiped meanwhile.
- Undoing a tick makes a host an escort again, by the swipe that they had made before it.
- Ticking or undoing in a closed evacuation gets 409 `closed` whoever asks, and whoever it's for, so
  it doesn't tell a host who was on the list.
- Closing takes no body, or JSON with an optional `force`. Anything else gets 400.
- A tick isn't kept in memory as an exit is, so it gets an error if the disk can't take it. An
  evacuation can still be read then.
- The area `outside` is sorted among the others, by its bytes.

Staff
- Any employee may host, and their badge opens every door. Once dismissed they're no escort, but
  their guests stay theirs until handed over.
- Apart from the named owner, an administrator or an owner can only change those of a lower role.
  They can give roles up to their own, so any owner can make another.
- `ADMIN_NAME` is matched as a login is, whatever its case. If that account becomes an owner's while
  the server runs, it's the named owner's only from the next start.
- An invitation lasts a week, and only works while its maker could still make it. Whoever makes one
  could use it, so an administrator can take over the account of anyone below them, and the named
  owner that of any other owner.
- A first invitation still works once its account is the named owner's, while its maker is a current
  owner. Its maker could use it, so don't name someone who hasn't joined yet.
