# Notes

## Rules that must always hold
1. A guest who needs an escort is let further into a restricted area only just behind the host who
   is responsible for them right now. That host is recorded there, isn't safe in an open evacuation,
   and their latest swipe opened the same door, in the same direction, from 0 to 120 seconds earlier.
2. Nobody is locked in. Every area has a way out, and a door toward the exit opens for any badge,
   however many ticks are waiting.
3. Everyone recorded as inside is on the roll call exactly once, and nobody else is. Nobody drops
   off it by time: it takes their own badge, or reception's sign-out, check-out or closing of an
   evacuation.
4. Nobody is let in on an expired or canceled pass, an unknown badge, or after being dismissed.
5. A guest always has exactly one host, who changes only when a colleague accepts a handover.
6. A guest whom the records show alone in a restricted area is on the stranded list, unless
   they're safe in the open evacuation. A host who is safe in it is no escort.
7. A badge stands for one person at a time, and only reception and the roles over it can learn its
   code.
8. A pass keeps the day and the need for an escort that it was issued with. A cancellation or a
   check-out is final.
9. Only the named owner can change another owner's account, and nobody can remove the named owner.
10. Everyone recorded as inside at any time during an evacuation is on its list exactly once.
11. Someone is safe only if they've been ticked off since their last swipe that left them inside,
    unless a restart lost that swipe. A tick that arrives within 2 seconds of a swipe may count as
    before it or after it, and a pipelined tick has arrived once it's read.
12. Closing an evacuation never takes a missing person off the roll call.
13. At most one evacuation is open, and a closed one is kept unchanged for good.
14. Only reception and the roles over it can have a name forgotten, and only that of a guest who has
    been checked out. It changes nothing but that name, and can't be undone.
15. The next saved swipe puts each person where their latest unsaved exit led, unless a sign-out,
    check-out, closing, restart or that area's removal has dropped it.
16. Whatever `GET /plan` returns is accepted back unchanged.

## Other rules
These are the ones that neither SPEC.md nor README.md gives.

Doors
- The way out opens even if it leads a lone guest into a restricted area.
- Someone for whom a door opens is taken to have gone through it. Swipes count in the order that
  they arrive, and only each person's latest is kept.
- A reader is believed over the record. Nobody is refused for being thought to be somewhere else,
  and someone who is refused is recorded on the reader's side of the door, even if that's outside.
- Each swipe is decided afresh. Unlike the other writes, it ignores an `idempotency-key` header.
- An entry that can't be saved doesn't count as a swipe.
- A plan is refused if an area has no door toward the exit, if such doors form a circle, or if it
  drops an area that someone is in. The last plan to be saved wins.
- A door has one key, which ends when it's replaced or the door is removed. It can be revoked even if
  that door is an occupied room's only exit.

Unsaved exits
- Until one is saved, it counts only for who is on an evacuation's list and who is safe. A line's
  `area`, the roll call, the stranded list and handovers go by the old place.
- It counts from when it was made. If it led to an area, it ends an earlier tick but not a later one,
  even if the person then badged outside or was signed out. A restart brings that tick back only if no
  swipe or change to the evacuation was saved in between.
- It counts for whoever held the badge when it was swiped, even if the badge has since been taken,
  replaced or given to someone else. A change of holder that's still waiting for the disk hasn't
  happened yet, unless nobody held the badge before it.
- A sign-out drops the person's earlier ones, whether or not they're on the roll call, and no later
  one. That's by the order in which the server reads them, even if the sign-out's save is slow. A
  closing drops those of everyone who is safe.
- Once one is dropped, other than by a restart, no guest can follow the entry that came before it.

Guests
- A pass opens every area. Passes are kept for good, and so are their guests' names unless they're
  forgotten.
- A guest can't be checked out while recorded in a restricted area. Sign them out first if they've
  gone.
- A host's swipe counts for their guests across a restart, unless it was saved by a release that didn't
  keep its door.
- A host's swipe doesn't count while the server's clock is set back to before it. But a step back of up
  to a minute only makes the service's time stand still.
- A guest shows as stranded for the moment between their host's badge and their own.
- A guest who needs an escort and is recorded in a restricted area, even one who is safe, can only be
  accepted by a colleague who is recorded there and isn't safe.
- Reception may offer any guest to any employee, who still has to accept. An offer stands until it's
  accepted, replaced or called off, or the guest is checked out.
- Repeating the `idempotency-key` of a pass's issue or an evacuation's start gets the first answer, in
  its first order, but with `Former guest` for anyone who has since been forgotten.
- The lists sort names and areas by their bytes. So "de Vries" and "Émile" come after "Zoe", and
  `outside` comes among the areas.

Evacuations
- A guest can be forgotten while they're on the open list, even if they're missing. People then have to
  look for `Former guest`, and the line is sorted and goes into the fire log by that name.
- A tick that's out of turn is refused whether or not anyone has swiped meanwhile.
- Undoing a tick makes a host an escort again, by the swipe that they had made before it.
- Ticking or undoing in a closed evacuation gets the same answer whoever asks, and whoever it's for, so
  it doesn't tell a host who was on the list.
- A closing whose body is anything but empty, or JSON with an optional `force`, gets 400.

Staff
- Any employee may host, and their badge opens every door. Once dismissed they're no escort, but
  their guests stay theirs until handed over.
- Apart from the named owner, an administrator or an owner can only change those of a lower role.
  They can give roles up to their own, so any owner can make another.
- `ADMIN_NAME` is matched as a login is, whatever its case. If that account becomes an owner's while
  the server runs, it's the named owner's only from the next start.
- An invitation lasts a week, and only works while its maker could still make it. Whoever makes one
  could use it, so an administrator can take over the account of anyone below them, and the named
  owner that of any other owner.
- A first invitation still works once its account is the named owner's, while its maker is a current
  owner. Its maker could use it, so don't name someone who hasn't joined yet.
