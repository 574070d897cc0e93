# Reviews

## 2027-01-06, at 94ccb10
One bug, which takes a failing disk. None was found in forgetting a guest.

### What was tried
All of it was on the built server. Its writes were made to fail by a limit on the size of its files.
- 15,000 random swipes, passes, badges, handovers, sign-outs, evacuations and forgettings, with kills
  and restarts. Each answer, the roll call, the stranded list and the evacuation's list agreed with a
  model that was written for this review, and no closed evacuation changed.
- Odd and longest names, badges, ids and logins. Staff acting on their own account and on the named
  owner's. A guest 119 and 121 seconds behind their host.
- Repeated `idempotency-key`s, before and after forgetting. 150 races of a check-out, an entry and a
  forgetting. A second server on the same data, which is refused.
- A forgotten name wasn't in the log, and had left the data files 75 seconds after a restart.
- A plan of 22,000 doors with 5,000 keys, 20,000 staff, and an evacuation of 4,000.

Not tried: midnight, a clock that's set back, and a disk that's slow rather than full.

### Bug: a sign-out doesn't drop an unsaved exit if the person wasn't on the roll call
**Input.** `front` leads from outside to `lobby`, a second door on to the restricted `lab`, and the door
`vault` on from `lab`. Gus is Ann's guest, and needs an escort. Both have followed others into the
vault without badging, so neither is on the roll call.
1. While the disk is full, Ann badges outward at `vault`: `way_out`, with `is_saved: false`.
2. The disk recovers. Ann goes home without badging, and reception signs her out: 204.
3. Gus badges outward at `vault`, into `lab`.

**Right answer.** The roll call has only Gus, and he's stranded. NOTES.md says that an unsaved exit is
dropped if "reception signs the person out" before the next swipe. The program does give that answer
if Ann first badged in at `front`.

**What it did.** The roll call has Ann and Gus in `lab`, and `GET /stranded` is empty. So a guest who is
alone in a restricted area isn't fetched. Likewise, an evacuation that starts after such an exit and
sign-out lists Ann as missing though the roll call is empty, and closing it gets 409 `still_missing`.

### For the owner to decide
README.md or NOTES.md names each of these gaps, so they aren't counted as bugs. Each was seen, and
could hurt someone.
1. **The fire log keeps a forgotten name.** Forgetting gets 204, but an evacuation that was closed
   earlier still shows reception the name. The ticket says "wherever", and nothing in the answer tells
   reception that this guest is an exception. It's NOTES.md's open question.
2. **Reception can't look up the pass of a guest who writes later.** Only a checked-out pass can be
   forgotten, and `GET /passes` leaves those out. It takes an id that was noted at the time.
3. **A guest who is still missing in an open evacuation can be forgotten.** Those at the assembly point
   are then looking for `Former guest`.
4. **A host's lost exit hides a stranded guest.** If the disk misses the exit, and then the server
   restarts or reception takes the host's badge, the host stays recorded in the lab, and their guest
   there isn't listed. After a restart, the guest can also follow the host's earlier entry.
5. **A lost exit can make someone safe again.** Gus is ticked off, and then badges from the lab into
   the lobby while the disk is full. He's missing, but after a restart he's safe.
6. **With a full disk, nobody can log in or start an evacuation.** The roll call can still be read with
   an open session.
7. **A dismissed administrator's door key still works.** With it and a badge's code, they took someone
   who was in the lab off the roll call.
8. **Whoever makes an invitation can use it.** An administrator logged in as a host that way. An owner
   used their invitation to someone who had since become the named owner, and got that power.
9. **A way out whose key is revoked gets 401.** Opening it rests on the reader, and the exit isn't
   recorded.

### Also noticed
- If the journal is cut in half after a kill, the server starts, with 9 of 60 people on the roll call.
  After a clean stop, the store refuses such a file.
- NOTES.md says that taking a badge drops an unsaved exit. It's counted after all if the person is
  given a new badge before the next swipe, which left the record truer in the case tried.
- NOTES.md says that repeating an evacuation's start gets the first answer. If that was over 1 MiB, the
  repeat gets the library's 409 `already_done`.
