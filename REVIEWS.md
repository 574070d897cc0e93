# Reviews

## 2027-01-06, at 94ccb10
One bug, which takes a failing disk. None was found in forgetting a guest.

### What was tried
All of it was on the built server. Its writes were made to fail by a limit on the size of its files.
- 15,000 random swipes, passes, badges, handovers, sign-outs, evacuations and forgettings, with kills
  and restarts. Each answer, the roll call, the stranded list and the evacuation's list agreed with a
  model that was written for this review, and no closed evacuation changed.
- Odd and longest names, badges, ids and logins. Staff acting on their own account and on the named
  owner's. A guest 119 and 121 seconds behind their host.
- Repeated `idempotency-key`s, before and after forgetting. 150 races of a check-out, an entry and a
  forgetting. A second server on the same data, which is refused.
- A forgotten name wasn't in the log, and had left the data files 75 seconds after a restart.
- A plan of 22,000 doors with 5,000 keys, 20,000 staff, and an evacuation of 4,000.

Not tried: midnight, a clock that's set back, and a disk that's slow rather than full.

### Bug: a sign-out doesn't drop an unsaved exit if the person wasn't on the roll call
**Input.** `front` leads from outside to `lobby`, a second door on to the restricted `lab`, and the door
`vault` on from `lab`. Gus is Ann's guest, and needs an escort. Both have followed others into the
vault without badging, so neither is on the roll call.
1. While the disk is full, Ann badges outward at `vault`: `way_out`, with `is_saved: false`.
2. The disk recovers. Ann goes home without badging, and reception signs her out: 204.
3. Gus badges outward at `vault`, into `lab`.

**Right answer.** The roll call has only Gus, and he's stranded. NOTES.md says that an unsaved exit is
dropped if "reception signs the person out" before the next swipe. The program does give that answer
if Ann first badged in at `front`.

**What it did.** The roll call has Ann and Gus in `lab`, and `GET /stranded` is empty. So a guest who is
alone in a restricted area isn't fetched. Likewise, an evacuation that starts after such an exit and
sign-out lists Ann as missing though the roll call is empty, and closing it gets 409 `still_missing`.

### For the owner to decide
README.md or NOTES.md names each of these gaps, so they aren't counted as bugs. Each was seen, and
could hurt someone.
1. **The fire log keeps a forgotten name.** Forgetting gets 204, but an evacuation that was closed
   earlier still shows reception the name. The ticket says "wherever", and nothing in the answer tells
   reception that this guest is an exception. It's NOTES.md's open question.
2. **Reception can't look up the pass of a guest who writes later.** Only a checked-out pass can be
   forgotten, and `GET /passes` leaves those out. It takes an id that was noted at the time.
3. **A guest who is still missing in an open evacuation can be forgotten.** Those at the assembly point
   are then looking for `Former guest`.
4. **A host's lost exit hides a stranded guest.** If the disk misses the exit, and then the server
   restarts or reception takes the host's badge, the host stays recorded in the lab, and their guest
   there isn't listed. After a restart, the guest can also follow the host's earlier entry.
5. **A lost exit can make someone safe again.** Gus is ticked off, and then badges from the lab into
   the lobby while the disk is full. He's missing, but after a restart he's safe.
6. **With a full disk, nobody can log in or start an evacuation.** The roll call can still be read with
   an open session.
7. **A dismissed administrator's door key still works.** With it and a badge's code, they took someone
   who was in the lab off the roll call.
8. **Whoever makes an invitation can use it.** An administrator logged in as a host that way. An owner
   used their invitation to someone who had since become the named owner, and got that power.
9. **A way out whose key is revoked gets 401.** Opening it rests on the reader, and the exit isn't
   recorded.

### Also noticed
- If the journal is cut in half after a kill, the server starts, with 9 of 60 people on the roll call.
  After a clean stop, the store refuses such a file.
- NOTES.md says that taking a badge drops an unsaved exit. It's counted after all if the person is
  given a new badge before the next swipe, which left the record truer in the case tried.
- NOTES.md says that repeating an evacuation's start gets the first answer. If that was over 1 MiB, the
  repeat gets the library's 409 `already_done`.

## 2027-01-06, at e6923d4
A second review of the same code, which looked where the first didn't. Three more bugs: two take a
stalled disk, and one a wrong clock. None was found with a sound disk and clock.

### What was tried
On the built server, whose syncs were delayed or failed by `strace -e inject=fsync,fdatasync:…`, and
whose disk was made full by a limit on the size of its files:
- Thirty people walking in and out while each sync took 1, 4 or 10 seconds. All ended up in the right area.
- Random swipes, ticks and sign-outs on a slow or hung disk, against the same calls on a sound one.
  They agreed in three runs of up to 100 calls, but not in one of 2,400 (bug 2).
- A hung disk with 1,500 ticks, entries or exits waiting. Exits still opened in 2 seconds, and the roll
  call came at once. Failing syncs kept nobody in either.
- 10,000 exits on a full disk. Each opened within a second, and the next swipe counted them all.
- An upgrade from 10e816c, with its sessions, keys, invitation, offer and idempotency key. A name from
  that release was forgotten, and left the files. Going back during an evacuation is refused.
- Paging while guests are checked out, a host using reception's cursor, 130 keys in turn for one door,
  and plans with repeated, misspelled or null fields.

In scenes that aren't committed: a second before and after midnight, the bounds of each day of 2027 and
2028 in all 598 zones, the order of passes and evacuations after the clock is set back, and a session
and a door's key that were idle for 20 days before the disk failed.

Not tried: restoring a backup, and running out of memory.

Bugs 1 and 2 use the first review's plan, whose second door is called `lab` here.

### Bug 1: an unsaved exit is dropped though nobody signed the person out
**Input.** Ann has badged in at `front`.
1. A sync takes 10 seconds. Ann badges outward at `front`: `way_out`, with `is_saved: false`.
2. While that sync is waiting, the disk fills up. Ann has gone back in behind others, and 5 seconds
   after her first swipe she badges outward at `lab`, into `lobby`. She gets the same answer.
3. The sync ends, and then the disk recovers. Any badge is swiped, and that's saved.

**Right answer.** The roll call has Ann in `lobby`. NOTES.md says that the next saved swipe counts an
unsaved exit, unless there was a restart, a sign-out, a taken badge or a removed area, and there was
none. The program does give that answer if the sync in step 1 is quick.

**What it did.** The roll call is empty. An evacuation that starts then lists nobody, and closes
without `force`. One that was already open has her missing, but `outside`.

### Bug 2: in a large evacuation, a tick can outlast a swipe that was made 10 seconds after it
**Input.** Gus and 600 others are in `lobby`, and an evacuation is open. The disk stalls for 15 seconds,
during which:
1. A receptionist's client ticks off the 600 and then Gus, without waiting for the answers.
2. Ten seconds after his tick was sent, Gus badges outward at `vault`, into `lab`: `way_out`, with
   `is_saved: false`.

The disk then recovers, and every tick gets 204.

**Right answer.** Gus is missing in `lab`, and closing gets 409 `still_missing`. README.md says that any
later swipe that leaves someone inside ends their tick, and NOTES.md that an unsaved exit "ends an
earlier tick". The program does give that answer with 450 others, or if Gus's tick comes from someone
who has no others waiting.

**What it did.** Gus is `safe` in `lab`, with a `ticked_at` 3 seconds after his `seen_at`. Closing gets
200 without `force`, and takes him off the roll call. It's the same if five people share the ticks.

NOTES.md lets a tick that's "sent at the same time as a swipe" count after it. This one hadn't been
answered yet, but it was sent 10 seconds earlier, so it's counted as a bug.

### Bug 3: a forgotten name stays in the files for over two days once the clock is set back
This one is minor, and was seen in a scene.

**Input.** Reception issues a pass with an `idempotency-key`. The server's clock is then set back by five
days, as when a wrong date is corrected. The guest is checked out and forgotten, and the server keeps
running on a sound disk.

**Right answer.** The name has left the data files within two days, which is what README.md has
reception tell the guest. It has if there was no key, or if the clock went back only an hour.

**What it did.** The pass said `Former guest`, but a file still had the name after six days. It was gone
after seven.

### For the owner to decide
These are besides the first review's nine. Each was seen. NOTES.md names the first five.
1. **A slow disk can let a guest in without their host.** Ann's entry to `lab` took over 3 seconds, so
   her reader gave up, and would have stayed shut. It was saved all the same, and her guest then got
   `allowed`. Both are recorded in `lab`, so he isn't on the stranded list.
2. **A slow disk holds up the way out while the store rewrites its files.** With syncs of 4 seconds,
   exits and the roll call took 20 seconds or more.
3. **A way out can lead a lone guest into a restricted area.** With a fire exit from the lobby through a
   restricted loading bay, a guest with a canceled pass got into the bay. He was listed as stranded.
4. **Setting the clock back over midnight makes an expired pass good again,** and its guest is let in.
5. **A checked-out guest who badges deep in the building is on no list,** even during an evacuation.
   Their badge gets `way_out` at `vault`, and no report says that anyone is in `lab`.
6. **The session that's kept for the roll call can end early.** README.md gives it 30 days, but the
   library keeps 20 sessions for an account. After 21 more logins, the spare one got 401.
7. **`GET /healthz` says `ok` while the disk is full or failing,** when no entry can be saved.
