# Escorted Visitor Passes

This is an HTTP service for an office's front desk. It keeps a guest who needs an escort out of
restricted areas unless their host leads the way, and it knows who is inside when the alarm sounds.

Reception issues day passes, and door readers report each badge, which is called a *swipe*. The
service decides each entry, never refuses a way out, and follows who is in which area. Hosts can
hand guests over to each other. Any employee can read the roll call or the list of stranded guests,
and can tick people off as safe in an evacuation. NOTES.md has the rules that must always hold, and
the finer points.

## Running it
Build the server and start it:

```sh
stet build
TIME_ZONE=Europe/Berlin ADMIN_NAME=olive ADMIN_PASSWORD='a long password' tmp/main
```

`TIME_ZONE` is the office's, and says when a day ends. `ADMIN_NAME` is an owner's login. If it's new,
an account is made for it, with `ADMIN_PASSWORD`. `HOST`, `PORT` and `DATA` default to 127.0.0.1, 8080
and data/. Each start logs a lower `max_running` than was set, which is expected.

Then run this in another terminal, with bash, curl and python3. The owner describes a building, takes
a guest into its lab, and leaves him there. Each comment says what that call's answer shows.

```sh
call() { curl -s -X "$2" "127.0.0.1:8080$3" -H "Authorization: Bearer $1" ${4:+--json "$4"}; echo; }
field() { python3 -c "import json, sys; print(json.load(sys.stdin)['$1'])"; }

login=$(curl -s 127.0.0.1:8080/login --json '{"name": "olive", "password": "a long password"}')
token=$(echo "$login" | field token)
olive=$(echo "$login" | field id)

call $token PUT /plan '{
  "areas": {"lobby": {"name": "Lobby", "is_restricted": false},
            "lab": {"name": "Lab", "is_restricted": true}},
  "doors": {"front": {"inner": "lobby", "outer": "outside"},
            "lab-door": {"inner": "lab", "outer": "lobby"}}}'
reader=$(call $token POST /doors/lab-door/key | field key)
call $token PUT /people/$olive/badge '{"badge": "S1"}'
call $token POST /passes '{"name": "Gus", "badge": "V1", "host": "'$olive'", "needs_escort": true}'

call $reader POST /swipes '{"badge": "V1", "direction": "inward"}'   # no_escort
call $reader POST /swipes '{"badge": "S1", "direction": "inward"}'   # allowed
call $reader POST /swipes '{"badge": "V1", "direction": "inward"}'   # allowed
call $reader POST /swipes '{"badge": "S1", "direction": "outward"}'  # way_out
call $token GET /stranded                                            # Gus, in the lab
call $token GET /roll-call                                           # Gus and olive
```

## A drill
Going on from there, Gus is in the lab and the owner is in the lobby when the alarm sounds. Any
employee may start the evacuation and tick people off, but it takes reception to close it.

```sh
gus=$(call $token GET /stranded | python3 -c "import json, sys; print(json.load(sys.stdin)['people'][0]['id'])")

call $token POST /evacuations                       # Gus and olive are missing
call $token PUT /evacuations/current/safe/$olive    # she's at the assembly point
call $token GET /evacuations/current                # Gus is missing, and was last seen in the lab
call $token POST /evacuations/current/close         # still_missing
call $token PUT /evacuations/current/safe/$gus      # he's been found
call $token POST /evacuations/current/close         # signs both of them out
call $token GET /roll-call                          # nobody
call $token GET /evacuations                        # the fire log
```

**Close it before you let people back in.** While it's open, whoever badges in is missing again.

- **The list** has everyone on the roll call at the start, and anyone whom a reader records inside
  before it's closed. Nobody leaves it. Only a tick makes someone safe: badging out, a sign-out and a
  check-out don't.
- **A tick** doesn't change the roll call, and a second one keeps the first one's details. Any later
  swipe that leaves the person recorded inside ends it, even a refused one or a way out. Someone who
  is safe is no escort, and isn't on the stranded list.
- **A tick that can't be taken in its turn** gets 503 `out_of_turn`, and changes nothing. That's when
  it was held up for about a second or more, as when a save ahead of it fails, or a slow disk stops the
  server while it rewrites its files. It can go on for a second after the hold-up. A tick that only
  waits for its own save isn't refused.
- **After an error or no answer,** read the list, since a failing disk may have saved the tick. If
  they're missing and still with you, tick them again. Don't let a client retry by itself, because a
  new tick outlasts any swipe before it.
- **Closing** signs out everyone who is safe, and leaves passes, badges and offers alone. If anyone
  is missing it takes `{"force": true}`, and they stay where they're recorded. The evacuation is then
  kept for good, with its lines as they stood.

An evacuation has `id`, `started_at`, `started_by`, the counts `missing` and `safe`, `people` and,
once closed, `closed_at` and `closed_by`. Each of its `people` is a line of the roll call, with a
`status` and, if that's `safe`, `ticked_at` and `ticked_by`. Someone who is off the roll call has the
`area` `outside`, and no `seen_at`. The missing who are inside come first, then the other missing and
then the safe, each by area, name and id.

## Forgetting a guest's name
If a guest asks for their name not to be kept, reception checks them out and then forgets it. It
can't be undone. Going on from the drill:

```sh
call $token POST /passes/$gus/forget      # not_checked_out, as for an expired or canceled pass
call $token POST /passes/$gus/check-out
call $token POST /passes/$gus/forget
call $token GET /passes/$gus              # the same pass, with the name Former guest
```

It goes by the pass, so a guest who came three times has three to forget. `GET /passes` doesn't list
those that are checked out, so keep a note of their ids.

**What to tell the guest**
- **At once,** their pass and any open evacuation say `Former guest`. The rest of the pass stays, so
  it's still known that there was a visit, on which day and to whom.
- **The fire log keeps their name for good** if they were on the list of an evacuation that had
  already been closed, as Gus was here. Forgetting still succeeds, but a closed one never changes.
  So reception and the roles over it can still read the name there, and it stays in the data files.
  To find out, look for the pass's id in the evacuations that were open at any time during their
  visit.
- **Otherwise it can stay in the data files for up to two days.** It's one day, unless the pass was
  issued or an evacuation started with an `idempotency-key` in the day before. That takes a running
  server with a working disk, so add any time without one. After a key, also add any time by which the
  clock is set back. The disk blocks that the files no longer use aren't wiped.
- **Backups keep it.** Any that was made before it left the files has it until that backup is deleted.
  Restoring one from before it was forgotten shows the name again, so forget it again then.

## Routes
The roles are `host`, `reception`, `admin` and `owner`, and each may do what those before it may.
Bodies are JSON, and an error is `{"error": code, "message": text}`.

| Who | Route | Body | What it does |
|-|-|-|-|
| anyone | `POST /join` | `code`, `password` | Accepts an invitation |
| anyone | `POST /login` | `name`, `password` | Returns a bearer `token` |
| anyone | `GET /healthz` | | Says that the server is running, but not that it can save |
| host | `POST /logout` | | Ends the session |
| host | `PUT /password` | `old_password`, `password` | Changes it, and returns a new `token` |
| host | `GET /roll-call` | | Everyone inside, by area and name |
| host | `GET /stranded` | | Guests to fetch, with `lacks_escort` and their `pass`'s status |
| host | `POST /evacuations` | | Starts one, or gets 409 `already_open` |
| host | `GET /evacuations/:id` | | Shows it, but a closed one only to reception. In each of these routes, `current` stands for the open one's id |
| host | `PUT`, `DELETE /evacuations/:id/safe/:person` | | Ticks off someone on its list, or undoes that. A closed one gets 409 `closed` |
| host | `GET /staff`, `GET /plan` | | The employees, and the building |
| host | `GET /passes`, `GET /passes/:id` | | The caller's guests, or all for reception. The list has those not checked out, and takes `limit`, and `from` for a page's `next` |
| host | `PUT /passes/:id/handover` | `to` | Offers a guest to a colleague |
| host | `POST /passes/:id/handover/accept` | | Takes the guest over |
| host | `DELETE /passes/:id/handover` | | Withdraws or declines the offer |
| reception | `POST /passes` | `name`, `badge`, `host`, `needs_escort` | Issues a pass for today |
| reception | `POST /passes/:id/cancel` | | Stops any more entries |
| reception | `POST /passes/:id/check-out` | | Ends the visit, and frees the badge |
| reception | `POST /passes/:id/forget` | | Replaces the guest's name with `Former guest`, or gets 409 `not_checked_out` |
| reception | `PUT`, `DELETE /people/:id/badge` | `badge` | Gives or takes a badge. The id is an employee's or a pass's |
| reception | `POST /people/:id/sign-out` | | Records that someone left without badging |
| reception | `POST /evacuations/:id/close` | `force`, or no body | Closes it, or gets 409 `still_missing` or `closed` |
| reception | `GET /evacuations` | | All of them, newest first, without `people` |
| admin | `PUT /plan` | `areas`, `doors` | Replaces the whole plan, of up to 2 MiB |
| admin | `POST`, `DELETE /doors/:id/key` | | Issues or revokes the `key` of a door's reader |
| admin | `POST /staff` | `login`, `name`, `role` | Adds an employee, and returns their invitation's `code` |
| admin | `POST /staff/:id/invitation` | | Ends their password, and returns a new `code`. If they're dismissed, it changes nothing and gets 409 `dismissed` |
| admin | `PUT /staff/:id/role` | `role` | Changes their role |
| admin | `POST /staff/:id/dismiss`, `/reinstate` | | Ends or restores their access |
| a door's key | `POST /swipes` | `badge`, `direction` | Decides, and records, one badge |

**Doors.** The plan says which way is out, by naming each door's two sides. `inward` is from its
`outer` side to its `inner` one, and `outward` is toward the exit. A door with
`"is_sideways": true`, as between two labs, is an entry in both directions.

**The plan's size.** Whatever `GET /plan` returns can be sent back unchanged. It has every door's
`is_sideways`, so it may be larger than what was sent. A plan gets 413 `too_large`, and changes
nothing, if it's over 2 MiB (2,097,152 bytes) either as it's sent or as it would be read. Any that's
sent in 1 MiB fits.

**Passes.** A pass is good until midnight at the office. A guest is *stranded* if they're in a
restricted area without an escort that they need, or are still inside on a pass that has expired or
been canceled.

**Escorts.** A guest who needs an escort enters a restricted area only within 120 seconds after
their host's latest swipe, which has to have opened the same door in the same direction. One swipe
serves all of that host's guests, and a host who is already in the room badges at the door again.
The stranded list and handovers go by where people are recorded, with no time limit, so a long
meeting strands nobody.

**Readers.** A swipe's answer is `{"open": …, "reason": …, "is_saved": …}`. The reason is `way_out`,
`allowed`, `no_escort`, `pass_expired`, `pass_canceled`, `dismissed` or `unknown_badge`. Set up each
reader so that, without a 200 within about 3 seconds, it opens toward the exit and stays shut
otherwise, since the service can't open a door while it's down or stalled.

**Unsaved exits.** The way out opens even if the exit can't be saved within 2 seconds, and the answer
then has `is_saved: false`. The server remembers such an *unsaved exit*, and the next swipe that can be
saved, at any door, counts it first.

## For administrators
The owner whom `ADMIN_NAME` names when the server starts is the *named owner*. They alone may
dismiss, reinstate, invite again and change the role of other owners, and nobody may do those to
them, not even they themselves. If it names no current owner, nobody has that power, since naming an
existing account never promotes or reinstates it.

- **To take over from a named owner who has left,** restart with `ADMIN_NAME` set to the login of
  another current owner who can log in, or to a new login with a new `ADMIN_PASSWORD`. Then log in as
  that owner and dismiss the old one. Keep the new name for later starts.
- **When you dismiss an administrator or an owner, replace the door keys that they issued,** with
  `POST /doors/:id/key`. Those keys go on working until you do. If you don't know which they are,
  replace them all.
- **Keep a session open for the roll call,** since nobody can log in while the disk is failing.
  It ends after 30 days, or once that account has 20 newer ones, so log in again before then.

## Limits
**The service knows only what the readers tell it.**
- A host who slips out without badging stays recorded in the room, until they badge again or reception
  signs them out. Meanwhile their guest there isn't listed as stranded.
- An unknown badge, such as that of a guest who has been checked out, opens the way out but puts nobody
  on any list, even during an evacuation.
- Nothing checks that a way out has a working reader. One whose key is revoked gets 401, so its door
  opens only if the reader is set up to, and those exits aren't recorded.

**A disk that's full or failing keeps nobody in, but stops most other things.**
- Entries, logins and changes to an evacuation, including its start, get an error. The roll call and
  the other lists can still be read in a session that's already open.
- `GET /healthz` says `ok` even while nothing can be saved. A restart then loses the unsaved exits, so
  mend the disk and swipe a badge before you restart.
- A lost exit leaves its maker recorded where they were. That can hide a stranded guest, let a guest
  follow the host's earlier entry for the rest of its 120 seconds, or bring back a tick that it had
  ended.
- If the store's journal is cut short after a crash, the server starts without the lost records.

**A slow disk can make the records wrong, or stall the server.**
- An entry that's saved counts even if the reader gave up waiting. So a host can be recorded beyond a
  door that stayed shut, and their guest can then go in alone without being listed as stranded.
- The store rewrites its files a minute after each start, and then about every eight hours. If the disk
  is slow just then, the server stalls and answers nothing, not even an exit or the roll call. It also
  stalls if a write fails while an earlier save is still waiting, until that save ends.
- If a sign-out and an exit both arrive while the server is stalled, they count in either order. So
  the sign-out can drop a later exit, or miss an earlier one.

**The server's clock is trusted.**
- Setting it back to the day of an expired pass makes that pass good again.
- If an `idempotency-key` was used, a forgotten name can outstay its two days in the data files by as
  long as the clock is set back.

**Clients have to allow for these.**
- A tick that's pipelined behind other calls, or queued in a proxy, counts as arriving when the
  server reads it, so it can outlast a swipe that was made meanwhile. Send ticks on connections of
  their own, or each after the last one's answer.
- The server closes a connection after any call that took over a second, which drops whatever was
  pipelined behind it.
- Calls aren't queued, so any of them gets 503 `unavailable` if the server has no room to run it. That
  usually takes thousands at once.
- An account keeps 20 sessions, so more logins end the oldest early, even the spare one for the roll
  call.
- If an evacuation's start was answered with over 1 MiB, repeating its `idempotency-key` gets 409
  `already_done`. Read `GET /evacuations/current` instead.

## What's proved, and what's only tested
The proofs take the libraries at their word, including the store, sign-in and HTTP. They cover calls
that return, and not one that panics or runs out of time. They go by where people are recorded, which
the limits above can make wrong.

**These are proved.**
- A swipe that's known to be toward the exit is always told to open, and never gets an error. A stored
  plan always has a way out of every area.
- Any other door opens only for a current employee, or for a guest whose pass is good. A guest who
  needs an escort enters a restricted area only within 120 seconds after their current host opened
  that door in that direction.
- A swipe is decided on what the reader sent, and that decision records the badge's holder on the side
  where they end up. It moves anyone else only to where an unsaved exit of theirs led.
- The roll call has everyone recorded as inside exactly once, and nobody else. The stranded list has
  just the stranded guests who aren't safe in an evacuation.
- Everyone recorded as inside is on the open evacuation's list, and stays there until it's closed. A
  decision that leaves someone inside makes them missing, and closing signs out just those who are
  safe.
- A guest's host changes only at the call of the colleague to whom they were offered. Accepting never
  leaves the guest without an escort that they need.
- A pass keeps its day and its need for an escort, and a cancellation or a check-out is final.
- The only change to a name is a checked-out guest's becoming `Former guest`.
- Staff can end or restore a login, change its role or end its password only for someone of a lower
  role. Just the named owner gets past that rule, and never for their own account.
- For a host, no badge's code makes a difference to a pass, a line of the staff list or the stranded
  list, the roll call or an evacuation's report.

**These are checked on every change,** as the server runs.
- A badge has one holder. Only reception gives out a pass or a badge, has a name forgotten or closes an
  evacuation, and only an administrator changes the plan.
- Only a reader records someone as inside, and only a reader or reception records them as gone.
- Nobody is in an area that doesn't exist, and a closed evacuation never changes.

**These are only tested,** mostly by running the real server with simulated crashes, races and disk
faults, and by comparing it with plain models of the office and its accounts.
- Each route saves what it was asked to, and answers with the right reason, fields and order.
- Each route is open to just the right roles, and passes the caller's real role to the views.
- Each key is for the right door, a day ends at midnight, and invitations, dismissals and finding the
  named owner work as described.
- The way out's answer arrives whole and within seconds, and saved records survive a crash.
- The right unsaved exits are remembered or dropped, and each counts in its turn among the ticks.
- Only a tick makes someone safe, and one that was held up doesn't outlast a later swipe.
- A forgotten name leaves the data files in time, and isn't in the answer to a repeated call.
- Whatever `GET /plan` returns can be sent back, and each call of an evacuation of 10,000 people takes
  under 2 seconds.

To check all of this, run `stet prove --thorough` and then `stet test --thorough --scripts`.
`stet prove --list-claims` prints the claims in full.
