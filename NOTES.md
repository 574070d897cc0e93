# Notes

## Open questions
SPEC.md is a short brief. These are the places where it could be read two ways, and what was chosen.

1. **What if the way out leads through a restricted area?** "Only with the host" and "never refused"
   then disagree. The way out wins: the door opens, and the guest is listed as stranded.
2. **What does "with the host" mean to a door reader?** The host is recorded in the area that the
   guest is entering, so the host badges first. There's no time window, so a host who left without
   badging counts as present until they badge again or reception signs them out.
3. **Which doors lead toward the exit?** The administrator says, by naming each door's inner and
   outer side. It isn't worked out from distances, or a new fire exit in a lab would turn the door
   into that lab into a way out.
4. **Who is stranded?** A guest who needs an escort and is in a restricted area without one, and also
   any guest who is still inside on a pass that has expired or been canceled.

## Rules that must always hold
1. A guest who needs an escort is let further into a restricted area only when the host who is
   responsible for them right now is there.
2. Nobody is locked in. A door toward the exit opens for any badge, and every area has a way out.
3. Everyone recorded as inside is on the roll call exactly once, and nobody else is.
4. Nobody is let in on an expired or canceled pass, an unknown badge, or after being dismissed.
5. A guest always has exactly one host, who changes only when a colleague accepts a handover.
6. A guest who is left alone in a restricted area is on the stranded list.
7. A badge stands for one person at a time.
