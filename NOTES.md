# Notes

## Open questions
None.

## What must always hold
Each of these holds even when requests race.

1. A venue never has more tunings booked for a class of piano than its contract now allows.
2. A visit costs its venue one tuning, from the right class, under the contract in force on its date.
   If it's canceled, the venue gets that one back, once.
3. A concert piano is never booked unless the room is promised silent for the whole visit.
4. Nobody but the tuner who attended records a visit's readings.
5. No tuner is sent to two visits at once, and no room has two tunings at once.
6. No venue sees or changes another's rooms, pianos, contracts or visits. Of a manager's replies, only
   the list of free times may depend on other venues' visits, and it shows only times.
7. Once a token is revoked or replaced, it does nothing more, even by a request that was on its way.
8. While the settings stay the same, no visit that has yet to start is assigned outside its tuner's
   working time.
9. While the settings stay the same, no assignment leaves a tuner less than the travel time between
   two venues.
10. Every time that's offered can be booked, if it's still ahead and neither the data nor the settings
    have changed.
11. A refused move changes nothing: the visit keeps its time and its tuner.
12. A visit that has been attended or canceled never moves.
13. A restore that follows README.md's steps ends every issued token. DISPATCHER_TOKEN still works,
    and a restart or an upgrade ends none.
14. Only the dispatcher's void gives back a completed visit's tuning, and only once.
15. A retired piano never has a visit that's still to be done.

## Other rules
- A visit's date is the local date on which it starts, even if it ends after midnight. It's fixed
  when the visit is booked or moved, so changing TIME_ZONE doesn't move it to another contract.
- A visit has started from the moment of its `starts_at`, whether or not its tuner has checked in. It's
  over from the moment of its `ends_at`, so another may start then.
- There's no deadline for assigning, checking in, recording readings, canceling or voiding. So a visit
  that nobody attends keeps its tuning until someone cancels it, however late that is.
- A contract's tunings can be corrected before it starts or after it has ended, and an ended contract
  still gets back the tuning of a visit that's canceled or voided. Unused tunings don't carry over.
- A contract that starts on February 29 ends on February 28.
- Any visit stops its piano and its contract from being deleted, even if it's canceled. One that has
  moved to another contract no longer counts for the first.
- Quiet windows that touch or overlap don't join, and none restricts when an ordinary piano is tuned.
- A concert visit needs a window until it's completed or canceled, but any that covers it will do. So
  to shorten a window, promise the shorter one first.
- A venue has no quota of quiet windows or canceled visits.
- A pitch is 20 to 20,000 Hz, with at most two decimal places. A correction replaces both readings.
- A name has 1 to 200 characters, none of them NUL, and needn't be unique.
- A new visit or quiet window has a random id of 15 digits, so that a manager can't count other
  venues' from their own. Those that start at the same time are listed in order of id. Everything
  else is numbered in order, so its id may show how many the firm had entered before, though not whose.
- Any dispatcher can issue anyone's token. It outlasts their own, even if it's for another
  dispatcher's account.
- Revoking a tuner's token leaves their visits assigned to them, for the dispatcher to hand on. They
  can still be assigned more, and count toward free times until their hours are emptied.
- Weekly hours read back as they were sent. Once they're set, the way back to every hour is 00:00 to
  24:00 on each day.
- A moment is in a tuner's weekly hours if the clock then shows a time in them. So when the clocks go
  back, a time that's shown twice counts both times, and can be offered twice. One that's skipped
  doesn't count, and hours on either side of it join.
- Leave outranks overtime, whichever was entered first. Entries may overlap, or be in the past.
- After TIME_ZONE changes, a visit that's no longer in working time is released by the next change to
  its tuner's hours or entries.
- A visit's own tuner is one of its free tuners, if assigning them again would be accepted.
