# Notes

## Open questions
None.

## What must always hold
1. A venue never has more tunings booked for a class of piano than its contract now allows, even when
   requests race.
2. A visit costs us one tuning, from the right class, under the contract in force on its date. If
   it's canceled, we get that one back, once.
3. A concert piano is never booked unless the room is promised silent for the whole visit.
4. Nobody but the tuner who attended records a visit's readings.
5. No tuner is sent to two visits at once, and no room has two tunings at once.
6. No other venue sees or changes our rooms, pianos, contracts or visits. Of a manager's replies,
   only the list of free times may depend on other venues' visits, and it shows only times.
7. Once a token is revoked or replaced, it does nothing more, even by a request that was on its way.

These hold while the settings stay the same, even when requests race:

8. No visit that has yet to start is assigned outside its tuner's working time.
9. No assignment leaves a tuner less than the travel time between two venues.
10. Every time that's offered can be booked, if it's still ahead and nothing has changed.

These hold even when requests race:

11. A refused move changes nothing: the visit keeps its time and its tuner.
12. A visit that has been attended or canceled never moves.

This holds if README.md's steps for restoring are followed:

13. A restore ends every issued token. DISPATCHER_TOKEN still works, and a restart or an upgrade
    ends none.

These hold even when requests race:

14. Only the dispatcher's void gives back a completed visit's tuning, and only once.
15. A retired piano never has a visit that's still to be done.

## Other rules
- A visit's date is the local date on which it starts, even if it ends after midnight. It's fixed
  when the visit is booked or moved, so changing TIME_ZONE doesn't move it to another contract.
- A visit can't be booked in the past.
- A new visit or quiet window has a random id of 15 digits, so that a manager can't count other
  venues' from their own. Those that start at the same time are listed in order of id.
- Venues, accounts, rooms, pianos, contracts and rota entries are numbered in order. So an id may
  show how many the firm had entered before it, though not whose.
- A visit may start at the moment that another ends, unless a tuner has to travel between them.
- The tuner who attended is the assigned tuner who checked in. From then on the visit can't be given
  to another.
- There's no deadline for assigning a visit, checking in or recording readings. Until the check-in
  its venue can cancel it and get the tuning back, however late that is.
- A visit that nobody attends keeps its tuning until someone cancels it.
- There's no deadline for a void, and it can't be undone. The tuning goes back to the contract that
  paid for it, even if that has ended.
- A `requested` or `assigned` visit can be moved by its venue's manager or the dispatcher, even once
  its time has passed. The new time has to be one that could be booked if the visit weren't there.
- A visit can't move into a contract year that has no tuning left for it, which gets
  `allowance_spent`. A date with no contract gets `no_contract`.
- Naming the time that a waiting visit already has changes nothing, even if that time has passed, or
  TIME_ZONE or its tuner's working time has changed since.
- A visit that the dispatcher moves keeps its tuner if they could be assigned it at the new time.
  Otherwise, and whenever a manager moves it, it goes back to `requested` with no tuner.
- A venue's contracts can't overlap. One that starts on February 29 ends on February 28.
- Unused tunings don't carry over to the next contract.
- A quiet window doesn't restrict when an ordinary piano is tuned.
- Quiet windows that touch or overlap don't join. A concert visit has to fit inside a single one.
- A quiet window can be withdrawn unless a concert visit that's neither completed nor canceled would
  be left without one, which gets `window_needed`. To shorten a window, promise the shorter one first.
- A venue has no quota of quiet windows or canceled visits.
- A piano is untuned until its readings are recorded, even if it's booked. The report then marks it
  `is_booked`.
- A visit is overdue from the moment of its `ends_at`, until it's completed or canceled. The report
  marks a piano `is_overdue` if it has such a visit under the current contract.
- The report lists a venue if one of its untuned pianos is overdue, or could be covered by its
  allowance. `covers_all` says whether that's enough for all of them that aren't booked.
- Of what the dispatcher enters, only a tuner's hours, a contract's tunings and whether a piano is
  retired can be edited.
- A contract's tunings can be corrected before it starts, or after it has ended.
- A piano or a contract can be deleted while it has no visit. A canceled visit counts, but not one
  that has moved to another contract.
- A pitch is 20 to 20,000 Hz, with at most two decimal places. A correction replaces both readings.
- A name has 1 to 200 characters, none of them NUL, and needn't be unique.
- Any dispatcher can issue anyone's token, which ends that person's own. A token that a dispatcher
  issued outlasts theirs, even if it's for another dispatcher's account.
- Revoking a tuner's token leaves their visits assigned to them, for the dispatcher to hand on. They
  can still be assigned more, and count toward free times until their hours are emptied.
- Weekly hours are written as HH:MM, and read back as they were sent. Once they're set, the way back
  to every hour is 00:00 to 24:00 on each day.
- A moment is in a tuner's weekly hours if the clock then shows a time in them. So when the clocks go
  back, a time that's shown twice counts both times, and can be offered twice. One that's skipped
  doesn't count, and hours on either side of it join.
- Leave outranks overtime, whichever was entered first. Entries may overlap, or be in the past.
- A visit has started from the moment of its `starts_at`, whether or not its tuner has checked in.
- After TIME_ZONE changes, a visit that's no longer in working time stays assigned until the next
  change to its tuner's hours or entries, which releases it.
- A visit's own tuner is one of its free tuners, if assigning them again would be accepted.
- `GET /rota-entries` without `tuner_id` lists all that the caller may read. A tuner who names
  another gets 404.
