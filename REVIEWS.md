# Reviews

## 6 January 2027, at d94dd13
**No bug found.**

### What was tried
All of it ran against the built program, on Postgres.
- **An independent model,** for 10,000 random steps: booking, moving, assigning, canceling, quiet
  windows, hours, leave, free times and free tuners. The runs crossed a renewal in London, Santiago,
  Lord Howe and Kiritimati, and a change of the clocks in the first three. Nothing differed.
- **Races across two copies,** 60 times each. Moves raced for a contract's last tuning, for one tuner,
  and for each other's times. A move raced itself, a check-in, a cancel, an assignment, leave, and the
  deletion of its new window or contract. Each got a right answer, with its code.
- **Four `kill -9`s** while eight clients booked and moved 960 visits. None was lost or drawn twice.
- **Strangers, repeats and odd input:** other venues' and revoked tokens, reused idempotency keys,
  nanoseconds, leap seconds, the years 0 to 9999, and odd pitches, names, hours and page cursors.
- **Size:** 2,000 venues, 20,000 pianos, 200 tuners and 200,000 visits. No request that was timed
  took over 0.4 s.

### For the owner to decide
Each was seen, and follows from README.md or NOTES.md, but could hurt a user.
1. **A mistaken contract can't be put right once it has a visit,** even a canceled one. Enter 40
   tunings for 4, book one and cancel it: deleting the contract gets `has_visits`, and entering the
   right one gets `contract_overlaps`. The venue keeps 40 for the year. Likewise a piano that has had
   a visit can't be removed when it's sold, so it stays in the untuned report.
2. **Revoking a dispatcher's token may not shut them out.** One who had made a spare dispatcher's
   account went on working by its token. Any dispatcher can also issue a tuner's token, and record
   readings as that tuner.
3. **A missed visit can hide an untuned piano.** If nobody attends a venue's last tuning, the visit
   keeps it, and the report leaves that venue out until someone cancels the visit.
4. **A check-in has no deadline.** A tuner checked in to a concert visit that had been backdated four
   days, when the room had no quiet window. And a visit that's done after a renewal counts for the old
   year, so the report shows a piano that was just tuned as untuned.
5. **A manager can move or cancel a visit that has started,** until the tuner checks in. After such
   a move the visit vanishes from the tuner's list, their check-in gets 404, and the venue has lost no
   tuning for the wasted trip.
6. **A visit can be stuck in its contract year.** Moving one from 31 December to 3 January got
   `no_contract`, and then `allowance_spent` once the new year's tunings were booked. This is the open
   question in NOTES.md.
7. **Changing TIME_ZONE can leave a visit assigned outside its tuner's hours,** with no warning.
