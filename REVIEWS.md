# Reviews

## 6 January 2027, at d94dd13
**No bug found.**

### What was tried
All of it ran against the built program, on Postgres.
- **An independent model,** for 10,000 random steps: booking, moving, assigning, canceling, quiet
  windows, hours, leave, free times and free tuners. The runs crossed a renewal in London, Santiago,
  Lord Howe and Kiritimati, and a change of the clocks in the first three. Nothing differed.
- **Races across two copies,** 60 times each. Moves raced for a contract's last tuning, for one tuner,
  and for each other's times. A move raced itself, a check-in, a cancel, an assignment, leave, and the
  deletion of its new window or contract. Each got a right answer, with its code.
- **Four `kill -9`s** while eight clients booked and moved 960 visits. None was lost or drawn twice.
- **Strangers, repeats and odd input:** other venues' and revoked tokens, reused idempotency keys,
  nanoseconds, leap seconds, the years 0 to 9999, and odd pitches, names, hours and page cursors.
- **Size:** 2,000 venues, 20,000 pianos, 200 tuners and 200,000 visits. No request that was timed
  took over 0.4 s.

### For the owner to decide
Each was seen, and follows from README.md or NOTES.md, but could hurt a user.
1. **A mistaken contract can't be put right once it has a visit,** even a canceled one. Enter 40
   tunings for 4, book one and cancel it: deleting the contract gets `has_visits`, and entering the
   right one gets `contract_overlaps`. The venue keeps 40 for the year. Likewise a piano that has had
   a visit can't be removed when it's sold, so it stays in the untuned report.
2. **Revoking a dispatcher's token may not shut them out.** One who had made a spare dispatcher's
   account went on working by its token. Any dispatcher can also issue a tuner's token, and record
   readings as that tuner.
3. **A missed visit can hide an untuned piano.** If nobody attends a venue's last tuning, the visit
   keeps it, and the report leaves that venue out until someone cancels the visit.
4. **A check-in has no deadline.** A tuner checked in to a concert visit that had been backdated four
   days, when the room had no quiet window. And a visit that's done after a renewal counts for the old
   year, so the report shows a piano that was just tuned as untuned.
5. **A manager can move or cancel a visit that has started,** until the tuner checks in. After such
   a move the visit vanishes from the tuner's list, their check-in gets 404, and the venue has lost no
   tuning for the wasted trip.
6. **A visit can be stuck in its contract year.** Moving one from 31 December to 3 January got
   `no_contract`, and then `allowance_spent` once the new year's tunings were booked. This is the open
   question in NOTES.md.
7. **Changing TIME_ZONE can leave a visit assigned outside its tuner's hours,** with no warning.

## 6 January 2027, a second review, at 142a3ac
**No bug found.**

### What was tried
This looked where the first review didn't. All of it ran against the built program, on Postgres.
- **The untuned report, against an independent model:** 250 venues in each of two zones, with
  contracts that renew yesterday, today or tomorrow, visits at every stage, and pages of 1, 7 and
  100. Nothing differed, and each tuner saw just their own visit, venue, room and piano.
- **Upgrades** from the first release (7efb005) and the one before moves (d1032a6), with the old
  build still serving, and then a rollback. Also a dump and restore. Nothing was lost, and old visits
  could be moved, released and completed.
- **1,375 cut database connections,** while six clients retried 1,620 writes with idempotency keys.
  Each was done once, and no `released` list was lost.
- **Races without a move,** across two copies, 150 times each. A booking raced the deletion of its
  window, piano or contract, a check-in raced a reassignment, and readings raced a cancel. Two
  overlapping contracts were entered, both of a visit's windows or overtimes were deleted, and two
  dispatchers revoked each other. Each got a right answer.
- **Crowds and size:** 100 writes at once for one venue or tuner, 1,260 shifts in a week, and over
  2,600 visits released by one change, which took 2 s. With 438,000 quiet windows and 97,000 rota
  entries, 100 requests at once for a month's free times took 2 s, and a week's leave for each of 200
  tuners took 7 s in all. None failed.
- **Odd settings, filters and bodies,** summer time up to the year 9997, and README.md's example.

### For the owner to decide
The seven above still stand. Each of these was seen, and breaks no written rule, but could hurt a user.

8. **Readings that were entered by mistake can't be withdrawn.** They can be replaced, but even the
   dispatcher's cancel gets `already_completed`. So readings on the wrong visit cost its venue a
   tuning, and take an untuned piano off the report for the year.
9. **Restoring a backup revives the tokens that were revoked since.** A tuner's token got 401 once it
   was revoked, and 200 after the restore. `GET /accounts` doesn't show who has a working token, and
   README.md doesn't say to revoke them again.
10. **Mistaken leave can't be undone.** Leave that was entered to March 2028 for March 2027 released
    all of a tuner's later visits, and deleting it gave none back. The visits no longer say whose they
    were, so the dispatcher has to have kept the first reply's `released`.
11. **Leave doesn't mention a visit that has just started.** A tuner was put on leave for the day just
    after a visit's start, without having checked in. `released` was empty, and the visit stayed
    `assigned`, so nothing tells the dispatcher that nobody is going.
12. **An assignment doesn't notice that the visit has moved.** A manager moved one from 2 to 9 March,
    and an assignment that followed got 200 for the 9th. The tuner was free then, but a dispatcher who
    was working from an earlier list only learns of the move by reading the reply's times.
13. **A request that no tuner can take still hides free times.** The only tuner starts at 09:00, and
    another venue asked for 08:30. That took 09:00, 09:30 and 10:00 out of the free times.
14. **Two slips get no warning.** An unknown filter is ignored, so `GET /visits?room_id=999` and
    `?to=…` list every visit, though other routes take those names. And with a DISPATCHER_TOKEN that
    ends in a newline, the server starts, and the token gets 401.
