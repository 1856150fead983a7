# Notes

## Open questions
- **Is every dispatcher trusted with everyone's token?** Here any dispatcher can issue anyone's, so
  they could sign in as a tuner and write readings, though that ends the tuner's own token. A token
  that they issued, even for a spare dispatcher's account, outlasts their own. Only the first
  dispatcher could be allowed to manage accounts instead.
- **How late may a tuner check in?** Here there's no limit, so that paperwork can follow the work. A
  visit can be assigned, checked into and recorded a year after its time, and until the check-in its
  venue can cancel it and get the tuning back. Both could stop at the visit's end instead.
- **Should a venue have a quota?** Here nothing limits its quiet windows or its canceled visits. A
  manager's script could add about 1,000 windows a second, which is some 30 GB a day, until their
  token is revoked. A limit would need the most that a real venue sends.
- **May a venue tell roughly how large the firm is?** Venues, accounts, rooms, pianos and contracts
  are numbered in order, so the id of a manager's own shows how many the firm had entered before it,
  though not whose. Only the dispatcher adds those, so they keep their short ids. They could be
  random instead, as visits' are.
- **Does "allowance left to cover them" mean all of a venue's untuned pianos, or any?** The report
  lists a venue if the allowance could cover at least one, and `covers_all` says whether it's enough
  for all of them.
- **Is a piano that's booked still "untuned"?** Here it is, until its readings are recorded. The
  report marks it `is_booked`.
- **How is it known which tuner "attended"?** Here the assigned tuner checks in, and from then on
  the visit can't be given to another.
- **Do two quiet windows that touch or overlap count as one?** Here they don't. The visit has to fit
  inside a single window.

## What must always hold
1. A venue never gets more tunings for a class of piano than its contract allows.
2. A visit costs us one tuning, from the right class, under the contract in force on its date. If
   it's canceled, we get that one back, once.
3. A concert piano is never booked unless the room is promised silent for the whole visit.
4. Nobody but the tuner who attended records a visit's readings.
5. No tuner is sent to two visits at once, and no room has two tunings at once.
6. No other venue sees or changes our rooms, pianos, contracts or visits.
7. Once a token is revoked or replaced, it does nothing more, even by a request that was on its way.

## Other rules
- A visit's date is the local date on which it starts, even if it ends after midnight. It's fixed
  when the visit is booked, so changing TIME_ZONE doesn't move it to another contract.
- A visit can't be booked in the past.
- A new visit or quiet window has a random id of 15 digits, so that a manager can't count other
  venues' from their own. Those that start at the same time are listed in order of id.
- A visit may start at the moment that another ends. No travel time is kept between a tuner's visits.
- A visit that nobody attends keeps its tuning until someone cancels it.
- A visit can't be moved. Cancel it, and book another.
- A venue's contracts can't overlap. One that starts on February 29 ends on February 28.
- Unused tunings don't carry over to the next contract.
- A quiet window doesn't restrict when an ordinary piano is tuned.
- A quiet window can be withdrawn unless a concert visit that's neither completed nor canceled would
  be left without one. To shorten a window, promise the shorter one first.
- Nothing that the dispatcher enters can be edited. A piano or a contract can be deleted until a
  visit has been booked for it, and even a canceled visit counts.
- A pitch is 20 to 20,000 Hz, with at most two decimal places. A correction replaces both readings.
- A name has 1 to 200 characters, none of them NUL, and needn't be unique.
- Revoking a tuner's token leaves their visits assigned to them, for the dispatcher to hand on. They
  can still be assigned more.
