# Notes

## Open questions
- **Does "allowance left to cover them" mean all of a venue's untuned pianos, or any?** The report
  lists a venue if the allowance could cover at least one, and `covers_all` says whether it's enough
  for all of them.
- **Is a piano that's booked still "untuned"?** Here it is, until its readings are recorded. The
  report marks it `is_booked`.
- **How is it known which tuner "attended"?** Here the assigned tuner checks in, and from then on
  the visit can't be given to another.
- **Do two quiet windows that touch or overlap count as one?** Here they don't. The visit has to fit
  inside a single window.

## What must always hold
1. A venue never gets more tunings for a class of piano than its contract allows.
2. A visit costs us one tuning, from the right class, under the contract in force on its date. If
   it's canceled, we get that one back, once.
3. A concert piano is never booked unless the room is promised silent for the whole visit.
4. Nobody but the tuner who attended records a visit's readings.
5. No tuner is sent to two visits at once, and no room has two tunings at once.
6. No other venue sees or changes our rooms, pianos, contracts or visits.
