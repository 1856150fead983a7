// Decides whether a tuner is free for a visit. Nothing here reads the database or the clock.
import error
import sql { Row }
import server/row_ids { Id }
import ./access { Venues }
import ./periods { Period }
import ./working_time { Entry, WorkingTime }

// The least gap between a tuner's visits at different venues.
pub data Travel { time: Duration } where time >= 0s

// Where and when a visit needs a tuner.
pub data Appointment is Row { venue_id: Id<Venues>, period: Period }

fn Appointment.clashes_with(self, other: Appointment, travel: Travel) -> Bool {
  claim result == (gap(self, other) < 0 or is_too_close(self, other, travel))

  least_gap = if @venue_id == other.venue_id { 0s } else { travel.time }
  other.period.starts_at - @period.ends_at < least_gap
    and @period.starts_at - other.period.ends_at < least_gap
}

// In microseconds. It's negative if they overlap.
spec fn gap(a: Appointment, b: Appointment) -> Int {
  max(
    a.period.starts_at.micros() - b.period.ends_at.micros(),
    b.period.starts_at.micros() - a.period.ends_at.micros(),
  )
}

spec fn is_too_close(a: Appointment, b: Appointment, travel: Travel) -> Bool {
  a.venue_id != b.venue_id and gap(a, b) < travel.time.micros()
}

// `visits` leaves out those that are canceled, and the one that's being assigned.
pub data Tuner { id: Int, working: WorkingTime, visits: List<Appointment> }

pub table Refusal | message: error.Sentence {
  off_duty        | "That tuner isn't working for the whole of the visit."
  tuner_busy      | "That tuner has another visit then."
  no_travel_time  | "That tuner wouldn't have time to travel between venues."
}

pub fn Tuner.refusal(self, wanted: Appointment, travel: Travel) -> Refusal? {
  spec is_on_duty = every at: Moment {
    if wanted.period.starts_at <= at < wanted.period.ends_at { @working.includes(at) }
  }

  spec is_busy = any other in @visits { gap(other, wanted) < 0 }
  spec is_rushed = any other in @visits { is_too_close(other, wanted, travel) }

  // The reason is the first that applies, and nothing else is refused.
  claim (result == some(:off_duty)) == not is_on_duty
  claim (result == some(:tuner_busy)) == (is_on_duty and is_busy)
  claim (result == some(:no_travel_time)) == (is_on_duty and not is_busy and is_rushed)
  claim (result is none) == (is_on_duty and not is_busy and not is_rushed)

  if not @working.covers(wanted.period) { return :off_duty }
  if @visits.any(other => other.period.overlaps(wanted.period)) { return :tuner_busy }
  if @visits.any(other => other.clashes_with(wanted, travel)) { return :no_travel_time }
  none
}

// The harm to a tuner: whichever moment of the visit they're at, they needn't be at another visit
// then, or at another venue sooner than they could travel there or back.
pub proof fn nobody_is_in_two_places(
  tuner: Tuner,
  wanted: Appointment,
  travel: Travel,
  here: Moment,
  there: Moment,
) {
  claim if tuner.refusal(wanted, travel) is none
      and wanted.period.starts_at <= here < wanted.period.ends_at {
    every other in tuner.visits {
      if other.period.starts_at <= there < other.period.ends_at {
        here != there and (other.venue_id == wanted.venue_id or (here - there).abs() > travel.time)
      }
    }
  }
}

// The harm of a call while they're away: no moment of a visit that's accepted is in their leave, or
// outside both their hours and their overtime.
pub proof fn time_off_is_kept(
  weekly: [Period],
  entries: [Entry],
  tuner: Tuner,
  wanted: Appointment,
  travel: Travel,
  at: Moment,
) {
  claim if identical(tuner.working, WorkingTime(weekly, entries))
      and tuner.refusal(wanted, travel) is none
      and wanted.period.starts_at <= at < wanted.period.ends_at {
    (every entry in entries {
      if entry.period.starts_at <= at < entry.period.ends_at { entry.kind != :leave }
    })
      and ((any shift in weekly { shift.starts_at <= at < shift.ends_at })
        or (any entry in entries { entry.period.starts_at <= at < entry.period.ends_at }))
  }
}

// The firm's tuners, and the visits at any venue that are waiting for one.
pub data Staff { tuners: List<Tuner>, requested: List<Appointment>, travel: Travel }

pub fn Staff.can_spare_a_tuner(self, wanted: Appointment) -> Bool {
  spec rivals =
    @requested.count(other => gap(other, wanted) < 0 or is_too_close(other, wanted, @travel))
  claim result == (@tuners.count(tuner => tuner.refusal(wanted, @travel) is none) > rivals)

  // A time is never offered when nobody at all could take it.
  claim if result {
    any tuner in @tuners { tuner.refusal(wanted, @travel) is none }
  }

  @tuners.count(tuner => tuner.refusal(wanted, @travel) is none)
    > @requested.count(other => other.clashes_with(wanted, @travel))
}
