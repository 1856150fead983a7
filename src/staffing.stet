// Decides whether a tuner is free for a visit. Nothing here reads the database or the clock.
import error
import sql { Row }
import server/row_ids { Id }
import ./access { Venues }
import ./periods { Period }
import ./working_time { WorkingTime }

// The least gap between a tuner's visits at different venues.
pub data Travel { time: Duration } where time >= 0s

// Where and when a visit needs a tuner.
pub data Appointment is Row { venue_id: Id<Venues>, period: Period }

fn Appointment.clashes_with(self, other: Appointment, travel: Travel) -> Bool {
  least_gap = if @venue_id == other.venue_id { 0s } else { travel.time }
  other.period.starts_at - @period.ends_at < least_gap
    and @period.starts_at - other.period.ends_at < least_gap
}

// `visits` leaves out those that are canceled, and the one that's being assigned.
pub data Tuner { id: Int, working: WorkingTime, visits: List<Appointment> }

pub table Refusal | message: error.Sentence {
  off_duty        | "That tuner isn't working for the whole of the visit."
  tuner_busy      | "That tuner has another visit then."
  no_travel_time  | "That tuner wouldn't have time to travel between venues."
}

pub fn Tuner.refusal(self, wanted: Appointment, travel: Travel) -> Refusal? {
  if not @working.covers(wanted.period) { return :off_duty }
  if @visits.any(other => other.period.overlaps(wanted.period)) { return :tuner_busy }
  if @visits.any(other => other.clashes_with(wanted, travel)) { return :no_travel_time }
  none
}

// The firm's tuners, and the visits at any venue that are waiting for one.
pub data Staff { tuners: List<Tuner>, requested: List<Appointment>, travel: Travel }

pub fn Staff.can_spare_a_tuner(self, wanted: Appointment) -> Bool {
  @tuners.count(tuner => tuner.refusal(wanted, @travel) is none)
    > @requested.count(other => other.clashes_with(wanted, @travel))
}
