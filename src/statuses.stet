// What a visit's status means to a statement. Each function picks some of `visits`, so that other
// modules' SQL needn't name a status. Only the migrations in database.stet spell these out again.
import sql { Rows }
import ./access { Visits }

// A visit stands until it's canceled. Till then it uses a tuning, and takes up its room and its
// tuner, even once it's completed.
pub fn standing(visits: Rows<Visits>) -> Rows<Visits> { visits.where("status <> 'canceled'") }

// These need their quiet window, and stop their piano from being retired, however late they are.
pub fn still_to_do(visits: Rows<Visits>) -> Rows<Visits> {
  visits.where("status not in ('completed', 'canceled')")
}

// These are waiting for a tuner.
pub fn requested(visits: Rows<Visits>) -> Rows<Visits> { visits.where("status = 'requested'") }

// These have a tuner who hasn't checked in.
pub fn assigned(visits: Rows<Visits>) -> Rows<Visits> { visits.where("status = 'assigned'") }

// These have readings, so their piano counts as tuned.
pub fn completed(visits: Rows<Visits>) -> Rows<Visits> { visits.where("status = 'completed'") }
