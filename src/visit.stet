// A visit to tune one piano, and who may change it once it's booked. Nothing here reads the
// database or the clock.
import error
import json { Json }
import sql { Row }
import time { Date }
import server/row_ids { Id }
import ./access { Contracts, Job, Pianos, Rooms, Venues }
import ./tuning { Class }

pub type Status = requested | assigned | canceled
pub Status is Json
pub Status is Row

pub data Visit is Json, Row {
  id: Int,
  venue_id: Id<Venues>,
  room_id: Id<Rooms>,
  piano_id: Id<Pianos>,
  class: Class,
  contract_id: Id<Contracts>,
  day: Date,
  starts_at: Moment,
  ends_at: Moment,
  status: Status,
  tuner_id: Int?,
}

pub type Action = assign(Int) | cancel

pub table Refusal  | http_status: u16 | message: error.Sentence {
  not_allowed      | 403              | "You may not do that to this visit."
  already_canceled | 409              | "The visit has been canceled."
}

// Returns the visit as it is once `by` has taken the action.
pub fn Visit.after(self, by: Job, action: Action) -> Visit fails Refusal {
  // It stays the visit that was booked, so it can't move to another time, class or contract.
  claim if succeeds {
    result == Visit { ..self, status: result.status, tuner_id: result.tuner_id }
  }

  // A tuning that was given back is never drawn again by the same visit.
  claim if @status == :canceled { fails }

  // Only the dispatcher chooses the tuner.
  claim if succeeds and result.tuner_id != @tuner_id { by == :dispatcher }

  // Only its own venue or the dispatcher can cancel it, and both can until the tuner arrives.
  claim if succeeds and result.status == :canceled {
    action == :cancel and (by == :dispatcher or by == :manager(@venue_id))
  }

  claim if action == :cancel
      and @status is :requested | :assigned
      and (by == :dispatcher or by == :manager(@venue_id)) {
    succeeds and result.status == :canceled
  }

  if not @allows(by, action) { fail Refusal.not_allowed }
  if @status == :canceled { fail Refusal.already_canceled }

  match action {
    :assign(tuner_id) => Visit { ..self, status: :assigned, tuner_id }
    :cancel => Visit { ..self, status: :canceled }
  }
}

fn Visit.allows(self, by: Job, action: Action) -> Bool {
  match by {
    :dispatcher => true
    :manager(venue_id) => venue_id == @venue_id and action is :cancel
    :tuner(_) => false
  }
}
