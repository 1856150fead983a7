// A visit to tune one piano, and who may change it once it's booked. Nothing here reads the
// database or the clock.
import error
import json { Json }
import sql { Row }
import time { Date }
import server/row_ids { Id }
import ./access { Contracts, Job, Pianos, Rooms, Venues }
import ./booking { Booking }
import ./periods { Period }
import ./staffing { Appointment }
import ./tuning { Class }

pub type Status = requested | assigned | attended | completed | canceled
pub Status is Json
pub Status is Row

pub type Hertz = Decimal(2)

// The range of hearing.
pub type Pitch = Hertz where 20 <= it <= 20_000

pub data Visit is Row {
  id: Int,
  venue_id: Id<Venues>,
  room_id: Id<Rooms>,
  piano_id: Id<Pianos>,
  class: Class,
  contract_id: Id<Contracts>,
  day: Date,
  starts_at: Moment,
  ends_at: Moment,
  status: Status,
  tuner_id: Int?,
  pitch_before: Pitch?,
  pitch_after: Pitch?,
  utc_offset: Duration? = none,  // This decided its `day`. The first release didn't store one.
}

pub Visit is Json { skip utc_offset }
pub Visit is row_ids.Searchable { skip utc_offset }

pub fn Visit.period(self) -> Period { Period { starts_at: @starts_at, ends_at: @ends_at } }

pub fn Visit.appointment(self) -> Appointment {
  Appointment { venue_id: @venue_id, period: @period() }
}

// Whether it can still be assigned or moved.
pub fn Visit.is_waiting(self) -> Bool { @status is :requested | :assigned }

pub data Readings is Json { pitch_before: Pitch, pitch_after: Pitch }

// A visit's new time, which is `booked` as if the visit weren't there. If `is_tuner_free`, its
// tuner could be assigned it then.
pub data Move { booked: Booking, utc_offset: Duration, is_tuner_free: Bool }

// `void` cancels a completed visit.
pub type Action = assign(Int) | release | check_in | record(Readings) | cancel | void | move(Move)

pub table Refusal   | http_status: u16 | message: error.Sentence {
  not_allowed       | 403              | "You may not do that to this visit."
  not_started       | 409              | "The visit hasn't started yet."
  not_attended      | 409              | "Check in before you record readings."
  not_completed     | 409              | "Only a completed visit can be voided."
  already_attended  | 409              | "The tuner has already checked in."
  already_completed | 409              | "The visit has been completed."
  already_canceled  | 409              | "The visit has been canceled."
}

// Returns the visit as it is once `by` has taken the action.
pub fn Visit.after(self, by: Job, action: Action, now: Moment) -> Visit fails Refusal {
  spec is_its_tuner = by is :tuner(id) and @tuner_id == some(id)
  spec was_attended = @status is :attended | :completed
  spec is_waiting = @status is :requested | :assigned
  spec may_cancel = by == :dispatcher or by == :manager(@venue_id)
  spec may_move = may_cancel

  // It stays the visit that was booked, and only a move gives it another time or contract.
  claim if succeeds and action is not :move(_) {
    result == Visit {
      ..self,
      status: result.status,
      tuner_id: result.tuner_id,
      pitch_before: result.pitch_before,
      pitch_after: result.pitch_after,
    }
  }

  // Its own venue or the dispatcher can move it until the check-in. After that they're told why
  // not.
  claim if action is :move(_) {
    succeeds == (may_move and is_waiting)
      and (may_move or fails Refusal.not_allowed)
      and (if may_move and @status == :attended { fails Refusal.already_attended })
      and (if may_move and @status == :completed { fails Refusal.already_completed })
      and (if may_move and @status == :canceled { fails Refusal.already_canceled })
  }

  // It takes the time, date and contract that were booked, and keeps its tuner just if the
  // dispatcher moved it and they're free. Nothing else changes.
  claim if succeeds and action is :move(to) {
    result == Visit {
      ..self,
      contract_id: to.booked.contract_id,
      day: to.booked.request.day,
      starts_at: to.booked.period.starts_at,
      ends_at: to.booked.period.ends_at,
      utc_offset: to.utc_offset,
      status: if by == :dispatcher and to.is_tuner_free { @status } else { :requested },
      tuner_id: if by == :dispatcher and to.is_tuner_free { @tuner_id } else { none },
    }
  }

  // The harm to the record: once a visit is attended or canceled, no action changes when it was or
  // who paid for it.
  claim if succeeds and not (is_waiting and result.is_waiting()) {
    (result.period(), result.day, result.contract_id) == (@period(), @day, @contract_id)
  }

  // The harm to a tuner: a venue never leaves them expected at a time that they weren't given.
  claim if succeeds and by != :dispatcher and result.tuner_id is not none {
    result.period() == @period()
  }

  // Only the tuner who attended writes readings, and theirs are kept as they gave them.
  claim if succeeds and (result.pitch_before, result.pitch_after) != (@pitch_before, @pitch_after) {
    is_its_tuner and was_attended
  }

  claim if action is :record(given) and is_its_tuner and was_attended {
    succeeds
      and result.status == :completed
      and result.pitch_before == some(given.pitch_before)
      and result.pitch_after == some(given.pitch_after)
  }

  // A piano only counts as tuned once they have.
  claim if succeeds and (action is :record(_) or result.status == :completed) {
    action is :record(_) and is_its_tuner and was_attended
  }

  // A visit only counts as attended if its own tuner checked in, once it had started.
  claim if succeeds and not was_attended and result.status is :attended | :completed {
    action == :check_in and is_its_tuner and now >= @starts_at and result.status == :attended
  }

  // Its tuner can check in once it has started, and nobody else ever can.
  claim if action == :check_in {
    succeeds == (is_its_tuner and is_waiting and now >= @starts_at)
      and (fails or result == Visit { ..self, status: :attended })
  }

  // The dispatcher can assign it until the check-in, and it goes to the tuner who was named.
  claim if action is :assign(named) {
    succeeds == (by == :dispatcher and is_waiting)
      and (fails or result == Visit { ..self, status: :assigned, tuner_id: named })
  }

  // The dispatcher can release it, which only takes its tuner away if it hasn't started.
  claim if action == :release { succeeds == (by == :dispatcher and is_waiting) }
  claim if action == :release and succeeds {
    result
      == if now < @starts_at { Visit { ..self, status: :requested, tuner_id: none } } else { self }
  }

  // Only the dispatcher chooses the tuner, and nobody takes over another's attendance. A move can
  // only take the tuner away.
  claim if succeeds and result.tuner_id != @tuner_id {
    not was_attended
      and if action is :move(_) {
        result.tuner_id is none
      } else {
        by == :dispatcher and action is :assign(_) | :release
      }
  }

  claim if succeeds and @status == :attended { result.status is :attended | :completed | :canceled }

  // A tuning that was given back is never drawn again, and only the dispatcher's void gives back
  // one that was done.
  claim if @status == :canceled { fails }
  claim if succeeds and @status == :completed and result.status != :completed {
    action == :void and by == :dispatcher
  }

  // They can void any completed visit, which keeps its tuner and readings.
  claim if action == :void {
    succeeds == (by == :dispatcher and @status == :completed)
      and (fails or result == Visit { ..self, status: :canceled })
  }

  claim if action == :void and by == :dispatcher and @status != :completed {
    if @status == :canceled { fails Refusal.already_canceled } else { fails Refusal.not_completed }
  }

  // Only its own venue or the dispatcher can cancel it, and both can until the tuner checks in.
  claim if succeeds and result.status == :canceled { action is :cancel | :void and may_cancel }
  claim if action == :cancel and is_waiting and may_cancel {
    succeeds and result.status == :canceled
  }

  // After that only the dispatcher can, so a venue can't have the work done for nothing.
  claim if action == :cancel and @status == :attended { succeeds == (by == :dispatcher) }
  claim if action == :cancel and succeeds { result == Visit { ..self, status: :canceled } }

  // Another venue's manager, or another tuner, gets one refusal whatever has become of the visit.
  claim if by != :dispatcher and by != :manager(@venue_id) and not is_its_tuner {
    fails Refusal.not_allowed
  }

  if not @allows(by, action) { fail Refusal.not_allowed }
  if refusal_at_stage(@status, action, by) is some(reason) { fail reason }
  if action == :check_in and now < @starts_at { fail Refusal.not_started }

  match action {
    :assign(tuner_id) => Visit { ..self, status: :assigned, tuner_id }
    :release if now < @starts_at => Visit { ..self, status: :requested, tuner_id: none }
    :release => self
    :check_in => Visit { ..self, status: :attended }
    :record(given) => Visit {
      ..self,
      status: :completed,
      pitch_before: given.pitch_before,
      pitch_after: given.pitch_after,
    }
    :cancel | :void => Visit { ..self, status: :canceled }
    :move(to) if by == :dispatcher and to.is_tuner_free => @moved(to)
    :move(to) => Visit { ..@moved(to), status: :requested, tuner_id: none }
  }
}

// This gives a move's refusal, as `after` would, without needing the new time.
pub fn Visit.why_not_move(self, by: Job) -> Refusal? {
  spec may_move = by == :dispatcher or by == :manager(@venue_id)
  claim (result is none) == (may_move and @status is :requested | :assigned)
  claim may_move or result == some(:not_allowed)
  claim if may_move and @status == :attended { result == some(:already_attended) }
  claim if may_move and @status == :completed { result == some(:already_completed) }
  claim if may_move and @status == :canceled { result == some(:already_canceled) }

  if by != :dispatcher and by != :manager(@venue_id) { return :not_allowed }
  too_late(@status)
}

fn Visit.moved(self, to: Move) -> Visit {
  Visit {
    ..self,
    contract_id: to.booked.contract_id,
    day: to.booked.request.day,
    starts_at: to.booked.period.starts_at,
    ends_at: to.booked.period.ends_at,
    utc_offset: to.utc_offset,
  }
}

fn Visit.allows(self, by: Job, action: Action) -> Bool {
  match by {
    :dispatcher => action is :assign(_) | :release | :cancel | :void | :move(_)
    :manager(venue_id) => venue_id == @venue_id and action is :cancel | :move(_)
    :tuner(id) => @tuner_id == some(id) and action is :check_in | :record(_)
  }
}

// The dispatcher can cancel an attended visit, since the tuner may find that the work can't be
// done.
table refusal_at_stage(status: Status, action: Action, by: Job) -> Refusal? {
  :requested or :assigned | :record(_) | _           => :not_attended
  :requested or :assigned | :void      | _           => :not_completed
  :attended or :completed | :record(_) | _           => none
  :attended               | :cancel    | :dispatcher => none
  :attended               | :void      | _           => :not_completed
  :completed              | :void      | _           => none
  _                       | _          | _           => too_late(status)
}

table too_late(status: Status) -> Refusal? {
  :requested or :assigned => none
  :attended               => :already_attended
  :completed              => :already_completed
  :canceled               => :already_canceled
}
