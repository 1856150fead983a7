// Decides whether a tuning may be booked, and which contract pays for it. Nothing here reads the
// database or the clock.
import error
import time { Date }
import server/row_ids { Id }
import ./access { Contracts, Pianos }
import ./contracts { Contract }
import ./inputs { Time }
import ./periods { Period }
import ./tuning { Class }

// `day` is the local date on which it starts.
pub data Request {
  piano_id: Id<Pianos>,
  class: Class,
  is_retired: Bool,
  starts_at: Time,
  day: Date,
}

pub fn Request.period(self) -> Period {
  Period { starts_at: @starts_at, ends_at: @starts_at + @class.visit_length }
}

// The venue's contracts, and the quiet windows and other visits of the piano's room.
pub data Diary { contracts: List<Contract>, quiet: List<Period>, taken: List<Period> }

pub table Refusal | message: error.Sentence {
  piano_retired   | "That piano has been retired."
  in_the_past     | "That time has passed."
  no_contract     | "The venue has no contract in force on that date."
  allowance_spent | "The contract has no tunings left for that class of piano."
  not_quiet       | "The whole visit has to fit inside one of the room's quiet windows."
  room_taken      | "Another tuning is booked in that room then."
}

// Only `decide` makes one.
pub type Booking {
  pub readonly request: Request,
  pub readonly period: Period,
  pub readonly contract_id: Id<Contracts>,
}

pub fn decide(request: Request, diary: Diary, now: Moment) -> Booking fails Refusal {
  spec minutes = if request.class == :concert { 120 } else { 90 }
  spec from = request.starts_at.micros()
  spec until = from + minutes * 60_000_000
  spec is_silent = any window in diary.quiet {
    window.starts_at.micros() <= from and until <= window.ends_at.micros()
  }

  spec is_free = every other in diary.taken {
    other.ends_at.micros() <= from or until <= other.starts_at.micros()
  }

  // What's booked is what was asked for, at its full length.
  claim if succeeds {
    result.request == request
      and result.period.starts_at.micros() == from
      and result.period.ends_at.micros() == until
  }

  // It draws on a contract that's in force on its date, and has a tuning of its class to spare.
  claim if succeeds {
    any contract in diary.contracts {
      contract.id == result.contract_id
        and is_in_force(contract, request.day)
        and has_spare(contract, request.class)
    }
  }

  claim if succeeds and request.class == :concert { is_silent }
  claim if succeeds { is_free and now <= request.starts_at }

  // A retired piano is refused for that, whatever else is wrong, and no other is.
  claim request.is_retired == (fails Refusal.piano_retired)

  // A refusal's reason is true.
  claim if fails Refusal.in_the_past { request.starts_at < now }
  claim if fails Refusal.no_contract {
    every contract in diary.contracts { not is_in_force(contract, request.day) }
  }

  claim if fails Refusal.allowance_spent {
    any contract in diary.contracts {
      is_in_force(contract, request.day) and not has_spare(contract, request.class)
    }
  }

  claim if fails Refusal.not_quiet { request.class == :concert and not is_silent }
  claim if fails Refusal.room_taken { not is_free }

  // Nothing else is refused.
  claim if now <= request.starts_at
      and not request.is_retired
      and is_free
      and (is_silent or request.class == :ordinary)
      and (any contract in diary.contracts { is_in_force(contract, request.day) })
      and (every contract in diary.contracts {
        if is_in_force(contract, request.day) { has_spare(contract, request.class) }
      }) {
    succeeds
  }

  if request.is_retired { fail Refusal.piano_retired }
  if request.starts_at < now { fail Refusal.in_the_past }

  contract = diary.contracts.first_where(year => year.starts_on <= request.day <= year.ends_on)
    else fail Refusal.no_contract
  if contract.left(request.class) <= 0 { fail Refusal.allowance_spent }

  period = request.period()
  if request.class == :concert and not diary.quiet.any(window => window.contains(period)) {
    fail Refusal.not_quiet
  }

  if diary.taken.any(other => other.overlaps(period)) { fail Refusal.room_taken }

  Booking { request, period, contract_id: contract.id }
}

spec fn is_in_force(contract: Contract, day: Date) -> Bool {
  not day < contract.starts_on and not day > contract.ends_on
}

spec fn has_spare(contract: Contract, class: Class) -> Bool {
  if class == :concert {
    contract.concert_used + 1 <= contract.concert_tunings
  } else {
    contract.ordinary_used + 1 <= contract.ordinary_tunings
  }
}

// The harm to a concert tuning: there's no moment of it when the room may be noisy, whether from
// the venue or from another tuner.
pub proof fn concert_tuning_is_never_disturbed(
  request: Request,
  diary: Diary,
  now: Moment,
  at: Moment,
) {
  require request.class == :concert
  claim if (some(decide(request, diary, now)) catch _ { none }) is some(booking)
      and booking.period.starts_at <= at < booking.period.ends_at {
    (any window in diary.quiet { window.starts_at <= at < window.ends_at })
      and (every other in diary.taken { not other.starts_at <= at < other.ends_at })
  }
}
