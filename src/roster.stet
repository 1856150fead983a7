// Reads what staffing.stet needs to know about tuners.
import error
import json
import settings
import sql { Row }
import server/db { Tx }
import ./access { Dispatcher, Rota }
import ./calendar { DayPart }
import ./hours { Shift }
import ./periods { Period }
import ./staffing { Appointment, Staff, Travel, Tuner }
import ./statuses
import ./working_time { Entry, WorkingTime }

pub fn travel_from_settings() -> Travel {
  Travel { time: 1m * (settings.int("TRAVEL_MINUTES", 0, 240) else 0) }
}

pub fn travel() -> Travel { Travel { time: settings.Given<Travel>.get().time } }

pub fn no_such_tuner() -> error.Error {
  error.new(404, "There's no such tuner.", code: "no_such_tuner")
}

// Writing the tuner's row makes their assignments and the changes to their working time take turns.
// So the loser of a race is run again on what the winner saved, rather than being stopped by a
// constraint with no reason given.
pub fn lock_tuner(dispatcher: Dispatcher, edit tx: Tx, id: Int) {
  _ = tx.execute_one<Int>("""
    update {access.all_accounts(dispatcher)} set name = name
    where id = {id} and role = 'tuner' returning id
    """)
    else fail no_such_tuner()
}

// A tuner whose `hours` were never set has every hour.
pub type Schedule { hours: List<Shift>?, entries: List<Entry> }

// It's only right inside `span`, whose parts are `days`.
fn Schedule.working_time(self, span: Period, days: [DayPart]) -> WorkingTime {
  weekly = if @hours is some(shifts) {
    hours.worked_in(shifts, days)
  } else {
    days.map(day => day.period)
  }

  WorkingTime(weekly, @entries.filter(entry => entry.period.overlaps(span)))
}

pub fn Schedule.covers(self, visit: Period) -> Bool {
  @working_time(visit, calendar.day_parts(visit)).covers(visit)
}

pub data StoredHours is Row { tuner_id: Int, shifts: json.AsText<List<Shift>> }

data StoredEntry is Row { tuner_id: Int, entry: Entry }

// There's one for each of `ids`, in the same order, with the entries that overlap `span`.
pub fn read_schedules(edit tx: Tx, rota: Rota, ids: [Int], span: Period) -> List<Schedule> {
  stored = tx.all<StoredHours>("select * from {rota.hours} where tuner_id = any({ids})")
  hours_of = Map.of(stored, row => (row.tuner_id, row.shifts.value))
  entries_of = tx.all<StoredEntry>("""
    select tuner_id, kind, starts_at, ends_at from {rota.entries}
    where tuner_id = any({ids}) and ends_at > {span.starts_at} and starts_at < {span.ends_at}
    """)
    .group_by(row => row.tuner_id)

  ids.map(id => Schedule {
    hours: hours_of.get(id),
    entries: (entries_of.get(id) else []).map(row => row.entry),
  })
}

data Assigned is Row { tuner_id: Int?, appointment: Appointment }

// The tuners with these ids, in the same order, with all that bears on a visit inside `span`.
pub fn read_tuners(edit tx: Tx, rota: Rota, ids: [Int], span: Period) -> List<Tuner> {
  visits = tx.all<Assigned>("""
    select tuner_id, venue_id, starts_at, ends_at from {visits_near(rota, span)}
    where tuner_id = any({ids})
    """)
    .group_by(visit => visit.tuner_id)

  (schedules, days) = (read_schedules(edit tx, rota, ids, span), calendar.day_parts(span))
  List.filled_by(ids.size, i => Tuner {
    id: ids[i],
    working: schedules[i].working_time(span, days),
    visits: (visits.get(ids[i]) else []).map(visit => visit.appointment),
  })
}

pub fn read_staff(edit tx: Tx, rota: Rota, span: Period) -> Staff {
  ids = tx.all<Int>("select id from {rota.tuners}")
  Staff {
    tuners: read_tuners(edit tx, rota, ids, span),
    requested: tx.all<Appointment>("""
      select venue_id, starts_at, ends_at from {statuses.requested(visits_near(rota, span))}
      """),
    travel: travel(),
  }
}

// Those that could clash with a visit inside `span`.
fn visits_near(rota: Rota, span: Period) -> sql.Rows<access.Visits> {
  (from, until) = (span.starts_at - travel().time, span.ends_at + travel().time)
  statuses.standing(rota.visits).where("ends_at > {from} and starts_at < {until}")
}
