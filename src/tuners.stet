// The routes that say when tuners work. Each change releases the visits that no longer fit.
import error
import format { Flat }
import json { Json }
import sql { Row }
import server/db { Page, Tx }
import server/http { Created }
import server/row
import server/verbs { Verbs }
import ./access { Dispatcher, Login, Person }
import ./assignments
import ./hours { Shift }
import ./inputs { Paging, Time }
import ./roster { StoredHours }
import ./working_time { EntryKind }

pub fn add_routes(edit router: http.Router<Login>) {
  router.query("GET /tuners/:id/hours", show_hours)
  router.change("PUT /tuners/:id/hours", set_hours)
  router.query("GET /rota-entries", list_entries)
  router.change("POST /rota-entries", add_entry)
  router.change("DELETE /rota-entries/:id", remove_entry)
}

fn check_tuner(person: Person, edit tx: Tx, id: Int) {
  _ = tx.one<Int>("select id from {access.visible_tuners(person)} where id = {id}")
    else fail roster.no_such_tuner()
}

data ShownHours is Json { hours: List<Shift>? }

fn show_hours(person: Person, edit tx: Tx, id: Int) -> ShownHours {
  check_tuner(person, edit tx, id)
  stored = tx.one<StoredHours>("select * from {access.visible_hours(person)} where tuner_id = {id}")
  ShownHours { hours: stored.map(found => found.shifts.value) }
}

data NewHours is Json { hours: List<Shift> }
data ChangedHours is Json { hours: List<Shift>, released: List<Int> }

fn set_hours(dispatcher: Dispatcher, edit tx: Tx, id: Int, new: NewHours) -> ChangedHours {
  claim if succeeds {
    any assignments.release_off_duty(_, _, tuner) returned ids {
      tuner == id and ids == result.released
    }
  }

  roster.lock_tuner(dispatcher, edit tx, id)
  tx.execute("""
    insert into {access.all_hours(dispatcher)} (tuner_id, shifts) values ({id}, {json.AsText(new.hours)})
    on conflict (tuner_id) do update set shifts = excluded.shifts
    """)
  ChangedHours { hours: new.hours, released: assignments.release_off_duty(dispatcher, edit tx, id) }
}

data RotaEntry is Json, Row {
  id: Int,
  tuner_id: Int,
  kind: EntryKind,
  starts_at: Moment,
  ends_at: Moment,
}

data OfTuner is http.Query { tuner_id: Int? = none }

fn list_entries(person: Person, edit tx: Tx, filter: OfTuner, paging: Paging) -> Page<RotaEntry> {
  var entries = access.visible_entries(person)
  if filter.tuner_id is some(id) {
    check_tuner(person, edit tx, id)
    entries = entries.where("tuner_id = {id}")
  }

  tx.page<RotaEntry>(entries, "starts_at, id", paging.page())
}

data NewEntry is Json { tuner_id: Int, kind: EntryKind, starts_at: Time, ends_at: Time }
data AddedEntry is Json { entry: Flat<RotaEntry>, released: List<Int> }

fn add_entry(dispatcher: Dispatcher, edit tx: Tx, new: NewEntry) -> Created<AddedEntry> {
  claim if succeeds {
    any assignments.release_off_duty(_, _, tuner) returned ids {
      tuner == new.tuner_id and ids == result.value.released
    }
  }

  if new.ends_at <= new.starts_at {
    fail error.bad_request("An entry has to end after it starts.")
  }

  roster.lock_tuner(dispatcher, edit tx, new.tuner_id)
  entry = row.required(tx.execute_one<RotaEntry>("""
    insert into {access.all_entries(dispatcher)} (tuner_id, kind, starts_at, ends_at)
    values ({new.tuner_id}, {new.kind}, {new.starts_at}, {new.ends_at}) returning *
    """))
  released = assignments.release_off_duty(dispatcher, edit tx, new.tuner_id)
  Created(AddedEntry { entry: Flat(entry), released })
}

data RemovedEntry is Json { released: List<Int> }

fn remove_entry(dispatcher: Dispatcher, edit tx: Tx, id: Int) -> RemovedEntry {
  claim if succeeds {
    any assignments.release_off_duty(_, _, _) returned ids { ids == result.released }
  }

  entries = access.all_entries(dispatcher)
  entry = error.found(tx.find<RotaEntry>(entries, id))
  roster.lock_tuner(dispatcher, edit tx, entry.tuner_id)
  tx.delete(entries, entry)
  RemovedEntry { released: assignments.release_off_duty(dispatcher, edit tx, entry.tuner_id) }
}
