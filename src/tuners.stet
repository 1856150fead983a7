// The routes that say when tuners work. Each change releases the visits that no longer fit.
import json { Json }
import server/db { Tx }
import server/http
import server/verbs { Verbs }
import ./access { Dispatcher, Login, Person }
import ./hours { Shift }
import ./roster { StoredHours }
import ./visits

pub fn add_routes(edit router: http.Router<Login>) {
  router.query("GET /tuners/:id/hours", show_hours)
  router.change("PUT /tuners/:id/hours", set_hours)
}

fn check_tuner(person: Person, edit tx: Tx, id: Int) {
  _ = tx.one<Int>("select id from {access.visible_tuners(person)} where id = {id}")
    else fail roster.no_such_tuner()
}

data ShownHours is Json { hours: List<Shift>? }

fn show_hours(person: Person, edit tx: Tx, id: Int) -> ShownHours {
  check_tuner(person, edit tx, id)
  stored = tx.one<StoredHours>("select * from {access.visible_hours(person)} where tuner_id = {id}")
  ShownHours { hours: stored.map(row => row.shifts.value) }
}

data NewHours is Json { hours: List<Shift> }
data ChangedHours is Json { hours: List<Shift>, released: List<Int> }

fn set_hours(dispatcher: Dispatcher, edit tx: Tx, id: Int, new: NewHours) -> ChangedHours {
  roster.lock_tuner(dispatcher, edit tx, id)
  tx.execute("""
    insert into {access.all_hours(dispatcher)} (tuner_id, shifts) values ({id}, {json.AsText(new.hours)})
    on conflict (tuner_id) do update set shifts = excluded.shifts
    """)
  ChangedHours { hours: new.hours, released: visits.release_off_duty(dispatcher, edit tx, id) }
}
