// Gives visits to tuners, and takes them back. staffing.stet decides who is free.
import error
import json { Json }
import sql { Row }
import server/db { Page, Tx }
import server/http
import server/verbs { Verbs }
import ./access { Dispatcher, Login, Visits }
import ./inputs { Paging }
import ./periods { Period }
import ./roster
import ./staffing { Refusal }
import ./statuses
import ./visit { Visit }
import ./visits

pub fn add_routes(edit router: http.Router<Login>) {
  router.query("GET /visits/:id/free-tuners", list_free_tuners)
  router.change("PUT /visits/:id/tuner", assign_tuner)
}

data Assignment is Json { tuner_id: Int }

fn assign_tuner(dispatcher: Dispatcher, edit tx: Tx, id: Int, chosen: Assignment) -> Visit {
  claim if succeeds {
    result.status == :assigned and result.tuner_id == some(chosen.tuner_id)
  }

  // It's saved only once that tuner has been locked, read for that visit, and found free for it.
  claim before visits.change_visit(_, _, changed, action) {
    changed == id
      and action == :assign(chosen.tuner_id)
      and (any roster.lock_tuner(_, _, locked) returned _ { locked == chosen.tuner_id })
      and any Tx.find<Visit, sql.Rows<Visits>, Int>(_, _, sought) returned found {
        sought == id
          and found is some(stored)
          and (not stored.is_waiting() or any why_not_free(_, _, subject, asked) returned refusal {
            subject == stored and asked == chosen.tuner_id and refusal is none
          })
      }
  }

  roster.lock_tuner(dispatcher, edit tx, chosen.tuner_id)
  wanted = error.found(tx.find<Visit>(access.all_visits(dispatcher), id))

  // Otherwise `change_visit` refuses it, and its reason comes first.
  if wanted.is_waiting()
      and why_not_free(dispatcher, edit tx, wanted, chosen.tuner_id) is some(reason) {
    fail error.conflict(reason.message, code: "{reason}")
  }

  visits.change_visit(access.as_person(dispatcher), edit tx, id, :assign(chosen.tuner_id))
}

// Keeping a tuner at a new time is an assignment, so it takes their lock.
pub fn can_keep_tuner(dispatcher: Dispatcher, edit tx: Tx, current: Visit, period: Period) -> Bool {
  // The answer is that of an assignment, once the tuner has been locked and read for that period.
  claim if succeeds and current.tuner_id is none { not result }
  claim if succeeds and current.tuner_id is some(its_tuner) {
    (any roster.lock_tuner(_, _, locked) returned _ { locked == its_tuner })
      and any why_not_free(_, _, subject, asked) returned refusal {
        subject.id == current.id
          and subject.venue_id == current.venue_id
          and subject.period() == period
          and asked == its_tuner
          and result == (refusal is none)
      }
  }

  tuner_id = current.tuner_id else return false
  roster.lock_tuner(dispatcher, edit tx, tuner_id)
  wanted = Visit { ..current, starts_at: period.starts_at, ends_at: period.ends_at }
  why_not_free(dispatcher, edit tx, wanted, tuner_id) is none
}

data FreeTuner is Json, Row { id: Int, name: Text }

fn list_free_tuners(
  dispatcher: Dispatcher,
  edit tx: Tx,
  id: Int,
  paging: Paging,
) -> Page<FreeTuner> {
  wanted = error.found(tx.find<Visit>(access.all_visits(dispatcher), id))
  tuners = access.visible_tuners(access.as_person(dispatcher))
  everyone = tx.all<Int>("select id from {tuners}")
  free = judge_tuners(dispatcher, edit tx, wanted, everyone)
    .filter(verdict => wanted.is_waiting() and verdict.refusal is none)
    .map(verdict => verdict.tuner_id)
  tx.page<FreeTuner>(tuners.where("id = any({free})"), "id", paging.page())
}

// A tuner who has no `refusal` is free.
data Verdict { tuner_id: Int, refusal: Refusal? }

// Assigning, moving and listing all ask this, so they agree on who is free for a visit. There's a
// verdict for each of `ids`, in the same order. It doesn't look at the visit's status.
fn judge_tuners(dispatcher: Dispatcher, edit tx: Tx, wanted: Visit, ids: [Int]) -> List<Verdict> {
  // Each is the decision on that tuner, as they were read for the visit's time.
  claim if succeeds {
    any roster.read_tuners(_, _, asked, span) returned tuners {
      asked == ids
        and span == wanted.period()
        and result.size == tuners.size
        and any roster.travel() returned travel {
          every i in 0..tuners.size {
            result[i].tuner_id == tuners[i].id
              and result[i].refusal == tuners[i].refusal(wanted.appointment(), travel)
          }
        }
    }
  }

  rota = access.whole_rota(dispatcher).without_visit(wanted.id)
  (tuners, travel) = (roster.read_tuners(edit tx, rota, ids, wanted.period()), roster.travel())
  tuners.map(tuner => Verdict {
    tuner_id: tuner.id,
    refusal: tuner.refusal(wanted.appointment(), travel),
  })
}

fn why_not_free(dispatcher: Dispatcher, edit tx: Tx, wanted: Visit, tuner_id: Int) -> Refusal? {
  claim if succeeds {
    any judge_tuners(_, _, subject, asked) returned verdicts {
      subject == wanted
        and asked == [tuner_id]
        and verdicts.size == 1
        and result == verdicts[0].refusal
    }
  }

  judge_tuners(dispatcher, edit tx, wanted, [tuner_id])[0].refusal
}

// Call this after any change to a tuner's hours or entries. It returns the ids that it released, by
// start.
pub fn release_off_duty(dispatcher: Dispatcher, edit tx: Tx, tuner_id: Int) -> List<Int> {
  assigned = tx.all<Visit>("""
    select * from {statuses.assigned(access.all_visits(dispatcher))}
    where tuner_id = {tuner_id} and ends_at > {Clock.now()}
    order by starts_at
    """)
  (first, last) = (assigned.first() else return [], assigned[assigned.size - 1])
  span = Period { starts_at: first.starts_at, ends_at: last.ends_at }  // They never overlap.
  [schedule] = roster.read_schedules(edit tx, access.whole_rota(dispatcher), [tuner_id], span)
    else panic("there's one for each id")

  var released = List<Int>()
  for visit in assigned {
    if schedule.covers(visit.period()) { continue }

    // This leaves it as it is if it has started by now.
    changed = visits.change_visit(access.as_person(dispatcher), edit tx, visit.id, :release)
    if changed.status == :requested { released.push(visit.id) }
  }

  released
}
