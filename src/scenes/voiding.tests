// The dispatcher withdraws readings that were recorded by mistake.
import keys
import server/scenarios
import ./helpers {
  add_tuner, assign, book, cancel, check_in, dispatcher, march, move, open_hall, open_small_hall,
  race, record, refusal, report, set_clock, stored, void, with_london_server,
}

with scenarios
with Keys, keys.KeyChecks = helpers.fake_keys()

test "a void gives a completed visit's tuning back once, and keeps its tuner and readings" {
  with_london_server(() => {
    (oak, tom) = (open_small_hall(), add_tuner("tom"))
    id = oak.booked(oak.upright, march(1, "09:00"))
    expect refusal(void(dispatcher(), id)) == "not_completed"
    _ = assign(id, tom.id)
    expect refusal(void(dispatcher(), id)) == "not_completed"
    set_clock(march(1, "09:00"))
    _ = check_in(tom.client, id)
    expect refusal(void(dispatcher(), id)) == "not_completed"
    completed = record(tom.client, id, "438", "440")
    expect refusal(cancel(dispatcher(), id)) == "already_completed"

    set_clock(march(1, "11:00"))
    voided = void(dispatcher(), id)
    expect voided.status() == 200 and voided.body == completed.body.replace("completed", "canceled")
    expect oak.used() == (0, 0)
    for flag in ["is_booked", "is_overdue"] {
      expect report().json_at("items.0.pianos.0.{flag}") == "false"
    }

    for reply in [
      void(dispatcher(), id),
      record(tom.client, id),
      cancel(dispatcher(), id),
      assign(id, tom.id),
      move(dispatcher(), id, march(2, "09:00")),
    ] {
      expect refusal(reply) == "already_canceled"
    }

    expect tom.client.get("/visits/{id}").body == voided.body
    expect book(oak.manager, oak.upright, march(2, "09:00")).status() == 201
    expect refusal(book(oak.manager, oak.upright, march(3, "09:00"))) == "allowance_spent"
  })
}

test "only the dispatcher voids a visit" {
  with_london_server(() => {
    (oak, elm, tom, una) = (open_hall(), open_hall("Elm"), add_tuner("tom"), add_tuner("una"))
    id = oak.completed(oak.upright, march(1, "09:00"), tom)
    before = stored()
    for client in [oak.manager, elm.manager, tom.client, una.client] {
      expect void(client, id).status() == 403 and void(client, id + 1).status() == 403
    }

    expect void(dispatcher(), id + 1).status() == 404
    expect stored() == before
    expect void(dispatcher(), id).status() == 200
    expect stored().count(row => not before.has(row)) == 1
  })
}

test "a piano that was tuned twice is still tuned after one void" {
  with_london_server(() => {
    (oak, tom) = (open_small_hall(2), add_tuner("tom"))
    ids = ["09:00", "11:00"].map(clock => oak.completed(oak.upright, march(1, clock), tom))
    expect void(dispatcher(), ids[0]).status() == 200
    expect oak.used() == (1, 0) and report().int_at("items.size") == 0
  })
}

test "a void frees the visit's room and tuner" {
  with_london_server(() => {
    (oak, tom) = (open_small_hall(2), add_tuner("tom"))
    id = oak.completed(oak.upright, march(1, "09:00"), tom)
    expect refusal(book(oak.manager, oak.upright, march(1, "09:30"))) == "room_taken"
    expect void(dispatcher(), id).status() == 200
    again = oak.booked(oak.upright, march(1, "09:30"))
    expect assign(again, tom.id).status() == 200
  })
}

test "of two voids at once, one is refused" {
  delay = each(0..=10)
  with_london_server(() => {
    oak = open_small_hall()
    id = oak.completed(oak.upright, march(1, "09:00"), add_tuner("tom"))
    (first, second) = race(delay, () => void(dispatcher(), id), () => void(dispatcher(), id))
    (won, lost) = if first.status() == 200 { (first, second) } else { (second, first) }
    expect won.status() == 200 and refusal(lost) == "already_canceled" and oak.used() == (0, 0)
  })
}

test "a correction of the readings can't undo a void that it races" {
  delay = each(-10..=10)
  with_london_server(() => {
    (oak, tom) = (open_small_hall(), add_tuner("tom"))
    id = oak.completed(oak.upright, march(1, "09:00"), tom)
    (voided, corrected) =
      race(delay, () => void(dispatcher(), id), () => record(tom.client, id, "430"))
    expect oak.manager.get("/visits/{id}").body == voided.body and oak.used() == (0, 0)
    if corrected.status() == 200 {
      expect voided.json_at("pitch_before") == "430.00"
    } else {
      expect refusal(corrected) == "already_canceled" and voided.json_at("pitch_before") == "438.00"
    }
  })
}
