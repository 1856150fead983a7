import keys
import tasks
import server/scenarios { kill, start }
import ./helpers {
  add_tuner, assign, cancel, dispatcher, expect_no_start, march, open_hall, refusal, set_clock,
  with_london_server, with_server,
}

with scenarios
with Keys, keys.KeyChecks = helpers.fake_keys()

test "a tuner is left time to travel between venues, but needs none inside one" {
  with_london_server(() => {
    (oak, elm, tom) = (open_hall("Oak", 9), open_hall("Elm", 9), add_tuner("tom").id)
    _ = assign(oak.visit_at("13:00"), tom)
    for (hall, clock, outcome) in [
      (elm, "11:00", "assigned"),
      (elm, "11:01", "no_travel_time"),
      (elm, "14:00", "tuner_busy"),
      (elm, "14:30", "no_travel_time"),
      (elm, "14:59", "no_travel_time"),
      (elm, "15:00", "assigned"),
      (oak, "14:30", "assigned"),
    ] {
      id = hall.visit_at(clock)
      reply = assign(id, tom)
      expect outcome == if reply.status() == 200 { reply.text_at("status") } else { refusal(reply) }
      _ = cancel(hall.manager, id)
    }
  })
}

test "a visit's own state is the first reason, and an overlap comes before travel" {
  with_london_server(() => {
    (oak, elm, tom) = (open_hall(), open_hall("Elm"), add_tuner("tom").id)
    for clock in ["13:00", "14:30"] { _ = assign(oak.visit_at(clock), tom) }
    id = elm.visit_at("14:30")
    expect refusal(assign(id, tom)) == "tuner_busy"
    _ = cancel(elm.manager, id)
    expect refusal(assign(id, tom)) == "already_canceled"
  })
}

test "a visit that's over still has to be traveled from" {
  with_london_server(() => {
    (oak, elm, tom) = (open_hall(), open_hall("Elm"), add_tuner("tom"))
    next = elm.visit_at("10:30")
    _ = oak.completed(oak.upright, march(1, "09:00"), tom)
    set_clock(march(1, "10:00"))
    expect refusal(assign(next, tom.id)) == "no_travel_time"
  })
}

test "of two assignments at once that leave no time to travel, one is refused" {
  with_london_server(() => {
    una = add_tuner("una").id
    ids = [open_hall().visit_at("13:00"), open_hall("Elm").visit_at("14:30")]
    replies = tasks.map_index(2, i => assign(ids[i], una)).sorted_by(reply => reply.status())
    expect replies[0].status() == 200 and refusal(replies[1]) == "no_travel_time"
  })
}

test "no travel time is kept by default, and setting one undoes no assignment" {
  with_server(() => {
    (oak, elm, tom) = (open_hall(), open_hall("Elm"), add_tuner("tom").id)
    for id in [oak.visit_at("10:00"), elm.visit_at("11:30")] {
      expect assign(id, tom).status() == 200
    }

    kill()
    start(["TRAVEL_MINUTES=240"])
    expect dispatcher().get("/visits?tuner_id={tom}").int_at("items.size") == 2
    expect refusal(assign(oak.visit_at("16:59"), tom)) == "no_travel_time"
    expect assign(oak.visit_at("17:00"), tom).status() == 200
  })
}

test "the server doesn't start with a travel time that isn't 0 to 240 minutes" {
  minutes = each("-1", "241", "1.5", "soon")
  expect_no_start(["TRAVEL_MINUTES={minutes}"], "TRAVEL_MINUTES")
}
