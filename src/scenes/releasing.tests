import keys
import server/scenarios { kill, start }
import ./helpers {
  add_tuner, add_tuner_working, assign, cancel, check_in, dispatcher, march, open_hall, race,
  record, refusal, released, set_clock, set_hours, weekdays_with_lunch, with_london_server,
}

with scenarios
with Keys, keys.KeyChecks = helpers.fake_keys()

test "new hours release the visits that no longer fit, which keep their times and tunings" {
  with_london_server(() => {
    (oak, tom, una) = (
      open_hall(ordinary: 9),
      add_tuner_working("tom", weekdays_with_lunch),
      add_tuner_working("una", weekdays_with_lunch),
    )
    (late, early, kept) = (oak.visit_at("15:00"), oak.visit_at("09:00"), oak.visit_at("13:00"))
    as_booked = oak.manager.get("/visits/{early}").body
    for id in [late, early, kept] { _ = assign(id, tom.id) }
    _ = assign(oak.visit_at("09:00"), una.id)

    expect released(set_hours(tom.id, ["mon 09:01 16:29"])) == [early, late]
    expect oak.manager.get("/visits/{early}").body == as_booked and oak.used() == (4, 0)
    expect released(set_hours(tom.id, weekdays_with_lunch)).is_empty()
    for tuner in [tom, una] { expect tuner.client.get("/visits").int_at("items.size") == 1 }
    expect assign(early, tom.id).status() == 200
  })
}

test "a visit that has started or was canceled isn't released" {
  with_london_server(() => {
    (oak, tom) = (open_hall(ordinary: 9), add_tuner("tom"))
    ids = ["03:00", "05:00", "07:00", "09:00", "11:00"].map(clock => oak.visit_at(clock))
    for id in ids { _ = assign(id, tom.id) }
    _ = cancel(oak.manager, ids[4])
    set_clock(march(1, "09:00"))
    for id in ids[..2] { _ = check_in(tom.client, id) }
    _ = record(tom.client, ids[0])

    before = dispatcher().get("/visits").body
    expect released(set_hours(tom.id, [])).is_empty() and dispatcher().get("/visits").body == before
    expect check_in(tom.client, ids[3]).status() == 200
  })
}

test "a change of zone releases nothing until the tuner's hours next change" {
  with_london_server(() => {
    (oak, tom) = (open_hall(), add_tuner_working("tom", weekdays_with_lunch))
    id = oak.visit_at("09:00")
    _ = assign(id, tom.id)
    kill()
    start(["TIME_ZONE=America/New_York"])
    expect tom.client.get("/visits/{id}").status() == 200
    expect released(set_hours(tom.id, weekdays_with_lunch)) == [id]
  })
}

test "a change that's sent again under its key says what it released, and does no more" {
  with_london_server(() => {
    (oak, tom) = (open_hall(), add_tuner("tom").id)
    id = oak.visit_at("09:00")
    _ = assign(id, tom)
    client = dispatcher().with_header("idempotency-key", "k")
    expect released(client.put("/tuners/{tom}/hours", `{"hours":[]}`)) == [id]
    _ = set_hours(tom, weekdays_with_lunch)
    _ = assign(id, tom)
    expect released(client.put("/tuners/{tom}/hours", `{"hours":[]}`)) == [id]
    expect oak.manager.get("/visits/{id}").text_at("status") == "assigned"
  })
}

test "an assignment that races a change of hours is refused or released" {
  delay = each(-8..=8)
  with_london_server(() => {
    (oak, tom) = (open_hall(), add_tuner("tom").id)
    id = oak.visit_at("13:00")
    (assigned, changed) = race(delay, () => assign(id, tom), () => set_hours(tom, []))
    if assigned.status() == 200 {
      expect released(changed) == [id]
    } else {
      expect refusal(assigned) == "off_duty" and released(changed).is_empty()
    }

    expect oak.manager.get("/visits/{id}").text_at("status") == "requested"
  })
}
