import keys
import server/scenarios
import ./helpers {
  add_tuner, add_tuner_working, assign, dispatcher, hours_terms, march, open_hall, refusal,
  set_hours, stored, weekdays_with_lunch, with_london_server,
}

with scenarios
with Keys, keys.KeyChecks = helpers.fake_keys()

test "hours are replaced whole, and read back as they were sent" {
  with_london_server(() => {
    tom = add_tuner("tom")
    path = "/tuners/{tom.id}/hours"
    expect tom.client.get(path).body == "\{}"
    weeks: List<List<Text>> = [
      weekdays_with_lunch,
      ["sun 22:00 24:00", "mon 00:00 09:30", "mon 08:00 10:00"],
      [],
    ]
    for shifts in weeks {
      expect set_hours(tom.id, shifts).status() == 200
      expect tom.client.get(path).body == hours_terms(shifts)
      expect dispatcher().get(path).body == hours_terms(shifts)
    }
  })
}

test "only the dispatcher sets hours, and a tuner reads just their own" {
  with_london_server(() => {
    (elm, tom, una) = (
      open_hall("Elm"),
      add_tuner_working("tom", weekdays_with_lunch),
      add_tuner_working("una", weekdays_with_lunch),
    )
    before = stored()
    expect elm.manager.get("/tuners/{tom.id}/hours").status() == 403
    expect tom.client.get("/tuners/{una.id}/hours").status() == 404
    for client in [elm.manager, tom.client, una.client] {
      expect client.put("/tuners/{tom.id}/hours", hours_terms([])).status() == 403
    }

    // These are the dispatcher, the manager and nobody.
    for id in [1, 2, 99] {
      expect dispatcher().get("/tuners/{id}/hours").status() == 404
      expect set_hours(id, []).status() == 404
    }

    expect stored() == before
  })
}

test "bad hours are refused, and leave the old ones as they were" {
  with_london_server(() => {
    tom = add_tuner_working("tom", weekdays_with_lunch).id
    before = stored()
    for bad in ["mon 17:00 09:00", "mon 09:00 09:00", "mon 09:00 24:01", "day 09:00 17:00"] {
      expect set_hours(tom, ["tue 09:00 17:00", "{bad}"]).status() == 400
    }

    for body in [`{}`, `{"hours":null}`, `{"hours":[{"day":"mon","from":"09:00"}]}`] {
      expect dispatcher().put("/tuners/{tom}/hours", body).status() == 400
    }

    expect stored() == before
  })
}

test "a tuner is assigned only inside their hours, as the clocks show them" {
  with_london_server(() => {
    (oak, tom) = (open_hall(ordinary: 9), add_tuner_working("tom", weekdays_with_lunch).id)
    expect assign(oak.visit_at("10:30"), tom).status() == 200

    // The first also overlaps Tom's visit. The clocks go forward on March 28.
    for (clock, day) in [("11:00", 1), ("10:00", 7), ("08:00", 22), ("15:00", 29)] {
      expect refusal(assign(oak.visit_at(clock, day), tom)) == "off_duty"
    }

    for (clock, day) in [("15:00", 22), ("08:00", 29)] {
      expect assign(oak.visit_at(clock, day), tom).status() == 200
    }
  })
}

test "hours join across midnight, even at the end of the week" {
  (evening, morning, day) = each(("fri", "sat", 5), ("sun", "mon", 7))
  with_london_server(() => {
    (oak, una) = (open_hall(), add_tuner("una").id)
    id = oak.booked(oak.grand, march(day, "23:00"))
    _ = set_hours(una, [])
    expect refusal(assign(id, una)) == "off_duty"
    _ = set_hours(una, ["{evening} 22:00 23:59", "{morning} 00:00 02:00"])
    expect refusal(assign(id, una)) == "off_duty"
    _ = set_hours(una, ["{evening} 22:00 24:00", "{morning} 00:00 02:00"])
    expect assign(id, una).status() == 200
  })
}
