import keys
import server/scenarios
import ./helpers {
  add_contract, add_entry, add_tuner, add_tuner_working, assign, dispatcher, entry_terms, march,
  open_hall, race, refusal, released, remove_entry, set_clock, set_hours, stored,
  weekdays_with_lunch, with_london_server,
}

with scenarios
with Keys, keys.KeyChecks = helpers.fake_keys()

test "entries are listed by start, to the dispatcher and to their own tuner" {
  with_london_server(() => {
    (elm, tom, una) = (open_hall("Elm"), add_tuner("tom"), add_tuner("una"))
    later = add_entry(tom.id, "leave", march(2, "09:00"), march(3, "09:00"))
    expect later.status() == 201 and later.text_at("kind") == "leave"
    earlier = add_entry(tom.id, "overtime", march(1, "18:00"), march(9, "20:00")).int_at("id")
    _ = add_entry(una.id, "leave", march(1, "09:00"), march(2, "09:00"))

    toms = "/rota-entries?tuner_id={tom.id}"
    for listed in [dispatcher().get(toms), tom.client.get(toms), tom.client.get("/rota-entries")] {
      expect listed.int_at("items.size") == 2 and listed.int_at("items.0.id") == earlier
      expect listed.int_at("items.1.id") == later.int_at("id")
    }

    expect dispatcher().get("/rota-entries").int_at("items.size") == 3
    expect una.client.get(toms).status() == 404
    for path in [toms, "/rota-entries", "/rota-entries?tuner_id=99"] {
      expect elm.manager.get(path).status() == 403
    }
  })
}

test "only the dispatcher writes entries, which have to be well formed and a tuner's" {
  with_london_server(() => {
    (elm, tom) = (open_hall("Elm"), add_tuner("tom"))
    (from, until) = (march(1, "09:00"), march(1, "12:00"))
    id = add_entry(tom.id, "leave", from, until).int_at("id")
    before = stored()
    for client in [elm.manager, tom.client] {
      expect client.post("/rota-entries", entry_terms(tom.id, "leave", from, until)).status() == 403
      expect client.delete("/rota-entries/{id}").status() == 403
    }

    expect add_entry(tom.id, "holiday", from, until).status() == 400
    expect add_entry(tom.id, "leave", from, from).status() == 400
    expect add_entry(tom.id, "leave", until, from).status() == 400

    // These are the dispatcher, the manager and nobody.
    for other in [1, 2, 99] {
      expect add_entry(other, "leave", from, until).status() == 404
      expect dispatcher().get("/rota-entries?tuner_id={other}").status() == 404
    }

    expect stored() == before
    expect remove_entry(id).status() == 200 and remove_entry(id).status() == 404
  })
}

test "overtime joins the hours on either side of it, for its own tuner" {
  with_london_server(() => {
    (oak, tom, una) = (
      open_hall(),
      add_tuner_working("tom", weekdays_with_lunch).id,
      add_tuner_working("una", weekdays_with_lunch).id,
    )
    id = oak.visit_at("11:00")
    expect refusal(assign(id, una)) == "off_duty"
    _ = add_entry(una, "overtime", march(1, "12:00"), march(1, "13:00"))
    expect refusal(assign(id, tom)) == "off_duty"
    expect assign(id, una).status() == 200
  })
}

test "leave releases the visits in it that haven't started, and removing it reassigns none" {
  with_london_server(() => {
    (oak, tom) = (open_hall(ordinary: 9), add_tuner_working("tom", weekdays_with_lunch))
    ids = ["09:00", "10:30", "13:00", "14:30"].map(clock => oak.visit_at(clock))
    for id in ids { _ = assign(id, tom.id) }
    set_clock(march(1, "09:10"))

    leave = add_entry(tom.id, "leave", march(1, "09:00"), march(1, "14:30"))
    expect released(leave) == [ids[1], ids[2]] and oak.used() == (4, 0)
    for id in [ids[1], ids[2]] {
      shown = oak.manager.get("/visits/{id}")
      expect shown.text_at("status") == "requested" and not shown.contains("tuner_id")
      expect tom.client.get("/visits/{id}").status() == 404
    }

    for id in [ids[0], ids[3]] {
      expect tom.client.get("/visits/{id}").text_at("status") == "assigned"
    }

    before = dispatcher().get("/visits").body
    removed = remove_entry(leave.int_at("id"))
    expect removed.status() == 200 and released(removed).is_empty()
    expect dispatcher().get("/visits").body == before
  })
}

test "a night visit is released with the hours or overtime that it needed" {
  with_london_server(() => {
    (oak, una) = (open_hall(), add_tuner_working("una", weekdays_with_lunch).id)
    id = oak.booked(oak.grand, march(5, "23:00"))
    _ = set_hours(una, ["fri 22:00 24:00", "sat 00:00 02:00"])
    expect assign(id, una).status() == 200 and released(set_hours(una, [])) == [id]

    overtime = add_entry(una, "overtime", march(5, "22:00"), march(6, "02:00")).int_at("id")
    expect assign(id, una).status() == 200 and released(remove_entry(overtime)) == [id]

    _ = add_entry(una, "overtime", march(5, "22:00"), march(6, "02:00"))
    _ = add_entry(una, "leave", march(5, "23:30"), march(5, "23:31"))
    expect refusal(assign(id, una)) == "off_duty"
  })
}

test "leave of any length is taken from a tuner whose hours were never set" {
  with_london_server(() => {
    (oak, tom) = (open_hall(), add_tuner("tom").id)
    _ = add_contract(oak.venue, "9998-12-31", 1, 0)
    ids = [oak.visit_at("03:00"), oak.booked(oak.upright, "9998-12-31T23:59:00Z")]
    for id in ids { _ = assign(id, tom) }
    expect released(add_entry(tom, "leave", "0001-01-01T00:00:00Z", "9998-12-31T23:59:59Z")) == ids
    for id in ids { expect refusal(assign(id, tom)) == "off_duty" }
  })
}

test "an assignment that races new leave, or the end of overtime, is refused or released" {
  (is_leave, delay) = (each(true, false), each(-8..=8))
  with_london_server(() => {
    (oak, tom) = (open_hall(), add_tuner_working("tom", weekdays_with_lunch).id)
    overtime = add_entry(tom, "overtime", march(1, "12:00"), march(1, "13:00")).int_at("id")
    id = oak.visit_at(if is_leave { "13:00" } else { "12:00" })
    (assigned, changed) = race(
      delay,
      () => assign(id, tom),
      () => {
        if not is_leave { return remove_entry(overtime) }
        add_entry(tom, "leave", march(1, "00:00"), march(2, "00:00"))
      },
    )

    if assigned.status() == 200 {
      expect released(changed) == [id]
    } else {
      expect refusal(assigned) == "off_duty" and released(changed).is_empty()
    }

    expect oak.manager.get("/visits/{id}").text_at("status") == "requested"
  })
}

test "whatever fails in that race, no visit is left assigned during leave" {
  set_time_limit(5m)
  with_london_server(() => {
    (oak, tom) = (open_hall(), add_tuner_working("tom", weekdays_with_lunch).id)
    id = oak.visit_at("13:00")
    _ = simulate(only: [:lost_request, :lost_reply, :crash], () => {
      race(
        -3,
        () => assign(id, tom),
        () => add_entry(tom, "leave", march(1, "00:00"), march(2, "00:00")),
      )
    })

    is_on_leave = dispatcher().get("/rota-entries").int_at("items.size") > 0
    expect not is_on_leave or oak.manager.get("/visits/{id}").text_at("status") == "requested"
  })
}
