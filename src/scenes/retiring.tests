// The dispatcher retires a piano that a venue no longer has.
import keys
import server/scenarios
import ./helpers {
  Hall, add_piano, add_tuner, assign, book, check_in, dispatcher, march, open_hall, open_small_hall,
  race, record, refusal, report, set_clock, set_retired, stored, void, with_london_server,
  with_settings,
}

with scenarios
with Keys, keys.KeyChecks = helpers.fake_keys()

fn count_free_times(hall: Hall, piano: Int) -> Int {
  hall.manager.get("/pianos/{piano}/free-times?from=2027-03-02&to=2027-03-02").int_at("items.size")
}

test "a retired piano leaves the report and can't be booked, until it's brought back" {
  with_london_server(() => {
    (oak, tom) = (open_small_hall(2), add_tuner("tom"))
    second = add_piano(oak.foyer, "Second", :ordinary)
    id = oak.booked(oak.upright, march(1, "09:00"))
    expect refusal(set_retired(oak.upright, true)) == "has_visits"
    expect set_retired(oak.upright, false).json_at("is_retired") == "false"
    _ = assign(id, tom.id)
    set_clock(march(1, "11:00"))
    expect refusal(set_retired(oak.upright, true)) == "has_visits"
    _ = check_in(tom.client, id)
    expect refusal(set_retired(oak.upright, true)) == "has_visits"

    _ = record(tom.client, id)
    for _ in 0..2 {
      retired = set_retired(oak.upright, true)
      expect retired.status() == 200 and retired.json_at("is_retired") == "true"
      for client in [dispatcher(), oak.manager, tom.client] {
        expect client.get("/pianos").json_at("items.0") == retired.body
        expect client.get("/visits").int_at("items.0.id") == id
      }
    }

    expect oak.used() == (1, 0) and report().int_at("items.0.ordinary_left") == 1
    expect report().int_at("items.0.pianos.0.id") == second and not report().contains("is_retired")
    expect count_free_times(oak, second) == 48

    expect set_retired(second, true).status() == 200
    expect report().int_at("items.size") == 0 and count_free_times(oak, second) == 0
    for day in [1, 2] {
      expect refusal(book(oak.manager, second, march(day, "09:00"))) == "piano_retired"
    }

    expect set_retired(second, false).status() == 200
    expect report().int_at("items.0.pianos.0.id") == second
    expect book(oak.manager, second, march(2, "09:00")).status() == 201
  })
}

test "a retired piano needs no tuning to cover it" {
  with_london_server(() => {
    oak = open_small_hall()
    sold = add_piano(oak.foyer, "Sold", :ordinary)
    expect report().json_at("items.0.covers_all") == "false"

    expect set_retired(sold, true).status() == 200
    expect report().json_at("items.0.covers_all") == "true"
    expect report().int_at("items.0.pianos.size") == 1
  })
}

test "a retired piano's readings can still be corrected or voided" {
  with_london_server(() => {
    (oak, tom) = (open_small_hall(), add_tuner("tom"))
    id = oak.completed(oak.upright, march(1, "09:00"), tom)
    expect set_retired(oak.upright, true).status() == 200
    expect record(tom.client, id).status() == 200 and void(dispatcher(), id).status() == 200
    expect oak.used() == (0, 0) and report().int_at("items.size") == 0
  })
}

test "that a piano is retired comes before any other reason to refuse its booking" {
  with_settings(["TIME_ZONE=America/New_York"], () => {
    oak = open_hall(ordinary: 0)
    _ = book(oak.manager, add_piano(oak.stage, "Other", :concert), march(2, "09:00"))
    for (piano, starts_at, code) in [
      (oak.grand, "0001-01-01T00:00:00Z", "in_the_past"),
      (oak.grand, "2027-02-01T09:00:00Z", "in_the_past"),
      (oak.grand, "2028-03-02T09:00:00Z", "no_contract"),
      (oak.upright, "2027-03-02T09:00:00Z", "allowance_spent"),
      (oak.grand, "2027-03-20T09:00:00Z", "not_quiet"),
      (oak.grand, "2027-03-02T09:00:00Z", "room_taken"),
    ] {
      expect refusal(book(oak.manager, piano, starts_at)) == code
      expect set_retired(piano, true).status() == 200
      expect refusal(book(oak.manager, piano, starts_at)) == "piano_retired"
      _ = set_retired(piano, false)
    }
  })
}

test "retiring needs the dispatcher, a piano, and true or false" {
  with_london_server(() => {
    (oak, elm, tom) = (open_hall(), open_hall("Elm"), add_tuner("tom"))
    (path, before) = ("/pianos/{oak.upright}/retired", stored())
    for client in [oak.manager, elm.manager, tom.client] {
      expect client.put(path, `{"is_retired":true}`).status() == 403
    }

    for body in [`{}`, `{"is_retired":null}`, `{"is_retired":"true"}`, `{"is_retired":1}`] {
      expect dispatcher().put(path, body).status() == 400
    }

    for is_retired in [true, false] {
      expect set_retired(elm.grand + 1, is_retired).status() == 404
    }

    expect stored() == before
      and oak.manager.get("/pianos").json_at("items.0.is_retired") == "false"
  })
}

test "of a booking and its piano's retirement, one is refused" {
  delay = each(-12..=12)
  with_london_server(() => {
    oak = open_small_hall()
    (booked, retired) = race(
      delay,
      () => book(oak.manager, oak.upright, march(1, "09:00")),
      () => set_retired(oak.upright, true),
    )

    if booked.status() == 201 {
      expect refusal(retired) == "has_visits"
      expect oak.manager.get("/pianos").json_at("items.0.is_retired") == "false"
    } else {
      expect refusal(booked) == "piano_retired" and retired.status() == 200
      expect oak.used() == (0, 0)
    }
  })
}
