import keys
import server/scenarios
import ./helpers {
  add_contract, add_manager, add_piano, add_room, add_tuner, add_venue, assign, book, cancel,
  check_in, dispatcher, march, move, open_hall, open_small_hall, record, report, set_clock,
  with_london_server, with_server, with_settings,
}

with scenarios
with Keys, keys.KeyChecks = helpers.fake_keys()

test "a venue is listed if a class has both an untuned piano and a tuning left" {
  with_server(() => {
    _ = open_hall("Spent", ordinary: 0, concert: 0)
    _ = add_contract(add_venue("No pianos"), "2027-01-01", 5, 5)
    for (name, starts_on, ordinary) in [
      ("Wrong class", "2027-01-01", 0),
      ("Ended yesterday", "2026-03-01", 5),
      ("Starts tomorrow", "2027-03-02", 5),
      ("Ends today", "2026-03-02", 5),
      ("Starts today", "2027-03-01", 5),
    ] {
      venue = add_venue(name)
      _ = add_piano(add_room(venue, "Gym"), "Upright", :ordinary)
      _ = add_contract(venue, starts_on, ordinary, 5)
    }

    expect report().int_at("items.size") == 2
    first = report("?limit=1")
    expect first.text_at("items.0.name") == "Ends today"
    expect report("?after={first.text_at("next")}").text_at("items.0.name") == "Starts today"
  })
}

test "the report says whether what's left covers every piano that isn't booked" {
  with_server(() => {
    hall = open_hall(ordinary: 2, concert: 1)
    _ = add_piano(hall.foyer, "Spare", :ordinary)
    expect report().json_at("items.0.covers_all") == "true"

    _ = book(hall.manager, hall.upright, march(2, "09:00"))
    expect report().json_at("items.0.covers_all") == "true"
    expect report().json_at("items.0.pianos.0.is_booked") == "true"
    expect report().json_at("items.0.pianos.1.is_booked") == "false"

    again = hall.booked(hall.upright, march(3, "09:00"))
    expect report().json_at("items.0.covers_all") == "false"
    expect report().int_at("items.0.ordinary_left") == 0
    expect report().int_at("items.0.concert_left") == 1

    _ = cancel(hall.manager, again)
    expect report().json_at("items.0.covers_all") == "true"
    expect hall.manager.get("/reports/untuned").status() == 403
    expect add_tuner("tom").client.get("/reports/untuned").status() == 403
  })
}

test "a piano counts as tuned from its readings until the next contract year" {
  with_server(() => {
    (hall, tom) = (open_hall(concert: 0), add_tuner("tom"))
    _ = add_contract(hall.venue, "2028-01-01", 1, 1)
    id = hall.attended(hall.upright, march(2, "09:00"), tom)
    expect report().int_at("items.0.pianos.size") == 2

    _ = record(tom.client, id)
    expect report().int_at("items.size") == 0

    set_clock("2028-01-06T09:00:00Z")
    expect report().int_at("items.0.pianos.size") == 2
    expect report().json_at("items.0.pianos.0.is_booked") == "false"
  })
}

test "the contract year turns at midnight in the firm's time zone" {
  // One zone's midnight comes after UTC's, and the other's before it.
  (zone, just_before, just_after) = each(
    ("America/New_York", march(3, "04:59"), march(3, "05:01")),
    ("Asia/Tokyo", march(2, "14:59"), march(2, "15:01")),
  )
  with_settings(["TIME_ZONE={zone}"], () => {
    (venue, tom) = (add_venue("Elm School"), add_tuner("tom"))
    gym = add_room(venue, "Gym")
    tuned = add_piano(gym, "Tuned", :ordinary)
    _ = add_piano(gym, "Forgotten", :ordinary)
    old_year = add_contract(venue, "2026-03-03", 5, 0).int_at("id")
    new_year = add_contract(venue, "2027-03-03", 5, 0).int_at("id")
    id = book(add_manager("ann", venue).client, tuned, march(2, "09:00")).int_at("id")
    _ = assign(id, tom.id)

    set_clock(just_before)
    _ = check_in(tom.client, id)
    _ = record(tom.client, id)
    expect report().int_at("items.0.contract_id") == old_year
    expect report().int_at("items.0.pianos.size") == 1

    set_clock(just_after)
    expect report().int_at("items.0.contract_id") == new_year
    expect report().int_at("items.0.pianos.size") == 2
  })
}

test "a piano whose only visit was canceled isn't booked" {
  with_server(() => {
    hall = open_hall(ordinary: 1)
    _ = add_piano(hall.foyer, "Spare", :ordinary)
    id = hall.booked(hall.upright, march(2, "09:00"))
    expect report().json_at("items.0.pianos.0.is_booked") == "true"

    _ = cancel(hall.manager, id)
    expect report().json_at("items.0.pianos.0.is_booked") == "false"
    expect report().json_at("items.0.covers_all") == "false"
  })
}

test "spare ordinary tunings don't cover a second concert grand" {
  with_server(() => {
    hall = open_hall(ordinary: 5, concert: 1)
    expect report().json_at("items.0.covers_all") == "true"

    _ = add_piano(hall.stage, "Second grand", :concert)
    expect report().json_at("items.0.covers_all") == "false"
  })
}

test "a venue whose last tuning was missed is listed until that's done, moved or canceled" {
  status = each("requested", "assigned", "attended")
  remedy = each("readings", "move", "cancel")
  with_london_server(() => {
    (oak, tom) = (open_small_hall(), add_tuner("tom"))
    id = oak.booked(oak.upright, march(1, "09:00"))
    set_clock(march(1, "10:29"))
    if status != "requested" { _ = assign(id, tom.id) }
    if status == "attended" { _ = check_in(tom.client, id) }
    expect oak.manager.get("/visits/{id}").text_at("status") == status
    expect report().int_at("items.size") == 0

    set_clock(march(1, "10:30"))
    missed = report()
    expect missed.int_at("items.size") == 1 and missed.int_at("items.0.ordinary_left") == 0
    for flag in ["covers_all", "pianos.0.is_booked", "pianos.0.is_overdue"] {
      expect missed.json_at("items.0.{flag}") == "true"
    }

    match remedy {
      "readings" => {
        _ = assign(id, tom.id)
        _ = check_in(tom.client, id)
        expect record(tom.client, id).status() == 200 and report().int_at("items.size") == 0
      }
      "move" if status == "attended" => {
        expect move(oak.manager, id, march(2, "09:00")).status() == 409
        expect report().body == missed.body
      }
      "move" => {
        expect move(oak.manager, id, march(2, "09:00")).status() == 200
        expect report().int_at("items.size") == 0
      }
      else => {
        expect cancel(dispatcher(), id).status() == 200
        expect report().int_at("items.0.ordinary_left") == 1
        for flag in ["is_booked", "is_overdue"] {
          expect report().json_at("items.0.pianos.0.{flag}") == "false"
        }
      }
    }
  })
}

test "a missed visit doesn't list a venue whose piano was tuned by another" {
  with_london_server(() => {
    (oak, tom) = (open_small_hall(2), add_tuner("tom"))
    _ = book(oak.manager, oak.upright, march(1, "09:00"))
    id = oak.attended(oak.upright, march(1, "11:00"), tom)
    expect report().int_at("items.size") == 1

    _ = record(tom.client, id)
    expect report().int_at("items.size") == 0
  })
}
