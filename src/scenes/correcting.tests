// The dispatcher corrects a contract's allowance.
import keys
import server/scenarios
import ./helpers {
  add_contract, add_tuner, book, cancel, dispatcher, march, move, open_hall, open_small_hall, race,
  refusal, report, set_clock, set_tunings, stored, tunings_terms, with_london_server,
}

with scenarios
with Keys, keys.KeyChecks = helpers.fake_keys()

test "an allowance can be corrected, but not to less than has been used" {
  with_london_server(() => {
    oak = open_small_hall(40)
    ids = ["09:00", "11:00", "13:00"].map(clock => oak.booked(oak.upright, march(1, clock)))
    _ = cancel(oak.manager, ids[0])
    visits = dispatcher().get("/visits").body

    corrected = set_tunings(oak.contract, 4, 0)
    expect corrected.status() == 200 and corrected.int_at("ordinary_used") == 2
    expect corrected.int_at("ordinary_tunings") == 4 and corrected.int_at("concert_tunings") == 0
    expect refusal(set_tunings(oak.contract, 1, 3)) == "already_used"
    expect oak.manager.get("/contracts").json_at("items.0") == corrected.body

    expect set_tunings(oak.contract, 2, 0).status() == 200
    expect refusal(book(oak.manager, oak.upright, march(1, "15:00"))) == "allowance_spent"
    expect dispatcher().get("/visits").body == visits

    expect set_tunings(oak.contract, 3, 0).status() == 200
    expect book(oak.manager, oak.upright, march(1, "15:00")).status() == 201
  })
}

test "a correction needs the dispatcher, a contract and just its two counts" {
  with_london_server(() => {
    (oak, elm, tom) = (open_hall(), open_hall("Elm"), add_tuner("tom"))
    _ = book(oak.manager, oak.grand, march(2, "09:00"))
    (path, before) = ("/contracts/{oak.contract}/tunings", stored())
    for client in [oak.manager, elm.manager, tom.client] {
      expect client.put(path, tunings_terms(9, 9)).status() == 403
    }

    bad: List<Text> = [
      tunings_terms(-1, 9),
      tunings_terms(9, -1),
      `{"ordinary_tunings":9}`,
      `{"concert_tunings":9}`,
      `{"ordinary_tunings":9,"concert_tunings":null}`,
      `{"ordinary_tunings":9,"concert_tunings":9,"starts_on":"2027-01-02"}`,
    ]
    for body in bad { expect dispatcher().put(path, body).status() == 400 }
    expect set_tunings(elm.contract + 1, 9, 9).status() == 404
    expect refusal(set_tunings(oak.contract, 9, 0)) == "already_used"
    expect stored() == before
  })
}

test "a renewal with no tunings is reported once it's corrected, and not for last year's visit" {
  with_london_server(() => {
    oak = open_small_hall()
    _ = book(oak.manager, oak.upright, march(1, "09:00"))
    renewal = add_contract(oak.venue, "2028-01-01", 0, 0).int_at("id")
    set_clock("2028-01-01T00:00:00Z")
    expect report().int_at("items.size") == 0

    expect set_tunings(renewal, 1, 0).status() == 200
    for flag in ["is_booked", "is_overdue"] {
      expect report().json_at("items.0.pianos.0.{flag}") == "false"
    }
  })
}

test "of a booking and a correction to no tunings, one is refused" {
  delay = each(-12..=12)
  with_london_server(() => {
    oak = open_small_hall()
    (booked, corrected) = race(
      delay,
      () => book(oak.manager, oak.upright, march(1, "09:00")),
      () => set_tunings(oak.contract, 0, 0),
    )

    if booked.status() == 201 {
      expect refusal(corrected) == "already_used"
      expect oak.manager.get("/contracts").int_at("items.0.ordinary_tunings") == 1
    } else {
      expect refusal(booked) == "allowance_spent" and corrected.status() == 200
      expect oak.used() == (0, 0)
    }
  })
}

test "of a move to next year and a correction of that year to no tunings, one is refused" {
  delay = each(-14..=12)
  with_london_server(() => {
    oak = open_small_hall()
    renewal = add_contract(oak.venue, "2028-01-01", 1, 0).int_at("id")
    id = oak.booked(oak.upright, march(1, "09:00"))
    (moved, corrected) = race(
      delay,
      () => move(oak.manager, id, "2028-03-01T09:00:00Z"),
      () => set_tunings(renewal, 0, 0),
    )

    if moved.status() == 200 {
      expect refusal(corrected) == "already_used"
    } else {
      expect refusal(moved) == "allowance_spent" and corrected.status() == 200
    }
  })
}
