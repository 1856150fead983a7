// Answers that the owner has written out. Each case begins on February 1, in London.
import json { Json }
import keys { FakeKeys }
import time
import server/scenarios
import ./helpers {
  Hall, add_contract, add_tuner, assign, book, cancel, dispatcher, expect_no_start, march, move,
  open_hall, promise, refusal, report, set_clock, set_hours, set_retired, set_tunings, void,
  with_london_server,
}

with scenarios
with Keys, keys.KeyChecks = helpers.fake_keys()

// Its stage has no quiet window yet.
fn open_oak(ordinary: Int = 1) -> Hall {
  oak = open_hall("Oak", ordinary, concert: 1)
  expect oak.manager.delete("/quiet-windows/{oak.window}").status() == 204
  oak
}

data Offer is Json { starts_at: Moment }

test "free times, a booking and a move agree that two overlapping windows don't join" {
  with_london_server(() => {
    oak = open_oak()
    _ = add_tuner("tom")
    _ = promise(oak.manager, oak.stage, march(1, "08:00"), march(1, "11:00"))
    _ = promise(oak.manager, oak.stage, march(1, "10:00"), march(1, "13:00"))
    listed = oak.manager.get("/pianos/{oak.grand}/free-times?from=2027-03-01&to=2027-03-01")
    offers = json.decode<List<Offer>>(listed.json_at("items"))
    expect offers.map(offer => copy time.format(offer.starts_at)[11..16]).join(" ")
      == "08:00 08:30 09:00 10:00 10:30 11:00"

    expect refusal(book(oak.manager, oak.grand, march(1, "09:30"))) == "not_quiet"
    id = oak.booked(oak.grand, march(1, "10:30"))
    expect move(oak.manager, id, march(1, "09:00")).status() == 200
    expect refusal(move(oak.manager, id, march(1, "09:30"))) == "not_quiet"
  })
}

test "a request for free times is refused for its caller before its missing dates" {
  with_london_server(() => {
    (oak, elm, tom) = (open_oak(), open_hall("Elm"), add_tuner("tom"))
    path = "/pianos/{oak.upright}/free-times"
    expect tom.client.get(path).status() == 403 and elm.manager.get(path).status() == 404
    reply = oak.manager.get(path)
    expect reply.status() == 400 and not reply.contains(`"field"`)
  })
}

test "an assignment is refused for an unknown tuner, then for its visit, then for working time" {
  with_london_server(() => {
    (oak, tom) = (open_oak(), add_tuner("tom").id)
    _ = set_hours(tom, [])
    id = oak.booked(oak.upright, march(1, "09:00"))
    expect refusal(assign(id, tom)) == "off_duty"
    _ = cancel(oak.manager, id)
    expect refusal(assign(id, tom)) == "already_canceled"
    for reply in [assign(id, 99), assign(id + 1, 99)] {
      expect reply.status() == 404 and reply.text_at("code") == "no_such_tuner"
    }

    unknown = assign(id + 1, tom)
    expect unknown.status() == 404 and not unknown.contains(`"code"`)
  })
}

test "a missed concert visit lists its venue with every untuned piano, and only one is overdue" {
  with_london_server(() => {
    oak = open_oak(ordinary: 0)
    _ = promise(oak.manager, oak.stage, march(1, "09:00"), march(1, "11:00"))
    expect book(oak.manager, oak.grand, march(1, "09:00")).status() == 201
    set_clock(march(1, "10:59"))
    expect report().int_at("items.size") == 0

    set_clock(march(1, "11:00"))
    listed = report()
    expect listed.int_at("items.0.pianos.size") == 2
    expect listed.json_at("items.0.covers_all") == "false"
    for i, (piano, is_overdue) in [(oak.upright, "false"), (oak.grand, "true")] {
      expect listed.int_at("items.0.pianos.{i}.id") == piano
      expect listed.json_at("items.0.pianos.{i}.is_overdue") == is_overdue
    }
  })
}

test "last year's visit can be voided and its contract corrected, without changing this year" {
  with_london_server(() => {
    oak = open_oak()
    id = oak.completed(oak.upright, march(1, "09:00"), add_tuner("tom"))
    _ = add_contract(oak.venue, "2028-01-01", 1, 1)
    set_clock("2028-01-03T09:00:00Z")
    before = report()
    expect refusal(set_tunings(oak.contract, 0, 0)) == "already_used"
    expect void(dispatcher(), id).status() == 200
    expect set_tunings(oak.contract, 0, 0).status() == 200
    for class in ["ordinary", "concert"] {
      expect dispatcher().get("/contracts").int_at("items.0.{class}_tunings") == 0
    }

    expect report().body == before.body and before.int_at("items.0.ordinary_left") == 1
    expect refusal(dispatcher().delete("/contracts/{oak.contract}")) == "has_visits"
  })
}

test "a visit that was missed last year stops a retirement until it's canceled" {
  with_london_server(() => {
    oak = open_oak()
    id = oak.booked(oak.upright, march(1, "09:00"))
    set_clock("2028-01-03T09:00:00Z")
    expect refusal(set_retired(oak.upright, true)) == "has_visits"
    expect cancel(oak.manager, id).status() == 200
    expect set_retired(oak.upright, true).status() == 200
    expect refusal(dispatcher().delete("/pianos/{oak.upright}")) == "has_visits"
    expect set_retired(oak.grand, true).status() == 200
    expect dispatcher().delete("/pianos/{oak.grand}").status() == 204
  })
}

test "a void needs no quiet window, and can be sent again under its key" {
  with_london_server(() => {
    (oak, tom) = (open_oak(), add_tuner("tom"))
    window = promise(oak.manager, oak.stage, march(1, "09:00"), march(1, "11:00")).int_at("id")
    id = oak.completed(oak.grand, march(1, "09:00"), tom)
    expect oak.manager.delete("/quiet-windows/{window}").status() == 204

    client = dispatcher().with_header("idempotency-key", "k")
    (first, again) = (void(client, id), void(client, id))
    expect first.status() == 200 and again.status() == 200 and again.body == first.body
    expect oak.used() == (0, 0) and refusal(void(dispatcher(), id)) == "already_canceled"
  })
}

test "the server doesn't start in an unknown zone" {
  expect_no_start(["TIME_ZONE=Europe/Londres"], "TIME_ZONE")
}

test "the server doesn't start with a dispatcher's token of 15 bytes"
    with Keys, keys.KeyChecks = FakeKeys.with_keys([
      ("DATABASE_URL", "".bytes),
      ("DISPATCHER_TOKEN", "fifteen letters".bytes),
    ]) {
  expect_no_start([], "DISPATCHER_TOKEN")
}

test "the server doesn't start without a dispatcher's token"
    with Keys, keys.KeyChecks = FakeKeys.with_keys([("DATABASE_URL", "".bytes)]) {
  expect_no_start([], "DISPATCHER_TOKEN")
}
