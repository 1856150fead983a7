// Each test plays a scene twice, with and without a secret. Those who mustn't know it then try
// every route, and have to get the same bytes in both worlds.
import keys
import time
import server/scenarios { TestClient }
import server/two_worlds
import ./helpers {
  Hall, add_contract, add_entry, add_piano, add_room, add_tuner, assign, book, cancel, check_in,
  march, move, open_hall, promise, record, refusal, set_hours, weekdays_with_lunch, with_server,
}

with scenarios
with Keys, keys.KeyChecks = helpers.fake_keys()

fn soon() -> Text { time.format(Clock.now() + 1s) }

// Free times may depend on a secret visit, but only by running short of tuners. With these to spare
// they don't, so that route has to give the same bytes too.
fn add_spare_tuners() {
  for name in ["vic", "wes"] { _ = add_tuner(name) }
}

fn free_times_of(hall: Hall) -> List<Text> {
  var paths = List<Text>()
  for piano in [hall.upright, hall.grand] {
    for day in ["01", "03", "20"] {
      paths.push("/pianos/{piano}/free-times?from=2027-03-{day}&to=2027-03-31")
    }
  }

  paths
}

// The search can't make these requests with a visit's id that it was never sent.
fn pry(outsiders: [TestClient], visit: Int) {
  for client in outsiders {
    replies = [
      check_in(client, visit),
      record(client, visit),
      cancel(client, visit),
      move(client, visit, march(5, "09:00")),
    ]
    expect replies.all(reply => reply.status() == 404)
  }
}

test "neither a manager nor a tuner can tell what another venue has or does" {
  set_time_limit(5m)
  two_worlds.run(with_server, worlds => {
    (oak, tom) = (open_hall("Oak"), add_tuner("tom"))
    (elm, una) = (open_hall("Elm"), add_tuner("una"))
    add_spare_tuners()
    _ = oak.attended(oak.upright, soon(), tom)
    outsiders = [oak.manager, tom.client]
    secret = worlds.secretly(owner: elm.manager, outsiders, () => {
      spinet = add_piano(add_room(elm.venue, "Elm attic"), "Elm spinet", :ordinary)
      _ = add_contract(elm.venue, "2028-01-01", 7, 7)
      _ = promise(elm.manager, elm.stage, march(20, "00:00"), march(21, "00:00"))
      _ = book(elm.manager.with_header("idempotency-key", "k"), elm.grand, march(20, "09:00"))
      record(una.client, elm.attended(spinet, soon(), una))
    })

    pry(outsiders, secret.int_at("id"))
    worlds.also_get(free_times_of(oak) + free_times_of(elm))

    // Oak asks for the same time with the same key, before and after promising its own quiet.
    expect refusal(book(oak.manager, oak.grand, march(20, "09:00"))) == "not_quiet"
    _ = promise(oak.manager, oak.stage, march(20, "00:00"), march(21, "00:00"))
    ours = book(oak.manager.with_header("idempotency-key", "k"), oak.grand, march(20, "09:00"))
    expect ours.int_at("piano_id") == oak.grand
  })
}

test "a tuner's visit, hours and leave are hidden from their other venues, and from other tuners" {
  set_time_limit(5m)
  two_worlds.run(with_server, worlds => {
    (oak, elm, tom, una) = (open_hall("Oak"), open_hall("Elm"), add_tuner("tom"), add_tuner("una"))
    _ = oak.assigned(oak.upright, march(2, "09:00"), tom.id)
    add_spare_tuners()
    _ = elm.attended(elm.upright, soon(), una)
    outsiders = [oak.manager, una.client]
    secret = worlds.secretly(owner: tom.client, outsiders, () => {
      _ = set_hours(tom.id, weekdays_with_lunch)
      _ = add_entry(tom.id, "leave", march(4, "00:00"), march(5, "00:00"))
      assign(elm.booked(elm.grand, march(3, "09:00")), tom.id)
    })

    pry(outsiders, secret.int_at("id"))
    worlds.also_get(free_times_of(oak) + free_times_of(elm))
    expect book(oak.manager, oak.grand, march(3, "09:00")).status() == 201
  })
}
