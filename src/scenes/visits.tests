import keys
import tasks
import server/scenarios
import ./helpers {
  add_manager, add_tuner, add_venue, assign, book, cancel, dispatcher, march, open_hall, refusal,
  with_server,
}

with scenarios
with Keys, keys.KeyChecks = helpers.fake_keys()

test "canceling gives back one tuning and the room, however often it's asked" {
  with_server(() => {
    hall = open_hall(concert: 2)
    id = hall.booked(hall.grand, march(2, "09:00"))
    _ = book(hall.manager, hall.grand, march(3, "09:00"))
    expect cancel(add_manager("bo", add_venue("Elm School")).client, id).status() == 404

    callers = [hall.manager, dispatcher(), hall.manager]
    expect tasks.map_index(3, i => cancel(callers[i], id).status()).sorted() == [200, 409, 409]
    expect hall.used() == (0, 1)
    expect book(hall.manager, hall.grand, march(2, "09:00")).status() == 201
    expect refusal(book(hall.manager, hall.grand, march(4, "09:00"))) == "allowance_spent"
    expect refusal(assign(id, add_tuner("tom").id)) == "already_canceled"
  })
}

test "the dispatcher assigns a tuner, who sees just that visit and where it is" {
  with_server(() => {
    (hall, tom, una) = (open_hall(), add_tuner("tom"), add_tuner("una"))
    _ = open_hall("Elm")
    _ = book(hall.manager, hall.upright, march(2, "09:00"))
    id = hall.booked(hall.grand, march(2, "09:00"))
    for client in [hall.manager, tom.client] {
      expect client.put("/visits/{id}/tuner", `{"tuner_id":4}`).status() == 403
    }

    expect assign(id, 1).status() == 404 and assign(id, 99).status() == 404
    expect assign(id, tom.id).text_at("status") == "assigned"
    expect cancel(tom.client, id).status() == 403
    places = [
      ("/visits", id),
      ("/venues", hall.venue),
      ("/rooms", hall.stage),
      ("/pianos", hall.grand),
    ]
    for (path, seen) in places {
      expect tom.client.get(path).int_at("items.size") == 1
      expect tom.client.get(path).int_at("items.0.id") == seen
    }

    expect assign(id, una.id).int_at("tuner_id") == una.id
    for (path, _) in places { expect tom.client.get(path).int_at("items.size") == 0 }
  })
}

test "a tuner isn't sent to two visits at once" {
  with_server(() => {
    (oak, elm, tom) = (open_hall(), open_hall("Elm"), add_tuner("tom").id)
    first = oak.booked(oak.upright, march(2, "09:00"))
    during = elm.booked(elm.upright, march(2, "10:29"))
    after = oak.booked(oak.grand, march(2, "10:30"))
    expect assign(first, tom).status() == 200 and assign(first, tom).status() == 200
    expect refusal(assign(during, tom)) == "tuner_busy"

    _ = cancel(oak.manager, first)
    expect tasks.map_index(2, i => assign([during, after][i], tom).status()).sorted() == [200, 409]
  })
}

test "visits are listed by time, and can be filtered" {
  with_server(() => {
    (oak, elm, tom) = (open_hall(), open_hall("Elm"), add_tuner("tom").id)
    last = oak.booked(oak.upright, march(4, "09:00"))
    middle = oak.booked(oak.grand, march(3, "09:00"))
    first = elm.booked(elm.upright, march(2, "09:00"))
    _ = assign(middle, tom)
    for (query, size, top) in [
      ("limit=2", 2, first),
      ("venue_id={oak.venue}", 2, middle),
      ("piano_id={oak.upright}", 1, last),
      ("tuner_id={tom}", 1, middle),
      ("status=requested&from={march(3, "00:00")}", 1, last),
    ] {
      listed = dispatcher().get("/visits?{query}")
      expect listed.int_at("items.size") == size and listed.int_at("items.0.id") == top
    }
  })
}
