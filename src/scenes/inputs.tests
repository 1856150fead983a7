// Postgres can't hold every text or date that a request can. What it would reject has to be
// refused first, with a reason that the caller can act on.
import keys
import server/scenarios { kill, start }
import ./helpers { book, dispatcher, named, open_hall, refusal, with_server }

with scenarios
with Keys, keys.KeyChecks = helpers.fake_keys()

test "a booking at the first moment of the year 1 is in the past, even in New York" {
  with_server(() => {
    kill()
    start(["TIME_ZONE=America/New_York"])
    hall = open_hall()
    expect refusal(book(hall.manager, hall.upright, "0001-01-01T00:00:00Z")) == "in_the_past"
  })
}

test "a name with a NUL in it is refused as a bad name" {
  with_server(() => {
    reply = dispatcher().post("/venues", `{"name":"Oak\u0000Hall"}`)
    expect reply.status() == 400 and reply.text_at("field") == "name"
  })
}
