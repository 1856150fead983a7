// Postgres can't hold every text or date that a request can. What it would reject has to be
// refused first, with a reason that the caller can act on.
import json
import keys
import server/scenarios { Reply }
import ./helpers {
  add_contract, book, dispatcher, move, open_hall, promise, refusal, with_server, with_settings,
}

with scenarios
with Keys, keys.KeyChecks = helpers.fake_keys()

test "a booking at the first moment of the year 1 is in the past, even in New York" {
  with_settings(["TIME_ZONE=America/New_York"], () => {
    hall = open_hall()
    expect refusal(book(hall.manager, hall.upright, "0001-01-01T00:00:00Z")) == "in_the_past"
  })
}

test "a name with a NUL in it is refused as a bad name" {
  with_server(() => {
    reply = dispatcher().post("/venues", `{"name":"Oak\u0000Hall"}`)
    expect reply.status() == 400 and reply.text_at("field") == "name"
  })
}

fn says_why(reply: Reply) -> Bool {
  (reply.status() == 400 and reply.contains(`"field"`))
    or (reply.status() == 409 and reply.contains(`"code"`))
}

test "at either end of the calendar, in any zone, a request works or says why not" {
  zone = each("Etc/GMT+12", "America/New_York", "UTC", "Pacific/Kiritimati")
  with_settings(["TIME_ZONE={zone}"], () => {
    hall = open_hall()
    visit = hall.visit_at("09:00", day: 3)
    for date in [
      "0000-12-31", "0001-01-01", "0001-01-02", "9998-12-31", "9999-01-01", "9999-12-31",
    ] {
      contract = add_contract(hall.venue, date, 9, 9)
      expect contract.status() == 201 or says_why(contract)
      for offset in ["-23:59", "Z", "%2B23:59"] {
        sent_offset = offset.replace("%2B", "+")
        (from, until) = ("{date}T00:00:00{sent_offset}", "{date}T23:59:59{sent_offset}")
        for reply in [
          promise(hall.manager, hall.stage, from, until),
          book(hall.manager, hall.grand, from),
          book(hall.manager, hall.upright, until),
          move(hall.manager, visit, from),
          move(dispatcher(), visit, until),
          hall.manager.get("/visits?from={date}T00:00:00{offset}"),
        ] {
          expect reply.status() is 200 | 201 or says_why(reply)
        }
      }
    }
  })
}

test "a name is kept as it was sent, or refused by name" (drawn: Text) {
  with_server(() => {
    hall = open_hall()
    for name in [drawn] + List.filled_by(32, code => "a{Char(u8(code))}{drawn}") {
      for (path, body) in [
        ("/venues", json.object()),
        ("/rooms", json.object().put("venue_id", hall.venue)),
        ("/pianos", json.object().put("room_id", hall.foyer).put("class", "ordinary")),
        ("/accounts", json.object().put("role", "tuner")),
      ] {
        reply = dispatcher().post(path, body.put("name", name).finish())
        if reply.status() == 201 {
          expect reply.text_at("name") == name
        } else {
          expect reply.status() == 400 and reply.text_at("field") == "name"
        }
      }
    }
  })
}
