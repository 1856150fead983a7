// A request is signed in when its headers arrive, and its sender chooses when the body does. These
// tests end its token in between.
import keys
import tasks
import server/scenarios { Reply, TestClient, wait }
import ./helpers {
  add_contract, add_deputy, add_entry, add_manager, add_piano, add_tuner, book, check_in,
  contract_terms, dispatcher, entry_terms, hours_terms, march, move_terms, named, open_hall,
  promise, set_clock, stored, tunings_terms, visit_terms, weekdays_with_lunch, window_terms,
  with_new_token, with_server,
}

with scenarios
with Keys, keys.KeyChecks = helpers.fake_keys()

// After three seconds the library would sign the request in again.
fn send_slowly(client: TestClient, route: Str, body: Str, meanwhile: fn()) -> Reply {
  (method, path) = route.cut(' ')
  (_, reply) = tasks.all(
    () => {
      wait(1s)
      meanwhile()
    },
    () => client.with_slow_body(2s).call(method, path else panic("it has a path"), body),
  )
  reply
}

test "a dismissed dispatcher can't issue themselves a new token by a request that they held back" {
  with_server(() => {
    deputy = add_deputy("dee")
    path = "/accounts/{deputy.id}/token"
    reply = send_slowly(deputy.client, "POST {path}", "\{}", () => {
      expect dispatcher().delete(path).status() == 204
    })

    expect reply.status() == 401
  })
}

// Requests that would each succeed, with the account that sends each. They cover every route.
fn set_up_requests() -> List<(Int, Text, Text)> {
  hall = open_hall()
  (ann, tom, dee) = (add_manager("ann", hall.venue).id, add_tuner("tom").id, add_deputy("dee").id)
  begun = hall.assigned(hall.upright, march(2, "09:00"), tom)
  due = hall.assigned(hall.grand, march(3, "09:00"), tom)
  later = hall.assigned(hall.upright, march(9, "09:00"), tom)
  set_clock(march(3, "09:00"))
  _ = check_in(with_new_token("tom", tom), begun)
  spare = add_piano(hall.foyer, "Spare", :ordinary)
  renewal = add_contract(hall.venue, "2028-01-01", 1, 1).int_at("id")
  (from, until) = (march(20, "09:00"), march(20, "12:00"))
  window = promise(hall.manager, hall.foyer, from, until).int_at("id")
  leave = add_entry(tom, "leave", from, until).int_at("id")
  (una, empty) = (add_tuner("una"), "\{}")

  var requests: List<(Int, Text, Text)> = [
    (dee, "GET /accounts", empty),
    (dee, "POST /accounts", `{"name":"Eve","role":"dispatcher"}`),
    (dee, "POST /accounts/{una.id}/token", empty),
    (dee, "DELETE /accounts/{una.id}/token", empty),
    (dee, "POST /venues", named("Elm")),
    (dee, "POST /rooms", "\{\"venue_id\":{hall.venue},\"name\":\"Gym\"}"),
    (dee, "POST /pianos", "\{\"room_id\":{hall.foyer},\"name\":\"U1\",\"class\":\"ordinary\"}"),
    (dee, "PUT /pianos/{spare}/retired", `{"is_retired":true}`),
    (dee, "DELETE /pianos/{spare}", empty),
    (dee, "POST /contracts", contract_terms(hall.venue, "2029-01-01", 1, 1)),
    (dee, "PUT /contracts/{renewal}/tunings", tunings_terms(2, 2)),
    (dee, "DELETE /contracts/{renewal}", empty),
    (dee, "PUT /visits/{later}/tuner", "\{\"tuner_id\":{una.id}}"),
    (dee, "PUT /tuners/{una.id}/hours", hours_terms(weekdays_with_lunch)),
    (tom, "GET /tuners/{tom}/hours", empty),
    (dee, "POST /rota-entries", entry_terms(tom, "overtime", from, until)),
    (dee, "DELETE /rota-entries/{leave}", empty),
    (tom, "GET /rota-entries", empty),
    (dee, "GET /visits/{later}/free-tuners", empty),
    (dee, "GET /reports/untuned", empty),
    (ann, "GET /pianos/{hall.upright}/free-times?from=2027-03-20&to=2027-03-20", empty),
    (ann, "GET /contracts", empty),
    (ann, "GET /quiet-windows", empty),
    (ann, "POST /quiet-windows", window_terms(hall.stage, from, until)),
    (ann, "DELETE /quiet-windows/{window}", empty),
    (ann, "POST /visits", visit_terms(hall.upright, from)),
    (ann, "PUT /visits/{later}/time", move_terms(march(21, "09:00"))),
    (ann, "POST /visits/{later}/cancel", empty),
    (tom, "POST /visits/{due}/check-in", empty),
    (tom, "PUT /visits/{begun}/readings", `{"pitch_before":437,"pitch_after":440}`),
    (dee, "POST /visits/{begun}/void", empty),
  ]
  for account in [dee, ann, tom] {
    for path in ["/venues", "/rooms", "/pianos", "/visits", "/visits/{due}"] {
      requests.push((account, "GET {path}", empty))
    }
  }

  requests
}

test "a request that's still arriving only works if its token still does" {
  (ending, status) = each(("DELETE", 204), ("POST", 201))  // It's revoked, or replaced.
  with_server(() => {
    for (account, route, body) in set_up_requests() {
      path = "/accounts/{account}/token"
      var before = stored()
      refused = send_slowly(with_new_token("leaver", account), route, body, () => {
        expect dispatcher().call(ending, path, "").status() == status
        before = stored()
      })

      expect refused.status() == 401 and stored() == before
      expect send_slowly(with_new_token("leaver", account), route, body, () => {}).status()
        is 200..=204
    }
  })
}

test "an idempotency key belongs to the account, whichever token it comes with" {
  with_server(() => {
    hall = open_hall()
    ann = add_manager("ann", hall.venue).id
    ids = ["first", "second"].map(name => {
      client = with_new_token(name, ann).with_header("idempotency-key", "k")
      book(client, hall.upright, march(2, "09:00")).int_at("id")
    })

    expect ids[0] == ids[1] and hall.used() == (1, 0)
  })
}

test "of two dispatchers who dismiss each other at once, one stays" {
  with_server(() => {
    deputies = [add_deputy("dee"), add_deputy("eve")]
    statuses = tasks.map_index(2, i => {
      deputies[i].client.delete("/accounts/{deputies[1 - i].id}/token").status()
    })

    expect statuses.sorted() == [204, 401]
  })
}
