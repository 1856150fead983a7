import keys
import server/scenarios
import ./helpers { add_manager, add_tuner, add_venue, dispatcher, refusal, with_server }

with scenarios
with Keys, keys.KeyChecks = helpers.fake_keys()

test "only the dispatcher manages accounts" {
  with_server(() => {
    for user in [add_tuner("tom"), add_manager("ann", add_venue("Elm School"))] {
      expect user.client.get("/accounts").status() == 403
      expect user.client.post("/accounts", `{"name":"eve","role":"dispatcher"}`).status() == 403
      expect user.client.post("/accounts/{user.id}/token", "").status() == 403
      expect user.client.delete("/accounts/{user.id}/token").status() == 403
    }

    expect dispatcher().get("/accounts").int_at("items.size") == 3
  })
}

test "a token stops working once it's replaced or revoked" {
  with_server(() => {
    (tom, una) = (add_tuner("tom"), add_tuner("una"))
    expect tom.client.get("/venues").status() == 200 and una.client.get("/venues").status() == 200
    expect dispatcher().post("/accounts/{tom.id}/token", "").status() == 201
    expect dispatcher().delete("/accounts/{una.id}/token").status() == 204
    expect tom.client.get("/venues").status() == 401 and una.client.get("/venues").status() == 401
    expect dispatcher().delete("/accounts/99/token").status() == 404
    expect refusal(dispatcher().delete("/accounts/1/token")) == "token_is_a_setting"
  })
}

test "a manager belongs to a real venue, and nobody else belongs to one" {
  with_server(() => {
    expect add_venue("Elm School") == 1
    for (account, status) in [
      (`{"name":"ann","role":"manager"}`, 400),
      (`{"name":"ann","role":"manager","venue_id":2}`, 404),
      (`{"name":"tom","role":"tuner","venue_id":1}`, 400),
      (`{"name":"ann","role":"manager","venue_id":1}`, 201),
    ] {
      expect dispatcher().post("/accounts", account).status() == status
    }
  })
}
