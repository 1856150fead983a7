import keys
import server/scenarios { anonymous }
import ./helpers { add_manager, add_tuner, add_venue, dispatcher, named, with_server, with_token }

with scenarios
with Keys, keys.KeyChecks = helpers.fake_keys()

test "the dispatcher adds a venue, and a stranger can't" {
  with_server(() => {
    expect dispatcher().post("/venues", named("Elm School")).text_at("name") == "Elm School"
    expect dispatcher().post("/venues", named(" ")).status() == 400
    expect anonymous().post("/venues", named("Oak Hall")).status() == 401
    expect with_token("eve", "a guess").post("/venues", named("Oak Hall")).status() == 401
  })
}

test "a manager sees only their own venue, and can't add one" {
  with_server(() => {
    _ = add_venue("Elm School")
    ann = add_manager("ann", add_venue("Oak Hall")).client
    expect dispatcher().get("/venues").int_at("items.size") == 2
    expect ann.get("/venues").int_at("items.size") == 1
    expect ann.get("/venues").text_at("items.0.name") == "Oak Hall"
    expect add_tuner("tom").client.get("/venues").int_at("items.size") == 0
    expect ann.post("/venues", named("Annex")).status() == 403
  })
}
