import keys
import server/scenarios
import ./helpers { add_manager, add_piano, add_room, add_venue, dispatcher, with_server }

with scenarios
with Keys, keys.KeyChecks = helpers.fake_keys()

test "a piano belongs to its room's venue, and only that venue's manager sees it" {
  with_server(() => {
    (school, hall) = (add_venue("Elm School"), add_venue("Oak Hall"))
    _ = add_piano(add_room(school, "Gym"), "Upright", :ordinary)
    _ = add_piano(add_room(hall, "Stage"), "Grand", :concert)
    expect dispatcher().get("/pianos").int_at("items.size") == 2
    expect dispatcher().get("/pianos?venue_id={hall}").text_at("items.0.class") == "concert"
    expect dispatcher().get("/rooms?venue_id={hall}").text_at("items.0.name") == "Stage"

    ann = add_manager("ann", school).client
    for path in ["/rooms", "/pianos"] {
      expect ann.get(path).int_at("items.size") == 1
      expect ann.get(path).int_at("items.0.venue_id") == school
      expect ann.get("{path}?venue_id={hall}").int_at("items.size") == 0
    }
  })
}

test "only the dispatcher adds rooms and pianos, or removes a piano" {
  with_server(() => {
    ann = add_manager("ann", add_venue("Elm School")).client
    (room, piano) = (`{"venue_id":1,"name":"Gym"}`, `{"room_id":1,"name":"U1","class":"ordinary"}`)
    expect dispatcher().post("/rooms", `{"venue_id":2,"name":"Gym"}`).status() == 404
    expect dispatcher().post("/pianos", piano).status() == 404
    expect ann.post("/rooms", room).status() == 403
    expect dispatcher().post("/rooms", room).status() == 201
    expect ann.post("/pianos", piano).status() == 403
    expect dispatcher().post("/pianos", piano.replace("ordinary", "toy")).status() == 400
    expect dispatcher().post("/pianos", piano).status() == 201

    expect ann.delete("/pianos/1").status() == 403
    expect dispatcher().delete("/pianos/1").status() == 204
    expect dispatcher().delete("/pianos/1").status() == 404
  })
}
