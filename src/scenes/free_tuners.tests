import json { Json }
import keys
import server/scenarios
import ./helpers {
  add_entry, add_tuner, add_tuner_working, assign, cancel, dispatcher, march, open_hall, refusal,
  set_hours, weekdays_with_lunch, with_london_server,
}

with scenarios
with Keys, keys.KeyChecks = helpers.fake_keys()

data Named is Json { name: Text }

fn free_for(visit: Int) -> List<Text> {
  listed = dispatcher().get("/visits/{visit}/free-tuners").json_at("items")
  json.decode<List<Named>>(listed).map(tuner => tuner.name)
}

test "the free tuners are those whom assigning would accept" {
  with_london_server(() => {
    (oak, elm) = (open_hall(), open_hall("Elm"))
    (tom, una) = (
      add_tuner_working("tom", weekdays_with_lunch).id,
      add_tuner_working("una", weekdays_with_lunch).id,
    )
    toms = oak.visit_at("13:00")
    _ = assign(toms, tom)
    expect free_for(toms) == ["tom", "una"] and free_for(oak.visit_at("14:30")) == ["tom", "una"]
    expect free_for(elm.visit_at("14:30")) == ["una"] and free_for(elm.visit_at("11:00")).is_empty()

    id = elm.visit_at("14:00")
    expect dispatcher().get("/visits/{id}/free-tuners").json_at("items")
      == "[\{\"id\":{una},\"name\":\"una\"}]"
    _ = cancel(elm.manager, id)
    expect free_for(id).is_empty() and refusal(assign(id, tom)) == "already_canceled"

    _ = add_entry(una, "leave", march(1, "14:29"), march(1, "14:30"))
    expect free_for(toms) == ["tom"]
  })
}

test "only the dispatcher lists free tuners, a page at a time" {
  with_london_server(() => {
    (oak, tuners) = (open_hall(), ["zoe", "tom", "una"].map(name => add_tuner(name)))
    id = oak.visit_at("13:00")
    _ = assign(id, tuners[0].id)
    _ = set_hours(tuners[1].id, [])
    path = "/visits/{id}/free-tuners"
    for client in [oak.manager, tuners[0].client] { expect client.get(path).status() == 403 }
    expect dispatcher().get("/visits/1/free-tuners").status() == 404

    first = dispatcher().get("{path}?limit=1")
    last = dispatcher().get("{path}?limit=1&after={first.text_at("next")}")
    expect first.text_at("items.0.name") == "zoe" and last.text_at("items.0.name") == "una"
    expect not last.contains(`"next"`)
  })
}
