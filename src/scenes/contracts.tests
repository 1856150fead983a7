import keys
import tasks
import server/scenarios
import ./helpers {
  add_contract, add_manager, add_tuner, add_venue, contract_terms, dispatcher, refusal, with_server,
}

with scenarios
with Keys, keys.KeyChecks = helpers.fake_keys()

test "a venue's contracts may follow one another, but not overlap" {
  with_server(() => {
    (school, hall) = (add_venue("Elm School"), add_venue("Oak Hall"))
    first = add_contract(school, "2026-09-01", 4, 1)
    expect first.text_at("ends_on") == "2027-08-31"
    expect first.int_at("ordinary_tunings") == 4 and first.int_at("concert_tunings") == 1
    for starts_on in ["2025-09-02", "2026-09-01", "2027-08-31"] {
      expect refusal(add_contract(school, starts_on, 4, 1)) == "contract_overlaps"
    }

    expect add_contract(school, "2025-09-01", 4, 1).status() == 201
    expect add_contract(school, "2027-09-01", 4, 1).status() == 201
    expect add_contract(hall, "2026-09-01", 0, 0).status() == 201
  })
}

test "of two overlapping contracts that are sent at once, one is kept" {
  with_server(() => {
    school = add_venue("Elm School")
    statuses = tasks.map_index(2, i => add_contract(school, "2027-01-0{i + 1}", 4, 1).status())
    expect statuses.sorted() == [201, 409]
  })
}

test "a contract's terms are checked" {
  with_server(() => {
    school = add_venue("Elm School")
    expect add_contract(school + 1, "2027-01-01", 1, 1).status() == 404
    expect add_contract(school, "2027-01-01", -1, 1).status() == 400
    expect add_contract(school, "2027-01-01", 1, -1).status() == 400
    for starts_on in ["0000-01-01", "2027-02-29", "9999-01-02"] {
      expect add_contract(school, starts_on, 1, 1).status() == 400
    }

    expect add_contract(school, "0001-01-01", 1, 1).text_at("ends_on") == "0001-12-31"
  })
}

test "a manager reads their venue's contracts, and only the dispatcher changes them" {
  with_server(() => {
    (school, hall) = (add_venue("Elm School"), add_venue("Oak Hall"))
    _ = add_contract(hall, "2027-01-01", 1, 1)
    id = add_contract(school, "2027-01-01", 1, 1).int_at("id")
    ann = add_manager("ann", school).client
    expect ann.get("/contracts").int_at("items.size") == 1
    expect ann.get("/contracts").int_at("items.0.id") == id
    expect dispatcher().get("/contracts?venue_id={school}").int_at("items.0.id") == id
    expect add_tuner("tom").client.get("/contracts").status() == 403
    expect ann.post("/contracts", contract_terms(school, "2028-01-01", 9, 9)).status() == 403
    expect ann.delete("/contracts/{id}").status() == 403
    expect dispatcher().delete("/contracts/{id}").status() == 204
    expect ann.get("/contracts").int_at("items.size") == 0
  })
}
