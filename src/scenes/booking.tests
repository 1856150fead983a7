import keys
import tasks
import server/scenarios
import ./helpers {
  add_contract, add_manager, add_piano, add_room, add_venue, book, dispatcher, march, open_hall,
  promise, refusal, with_server, with_settings,
}

with scenarios
with Keys, keys.KeyChecks = helpers.fake_keys()

test "each visit draws once on its own class, until that's spent" {
  with_server(() => {
    hall = open_hall(ordinary: 2, concert: 1)
    visit = book(hall.manager, hall.upright, march(2, "09:00"))
    expect visit.text_at("status") == "requested" and visit.int_at("contract_id") == hall.contract
    expect visit.text_at("ends_at") == "2027-03-02T10:30:00.000Z" and hall.used() == (1, 0)
    expect book(hall.manager, hall.upright, march(3, "09:00")).status() == 201
    expect refusal(book(hall.manager, hall.upright, march(4, "09:00"))) == "allowance_spent"
    expect book(hall.manager, hall.grand, march(2, "09:00")).status() == 201
    expect refusal(book(hall.manager, hall.grand, march(3, "09:00"))) == "allowance_spent"
    expect hall.used() == (2, 1)
  })
}

test "the contract is the one in force on the visit's local date" {
  with_settings(["TIME_ZONE=America/New_York"], () => {
    hall = open_hall(ordinary: 1)
    (last_evening, first_morning) = ("2028-01-01T04:59:00Z", "2028-01-01T05:00:00Z")
    expect refusal(book(hall.manager, hall.upright, first_morning)) == "no_contract"
    expect book(hall.manager, hall.upright, last_evening).text_at("day") == "2027-12-31"

    next = add_contract(hall.venue, "2028-01-01", 1, 0).int_at("id")
    other = add_piano(add_room(hall.venue, "Studio"), "Spare", :ordinary)
    expect refusal(book(hall.manager, other, last_evening)) == "allowance_spent"
    expect book(hall.manager, other, first_morning).int_at("contract_id") == next
  })
}

test "a concert piano is booked only inside a quiet window of its own room" {
  with_server(() => {
    hall = open_hall()
    _ = promise(hall.manager, hall.foyer, march(20, "00:00"), march(21, "00:00"))
    _ = promise(hall.manager, hall.stage, march(20, "10:00"), march(20, "12:00"))
    expect refusal(book(hall.manager, hall.grand, march(20, "09:59"))) == "not_quiet"
    expect refusal(book(hall.manager, hall.grand, march(20, "10:01"))) == "not_quiet"
    expect book(hall.manager, hall.grand, march(20, "10:00")).status() == 201

    neighbor = add_piano(hall.stage, "Rehearsal piano", :ordinary)
    expect refusal(book(hall.manager, neighbor, march(20, "11:59"))) == "room_taken"
    expect book(hall.manager, neighbor, march(20, "12:00")).status() == 201
  })
}

test "only the venue's manager books, and not in the past" {
  with_server(() => {
    (hall, bo) = (open_hall(), add_manager("bo", add_venue("Elm School")).client)
    expect book(bo, hall.upright, march(2, "09:00")).status() == 404
    expect book(dispatcher(), hall.upright, march(2, "09:00")).status() == 403
    expect refusal(book(hall.manager, hall.upright, march(1, "08:00"))) == "in_the_past"
    id = hall.booked(hall.upright, march(2, "09:00"))
    expect bo.get("/visits/{id}").status() == 404 and bo.get("/visits").int_at("items.size") == 0
    expect refusal(dispatcher().delete("/pianos/{hall.upright}")) == "has_visits"
    expect refusal(dispatcher().delete("/contracts/{hall.contract}")) == "has_visits"
  })
}

test "when several ask for the last tunings at once, just that many get one" {
  with_server(() => {
    hall = open_hall(ordinary: 2)
    statuses =
      tasks.map_index(5, i => book(hall.manager, hall.upright, march(2 + i, "09:00")).status())
    expect statuses.sorted() == [201, 201, 409, 409, 409] and hall.used() == (2, 0)
  })
}

test "a retry doesn't draw twice, even if a reply is lost" {
  with_server(() => {
    hall = open_hall()
    ann = hall.manager.with_header("idempotency-key", "k")
    _ = simulate(only: [:lost_reply], () => book(ann, hall.upright, march(2, "09:00")))
    expect book(ann, hall.upright, march(2, "09:00")).status() == 201
    expect hall.used() == (1, 0)
  })
}
