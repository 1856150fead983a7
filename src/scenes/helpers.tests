// Helpers for tests that run the real server beside an empty database, on a simulated network and
// clock. A scene begins at about 09:00 UTC on one of two Mondays: 2027-02-01 under
// `with_london_server`, so that all of March is ahead, and otherwise 2027-03-01. To go to another
// time, name it to `set_clock`.
import json
import keys { FakeKeys }
import tasks
import time
import server/db { Schema }
import server/scenarios { Reply, TestClient, as_user, move_clock }
import server/test_db
import /src/database
import /src/main
import /src/tuning { Class }

const dispatcher_token: Str = "the dispatcher's token for tests"

// The test database accepts any client, so its password is empty.
pub fn fake_keys() -> FakeKeys {
  FakeKeys.with_keys([("DATABASE_URL", "".bytes), ("DISPATCHER_TOKEN", dispatcher_token.bytes)])
}

// The firm is on UTC, and allows no time for travel.
pub fn with_server(scene: fn()) { with_settings([], scene) }

// Each setting is written like "TIME_ZONE=Asia/Tokyo".
pub fn with_settings(settings: [Str], scene: fn()) {
  test_db.run(main.main, database.Migrations.steps, settings: settings, scene)
}

// The firm is in London, and allows 30 minutes for travel.
pub fn with_london_server(scene: fn()) {
  with_settings(["TIME_ZONE=Europe/London", "TRAVEL_MINUTES=30"], () => {
    set_clock("2027-02-01T09:00:00Z")
    scene()
  })
}

pub fn expect_no_start(settings: [Text], setting_at_fault: Str) {
  test_db.run(main.main, database.Migrations.steps, autostart: false, () => {
    since = scenarios.checkpoint()
    scenarios.start(settings)
    expect since.exit_codes() == [2] and since.was_logged(setting_at_fault)
  })
}

// Sends two requests at once. The first starts `delay` steps after the second, or before it if
// that's negative. A step is 10 ms, and a write takes about eight in a scene.
pub fn race(
  delay: Int,
  first: concurrent fn() -> Reply,
  second: concurrent fn() -> Reply,
) -> (Reply, Reply) {
  tasks.all(
    () => {
      _ = tasks.sleep(10ms * max(delay, 0))
      first()
    },
    () => {
      _ = tasks.sleep(10ms * max(-delay, 0))
      second()
    },
  )
}

// The code of a 409.
pub fn refusal(reply: Reply) -> Text {
  expect reply.status() == 409
  reply.text_at("code")
}

pub fn with_token(name: Str, token: Str) -> TestClient {
  as_user(name).with_header("authorization", "Bearer {token}")
}

pub fn dispatcher() -> TestClient { with_token("dispatcher", dispatcher_token) }

pub fn named(name: Str) -> Text { json.object().put("name", name).finish() }

pub fn add_venue(name: Str) -> Int { dispatcher().post("/venues", named(name)).int_at("id") }

pub data User { id: Int, client: TestClient }

pub fn with_new_token(name: Str, account: Int) -> TestClient {
  with_token(name, dispatcher().post("/accounts/{account}/token", "").text_at("token"))
}

fn add_user(name: Str, account: Str) -> User {
  id = dispatcher().post("/accounts", account).int_at("id")
  User { id, client: with_new_token(name, id) }
}

pub fn add_tuner(name: Str) -> User {
  add_user(name, json.object().put("name", name).put("role", "tuner").finish())
}

// A second dispatcher, whose token is stored like anyone else's.
pub fn add_deputy(name: Str) -> User {
  add_user(name, json.object().put("name", name).put("role", "dispatcher").finish())
}

pub fn add_manager(name: Str, venue: Int) -> User {
  add_user(
    name,
    json.object().put("name", name).put("role", "manager").put("venue_id", venue).finish(),
  )
}

pub fn add_room(venue: Int, name: Str) -> Int {
  room = json.object().put("venue_id", venue).put("name", name)
  dispatcher().post("/rooms", room.finish()).int_at("id")
}

pub fn add_piano(room: Int, name: Str, class: Class) -> Int {
  piano = json.object().put("room_id", room).put("name", name).put("class", class)
  dispatcher().post("/pianos", piano.finish()).int_at("id")
}

pub fn set_retired(piano: Int, is_retired: Bool) -> Reply {
  dispatcher().put("/pianos/{piano}/retired", json.object().put("is_retired", is_retired).finish())
}

pub fn contract_terms(venue: Int, starts_on: Str, ordinary: Int, concert: Int) -> Text {
  json.object()
    .put("venue_id", venue)
    .put("starts_on", starts_on)
    .put("ordinary_tunings", ordinary)
    .put("concert_tunings", concert)
    .finish()
}

pub fn add_contract(venue: Int, starts_on: Str, ordinary: Int, concert: Int) -> Reply {
  dispatcher().post("/contracts", contract_terms(venue, starts_on, ordinary, concert))
}

pub fn tunings_terms(ordinary: Int, concert: Int) -> Text {
  json.object().put("ordinary_tunings", ordinary).put("concert_tunings", concert).finish()
}

pub fn set_tunings(contract: Int, ordinary: Int, concert: Int) -> Reply {
  dispatcher().put("/contracts/{contract}/tunings", tunings_terms(ordinary, concert))
}

// A time in March 2027, in UTC.
pub fn march(day: Int, clock: Str) -> Text { "2027-03-{day.zero_pad(2)}T{clock}:00Z" }

fn parse_time(text: Str) -> Moment { time.parse(text) else panic("that's a time") }

pub fn set_clock(to: Str) { move_clock(parse_time(to) - Clock.now()) }

pub fn window_terms(room: Int, from: Str, until: Str) -> Text {
  json.object().put("room_id", room).put("starts_at", from).put("ends_at", until).finish()
}

pub fn promise(manager: TestClient, room: Int, from: Str, until: Str) -> Reply {
  manager.post("/quiet-windows", window_terms(room, from, until))
}

pub fn visit_terms(piano: Int, starts_at: Str) -> Text {
  json.object().put("piano_id", piano).put("starts_at", starts_at).finish()
}

pub fn book(manager: TestClient, piano: Int, starts_at: Str) -> Reply {
  manager.post("/visits", visit_terms(piano, starts_at))
}

// A venue with a contract for 2027, an ordinary upright in its foyer and a concert grand on its
// stage. The stage is quiet from March 2 until March 10.
pub data Hall {
  venue: Int,
  manager: TestClient,
  contract: Int,
  foyer: Int,
  upright: Int,
  stage: Int,
  grand: Int,
  window: Int,
}

pub fn open_hall(name: Str = "Oak", ordinary: Int = 3, concert: Int = 3) -> Hall {
  venue = add_venue("{name} Hall")
  manager = add_manager(name, venue).client
  (foyer, stage) = (add_room(venue, "{name} foyer"), add_room(venue, "{name} stage"))
  Hall {
    venue,
    manager,
    contract: add_contract(venue, "2027-01-01", ordinary, concert).int_at("id"),
    foyer,
    upright: add_piano(foyer, "{name} upright", :ordinary),
    stage,
    grand: add_piano(stage, "{name} grand", :concert),
    window: promise(manager, stage, march(2, "00:00"), march(10, "00:00")).int_at("id"),
  }
}

// Oak, with no grand and no concert tunings.
pub fn open_small_hall(ordinary: Int = 1) -> Hall {
  hall = open_hall("Oak", ordinary, concert: 0)
  expect dispatcher().delete("/pianos/{hall.grand}").status() == 204
  hall
}

// The ordinary and concert tunings that its first contract has used.
pub fn Hall.used(self) -> (Int, Int) {
  listed = @manager.get("/contracts")
  (listed.int_at("items.0.ordinary_used"), listed.int_at("items.0.concert_used"))
}

pub fn assign(visit: Int, tuner: Int) -> Reply {
  dispatcher().put("/visits/{visit}/tuner", json.object().put("tuner_id", tuner).finish())
}

pub fn move_terms(starts_at: Str) -> Text { json.object().put("starts_at", starts_at).finish() }

pub fn move(client: TestClient, visit: Int, starts_at: Str) -> Reply {
  client.put("/visits/{visit}/time", move_terms(starts_at))
}

pub fn cancel(client: TestClient, visit: Int) -> Reply { client.post("/visits/{visit}/cancel", "") }

pub fn check_in(client: TestClient, visit: Int) -> Reply {
  client.post("/visits/{visit}/check-in", "")
}

pub fn record(client: TestClient, visit: Int, before: Str = "437.5", after: Str = "440") -> Reply {
  client.put("/visits/{visit}/readings", "\{\"pitch_before\":{before},\"pitch_after\":{after}}")
}

pub fn void(client: TestClient, visit: Int) -> Reply { client.post("/visits/{visit}/void", "") }

// Each of these four books a visit, takes it as far as its name says, and returns its id.
pub fn Hall.booked(self, piano: Int, starts_at: Str) -> Int {
  book(@manager, piano, starts_at).int_at("id")
}

pub fn Hall.assigned(self, piano: Int, starts_at: Str, tuner: Int) -> Int {
  id = @booked(piano, starts_at)
  expect assign(id, tuner).status() == 200
  id
}

// It sets the clock to the visit's start, or waits if that's within a second. The privacy tests
// rely on the wait, since their second world makes up for time that's spent, but not for a clock
// that's set.
pub fn Hall.attended(self, piano: Int, starts_at: Str, tuner: User) -> Int {
  id = @assigned(piano, starts_at, tuner.id)
  if parse_time(starts_at) <= Clock.now() + 1s { scenarios.wait(1s) } else { set_clock(starts_at) }
  expect check_in(tuner.client, id).status() == 200
  id
}

// Its readings are 438 and 440.
pub fn Hall.completed(self, piano: Int, starts_at: Str, tuner: User) -> Int {
  id = @attended(piano, starts_at, tuner)
  expect record(tuner.client, id, "438", "440").status() == 200
  id
}

// Books a visit in March to a new piano, in a room of its own, and returns its id.
pub fn Hall.visit_at(self, clock: Str, day: Int = 1) -> Int {
  @booked(add_piano(add_room(@venue, "Studio"), "Spinet", :ordinary), march(day, clock))
}

pub fn report(query: Str = "") -> Reply { dispatcher().get("/reports/untuned{query}") }

// Each shift is written like "mon 09:00 17:00".
pub fn hours_terms(shifts: [Text]) -> Text {
  items = shifts.map(shift => {
    [day, from, to] = shift.words().list() else panic("a shift has three words")
    json.object().put("day", day).put("from", from).put("to", to).finish()
  })

  "\{\"hours\":[{items.join(",")}]}"
}

pub fn set_hours(tuner: Int, shifts: [Text]) -> Reply {
  dispatcher().put("/tuners/{tuner}/hours", hours_terms(shifts))
}

pub fn entry_terms(tuner: Int, kind: Str, from: Str, until: Str) -> Text {
  json.object()
    .put("tuner_id", tuner)
    .put("kind", kind)
    .put("starts_at", from)
    .put("ends_at", until)
    .finish()
}

pub fn add_entry(tuner: Int, kind: Str, from: Str, until: Str) -> Reply {
  dispatcher().post("/rota-entries", entry_terms(tuner, kind, from, until))
}

pub fn remove_entry(id: Int) -> Reply { dispatcher().delete("/rota-entries/{id}") }

pub fn released(reply: Reply) -> List<Int> { json.decode<List<Int>>(reply.json_at("released")) }

const weekdays: List<Text> = ["mon", "tue", "wed", "thu", "fri"]

pub const weekdays_without_lunch: List<Text> = weekdays.map(day => "{day} 09:00 17:00")

pub const weekdays_with_lunch: List<Text> =
  weekdays.flat_map(day => ["{day} 09:00 12:00", "{day} 13:00 17:00"])

pub fn add_tuner_working(name: Str, shifts: [Text]) -> User {
  tuner = add_tuner(name)
  expect set_hours(tuner.id, shifts).status() == 200
  tuner
}

// Every row of the app's tables, as text.
pub fn stored() -> List<List<Text?>> {
  test_db.rows("""
    select account::text from account union all select venue::text from venue
    union all select room::text from room union all select piano::text from piano
    union all select contract::text from contract union all select visit::text from visit
    union all select weekly_hours::text from weekly_hours
    union all select rota_entry::text from rota_entry
    union all select quiet_window::text from quiet_window order by 1
    """)
}
