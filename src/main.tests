// These tests run the real server beside an empty database, on a simulated network and clock. The
// clock starts on Monday 2027-03-01, just after 09:00 UTC.
import json
import keys { FakeKeys }
import server/db { Schema }
import server/scenarios { TestClient, anonymous, as_user }
import server/test_db

with scenarios

const dispatcher_token: Str = "the dispatcher's token for tests"

// The test database accepts any client, so its password is empty.
with Keys, KeyChecks =
  FakeKeys.with_keys([("DATABASE_URL", "".bytes), ("DISPATCHER_TOKEN", dispatcher_token.bytes)])

fn with_server(scene: fn()) { test_db.run(main, database.Migrations.steps, scene) }

fn with_token(name: Str, token: Str) -> TestClient {
  as_user(name).with_header("authorization", "Bearer {token}")
}

fn dispatcher() -> TestClient { with_token("dispatcher", dispatcher_token) }

fn named(name: Str) -> Text { json.object().put("name", name).finish() }

// ## Venues

test "the dispatcher adds a venue, and a stranger can't" {
  with_server(() => {
    expect dispatcher().post("/venues", named("Elm School")).text_at("name") == "Elm School"
    expect dispatcher().post("/venues", named(" ")).status() == 400
    expect anonymous().post("/venues", named("Oak Hall")).status() == 401
    expect with_token("eve", "a guess").post("/venues", named("Oak Hall")).status() == 401
  })
}
