// No route sends these statements. They show that the database would refuse one that did.
import keys
import sql
import server/db
import server/scenarios
import server/test_db
import ./helpers { add_tuner, assign, book, cancel, check_in, march, open_hall, with_server }

with scenarios
with Keys, keys.KeyChecks = helpers.fake_keys()

// Returns the failure's text, or none if the write was saved.
fn failure_of(statement: sql.Statement) -> Text? {
  with db.Pool = db.new_pool(), db.Db = test_db.of_scene() {
    db.transaction(tx => tx.execute(statement)) catch e { return "{e.detail()}" }
  }

  none
}

fn expect_broken(rule: Str, statement: sql.Statement) {
  expect (failure_of(statement) else "saved").contains(rule)
}

test "the database refuses a write that breaks a rule" {
  with_server(() => {
    (hall, tom) = (open_hall(), add_tuner("tom"))
    _ = add_tuner("una")
    for (piano, day) in [(hall.upright, 2), (hall.upright, 3), (hall.grand, 2), (hall.grand, 3)] {
      _ = book(hall.manager, piano, march(day, "09:00"))
    }

    _ = assign(1, tom.id)
    _ = cancel(hall.manager, 4)
    scenarios.move_clock(24h)
    _ = check_in(tom.client, 1)

    expect failure_of("update contract set ordinary_tunings = 2, concert_tunings = 1") is none
    expect_broken("within_allowance", "update contract set ordinary_tunings = 1")
    expect_broken("within_allowance", "update contract set concert_tunings = 0")
    expect_broken("contract_in_force", "update visit set day = '2028-01-01' where id = 2")
    expect_broken("quiet window", "update quiet_window set ends_at = '2027-03-02T10:59:00Z'")
    expect_broken(
      "one_tuning_per_room",
      "update visit set starts_at = '2027-03-02T10:29:00Z' where id = 2",
    )
    expect_broken(
      "one_visit_per_tuner",
      "update visit set status = 'assigned', tuner_id = {tom.id} where id = 3",
    )
    expect_broken("attendance_is_final", "update visit set tuner_id = {tom.id + 1} where id = 1")
    expect_broken(
      "fits_its_status",
      "update visit set pitch_before = 440, pitch_after = 440 where id = 2",
    )
    _ = cancel(hall.manager, 3)
    expect_broken("endings_are_final", "update visit set status = 'requested' where id = 4")
  })
}
