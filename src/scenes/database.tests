// No route sends these statements. They show that the database would refuse one that did.
import keys
import sql
import server/db
import server/scenarios { kill, start }
import server/test_db
import /src/database
import /src/main
import /src/tuning { Class }
import ./helpers {
  add_contract, add_piano, add_tuner, assign, book, cancel, check_in, dispatcher, march, move,
  open_hall, record, set_clock, void, with_server, with_settings,
}

with scenarios
with Keys, keys.KeyChecks = helpers.fake_keys()

// Returns the failure's text, or none if the write was saved.
fn failure_of(statement: sql.Statement) -> Text? {
  with db.Pool = db.new_pool(), db.Db = test_db.of_scene() {
    db.transaction(tx => tx.execute(statement)) catch e { return "{e.detail()}" }
  }

  none
}

// It needs the whole name, since one rule's may begin with another's.
fn expect_broken(rule: Str, statement: sql.Statement) {
  failure = failure_of(statement) else "saved"
  expect failure.words().any(word => word.trim_chars(ascii_set("():.")) == rule)
}

const source: [u8] = embed "../database.stet"

test "database.stet lists the rules that are in force" {
  listed =
    source.utf8_lossy().lines().filter_map(line => copy (try line.strip_prefix("// - ")).cut(':').0)
  with_server(() => {
    // A rule is a function. A constraint that wasn't given a name ends with its kind.
    in_force = test_db.rows("""
      select substr(proname, length('st_rule_') + 1) from pg_proc where starts_with(proname, 'st_rule_')
      union all select conname from pg_constraint
      where connamespace = 'public'::regnamespace and contype in ('c', 'x') and conname !~ '_check$'
      """)
    expect in_force.filter_map(row => row[0]).sorted() == listed.sorted()
  })
}

test "the database refuses a write that breaks a rule" {
  with_server(() => {
    (hall, tom) = (open_hall(), add_tuner("tom"))
    _ = add_tuner("una")
    wanted = [(hall.upright, 2), (hall.upright, 3), (hall.grand, 2), (hall.grand, 3)]
    ids = wanted.map(((piano, day)) => hall.booked(piano, march(day, "09:00")))

    _ = assign(ids[0], tom.id)
    _ = cancel(hall.manager, ids[3])
    set_clock(march(2, "09:00"))
    _ = check_in(tom.client, ids[0])

    expect failure_of("update contract set ordinary_tunings = 2, concert_tunings = 1") is none
    expect_broken("within_allowance", "update contract set ordinary_tunings = 1")
    expect_broken("within_allowance", "update contract set concert_tunings = 0")
    expect_broken("contract_in_force", "update contract set starts_on = '2027-03-03'")
    expect_broken("contract_in_force", "update contract set ends_on = '2027-03-02'")

    // concert_visit_is_quiet gives its message in place of its name.
    disturbed = failure_of("update quiet_window set ends_at = '2027-03-02T10:59:00Z'") else "saved"
    expect disturbed.contains("A concert tuning is booked in that quiet window.")

    expect_broken(
      "one_tuning_per_room",
      """
        update visit set day = '2027-03-02',
          starts_at = '2027-03-02T10:29:00Z', ends_at = '2027-03-02T11:59:00Z' where id = {ids[1]}
        """,
    )
    expect_broken(
      "one_visit_per_tuner",
      "update visit set status = 'assigned', tuner_id = {tom.id} where id = {ids[2]}",
    )
    expect_broken(
      "attendance_is_final",
      "update visit set tuner_id = {tom.id + 1} where id = {ids[0]}",
    )
    expect_broken(
      "fits_its_status",
      "update visit set pitch_before = 440, pitch_after = 440 where id = {ids[1]}",
    )
    _ = cancel(hall.manager, ids[2])
    expect_broken(
      "status_moves_forward_or_is_released",
      "update visit set status = 'requested' where id = {ids[3]}",
    )
  })
}

test "the database has a visit draw one tuning, under the contract for its date, until it's canceled" {
  with_server(() => {
    hall = open_hall()
    spare = add_piano(hall.foyer, "Spare", :ordinary)
    next_year = add_contract(hall.venue, "2028-01-01", 3, 3).int_at("id")
    spent_year = add_contract(hall.venue, "2029-01-01", 0, 3).int_at("id")
    _ = book(hall.manager, hall.upright, march(2, "09:00"))

    expect_broken("visit_is_kept", "delete from visit")
    expect_broken("visit_keeps_its_piano", "update visit set piano_id = {spare}")
    expect_broken(
      "visit_keeps_its_piano",
      """
        update visit set piano_id = {hall.grand}, room_id = {hall.stage}, class = 'concert',
          ends_at = starts_at + interval '2 hours'
        """,
    )
    expect_broken("contract_in_force", move_to("2028-03-02", hall.contract))
    expect_broken("contract_in_force", move_to("2027-03-03", next_year))
    expect_broken("within_allowance", move_to("2029-03-02", spent_year))
    expect_broken(
      "only_a_waiting_visit_moves",
      "update visit set day = '2027-03-01', utc_offset = '-10 hours'",
    )
    expect hall.used() == (1, 0)
    expect failure_of(move_to("2028-03-02", next_year)) is none and hall.used() == (0, 0)
    expect failure_of(move_to("2027-03-02", hall.contract)) is none and hall.used() == (1, 0)
    expect failure_of("update visit set status = 'canceled'") is none and hall.used() == (0, 0)
  })
}

// Moves the only visit to 09:00 on that day, and gives it a status if one is named.
fn move_to(day: Str, contract: Int, status: Text? = none) -> sql.Statement {
  starts_at = "{day}T09:00:00Z"
  """
    update visit set contract_id = {contract}, day = {day}::text::date,
      starts_at = {starts_at}::text::timestamptz, ends_at = {starts_at}::text::timestamptz + {90m},
      status = coalesce({status}, status)
    """
}

test "the database moves no visit that has been attended or canceled" {
  ending = each("attended", "completed", "canceled")
  with_server(() => {
    (hall, tom) = (open_hall(), add_tuner("tom"))
    id = hall.assigned(hall.upright, march(3, "09:00"), tom.id)
    expect failure_of(move_to("2027-03-02", hall.contract)) is none
    for status in ["attended", "canceled"] {
      expect_broken("only_a_waiting_visit_moves", move_to("2027-03-04", hall.contract, status))
    }

    set_clock(march(2, "09:00"))
    _ = if ending == "canceled" { cancel(hall.manager, id) } else { check_in(tom.client, id) }
    if ending == "completed" { _ = record(tom.client, id) }
    expect hall.manager.get("/visits/{id}").text_at("status") == ending
    expect_broken("only_a_waiting_visit_moves", move_to("2027-03-04", hall.contract))
  })
}

test "the database keeps a visit to its piano's class, and its venue's contract" {
  with_server(() => {
    (oak, elm) = (open_hall(), open_hall("Elm"))
    _ = book(oak.manager, oak.upright, march(2, "09:00"))
    expect_broken(
      "visit_venue_id_contract_id_fkey",
      "update visit set contract_id = {elm.contract}",
    )
    expect_broken(
      "visit_venue_id_piano_id_room_id_class_fkey",
      "update piano set class = 'concert'",
    )
    expect_broken(
      "visit_venue_id_piano_id_room_id_class_fkey",
      "update visit set piano_id = {elm.upright}, room_id = {elm.foyer}",
    )
    expect_broken(
      "quiet_window_venue_id_room_id_fkey",
      "update quiet_window set room_id = {oak.stage}",
    )
  })
}

test "the database takes readings only after a check-in, and keeps the tuner who made it" {
  with_server(() => {
    (hall, tom, una) = (open_hall(), add_tuner("tom").id, add_tuner("una").id)
    _ = hall.assigned(hall.upright, march(2, "09:00"), tom)
    readings: sql.Statement =
      "update visit set status = 'completed', pitch_before = 437, pitch_after = 440"
    expect_broken("status_moves_forward_or_is_released", readings)
    expect_broken(
      "tuner_changes_by_assignment_or_release",
      "update visit set status = 'attended', tuner_id = {una}",
    )
    expect_broken(
      "visit_starts_as_a_request",
      """
        insert into visit (venue_id, room_id, piano_id, class, contract_id, day, starts_at, ends_at,
          status, tuner_id, pitch_before, pitch_after)
        select venue_id, room_id, piano_id, class, contract_id, day, ends_at,
          ends_at + interval '90 minutes', 'completed', tuner_id, 437, 440 from visit
        """,
    )

    expect failure_of("update visit set status = 'attended'") is none
    expect_broken("status_moves_forward_or_is_released", "update visit set status = 'assigned'")
    expect failure_of(readings) is none
  })
}

// Copies the first visit to another time.
fn another_visit(
  day: Str,
  starts_at: Str,
  length: Duration,
  utc_offset: Duration?,
) -> sql.Statement {
  """
    insert into visit
      (venue_id, room_id, piano_id, class, contract_id, day, starts_at, ends_at, utc_offset)
    select venue_id, room_id, piano_id, class, contract_id, {day}::text::date,
      {starts_at}::text::timestamptz, {starts_at}::text::timestamptz + {length}, {utc_offset}
    from visit order by starts_at limit 1
    """
}

test "the database ties a visit's length to its class" {
  (class, length, other_length) = each((Class.ordinary, 90m, 2h), (Class.concert, 2h, 90m))
  with_server(() => {
    hall = open_hall()
    _ = book(
      hall.manager,
      if class == :concert { hall.grand } else { hall.upright },
      march(2, "09:00"),
    )
    for wrong in [length - 1s, length + 1s, other_length] {
      expect_broken(
        "lasts_as_its_class_does",
        another_visit("2027-03-03", march(3, "09:00"), wrong, 0h),
      )
    }

    expect failure_of(another_visit("2027-03-03", march(3, "09:00"), length, 0h)) is none
  })
}

test "the database ties a visit's day to its start" {
  with_server(() => {
    hall = open_hall(ordinary: 9)
    _ = book(hall.manager, hall.upright, march(2, "09:00"))

    // Each has the start, its offset from UTC, and the first and last days that it may be on.
    cases: List<(Text, Duration?, Int, Int)> = [
      (march(10, "04:59"), -5h, 9, 9),
      (march(12, "05:00"), -5h, 12, 12),
      (march(14, "15:00"), 9h, 15, 15),
      (march(16, "09:59"), none, 15, 16),
      (march(18, "12:00"), none, 18, 19),
    ]
    for (starts_at, offset, first, last) in cases {
      for wrong in [first - 1, last + 1] {
        expect_broken("on_its_day", another_visit("2027-03-{wrong}", starts_at, 90m, offset))
      }

      expect failure_of(another_visit("2027-03-{first}", starts_at, 90m, offset)) is none
    }

    expect_broken("contract_in_force", another_visit("2028-01-01", "2028-01-01T09:00:00Z", 90m, 0h))
  })
}

test "the database doesn't let an offset charge next year's visit to this year's contract" {
  with_server(() => {
    hall = open_hall()
    _ = book(hall.manager, hall.upright, march(2, "09:00"))
    expect_broken(
      "on_its_day_in_some_zone",
      another_visit("2027-06-01", "2028-05-31T09:00:00Z", 90m, -8760h),
    )
  })
}

type HourOfDay = Int where 0 <= it <= 23
type OffsetHours = Int where -100 <= it <= 100

test "whatever its offset, a visit is stored just if some zone has that date at its start" (
  hour: HourOfDay,
  offset: OffsetHours,
) {
  with_server(() => {
    hall = open_hall()
    _ = book(hall.manager, hall.upright, march(2, "09:00"))
    day = 15 + (hour + offset).floor_div(24)
    is_real = List.filled_by(27, i => i - 12).any(zone => 15 + (hour + zone).floor_div(24) == day)
    visit = another_visit("2027-03-{day}", march(15, "{hour.zero_pad(2)}:00"), 90m, 1h * offset)
    if is_real {
      expect failure_of(visit) is none
    } else {
      expect_broken("on_its_day_in_some_zone", visit)
    }
  })
}

test "a booking keeps the offset at its start, and outlasts a change of zone" {
  with_settings(["TIME_ZONE=America/New_York"], () => {
    hall = open_hall()

    // The clocks go forward on March 14.
    winter = book(hall.manager, hall.upright, march(13, "04:30"))
    expect winter.text_at("day") == "2027-03-12"
    expect book(hall.manager, hall.upright, march(15, "04:30")).text_at("day") == "2027-03-15"
    expect test_db.rows("select utc_offset::text from visit order by starts_at")
      == [[some("-05:00:00")], [some("-04:00:00")]]

    kill()
    start(["TIME_ZONE=Asia/Tokyo"])
    expect assign(winter.int_at("id"), add_tuner("tom").id).text_at("day") == "2027-03-12"
  })
}

const first_release: Sql = """
  insert into venue (name) values ('Elm School');
  insert into room (venue_id, name) values (1, 'Gym');
  insert into piano (venue_id, room_id, name, class) values (1, 1, 'Upright', 'ordinary');
  insert into contract (venue_id, starts_on, ends_on, ordinary_tunings, concert_tunings)
    values (1, '2027-01-01', '2027-12-31', 1, 0);
  insert into visit (venue_id, room_id, piano_id, class, contract_id, day, starts_at, ends_at)
    values (1, 1, 1, 'ordinary', 1, '2027-03-01', '2027-03-02T04:00:00Z', '2027-03-02T05:30:00Z')
  """

test "a visit that the first release booked can still be worked on" {
  test_db.run(main.main, database.Migrations.steps[..14], inserts: [first_release], () => {
    tom = add_tuner("tom")
    _ = assign(1, tom.id)
    set_clock(march(2, "09:00"))
    _ = check_in(tom.client, 1)
    expect record(tom.client, 1).text_at("day") == "2027-03-01"
    expect void(dispatcher(), 1).status() == 200
    expect tom.client.get("/pianos").json_at("items.0.is_retired") == "false"
  })
}

test "a visit that the first release booked can be moved" {
  test_db.run(main.main, database.Migrations.steps[..14], inserts: [first_release], () => {
    expect move(dispatcher(), 1, march(2, "04:00")).text_at("day") == "2027-03-01"
    expect move(dispatcher(), 1, march(3, "04:00")).text_at("day") == "2027-03-03"
  })
}

test "the database lets a visit step back only from assigned to requested, with no tuner" {
  with_server(() => {
    (hall, tom) = (open_hall(), add_tuner("tom").id)
    id = hall.assigned(hall.upright, march(2, "09:00"), tom)
    release: sql.Statement = "update visit set status = 'requested', tuner_id = null"
    expect_broken("fits_its_status", "update visit set status = 'requested'")
    expect failure_of(release) is none

    _ = assign(id, tom)
    expect failure_of("update visit set status = 'attended'") is none
    expect_broken("attendance_is_final", release)
  })
}

test "the database lets a canceled visit have only the readings that it was voided with" {
  with_server(() => {
    (hall, tom) = (open_hall(), add_tuner("tom").id)
    _ = hall.assigned(hall.upright, march(2, "09:00"), tom)
    expect failure_of("update visit set status = 'attended'") is none
    expect_broken(
      "readings_change_by_recording",
      "update visit set status = 'canceled', pitch_before = 437, pitch_after = 440",
    )
    expect failure_of(
      "update visit set status = 'completed', pitch_before = 437, pitch_after = 440"
    ) is none
    expect_broken(
      "readings_change_by_recording",
      "update visit set status = 'canceled', pitch_before = null, pitch_after = null",
    )
    expect_broken("attendance_is_final", "update visit set status = 'canceled', tuner_id = null")

    expect failure_of("update visit set status = 'canceled'") is none
    expect_broken("readings_change_by_recording", "update visit set pitch_after = 441")
    expect_broken("tuner_changes_by_assignment_or_release", "update visit set tuner_id = null")
    expect_broken("status_moves_forward_or_is_released", "update visit set status = 'completed'")
  })
}

test "the database leaves a retired piano no visit that's still to be done" {
  with_server(() => {
    hall = open_hall()
    id = hall.booked(hall.upright, march(2, "09:00"))
    expect_broken("retired_piano_has_no_work", "update piano set is_retired = true")

    _ = cancel(hall.manager, id)
    expect failure_of("update piano set is_retired = true") is none
    expect_broken(
      "retired_piano_has_no_work",
      another_visit("2027-03-03", march(3, "09:00"), 90m, 0h),
    )
  })
}
