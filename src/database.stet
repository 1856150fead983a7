// The tables, and the rules that the database checks at each commit, whichever route or program
// made the change.
//
// The steps below are a history, in which some rules are dropped or replaced. These are the named
// rules and constraints that are in force today, and a test compares their names with the
// database's.
//
// Accounts, contracts and pianos:
// - managers_have_venues: a manager belongs to a venue, and nobody else does.
// - one_contract_at_a_time: a venue's contracts don't overlap.
// - within_allowance: a class has no more visits than tunings, not counting those that are
//   canceled.
// - retired_piano_has_no_work: each of a retired piano's visits is completed or canceled.
//
// When and where a visit is:
// - contract_in_force: its contract is in force on its day.
// - on_its_day: its day is that of its start, at the offset from UTC that's stored with it, if any.
// - on_its_day_in_some_zone: a real time zone could give it that day.
// - lasts_as_its_class_does: it takes two hours for a concert piano, and otherwise 90 minutes.
// - concert_visit_is_quiet: a concert visit is inside a quiet window until it's completed or
//   canceled.
// - one_tuning_per_room: a room's visits don't overlap, unless they're canceled.
// - one_visit_per_tuner: nor do a tuner's.
//
// How a visit changes:
// - visit_starts_as_a_request: it's `requested` when it's added.
// - visit_is_kept: it's never deleted.
// - visit_keeps_its_piano: its piano, class, room and venue never change.
// - only_a_waiting_visit_moves: its time only changes while it's requested or assigned, and its day
//   and contract only change with its start.
// - status_moves_forward_or_is_released: it goes from requested to assigned, attended and
//   completed, a step at a time, or from assigned back to requested. It can be canceled at any
//   stage, for good.
// - fits_its_status: unless it's canceled, it has a tuner just if it isn't requested, and readings
//   just if it's completed. It never has one reading without the other.
// - tuner_changes_by_assignment_or_release: a change of tuner leaves it assigned or requested.
// - attendance_is_final: a visit that's attended or completed keeps its tuner.
// - readings_change_by_recording: a change of readings leaves it completed.
import server/db
import server/db_rules
import server/idempotency_sql

pub type Migrations {}

// At startup the server runs any of these that it hasn't run before. To change a table, add a step
// at the end, and never edit one that has run.
pub Migrations is db.Schema {
  steps = [
    db.app_id("a3fe52733785d68d"),
    idempotency_sql.create_table,
    db.step("create_venue", "create table venue (id bigserial primary key, name text not null)"),
    db.step(
      "create_account",
      """
        create table account (
          id bigserial primary key,
          name text not null,
          role text not null check (role in ('tuner', 'manager', 'dispatcher')),
          venue_id bigint references venue,
          token_hash bytea unique,
          constraint managers_have_venues check ((role = 'manager') = (venue_id is not null)));
        insert into account (name, role) values ('Dispatcher', 'dispatcher')
        """,
    ),
    db.step(
      "create_room_and_piano",
      """
        create table room (
          id bigserial primary key,
          venue_id bigint not null references venue,
          name text not null,
          unique (venue_id, id));
        create table piano (
          id bigserial primary key,
          venue_id bigint not null,
          room_id bigint not null,
          name text not null,
          class text not null check (class in ('ordinary', 'concert')),
          foreign key (venue_id, room_id) references room (venue_id, id),
          unique (venue_id, id, room_id, class))
        """,
    ),
    // An exclusion constraint here compares ids as ranges of one, which needs no extension.
    db.step(
      "create_contract",
      """
        create table contract (
          id bigserial primary key,
          venue_id bigint not null references venue,
          starts_on date not null,
          ends_on date not null check (ends_on > starts_on),
          ordinary_tunings bigint not null check (ordinary_tunings >= 0),
          concert_tunings bigint not null check (concert_tunings >= 0),
          unique (venue_id, id),
          constraint one_contract_at_a_time exclude using gist (
            int8range(venue_id, venue_id, '[]') with &&,
            daterange(starts_on, ends_on, '[]') with &&))
        """,
    ),
    db.step(
      "create_quiet_window",
      """
        create table quiet_window (
          id bigserial primary key,
          venue_id bigint not null,
          room_id bigint not null,
          starts_at timestamptz not null,
          ends_at timestamptz not null check (ends_at > starts_at),
          foreign key (venue_id, room_id) references room (venue_id, id));
        create index window_by_room on quiet_window (room_id, ends_at);
        create index window_by_venue on quiet_window (venue_id, starts_at, id)
        """,
    ),
    db.step(
      "create_visit",
      """
        create table visit (
          id bigserial primary key,
          venue_id bigint not null,
          room_id bigint not null,
          piano_id bigint not null,
          class text not null,
          contract_id bigint not null,
          day date not null,
          starts_at timestamptz not null,
          ends_at timestamptz not null check (ends_at > starts_at),
          status text not null default 'requested',
          tuner_id bigint references account,
          pitch_before numeric(7, 2),
          pitch_after numeric(7, 2),
          foreign key (venue_id, piano_id, room_id, class)
            references piano (venue_id, id, room_id, class),
          foreign key (venue_id, contract_id) references contract (venue_id, id));
        create index visit_by_time on visit (starts_at, id);
        create index visit_by_venue on visit (venue_id, starts_at, id);
        create index visit_by_room on visit (room_id, ends_at);
        create index visit_by_tuner on visit (tuner_id, ends_at);
        create index visit_by_piano on visit (piano_id, contract_id);
        create index visit_by_contract on visit (contract_id, class)
        """,
    ),
    // `keep_voided_readings` below replaces this `fits_its_status`.
    db.step(
      "constrain_visit",
      """
        alter table visit
          add constraint fits_its_status check (
            status in ('requested', 'assigned', 'attended', 'completed', 'canceled')
            and (status = 'canceled' or (tuner_id is null) = (status = 'requested'))
            and (pitch_before is not null) = (status = 'completed')
            and (pitch_after is not null) = (status = 'completed')),
          add constraint one_tuning_per_room exclude using gist (
            int8range(room_id, room_id, '[]') with &&, tstzrange(starts_at, ends_at) with &&)
            where (status <> 'canceled'),
          add constraint one_visit_per_tuner exclude using gist (
            int8range(tuner_id, tuner_id, '[]') with &&, tstzrange(starts_at, ends_at) with &&)
            where (status <> 'canceled' and tuner_id is not null)
        """,
    ),
    db_rules.always(
      "within_allowance",
      "contract",
      """
        ordinary_tunings >= (select count(*) from visit
          where contract_id = contract.id and class = 'ordinary' and status <> 'canceled')
        and concert_tunings >= (select count(*) from visit
          where contract_id = contract.id and class = 'concert' and status <> 'canceled')
        """,
    ),
    db_rules.always(
      "contract_in_force",
      "visit",
      """
        exists (select 1 from contract
          where contract.id = visit.contract_id and visit.day between starts_on and ends_on)
        """,
    ),
    // `withdraw_window` refuses first, with a code. This covers any other write.
    db_rules.always(
      "concert_visit_is_quiet",
      "visit",
      """
        class <> 'concert' or status in ('completed', 'canceled')
        or exists (select 1 from quiet_window quiet
          where quiet.room_id = visit.room_id
            and quiet.starts_at <= visit.starts_at and visit.ends_at <= quiet.ends_at)
        """,
      message: "A concert tuning is booked in that quiet window.",
    ),
    db_rules.on_update(
      "attendance_is_final",
      "visit",
      "old.status not in ('attended', 'completed') or new.tuner_id = old.tuner_id",
    ),
    // This is dropped below, so that a completed visit can be voided.
    db_rules.on_update(
      "endings_are_final",
      "visit",
      "old.status not in ('completed', 'canceled') or new.status = old.status",
    ),
    // A visit keeps the offset from UTC that decided its day, since TIME_ZONE may change. One that
    // an older build booked has none, so its day may be that of any zone from -12:00 to +14:00.
    db.step(
      "tie_visit_to_its_start",
      """
        alter table visit
          add column utc_offset interval,
          add constraint on_its_day check (day
            between ((starts_at at time zone 'UTC') + coalesce(utc_offset, '-12 hours'))::date
            and ((starts_at at time zone 'UTC') + coalesce(utc_offset, '14 hours'))::date) not valid,
          add constraint lasts_as_its_class_does check (ends_at - starts_at
            = case class when 'concert' then interval '2 hours' else interval '90 minutes' end)
            not valid
        """,
    ),
    db.step(
      "validate_visit_starts",
      "alter table visit validate constraint on_its_day, validate constraint lasts_as_its_class_does",
    ),
    // A visit's row is its draw on the allowance, so deleting it would give a tuning back.
    db_rules.on_delete("visit_is_kept", "visit", "false"),
    // This is replaced below, by `visit_keeps_its_piano` and `only_a_waiting_visit_moves`.
    db_rules.on_update(
      "booking_is_final",
      "visit",
      """
        (new.venue_id, new.room_id, new.piano_id, new.class, new.contract_id)
          = (old.venue_id, old.room_id, old.piano_id, old.class, old.contract_id)
        and (new.day, new.starts_at, new.ends_at) = (old.day, old.starts_at, old.ends_at)
        """,
    ),
    // No visit can be added with readings, and so skip its tuner's check-in.
    db_rules.on_insert("visit_starts_as_a_request", "visit", "new.status = 'requested'"),
    // These two are replaced below, by rules that also allow a release.
    db_rules.on_update(
      "status_moves_forward",
      "visit",
      """
        new.status in (old.status, 'canceled') or (old.status, new.status)
          in (('requested', 'assigned'), ('assigned', 'attended'), ('attended', 'completed'))
        """,
    ),
    db_rules.on_update(
      "tuner_changes_by_assignment",
      "visit",
      "new.status = 'assigned' or new.tuner_id is not distinct from old.tuner_id",
    ),
    // `on_its_day` believes any offset, so this keeps the day to one that a real zone could give.
    db.step(
      "bound_visit_day",
      """
        alter table visit add constraint on_its_day_in_some_zone check (day
          between ((starts_at at time zone 'UTC') - interval '12 hours')::date
          and ((starts_at at time zone 'UTC') + interval '14 hours')::date) not valid
        """,
    ),
    db.step("validate_visit_day", "alter table visit validate constraint on_its_day_in_some_zone"),
    // A tuner whose hours were never set has no row.
    db.step(
      "create_weekly_hours",
      "create table weekly_hours (tuner_id bigint primary key references account, shifts jsonb not null)",
    ),
    // An assigned visit can now be released, which is the only step back.
    db_rules.on_update(
      "status_moves_forward_or_is_released",
      "visit",
      """
        new.status in (old.status, 'canceled') or (old.status, new.status) in (
          ('requested', 'assigned'), ('assigned', 'attended'), ('attended', 'completed'),
          ('assigned', 'requested'))
        """,
    ),
    db_rules.on_update(
      "tuner_changes_by_assignment_or_release",
      "visit",
      "new.status in ('assigned', 'requested') or new.tuner_id is not distinct from old.tuner_id",
    ),
    db_rules.drop("status_moves_forward"),
    db_rules.drop("tuner_changes_by_assignment"),
    db.step(
      "create_rota_entry",
      """
        create table rota_entry (
          id bigserial primary key,
          tuner_id bigint not null references account,
          kind text not null check (kind in ('leave', 'overtime')),
          starts_at timestamptz not null,
          ends_at timestamptz not null check (ends_at > starts_at));
        create index entry_by_tuner on rota_entry (tuner_id, ends_at);
        create index entry_by_time on rota_entry (starts_at, id)
        """,
    ),
    // A visit can now be moved until it's attended or canceled. Its day and contract only change
    // with its start, and `contract_in_force` and `within_allowance` hold them to the new date.
    db_rules.on_update(
      "visit_keeps_its_piano",
      "visit",
      """
        (new.venue_id, new.room_id, new.piano_id, new.class)
          = (old.venue_id, old.room_id, old.piano_id, old.class)
        """,
    ),
    db_rules.on_update(
      "only_a_waiting_visit_moves",
      "visit",
      """
        (new.contract_id, new.day, new.starts_at, new.ends_at)
          = (old.contract_id, old.day, old.starts_at, old.ends_at)
        or (new.starts_at <> old.starts_at
          and old.status in ('requested', 'assigned') and new.status in ('requested', 'assigned'))
        """,
    ),
    db_rules.drop("booking_is_final"),
    // A completed visit can now be voided, which cancels it with the readings that it had. That's
    // the only way for a canceled visit to have any.
    db_rules.on_update(
      "readings_change_by_recording",
      "visit",
      """
        new.status = 'completed'
        or (new.pitch_before is not distinct from old.pitch_before
          and new.pitch_after is not distinct from old.pitch_after)
        """,
    ),
    // `status_moves_forward_or_is_released` still refuses every other change to an ending.
    db_rules.drop("endings_are_final"),
    db.step(
      "keep_voided_readings",
      """
        alter table visit
          drop constraint fits_its_status,
          add constraint fits_its_status check (
            status in ('requested', 'assigned', 'attended', 'completed', 'canceled')
            and (status = 'canceled' or (tuner_id is null) = (status = 'requested'))
            and (status = 'canceled' or (pitch_before is not null) = (status = 'completed'))
            and (pitch_after is null) = (pitch_before is null)) not valid
        """,
    ),
    db.step("validate_visit_status", "alter table visit validate constraint fits_its_status"),
    db.step(
      "add_piano_is_retired",
      "alter table piano add column is_retired boolean not null default false",
    ),
    db_rules.always(
      "retired_piano_has_no_work",
      "piano",
      """
        not is_retired or not exists (select 1 from visit
          where visit.piano_id = piano.id and visit.status not in ('completed', 'canceled'))
        """,
    ),
  ]
}
