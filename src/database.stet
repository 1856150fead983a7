// The tables.
import server/db
import server/idempotency_sql

pub type Migrations {}

// At startup the server runs any of these that it hasn't run before. To change a table, add a step
// at the end, and never edit one that has run.
pub Migrations is db.Schema {
  steps = [
    db.app_id("a3fe52733785d68d"),
    idempotency_sql.create_table,
    db.step("create_venue", "create table venue (id bigserial primary key, name text not null)"),
    db.step(
      "create_account",
      """
        create table account (
          id bigserial primary key,
          name text not null,
          role text not null check (role in ('tuner', 'manager', 'dispatcher')),
          venue_id bigint references venue,
          token_hash bytea unique,
          constraint managers_have_venues check ((role = 'manager') = (venue_id is not null)));
        insert into account (name, role) values ('Dispatcher', 'dispatcher')
        """,
    ),
    db.step(
      "create_room_and_piano",
      """
        create table room (
          id bigserial primary key,
          venue_id bigint not null references venue,
          name text not null,
          unique (venue_id, id));
        create table piano (
          id bigserial primary key,
          venue_id bigint not null,
          room_id bigint not null,
          name text not null,
          class text not null check (class in ('ordinary', 'concert')),
          foreign key (venue_id, room_id) references room (venue_id, id),
          unique (venue_id, id, room_id, class))
        """,
    ),
    // An exclusion constraint here compares ids as ranges of one, which needs no extension.
    db.step(
      "create_contract",
      """
        create table contract (
          id bigserial primary key,
          venue_id bigint not null references venue,
          starts_on date not null,
          ends_on date not null check (ends_on > starts_on),
          ordinary_tunings bigint not null check (ordinary_tunings >= 0),
          concert_tunings bigint not null check (concert_tunings >= 0),
          unique (venue_id, id),
          constraint one_contract_at_a_time exclude using gist (
            int8range(venue_id, venue_id, '[]') with &&,
            daterange(starts_on, ends_on, '[]') with &&))
        """,
    ),
    db.step(
      "create_quiet_window",
      """
        create table quiet_window (
          id bigserial primary key,
          venue_id bigint not null,
          room_id bigint not null,
          starts_at timestamptz not null,
          ends_at timestamptz not null check (ends_at > starts_at),
          foreign key (venue_id, room_id) references room (venue_id, id));
        create index window_by_room on quiet_window (room_id, ends_at);
        create index window_by_venue on quiet_window (venue_id, starts_at, id)
        """,
    ),
    db.step(
      "create_visit",
      """
        create table visit (
          id bigserial primary key,
          venue_id bigint not null,
          room_id bigint not null,
          piano_id bigint not null,
          class text not null,
          contract_id bigint not null,
          day date not null,
          starts_at timestamptz not null,
          ends_at timestamptz not null check (ends_at > starts_at),
          status text not null default 'requested',
          tuner_id bigint references account,
          pitch_before numeric(7, 2),
          pitch_after numeric(7, 2),
          foreign key (venue_id, piano_id, room_id, class)
            references piano (venue_id, id, room_id, class),
          foreign key (venue_id, contract_id) references contract (venue_id, id));
        create index visit_by_time on visit (starts_at, id);
        create index visit_by_venue on visit (venue_id, starts_at, id);
        create index visit_by_room on visit (room_id, ends_at);
        create index visit_by_tuner on visit (tuner_id, ends_at);
        create index visit_by_piano on visit (piano_id, contract_id);
        create index visit_by_contract on visit (contract_id, class)
        """,
    ),
  ]
}
