// The tables. `stet test` checks every statement in the program against them.
import server/db
import server/db_rules
import server/idempotency_sql

pub type Migrations {}

// At startup the server runs any of these that it hasn't run before. To change a table, add a step
// at the end, and never edit one that has run.
//
// The database checks each rule from `db_rules` at each commit, whichever route or program made the
// change, until a later step drops it. The routes refuse first, with a better message, so a change
// that breaks one is a bug.
pub Migrations is db.Schema {
  steps = [
    // Another app has another id, so neither starts on the other's database. Only change it if you
    // copy this project to begin a new app.
    db.app_id("52243bc19ca56c2a"),
    idempotency_sql.create_table,
    db.step(
      "create_account",
      """
        create table account (
          id bigserial primary key,
          name text not null,
          role text not null,
          token_hash bytea unique);
        insert into account (name, role) values ('admin', 'recorder')
        """,
    ),
    db.step(
      "create_season",
      """
        create table season (
          id bigserial primary key,
          species text not null,
          starts_on date not null,
          ends_on date not null,
          check (starts_on <= ends_on))
        """,
    ),
    db.step(
      "add_flight",
      """
        alter table season
          add max_speed_kmh numeric(5, 1) check (max_speed_kmh > 0),
          add slack_m integer not null default 0 check (slack_m >= 0)
        """,
    ),
    db.step(
      "create_feature",
      """
        create table feature (
          season_id bigint not null references season,
          name text not null,
          kind text not null,
          "values" text[] not null,
          primary key (season_id, name))
        """,
    ),
    db.step(
      "create_sighting",
      """
        create table sighting (
          id bigserial primary key,
          season_id bigint not null references season,
          watcher_id bigint not null references account,
          seen_at timestamptz not null,
          latitude float8 not null check (latitude between -90 and 90),
          longitude float8 not null check (longitude between -180 and 180),
          features jsonb not null,
          note text not null,
          status text not null default 'pending'
            check (status in ('pending', 'accepted', 'rejected')));
        create index sighting_by_watcher on sighting (watcher_id, season_id, id);
        create index sighting_by_status on sighting (season_id, status, id)
        """,
    ),

    // This one is no longer checked. `values_are_listed_unless_rejected` replaces it, and a later
    // step drops it.
    db_rules.always(
      "reported_values_are_listed",
      "sighting",
      """
        (select count(*) from jsonb_object_keys(sighting.features)) = (
          select count(*) from feature
          where feature.season_id = sighting.season_id
            and sighting.features ->> feature.name = any(feature."values"))
        """,
    ),

    // Only a sighting's status can change.
    db_rules.on_update(
      "report_is_final",
      "sighting",
      """
        new.id = old.id and new.season_id = old.season_id and new.watcher_id = old.watcher_id
          and new.seen_at = old.seen_at and new.latitude = old.latitude
          and new.longitude = old.longitude and new.features = old.features and new.note = old.note
        """,
    ),
    db_rules.on_delete("reviewed_sighting_stays", "sighting", "old.status = 'pending'"),

    // An older build would count against the rulings, and save a speed that they don't allow.
    db.step(
      "create_ruling",
      """
        create table ruling (
          id bigserial primary key,
          season_id bigint not null references season,
          reviewer_id bigint not null references account,
          verdict text not null check (verdict in ('same', 'different')),
          sightings bigint[] not null,
          reason text not null);
        create index ruling_by_season on ruling (season_id, id)
        """,
    ).block_rollback(),
    db_rules.on_insert(
      "ruling_lists_accepted_sightings",
      "ruling",
      """
        cardinality(new.sightings) = (
          select count(*) from sighting
          where season_id = new.season_id and status = 'accepted' and id = any(new.sightings))
        """,
    ),
    db_rules.on_update("ruling_is_final", "ruling", "false"),
    db_rules.on_update(
      "ruled_sighting_stays_accepted",
      "sighting",
      """
        new.status = 'accepted' or not exists (
          select 1 from ruling where season_id = new.season_id and new.id = any(sightings))
        """,
    ),

    // This is added before the rule that it replaces is dropped, so that one always holds.
    db_rules.always(
      "values_are_listed_unless_rejected",
      "sighting",
      """
        sighting.status = 'rejected'
          or (select count(*) from jsonb_object_keys(sighting.features)) = (
            select count(*) from feature
            where feature.season_id = sighting.season_id
              and sighting.features ->> feature.name = any(feature."values"))
        """,
    ),
    db_rules.drop("reported_values_are_listed"),
  ]
}
