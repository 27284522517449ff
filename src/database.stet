// The tables.
import server/api_keys_sql
import server/db { Tx }
import server/db_group
import server/db_rules
import server/idempotency_sql
import server/jobs_sql
import server/members
import server/members_sql
import server/row
import server/session_sql

// The maker's people. Owners have no accounts.
pub const accounts = members_sql.Accounts { options: members.Options { lifetime: 12h } }

// When this transaction began, which is also the time of its entries in the history. Every copy of
// the server goes by this one clock.
pub fn now(edit tx: Tx) -> Moment { row.required(tx.one<Moment>("select now()")) }

pub type Migrations {}

// At startup the server runs any of these that it hasn't run before. To change a table, add a step
// at the end, and never edit one that has run.
pub Migrations is db.Schema {
  steps = [
    db.app_id("7e3ea1dffed5a743"),
    idempotency_sql.create_table,
    members_sql.create_table,
    session_sql.create_table,
    db.step(
      "create_release",
      """
        create table release (
          number bigint primary key,
          name text not null unique,
          is_revoked boolean not null default false)
        """,
    ),
    db_group.create_table,
    db.step(
      "create_device",
      """
        create table device (
          serial text primary key,
          owner text not null,
          owner_changes bigint not null,
          floor bigint not null,
          security_counter bigint not null)
        """,
    ),
    db.step(
      "create_event",
      """
        create table event (
          id bigserial primary key,
          serial text not null references device,
          at timestamptz not null default now(),
          kind text not null,
          staff_name text,
          owner text not null,
          floor bigint not null,
          security_counter bigint not null);
        create index event_by_device on event (serial, id)
        """,
    ),
    api_keys_sql.create_table,
    jobs_sql.create_calls_table,
    members_sql.create_email_code_table,
    db.step(
      "create_request",
      """
        create table request (
          id bigserial unique,
          serial text not null references device,
          release bigint not null references release,
          primary key (serial, release));
        alter table event add column request_id bigint, add column release bigint
        """,
    ),
    db.step(
      "create_token",
      """
        create table token (
          hash text primary key,
          serial text not null references device,
          request_id bigint not null unique,
          release bigint not null references release,
          security_counter bigint not null,
          owner_changes bigint not null,
          is_spent boolean not null);
        create index token_by_device on token (serial, hash)
        """,
    ),
    db.step("add_event_verdict", "alter table event add column verdict text"),

    // A proof can't see what a statement does, so the database keeps these rules, whoever writes.
    // Earlier builds never break them. None has a subquery on `event`, since that would slow every
    // check-in that adds to the history by a third or more.
    db_rules.on_update(
      "revocation_is_final",
      "release",
      "new.number = old.number and new.name = old.name and (new.is_revoked or not old.is_revoked)",
    ).ignorable(),
    db_rules.on_delete("release_is_kept", "release", "false").ignorable(),
    db_rules.on_update("event_is_final", "event", "false").ignorable(),
    db_rules.on_delete("event_is_kept", "event", "false").ignorable(),
    db_rules.on_update("request_is_final", "request", "false").ignorable(),
    db_rules.on_update("token_is_only_spent", "token", "new.is_spent and not old.is_spent")
      .ignorable(),
    db_rules.on_delete("token_is_kept", "token", "false").ignorable(),
    db.step("add_device_just_honored", "alter table device add column just_honored text"),

    // An older build would honor a token that a correction has killed, so it must not start.
    db.step(
      "add_device_counter_corrections",
      "alter table device add column counter_corrections bigint not null default 0",
    ).block_rollback(),
    db.step(
      "add_token_counter_corrections",
      "alter table token add column counter_corrections bigint not null default 0",
    ),

    // The default is for the tokens that exist already, and any that an older build issues before
    // it's stopped. It's in hours, since a day's length depends on the time zone. That build would
    // honor an expired token, so it must not start again.
    db.step(
      "add_token_expires_at",
      "alter table token add column expires_at timestamptz not null default now() + interval '336 hours'",
    ).block_rollback(),

    // An older build would take a cancelled token for a live one, so it must not start.
    db.step(
      "add_token_is_cancelled",
      "alter table token add column is_cancelled boolean not null default false",
    ).block_rollback(),
    db_rules.on_update(
      "token_keeps_its_terms",
      "token",
      """
        (new.hash, new.serial, new.request_id, new.release, new.security_counter,
          new.counter_corrections, new.owner_changes, new.expires_at)
        = (old.hash, old.serial, old.request_id, old.release, old.security_counter,
          old.counter_corrections, old.owner_changes, old.expires_at)
        """,
    ),
    db_rules.on_update(
      "ended_token_is_final",
      "token",
      "not old.is_spent and not old.is_cancelled",
    ),
    db_rules.drop("token_is_only_spent"),
    db.step(
      "add_token_is_from_page",
      "alter table token add column is_from_page boolean not null default false",
    ),
    db.step("add_token_collected_hash", "alter table token add column collected_hash text"),
    db_rules.on_update(
      "only_page_token_is_collected",
      "token",
      "new.is_from_page = old.is_from_page and (new.is_from_page or new.collected_hash is null)",
    ),

    // In an older build, declining a release left the tokens that had been approved for it.
    db.step(
      "cancel_declined_tokens",
      """
        update token set is_cancelled = true
        where not is_spent and not is_cancelled and exists (
          select from event issued
          join event declined on declined.serial = issued.serial and declined.id > issued.id
          where issued.serial = token.serial and issued.request_id = token.request_id
            and issued.kind = 'token_issued'
            and declined.kind = 'declined' and declined.release = token.release)
        """,
    ),

    // These run at the first start on a database that's marked as restored (see README.md), when
    // the library also ends every code. Whatever was open in the backup may have been ended since.
    // Unlike a step, one of these is edited when its table changes.
    db.clear_in_copies("delete from request"),
    db.clear_in_copies(
      "update token set is_cancelled = true where not is_spent and not is_cancelled"
    ),
    db.clear_in_copies("update device set just_honored = null where just_honored is not null"),
  ]
}
