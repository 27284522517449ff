// Statements that no route sends, to show that the database itself refuses them.
import sql
import server/db
import server/scenarios
import server/test_db
import ./helpers {
  cancel_downgrades, mailed_code, present, register_device, revoke_release, set_up, with_server,
}

with scenarios

// Leaves a spent token and a waiting request. Release 7 is revoked, and nothing refers to it.
fn fill_tables() {
  world = set_up()
  expect present(world.device, world.new_token(5)).text_at("verdict") == "honored"
  _ = mailed_code(world.tess, 3)
  _ = revoke_release(world.admin, 7)
}

// Returns why the database refused it, or "saved".
fn send(statement: sql.Statement) -> Text {
  with db.Pool = db.new_pool(), db.Db = test_db.of_scene() {
    db.transaction(tx => tx.execute(statement)) catch refusal { return "{refusal}" }
  }

  "saved"
}

test "a revocation can't be undone" {
  with_server(() => {
    fill_tables()
    expect send("update release set is_revoked = false").contains("revocation_is_final")
    expect send("update release set number = 8 where number = 7").contains("revocation_is_final")
    expect send("update release set name = 'new' where number = 7").contains("revocation_is_final")
    expect send("delete from release where number = 7").contains("release_is_kept")
    expect send("update release set is_revoked = true") == "saved"
  })
}

test "the history can only be added to" {
  with_server(() => {
    fill_tables()
    expect send("update event set verdict = 'already_used'").contains("event_is_final")
    expect send("delete from event where kind = 'key_issued'").contains("event_is_kept")
  })
}

test "a waiting request can't move to another release" {
  with_server(() => {
    fill_tables()
    expect send("update request set release = 5").contains("request_is_final")
  })
}

test "a spent token can't come back" {
  with_server(() => {
    fill_tables()
    expect send("update token set is_spent = false").contains("ended_token_is_final")
    expect send("delete from token").contains("token_is_kept")
  })
}

test "a cancelled token can't come back or be spent" {
  with_server(() => {
    world = set_up()
    _ = world.new_token(5)
    _ = cancel_downgrades(world.tess)
    expect send("update token set is_cancelled = false").contains("ended_token_is_final")
    expect send("update token set is_spent = true").contains("ended_token_is_final")
  })
}

test "a live token's terms can't change" {
  with_server(() => {
    world = set_up()
    _ = world.new_token(5)
    _ = register_device(world.admin, "S-2", "bo@example.com")
    refusals = [
      send("update token set hash = 'other'"),
      send("update token set serial = 'S-2'"),
      send("update token set request_id = 99"),
      send("update token set release = 3"),
      send("update token set security_counter = 41"),
      send("update token set counter_corrections = 1"),
      send("update token set owner_changes = 1"),
      send("update token set expires_at = expires_at + interval '1 second'"),
    ]
    for refusal in refusals { expect refusal.contains("token_keeps_its_terms") }
  })
}

test "a token from the JSON route can't be collected" {
  with_server(() => {
    _ = set_up().new_token(5)
    expect send("update token set collected_hash = 'x'").contains("only_page_token_is_collected")
    expect send("update token set is_from_page = true").contains("only_page_token_is_collected")
  })
}
