// The first start on an older build's database.
import sql
import server/db { Schema }
import server/scenarios { move_clock }
import ./database
import ./helpers { collect, fortnight, issue_key, present, signed_in, with_key, with_server_on }

with scenarios

// The migrations that a database had before the first one with these words.
fn steps_before(words: Str) -> List<db.Step> {
  steps = database.Migrations.steps
  at = steps.find_where(step => step.statement().with_placeholders().contains(words))
  copy steps[..(at else panic("no migration has those words"))]
}

test "a token from before tokens had an end lasts 14 days from the upgrade" {
  (waited, verdict) = each((fortnight - 1m, "honored"), (fortnight + 1m, "expired"))
  old_steps = steps_before("device add column counter_corrections")
  old_rows: [Sql] = [
    "insert into release values (5, '5.0')",
    "insert into device values ('S-1', 'ann@example.com', 0, 7, 40)",
    "insert into token values (encode(sha256('downgrade_old'), 'hex'), 'S-1', 1, 5, 40, 0, false)",
  ]

  with_server_on(old_steps, old_rows, () => {
    device = with_key("S-1", issue_key(signed_in("admin"), "S-1").text_at("key"))
    expect collect(device).status() == 204
    move_clock(waited)
    expect present(device, "downgrade_old").text_at("verdict") == verdict
  })
}

test "a decline that an older build recorded cancels the tokens from before it, and no others" {
  old_steps = steps_before("declined.kind = 'declined'")
  old_rows: [Sql] = [
    "insert into release values (3, '3.0'), (5, '5.0')",
    "insert into device values ('S-1', 'ann@example.com', 0, 7, 40), ('S-2', 'ann@example.com', 0, 7, 40)",
    """
      insert into token (hash, serial, request_id, release, is_spent, security_counter, owner_changes)
      select encode(sha256(text::bytea), 'hex'), serial, id, release, text = 'spent', 40, 0
      from (values
        ('spent', 'S-1', 1, 5), ('earlier', 'S-1', 2, 5), ('lower', 'S-1', 3, 3), ('later', 'S-1', 5, 5)
      ) as issued (text, serial, id, release)
      """,
    """
      insert into event (serial, kind, request_id, release, owner, floor, security_counter)
      select *, 'ann@example.com', 7, 40
      from (values
        ('S-1', 'token_issued', 1, 5), ('S-1', 'token_issued', 2, 5), ('S-1', 'token_issued', 3, 3),
        ('S-1', 'declined', 4, 5), ('S-1', 'token_issued', 5, 5), ('S-2', 'declined', 6, 5)
      ) as happened
      """,
  ]

  with_server_on(old_steps, old_rows, () => {
    device = with_key("S-1", issue_key(signed_in("admin"), "S-1").text_at("key"))
    texts = ["spent", "earlier", "later", "lower"]
    expect texts.map(text => present(device, text).text_at("verdict"))
      == ["already_used", "cancelled", "honored", "honored"]
  })
}
