// What a decline does to the tokens that the owner approved earlier.
import sql
import server/db { Schema }
import server/scenarios
import ./database
import ./helpers {
  check_in, collect, history_of, issue_key, mailed_code, new_device, present, set_up, signed_in,
  under_key, with_key, with_server, with_server_on,
}

with scenarios

test "declining cancels that release's tokens of both kinds, and no others" {
  with_server(() => {
    world = set_up()
    other = new_device(world.admin, "S-2", "ann@example.com")
    others_token = mailed_code(world.tess, 5, "S-2").approve().text_at("token")
    (carried, lower) = (world.new_token(5), world.new_token(3))
    world.approve_on_page(5)
    collected = collect(world.device).text_at("token")
    expect mailed_code(world.tess, 5).answer("decline").status() == 200

    history = history_of(world.tess)
    expect history.last() == "declined" and not history.has("cancelled")
    expect check_in(world.device).body == `{"floor":7}` and collect(world.device).status() == 204
    for token in [carried, collected] {
      expect present(world.device, token).body == `{"floor":7,"verdict":"cancelled"}`
    }

    expect present(world.device, lower).body == `{"floor":3,"verdict":"honored"}`
    expect present(other, others_token).text_at("verdict") == "honored"
  })
}

test "declining leaves another release's request and token, and a spent token's retry" {
  with_server(() => {
    world = set_up()
    world.approve_on_page(5)
    (lower, same) = (mailed_code(world.tess, 3), mailed_code(world.tess, 5))
    expect lower.answer("decline").status() == 200
    expect check_in(world.device).body == `{"floor":7,"token_waiting":true}`

    (token, retrying) =
      (collect(world.device).text_at("token"), under_key(world.device, "check-in 1"))
    expect present(retrying, token).body == `{"floor":5,"verdict":"honored"}`
    expect same.answer("decline").status() == 200
    expect present(retrying, token).body == `{"floor":5,"verdict":"honored"}`
  })
}

test "an owner who has declined a release can still approve it later" {
  with_server(() => {
    world = set_up()
    expect mailed_code(world.tess, 5).answer("decline").status() == 200
    expect present(world.device, world.new_token(5)).text_at("verdict") == "honored"
  })
}

test "a decline that an older build recorded cancels the tokens from before it, and no others" {
  old_steps = database.Migrations.steps[..32]  // up to only_page_token_is_collected
  old_rows: [Sql] = [
    "insert into release values (3, '3.0'), (5, '5.0')",
    "insert into device values ('S-1', 'ann@example.com', 0, 7, 40), ('S-2', 'ann@example.com', 0, 7, 40)",
    """
      insert into token (hash, serial, request_id, release, is_spent, security_counter, owner_changes)
      select encode(sha256(text::bytea), 'hex'), serial, id, release, text = 'spent', 40, 0
      from (values
        ('spent', 'S-1', 1, 5), ('earlier', 'S-1', 2, 5), ('lower', 'S-1', 3, 3), ('later', 'S-1', 5, 5)
      ) as issued (text, serial, id, release)
      """,
    """
      insert into event (serial, kind, request_id, release, owner, floor, security_counter)
      select *, 'ann@example.com', 7, 40
      from (values
        ('S-1', 'token_issued', 1, 5), ('S-1', 'token_issued', 2, 5), ('S-1', 'token_issued', 3, 3),
        ('S-1', 'declined', 4, 5), ('S-1', 'token_issued', 5, 5), ('S-2', 'declined', 6, 5)
      ) as happened
      """,
  ]

  with_server_on(old_steps, old_rows, () => {
    device = with_key("S-1", issue_key(signed_in("admin"), "S-1").text_at("key"))
    texts = ["spent", "earlier", "later", "lower"]
    expect texts.map(text => present(device, text).text_at("verdict"))
      == ["already_used", "cancelled", "honored", "honored"]
  })
}
