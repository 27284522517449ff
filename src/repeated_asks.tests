// Asks for a downgrade that are sent again under the same idempotency key.
import server/scenarios { becomes_true, checkpoint, consistently, last_as_reply }
import ./helpers {
  cancel_downgrades, code_in, enter_code, history_of, mailed_code, register_device,
  request_downgrade, set_owner, set_up, under_key, with_server,
}

with scenarios

type Ending = declined | cancelled | owner_changed | token_issued

test "a repeated ask doesn't undo whatever closed its request" {
  ending = each(Ending.all)
  with_server(() => {
    world = set_up()
    retrying = under_key(world.tess, "ask 1")
    mailed = mailed_code(retrying, 5)
    _ = match ending {
      :declined => mailed.answer("decline")
      :cancelled => cancel_downgrades(world.tess)
      :owner_changed => set_owner(world.admin, "S-1", "bo@example.com")
      :token_issued => mailed.approve()
    }

    since = checkpoint()
    again = request_downgrade(retrying, 5)
    expect again.status() == 202 and again.int_at("id") == mailed.id
    expect consistently(20s, () => since.outgoing_calls("MAIL").is_empty())
    expect history_of(world.tess, "S-1")[2..] == ["requested", ending.name]

    owner: Text = if ending == :owner_changed { "bo@example.com" } else { "ann@example.com" }
    fresh = mailed_code(under_key(world.tess, "ask 2"), 5, owner: owner)
    expect fresh.id != mailed.id and request_downgrade(retrying, 5).int_at("id") == mailed.id
  })
}

test "an ask that's repeated at once is one request, and its key fits no other" {
  with_server(() => {
    world = set_up()
    _ = register_device(world.admin, "S-2", "ann@example.com")
    (retrying, since) = (under_key(world.tess, "ask 1"), checkpoint())
    (first, again) = (request_downgrade(retrying, 5), request_downgrade(retrying, 5))
    expect first.status() == 202 and again.status() == 202 and again.body == first.body
    for reply in [request_downgrade(retrying, 3), request_downgrade(retrying, 5, "S-2")] {
      expect reply.status() == 409 and reply.text_at("code") == "key_reused"
    }

    expect history_of(world.tess, "S-1")[2..] == ["requested"]
    expect history_of(world.tess, "S-2") == ["registered"]
    expect becomes_true(20s, () => not since.outgoing_calls("MAIL ann@example.com").is_empty())
    code = code_in(last_as_reply(since.outgoing_calls("MAIL ann@example.com")))
    expect enter_code(first.int_at("id"), code).status() == 201
  })
}
