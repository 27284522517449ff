// How a technician asks for a downgrade, and what comes of repeating an ask.
import server/scenarios { anonymous, checkpoint, consistently, move_clock }
import ./helpers {
  cancel_downgrades, code_in, enter_code, history_of, mailed_code, register_device,
  request_downgrade, revoke_release, set_owner, set_up, signed_in, under_key, wait_for_mail,
  with_server,
}

with scenarios

test "only staff may ask, and only for an older release that isn't revoked" {
  with_server(() => {
    world = set_up()
    since = checkpoint()
    _ = revoke_release(world.admin, 3)
    expect request_downgrade(world.tess, 3).text_at("code") == "release_revoked"
    expect request_downgrade(world.tess, 7).text_at("code") == "not_below_floor"
    expect request_downgrade(world.tess, 4).text_at("code") == "unknown_release"
    expect request_downgrade(world.tess, 5, "S-2").status() == 404
    expect request_downgrade(world.device, 5).status() == 401
    expect request_downgrade(anonymous(), 5).status() == 401
    expect not history_of(world.admin).has("requested")

    _ = mailed_code(world.tess, 5)
    expect consistently(5s, () => since.outgoing_calls("MAIL").size == 1)
  })
}

test "asking again mails another code for the same request" {
  with_server(() => {
    world = set_up()
    (first, second) = (mailed_code(world.tess, 5), mailed_code(world.tess, 5))
    expect first.id == second.id and first.code != second.code
    expect mailed_code(world.tess, 3).id != first.id
  })
}

test "a request and its history outlast the technician's account" {
  with_server(() => {
    world = set_up()
    mailed = mailed_code(world.tess, 5)
    expect world.admin.delete("/technicians/tess").status() == 204
    expect mailed.approve().status() == 201
    expect world.admin.get("/devices/S-1/history").text_at("items.2.staff_name") == "tess"
  })
}

type Ending = declined | cancelled | owner_changed | token_issued

test "a repeated ask doesn't undo whatever closed its request" {
  ending = each(Ending.all)
  with_server(() => {
    world = set_up()
    retrying = under_key(world.tess, "ask 1")
    mailed = mailed_code(retrying, 5)
    _ = match ending {
      :declined => mailed.answer("decline")
      :cancelled => cancel_downgrades(world.tess)
      :owner_changed => set_owner(world.admin, "S-1", "bo@example.com")
      :token_issued => mailed.approve()
    }

    since = checkpoint()
    again = request_downgrade(retrying, 5)
    expect again.status() == 202 and again.int_at("id") == mailed.id
    expect consistently(20s, () => since.outgoing_calls("MAIL").is_empty())
    expect history_of(world.tess)[2..] == ["requested", ending.name]

    owner: Text = if ending == :owner_changed { "bo@example.com" } else { "ann@example.com" }
    fresh = mailed_code(under_key(world.tess, "ask 2"), 5, owner: owner)
    expect fresh.id != mailed.id and request_downgrade(retrying, 5).int_at("id") == mailed.id
  })
}

test "an ask that's repeated at once is one request, and its key fits no other" {
  with_server(() => {
    world = set_up()
    _ = register_device(world.admin, "S-2", "ann@example.com")
    (retrying, since) = (under_key(world.tess, "ask 1"), checkpoint())
    (first, again) = (request_downgrade(retrying, 5), request_downgrade(retrying, 5))
    expect first.status() == 202 and again.status() == 202 and again.body == first.body
    for reply in [request_downgrade(retrying, 3), request_downgrade(retrying, 5, "S-2")] {
      expect reply.status() == 409 and reply.text_at("code") == "key_reused"
    }

    expect history_of(world.tess)[2..] == ["requested"]
    expect history_of(world.tess, "S-2") == ["registered"]
    expect enter_code(first.int_at("id"), code_in(wait_for_mail(since))).status() == 201
  })
}

test "a key is one staff member's, in any of their sessions, for a day" {
  with_server(() => {
    world = set_up()
    first = request_downgrade(under_key(world.tess, "ask 1"), 5).int_at("id")
    _ = cancel_downgrades(world.tess)
    expect request_downgrade(under_key(world.admin, "ask 1"), 3).status() == 202

    move_clock(24h - 1m)
    retrying = under_key(signed_in("tess"), "ask 1")
    expect retrying.post("/devices/S-1/downgrades", `{ "release" : 5 }`).int_at("id") == first
    move_clock(2m)
    expect request_downgrade(retrying, 5).int_at("id") != first
  })
}

test "a key is still free after a refusal, and for a cancellation, and an empty one is none" {
  with_server(() => {
    world = set_up()
    retrying = under_key(world.tess, "ticket 1")
    expect request_downgrade(retrying, 7).text_at("code") == "not_below_floor"
    expect request_downgrade(retrying, 5).status() == 202
    expect cancel_downgrades(retrying).status() == 204
    for release in [5, 3] {
      expect request_downgrade(under_key(world.tess, ""), release).status() == 202
    }

    expect history_of(world.tess)[2..] == ["requested", "cancelled", "requested", "requested"]
  })
}
