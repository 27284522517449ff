// Which codes get a token, on the JSON route or the page, and what that does to earlier tokens.
import server/scenarios { checkpoint, move_clock }
import ./helpers {
  check_in, collect, enter_code, history_of, mailed_code, post_release, present, register_device,
  revoke_release, set_owner, set_up, with_server,
}

with scenarios

test "a code gets one token, bound to the counter at that moment" {
  with_server(() => {
    world = set_up()
    (mailed, again) = (mailed_code(world.tess, 5), mailed_code(world.tess, 5))
    _ = check_in(world.device, counter: 41)
    since = checkpoint()
    issued = mailed.approve()
    expect issued.status() == 201 and issued.text_at("serial") == "S-1"
    expect issued.int_at("release") == 5 and issued.int_at("security_counter") == 41
    expect since.places_reached(issued.text_at("token")) == []

    expect mailed.approve().text_at("code") == "bad_code"
    expect again.approve().text_at("code") == "bad_code"
    expect history_of(world.admin).count(kind => kind == "token_issued") == 1
    expect world.admin.get("/devices/S-1").int_at("floor") == 7
  })
}

test "a code approves only its own request, even among one owner's" {
  with_server(() => {
    world = set_up()
    _ = register_device(world.admin, "S-2", "ann@example.com")
    all = [
      mailed_code(world.tess, 5),
      mailed_code(world.tess, 3),
      mailed_code(world.tess, 5, "S-2"),
    ]
    for wanted in all {
      for other in all {
        if other.id != wanted.id { expect enter_code(wanted.id, other.code).status() == 403 }
      }

      expect enter_code(wanted.id, "").status() == 403
      expect enter_code(wanted.id + 100, wanted.code).status() == 403
    }

    for mailed in all { expect mailed.approve().status() == 201 }
  })
}

test "a code lasts an hour" {
  with_server(() => {
    world = set_up()
    (first, second) = (mailed_code(world.tess, 5), mailed_code(world.tess, 3))
    move_clock(59m)
    expect first.approve().status() == 201
    move_clock(2m)
    expect second.approve().text_at("code") == "bad_code"
  })
}

test "no token is issued for a release that was revoked after the code was sent" {
  with_server(() => {
    world = set_up()
    mailed = mailed_code(world.tess, 5)
    _ = revoke_release(world.admin, 5)
    expect mailed.approve().text_at("code") == "release_revoked"
    expect not history_of(world.admin).has("token_issued")
  })
}

test "a code dies when the device changes hands, even if it comes back" {
  with_server(() => {
    world = set_up()
    stale = mailed_code(world.tess, 5)
    _ = set_owner(world.admin, "S-1", "bo@example.com")
    expect stale.approve().text_at("code") == "request_closed"
    expect enter_code(mailed_code(world.tess, 5, owner: "bo@example.com").id, stale.code).status()
      == 403

    _ = set_owner(world.admin, "S-1", "ann@example.com")
    fresh = mailed_code(world.tess, 5)
    expect stale.approve().text_at("code") == "request_closed"
    expect enter_code(fresh.id, stale.code).status() == 403
    expect fresh.approve().status() == 201
  })
}

test "approving names the device, the release and the token's end, but not the token" {
  with_server(() => {
    world = set_up()
    _ = post_release(world.admin, 4, "<b>2.0</b> & up")
    mailed = mailed_code(world.tess, 4)
    move_clock(5m)
    shown = mailed.answer("approve")
    expect shown.status() == 200 and shown.body.contains("<bdi>S-1</bdi>")
    expect shown.body.contains("<bdi>&lt;b&gt;2.0&lt;/b&gt; &amp; up</bdi>")
    expect not shown.contains("downgrade_") and not shown.contains(mailed.code)

    entry = world.tess.get("/devices/S-1/history")
    expect entry.text_at("items.3.kind") == "token_issued" and entry.int_at("items.3.release") == 4
    expect entry.int_at("items.3.request_id") == mailed.id

    // A scene begins on 1 March.
    at = entry.text_at("items.3.at")
    expect shown.body.contains(">{at[11..19]} UTC on 15 March 2027<")
    expect mailed.answer("approve").status() == 403 and mailed.approve().status() == 403
  })
}

test "a later approval on the page cancels the earlier one's token" {
  with_server(() => {
    world = set_up()
    world.approve_on_page(3)
    earlier = collect(world.device).text_at("token")
    world.approve_on_page(5)
    expect present(world.device, earlier).body
      == `{"floor":7,"verdict":"cancelled","token_waiting":true}`

    later = collect(world.device)
    expect later.int_at("release") == 5
    expect present(world.device, later.text_at("token")).body == `{"floor":5,"verdict":"honored"}`
    expect collect(world.device).status() == 204
    expect not history_of(world.tess).has("cancelled")
  })
}

test "nothing else that an owner answers cancels a token from the page" {
  with_server(() => {
    world = set_up()
    world.approve_on_page(5)
    _ = world.new_token(5)
    expect mailed_code(world.tess, 3).answer("decline").status() == 200
    refused = mailed_code(world.tess, 3)
    _ = revoke_release(world.admin, 3)
    expect refused.answer("approve").status() == 409
    expect collect(world.device).int_at("release") == 5
  })
}
