import server/scenarios {
  anonymous, becomes_true, checkpoint, consistently, count_writes_containing, kill, move_clock,
  set_peer, start,
}
import ./helpers {
  cancel_downgrades, check_in, enter_code, history_of, mailed_code, register_device,
  request_downgrade, revoke_release, set_owner, set_up, with_server,
}

with scenarios

test "the code goes to the owner alone, in a mail that names the device and the release" {
  with_server(() => {
    world = set_up()
    since = checkpoint()
    mailed = mailed_code(world.tess, 5)
    expect mailed.mail.contains("your device S-1 go back to firmware 2.4.1.")
    expect mailed.mail.contains("Request: {mailed.id}")
    expect since.places_reached(mailed.code) == [:mail("ann@example.com")]
    expect count_writes_containing(mailed.code) == 0

    entry = world.admin.get("/devices/S-1/history")
    expect entry.text_at("items.2.kind") == "requested" and entry.int_at("items.2.release") == 5
    expect entry.text_at("items.2.staff_name") == "tess"
  })
}

test "asking again mails another code for the same request" {
  with_server(() => {
    world = set_up()
    (first, second) = (mailed_code(world.tess, 5), mailed_code(world.tess, 5))
    expect first.id == second.id and first.code != second.code
    expect mailed_code(world.tess, 3).id != first.id
  })
}

test "only staff may ask, and only for an older release that isn't revoked" {
  with_server(() => {
    world = set_up()
    since = checkpoint()
    _ = revoke_release(world.admin, 3)
    expect request_downgrade(world.tess, 3).text_at("code") == "release_revoked"
    expect request_downgrade(world.tess, 7).text_at("code") == "not_below_floor"
    expect request_downgrade(world.tess, 4).text_at("code") == "unknown_release"
    expect request_downgrade(world.tess, 5, "S-2").status() == 404
    expect request_downgrade(world.device, 5).status() == 401
    expect request_downgrade(anonymous(), 5).status() == 401
    expect not history_of(world.admin).has("requested")

    _ = mailed_code(world.tess, 5)
    expect consistently(5s, () => since.outgoing_calls("MAIL").size == 1)
  })
}

test "a code waits out a mail outage and a restart, unless the device changes hands" {
  with_server(() => {
    world = set_up()
    _ = register_device(world.admin, "S-2", "bo@example.com")
    set_peer("smtp", :down)
    expect request_downgrade(world.tess, 5, "S-1").status() == 202
    expect request_downgrade(world.tess, 5, "S-2").status() == 202
    _ = set_owner(world.admin, "S-2", "cy@example.com")
    kill()

    since = checkpoint()
    set_peer("smtp", :ok)
    start([])
    expect becomes_true(1m, () => not since.outgoing_calls("MAIL ann@example.com").is_empty())
    expect consistently(1m, () => since.outgoing_calls("MAIL").size == 1)
  })
}

test "a code gets one token, bound to the counter at that moment" {
  with_server(() => {
    world = set_up()
    (mailed, again) = (mailed_code(world.tess, 5), mailed_code(world.tess, 5))
    _ = check_in(world.device, counter: 41)
    since = checkpoint()
    issued = mailed.approve()
    expect issued.status() == 201 and issued.text_at("serial") == "S-1"
    expect issued.int_at("release") == 5 and issued.int_at("security_counter") == 41
    expect since.places_reached(issued.text_at("token")) == []

    expect mailed.approve().text_at("code") == "bad_code"
    expect again.approve().text_at("code") == "bad_code"
    expect history_of(world.admin).count(kind => kind == "token_issued") == 1
    expect world.admin.get("/devices/S-1").int_at("floor") == 7
  })
}

test "a code approves only its own request, even among one owner's" {
  with_server(() => {
    world = set_up()
    _ = register_device(world.admin, "S-2", "ann@example.com")
    all = [
      mailed_code(world.tess, 5),
      mailed_code(world.tess, 3),
      mailed_code(world.tess, 5, "S-2"),
    ]
    for wanted in all {
      for other in all {
        if other.id != wanted.id { expect enter_code(wanted.id, other.code).status() == 403 }
      }

      expect enter_code(wanted.id, "").status() == 403
      expect enter_code(wanted.id + 100, wanted.code).status() == 403
    }

    for mailed in all { expect mailed.approve().status() == 201 }
  })
}

test "a code lasts an hour" {
  with_server(() => {
    world = set_up()
    (first, second) = (mailed_code(world.tess, 5), mailed_code(world.tess, 3))
    move_clock(59m)
    expect first.approve().status() == 201
    move_clock(2m)
    expect second.approve().text_at("code") == "bad_code"
  })
}

test "no token is issued for a release that was revoked after the code was sent" {
  with_server(() => {
    world = set_up()
    mailed = mailed_code(world.tess, 5)
    _ = revoke_release(world.admin, 5)
    expect mailed.approve().text_at("code") == "release_revoked"
    expect not history_of(world.admin).has("token_issued")
  })
}

test "a code dies when the device changes hands, even if it comes back" {
  with_server(() => {
    world = set_up()
    stale = mailed_code(world.tess, 5)
    _ = set_owner(world.admin, "S-1", "bo@example.com")
    expect stale.approve().text_at("code") == "request_closed"
    expect enter_code(mailed_code(world.tess, 5, owner: "bo@example.com").id, stale.code).status()
      == 403

    _ = set_owner(world.admin, "S-1", "ann@example.com")
    fresh = mailed_code(world.tess, 5)
    expect stale.approve().text_at("code") == "request_closed"
    expect enter_code(fresh.id, stale.code).status() == 403
    expect fresh.approve().status() == 201
  })
}

test "a code that's waiting isn't mailed once its release is revoked" {
  with_server(() => {
    world = set_up()
    set_peer("smtp", :down)
    for release in [3, 5] {
      expect request_downgrade(world.tess, release).status() == 202
    }

    _ = revoke_release(world.admin, 3)

    since = checkpoint()
    set_peer("smtp", :ok)
    expect becomes_true(1m, () => not since.outgoing_calls("MAIL").is_empty())
    expect consistently(1m, () => since.outgoing_calls("MAIL").size == 1)
    expect since.outgoing_calls("MAIL")[0].contains("firmware 2.4.1")
  })
}

test "a request and its history outlast the technician's account" {
  with_server(() => {
    world = set_up()
    mailed = mailed_code(world.tess, 5)
    expect world.admin.delete("/technicians/tess").status() == 204
    expect mailed.approve().status() == 201
    expect world.admin.get("/devices/S-1/history").text_at("items.2.staff_name") == "tess"
  })
}

test "an owner at an IPv6 address is mailed their code" {
  with_server(() => {
    world = set_up()
    expect set_owner(world.admin, "S-1", "ann@[IPv6:2001:db8::1]").status() == 204
    expect mailed_code(world.tess, 5, owner: "ann@[IPv6:2001:db8::1]").approve().status() == 201
  })
}

test "asking over and over doesn't flood the owner" {
  with_server(() => {
    world = set_up()
    since = checkpoint()
    mails = List.filled_by(5, _ => mailed_code(world.tess, 5))
    sixth = request_downgrade(world.tess, 5)
    expect sixth.status() == 202 and sixth.int_at("id") == mails[0].id
    expect consistently(13m, () => since.outgoing_calls("MAIL").size == 5)

    // One more is allowed every 12 minutes.
    expect mailed_code(world.tess, 5).id == mails[0].id
    expect request_downgrade(world.tess, 5).status() == 202
    expect consistently(20s, () => since.outgoing_calls("MAIL").size == 6)
    expect mails[0].approve().status() == 201
  })
}

test "the limit on mails starts again with each request" {
  with_server(() => {
    world = set_up()
    since = checkpoint()
    ids = List.filled_by(6, _ => {
      mailed = mailed_code(world.tess, 5)
      expect cancel_downgrades(world.tess).status() == 204
      mailed.id
    })

    expect Set.of(ids).size == 6 and since.outgoing_calls("MAIL").size == 6
  })
}
