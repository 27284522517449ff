import server/scenarios {
  anonymous, becomes_true, checkpoint, consistently, count_writes_containing, kill, set_peer, start,
}
import ./helpers { history_of, mailed_code, revoke_release, set_owner, set_up, with_server }

with scenarios

test "the code goes to the owner alone, in a mail that names the device and the release" {
  with_server(() => {
    world = set_up()
    since = checkpoint()
    mailed = mailed_code(world.tess, 5)
    expect mailed.mail.contains("your device S-1 go back to firmware 5.0.")
    expect mailed.mail.contains("Request: {mailed.id}")
    expect since.places_reached(mailed.code) == [:mail("ann@example.com")]
    expect count_writes_containing(mailed.code) == 0

    entry = world.admin.get("/devices/S-1/history")
    expect entry.text_at("items.2.kind") == "requested" and entry.int_at("items.2.release") == 5
    expect entry.text_at("items.2.staff_name") == "tess"
  })
}

test "asking again mails another code for the same request" {
  with_server(() => {
    world = set_up()
    (first, second) = (mailed_code(world.tess, 5), mailed_code(world.tess, 5))
    expect first.id == second.id and first.code != second.code
    expect mailed_code(world.tess, 3).id != first.id
  })
}

test "only staff may ask, and only for an older release that isn't revoked" {
  with_server(() => {
    world = set_up()
    since = checkpoint()
    _ = revoke_release(world.admin, 3)
    expect helpers.request_downgrade(world.tess, 3).text_at("code") == "release_revoked"
    expect helpers.request_downgrade(world.tess, 7).text_at("code") == "not_below_floor"
    expect helpers.request_downgrade(world.tess, 4).text_at("code") == "unknown_release"
    expect helpers.request_downgrade(world.tess, 5, "S-2").status() == 404
    expect helpers.request_downgrade(world.device, 5).status() == 401
    expect helpers.request_downgrade(anonymous(), 5).status() == 401
    expect not history_of(world.admin, "S-1").has("requested")

    _ = mailed_code(world.tess, 5)
    expect consistently(5s, () => since.outgoing_calls("MAIL").size == 1)
  })
}

test "a code waits out a mail outage and a restart, unless the device changes hands" {
  with_server(() => {
    world = set_up()
    _ = helpers.register_device(world.admin, "S-2", "bo@example.com")
    set_peer("smtp", :down)
    expect helpers.request_downgrade(world.tess, 5, "S-1").status() == 202
    expect helpers.request_downgrade(world.tess, 5, "S-2").status() == 202
    _ = set_owner(world.admin, "S-2", "cy@example.com")
    kill()

    since = checkpoint()
    set_peer("smtp", :ok)
    start([])
    expect becomes_true(1m, () => not since.outgoing_calls("MAIL ann@example.com").is_empty())
    expect consistently(1m, () => since.outgoing_calls("MAIL").size == 1)
  })
}
