// The first start on a restored database. model.tests says what that ends, and test/restore.py
// restores a real backup.
import server/scenarios { checkpoint, consistently, set_peer, wait }
import ./helpers {
  check_in, mailed_code, request_downgrade, restore, set_up, signed_in, with_server,
}

with scenarios

test "a mail that was waiting in the backup isn't sent" {
  with_server(() => {
    world = set_up()
    set_peer("smtp", :down)
    expect request_downgrade(world.tess, 3).status() == 202
    wait(5s)  // The first try fails in this time.
    restore()

    since = checkpoint()
    set_peer("smtp", :ok)
    _ = mailed_code(signed_in("tess"), 5)
    expect consistently(1m, () => since.outgoing_calls("MAIL").size == 1)
  })
}

test "a restore ends staff's sessions, and leaves devices' keys" {
  with_server(() => {
    world = set_up()
    restore()
    for staff in [world.admin, world.tess] { expect staff.get("/releases").status() == 401 }
    expect check_in(world.device).status() == 200
  })
}
