// The first start on a restored database. model.tests says what that ends, and test/restore.py
// restores a real backup.
import server/scenarios
import ./helpers { check_in, restore, set_up, with_server }

with scenarios

test "a restore ends staff's sessions, and leaves devices' keys" {
  with_server(() => {
    world = set_up()
    restore()
    for staff in [world.admin, world.tess] { expect staff.get("/releases").status() == 401 }
    expect check_in(world.device).status() == 200
  })
}
