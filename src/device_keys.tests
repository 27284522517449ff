import server/scenarios { anonymous, served_routes }
import ./helpers {
  check_in, history_of, issue_key, new_device, new_technician, set_up, signed_in, with_key,
  with_server,
}

with scenarios

test "a device's key works until it's replaced or revoked" {
  with_server(() => {
    admin = signed_in("admin")
    first = new_device(admin, "S-1", "ann@example.com")
    other = new_device(admin, "S-2", "ann@example.com")
    expect check_in(first).status() == 200

    second = with_key("S-1", issue_key(admin, "S-1").text_at("key"))
    expect check_in(first).status() == 401 and check_in(second).status() == 200

    expect admin.delete("/devices/S-1/key").status() == 204
    expect check_in(second).status() == 401 and check_in(other).status() == 200
    expect history_of(admin) == ["registered", "key_issued", "key_issued", "key_revoked"]
  })
}

test "only an admin who knows their password gets a key, and only for a real device" {
  with_server(() => {
    admin = signed_in("admin")
    tess = new_technician(admin, "tess")
    device = new_device(admin, "S-1", "ann@example.com")
    expect issue_key(tess, "S-1", "the password of tess").status() == 403
    expect tess.delete("/devices/S-1/key").status() == 403
    expect issue_key(admin, "S-1", "a wrong password").status() == 403
    expect issue_key(admin, "S-2").status() == 404
    expect check_in(device).status() == 200
  })
}

test "a key is only for checking in, and nothing else can check in" {
  with_server(() => {
    admin = signed_in("admin")
    device = new_device(admin, "S-1", "ann@example.com")
    expect device.get("/devices/S-1").status() == 401
    expect device.get("/releases").status() == 401
    expect check_in(admin).status() == 401
    expect check_in(anonymous()).status() == 401
    expect check_in(with_key("S-1", "device_that_was_made_up")).status() == 401
  })
}

// The claims on routes don't tell a device's key from a technician's session. This includes any
// route that's added later.
test "every other route turns a device's key away" {
  with_server(() => {
    device = set_up().device
    others = [
      "POST /check-ins",
      "POST /token-collections",
      "POST /login",
      "POST /downgrades/:id/approval",
      "GET /approve/:id",
      "POST /approve/:id",
      "GET /healthz",
    ]
    for (method, pattern) in served_routes() {
      if others.has("{method} {pattern}") { continue }
      path = pattern.replace(":serial", "S-1").replace(":number", "5").replace(":name", "tess")
      expect device.call(method, path, "").status() == 401
    }
  })
}
