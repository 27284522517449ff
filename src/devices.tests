import server/scenarios { anonymous }
import ./helpers { history_of, new_technician, register_device, set_owner, signed_in, with_server }

with scenarios

test "a device is registered once, and staff can look it up" {
  with_server(() => {
    admin = signed_in("admin")
    tess = new_technician(admin, "tess")
    expect register_device(admin, "S-1", "Ann@Example.com").status() == 201
    expect register_device(admin, "S-1", "bo@example.com").status() == 409
    expect tess.get("/devices/S-1").body
      == `{"serial":"S-1","owner":"ann@example.com","floor":7,"security_counter":40}`
    expect tess.get("/devices/S-2").status() == 404
    expect anonymous().get("/devices/S-1").status() == 401
  })
}

test "a bad serial or address is refused" {
  with_server(() => {
    admin = signed_in("admin")
    for serial in ["", "a/b", "..", "two\nlines"] {
      expect register_device(admin, serial, "ann@example.com").status() == 400
    }

    _ = register_device(admin, "S-1", "ann@example.com")
    for owner in ["", "ann", "ann@example.com, bo@example.com", "ann@example.com\r\nbcc: bo"] {
      expect register_device(admin, "S-2", owner).status() == 400
      expect set_owner(admin, "S-1", owner).status() == 400
    }
  })
}

test "only an admin says who owns a device" {
  with_server(() => {
    admin = signed_in("admin")
    tess = new_technician(admin, "tess")
    _ = register_device(admin, "S-1", "ann@example.com")
    expect register_device(tess, "S-2", "tess@example.com").status() == 403
    expect set_owner(tess, "S-1", "tess@example.com").status() == 403
    expect set_owner(admin, "S-2", "bo@example.com").status() == 404
    expect set_owner(admin, "S-1", "bo@example.com").status() == 204
    expect tess.get("/devices/S-1").text_at("owner") == "bo@example.com"
  })
}

test "the history says who changed the owner" {
  with_server(() => {
    admin = signed_in("admin")
    _ = register_device(admin, "S-1", "ann@example.com")
    _ = register_device(admin, "S-2", "cy@example.com")
    _ = set_owner(admin, "S-1", "ANN@example.com")  // This is no change.
    _ = set_owner(admin, "S-1", "bo@example.com")
    expect history_of(admin, "S-1") == ["registered", "owner_changed"]

    page = admin.get("/devices/S-1/history")
    expect page.text_at("items.0.owner") == "ann@example.com"
    expect page.text_at("items.1.owner") == "bo@example.com"
    expect page.text_at("items.1.staff_name") == "admin"
    expect admin.get("/devices/S-3/history").status() == 404
    expect anonymous().get("/devices/S-1/history").status() == 401
  })
}
