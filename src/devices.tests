import server/scenarios { anonymous }
import ./helpers {
  history_of, mailed_code, new_device, new_technician, present, register_device, set_counter,
  set_owner, set_up, signed_in, with_server,
}

with scenarios

test "a device is registered once, and staff can look it up" {
  with_server(() => {
    admin = signed_in("admin")
    tess = new_technician(admin, "tess")
    expect register_device(admin, "S-1", "Ann@Example.com").status() == 201
    expect register_device(admin, "S-1", "bo@example.com").status() == 409
    expect tess.get("/devices/S-1").body
      == `{"serial":"S-1","owner":"ann@example.com","floor":7,"security_counter":40}`
    expect tess.get("/devices/S-2").status() == 404
    expect anonymous().get("/devices/S-1").status() == 401
  })
}

test "a bad serial or address is refused" {
  with_server(() => {
    admin = signed_in("admin")
    for serial in ["", "a/b", "..", "two\nlines"] {
      expect register_device(admin, serial, "ann@example.com").status() == 400
    }

    _ = register_device(admin, "S-1", "ann@example.com")
    for owner in ["", "ann", "ann@example.com, bo@example.com", "ann@example.com\r\nbcc: bo"] {
      expect register_device(admin, "S-2", owner).status() == 400
      expect set_owner(admin, "S-1", owner).status() == 400
    }
  })
}

test "only an admin says who owns a device" {
  with_server(() => {
    admin = signed_in("admin")
    tess = new_technician(admin, "tess")
    _ = register_device(admin, "S-1", "ann@example.com")
    expect register_device(tess, "S-2", "tess@example.com").status() == 403
    expect set_owner(tess, "S-1", "tess@example.com").status() == 403
    expect set_owner(admin, "S-2", "bo@example.com").status() == 404
    expect set_owner(admin, "S-1", "bo@example.com").status() == 204
    expect tess.get("/devices/S-1").text_at("owner") == "bo@example.com"
  })
}

test "the history says who changed the owner" {
  with_server(() => {
    admin = signed_in("admin")
    _ = register_device(admin, "S-1", "ann@example.com")
    _ = register_device(admin, "S-2", "cy@example.com")
    _ = set_owner(admin, "S-1", "ANN@example.com")  // This is no change.
    _ = set_owner(admin, "S-1", "bo@example.com")
    expect history_of(admin) == ["registered", "owner_changed"]

    page = admin.get("/devices/S-1/history")
    expect page.text_at("items.0.owner") == "ann@example.com"
    expect page.text_at("items.1.owner") == "bo@example.com"
    expect page.text_at("items.1.staff_name") == "admin"
    expect admin.get("/devices/S-3/history").status() == 404
    expect anonymous().get("/devices/S-1/history").status() == 401
  })
}

test "an admin's correction unblocks a device whose counter was recorded too high" {
  with_server(() => {
    world = set_up()
    device = new_device(world.admin, "S-2", "ann@example.com", counter: 400)
    token = mailed_code(world.tess, 5, "S-2").approve().text_at("token")
    waiting = mailed_code(world.tess, 3, "S-2")
    expect present(device, token).text_at("verdict") == "counter_behind"

    expect set_counter(world.tess, "S-2", 40).status() == 403
    for _ in 0..2 { expect set_counter(world.admin, "S-2", 40).status() == 204 }
    expect history_of(world.admin, "S-2")[5..] == ["refused: counter_behind", "counter_corrected"]
    page = world.admin.get("/devices/S-2/history")
    expect page.int_at("items.6.security_counter") == 40 and page.int_at("items.6.floor") == 7
    expect page.text_at("items.6.staff_name") == "admin"

    expect present(device, token).body == `{"floor":7,"verdict":"counter_corrected"}`
    issued = waiting.approve()
    expect issued.int_at("security_counter") == 40
    expect present(device, issued.text_at("token")).body == `{"floor":3,"verdict":"honored"}`
  })
}

test "a correction needs a real device, and a counter that could be registered" {
  with_server(() => {
    admin = signed_in("admin")
    _ = register_device(admin, "S-1", "ann@example.com")
    expect set_counter(anonymous(), "S-1", 4).status() == 401
    expect set_counter(admin, "S-2", 4).status() == 404
    for value in ["-1", "1.5", "null", `"4"`, "9223372036854775808"] {
      expect admin.put("/devices/S-1/counter", "\{\"security_counter\": {value}}").status() == 400
    }

    expect history_of(admin) == ["registered"]
    for counter in [Int.max_value(), 0] {
      expect set_counter(admin, "S-1", counter).status() == 204
      expect admin.get("/devices/S-1").int_at("security_counter") == counter
    }
  })
}
