import server/scenarios { as_user, checkpoint, move_clock, run_command, start }
import ./helpers {
  check_in, new_technician, post_release, post_technician, set_up, signed_in, start_copy, try_login,
  under_key, with_root, with_server,
}

with scenarios

test "the first admin logs in with the password from the settings" {
  with_server(() => {
    expect try_login("admin", "the password of admin").int_at("role") == admin_role
    expect try_login("admin", "a wrong password").status() == 401
    expect try_login("nobody", "the password of admin").status() == 401
  })
}

test "only an admin adds and removes technicians" {
  with_server(() => {
    admin = signed_in("admin")
    tess = new_technician(admin, "tess")
    expect post_technician(admin, "tess").status() == 409
    expect post_technician(tess, "tom").status() == 403
    expect tess.delete("/technicians/tess").status() == 403
    expect admin.delete("/technicians/admin").status() == 403

    expect admin.delete("/technicians/tess").status() == 204
    expect tess.post("/logout", "").status() == 401
    expect try_login("tess", "the password of tess").status() == 401
    expect admin.delete("/technicians/tess").status() == 404
  })
}

test "a technician can be removed whatever their name, even an email address" {
  name = each("tess@maker.example", "Tess@Maker.example", "Tess O'Neil", "zoë?")
  with_server(() => {
    admin = signed_in("admin")
    expect post_technician(admin, name).status() == 201
    password = "the password of {name}"
    tess = as_user("tess").with_login(try_login(name, password))
    expect tess.get("/releases").status() == 200

    expect admin.delete("/technicians/{name.percent_encode()}").status() == 204
    expect tess.get("/releases").status() == 401
    expect try_login(name, password).status() == 401
  })
}

test "a new password ends the old one and its sessions" {
  with_server(() => {
    tess = new_technician(signed_in("admin"), "tess")
    change = `{"old_password":"the password of tess","password":"one that only tess knows"}`
    expect tess.post("/password", change).status() == 200
    expect tess.post("/logout", "").status() == 401
    expect try_login("tess", "the password of tess").status() == 401
    expect try_login("tess", "one that only tess knows").status() == 200
  })
}

test "logging out ends the session" {
  with_server(() => {
    admin = signed_in("admin")
    expect admin.post("/logout", "").status() == 204
    expect post_technician(admin, "tess").status() == 401
  })
}

test "a session lasts 12 hours, and a device's key outlasts it" {
  with_server(() => {
    world = set_up()
    tess = signed_in("tess")
    move_clock(11h + 58m)
    expect tess.get("/releases").status() == 200
    move_clock(4m)
    expect tess.get("/releases").status() == 401
    expect check_in(world.device).status() == 200
  })
}

test "adding and removing a technician ignore the idempotency key" {
  with_server(() => {
    admin = signed_in("admin")
    (adding, removing) = (under_key(admin, "add tom"), under_key(admin, "remove tom"))
    for _ in 0..2 {
      expect post_technician(adding, "tom").status() == 201
      expect post_technician(adding, "tom").status() == 409
      expect try_login("tom", "the password of tom").status() == 200
      expect removing.delete("/technicians/tom").status() == 204
      expect try_login("tom", "the password of tom").status() == 401
    }
  })
}

test "a removed admin is shut out of every copy for good, and what they did stays" {
  spelling = each("admin", "Admin")
  with_server(() => {
    world = set_up()
    start_copy("{with_root} REMOVE_ADMIN={spelling}")
    expect post_release(world.admin, 8, "8.0").status() == 401
    expect world.admin.with_port(9001).get("/releases").status() == 401
    expect try_login("admin", "the password of admin").status() == 401
    expect post_release(signed_in("root"), 8, "8.0").status() == 201

    expect check_in(world.device).status() == 200
    expect world.tess.get("/devices/S-1/history").text_at("items.1.staff_name") == "admin"

    start(["ADMIN_NAME={spelling}"])
    expect try_login("admin", "the password of admin").status() == 401
  })
}

test "an admin whose name is an email address can be removed" {
  with_server(() => {
    start(["ADMIN_NAME=al@maker.example"])
    expect try_login("al@maker.example", "the password of admin").status() == 200
    start(["REMOVE_ADMIN=al@maker.example"])
    expect try_login("al@maker.example", "the password of admin").status() == 401
  })
}

test "a name that's no admin's changes nothing, and logs a warning" {
  name = each("tess", "nobody", "no/body")
  with_server(() => {
    world = set_up()
    since = checkpoint()
    start(["REMOVE_ADMIN={name}"])
    expect since.was_logged("warning: REMOVE_ADMIN")
    for staff in [world.admin, world.tess] { expect staff.get("/releases").status() == 200 }
  })
}

// Neither a technician's name nor a short password adds an admin.
test "a copy that would remove the last admin removes nobody, and doesn't start" {
  adding = each("ADMIN_NAME=admin", "ADMIN_NAME=tess", "ADMIN_NAME=root ADMIN_PASSWORD=short")
  with_server(() => {
    world = set_up()
    ended = run_command("PORT=9001 {adding} REMOVE_ADMIN=admin")
    expect ended.exit_code == 2 and ended.stderr.contains("last admin")
    expect post_release(world.admin, 8, "8.0").status() == 201
    expect try_login("admin", "the password of admin").status() == 200
  })
}
