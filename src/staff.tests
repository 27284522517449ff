import server/scenarios
import ./helpers { new_technician, signed_in, try_login, with_server }

with scenarios

test "the first admin logs in with the password from the settings" {
  with_server(() => {
    expect try_login("admin", "the password of admin").int_at("role") == admin_role
    expect try_login("admin", "a wrong password").status() == 401
    expect try_login("nobody", "the password of admin").status() == 401
  })
}

test "only an admin adds and removes technicians" {
  with_server(() => {
    admin = signed_in("admin")
    tess = new_technician(admin, "tess")
    expect helpers.add_technician(admin, "tess").status() == 409
    expect helpers.add_technician(tess, "tom").status() == 403
    expect tess.delete("/technicians/tess").status() == 403
    expect admin.delete("/technicians/admin").status() == 403

    expect admin.delete("/technicians/tess").status() == 204
    expect tess.post("/logout", "").status() == 401
    expect try_login("tess", "the password of tess").status() == 401
    expect admin.delete("/technicians/tess").status() == 404
  })
}

test "a technician can be removed whatever their name, even an email address" {
  name = each("tess@maker.example", "Tess@Maker.example", "Tess O'Neil", "zoë?")
  with_server(() => {
    admin = signed_in("admin")
    expect helpers.add_technician(admin, name).status() == 201
    password = "the password of {name}"
    tess = scenarios.as_user("tess").with_login(try_login(name, password))
    expect tess.get("/releases").status() == 200

    expect admin.delete("/technicians/{name.percent_encode()}").status() == 204
    expect tess.get("/releases").status() == 401
    expect try_login(name, password).status() == 401
  })
}

test "a new password ends the old one and its sessions" {
  with_server(() => {
    tess = new_technician(signed_in("admin"), "tess")
    change = `{"old_password":"the password of tess","password":"one that only tess knows"}`
    expect tess.post("/password", change).status() == 200
    expect tess.post("/logout", "").status() == 401
    expect try_login("tess", "the password of tess").status() == 401
    expect try_login("tess", "one that only tess knows").status() == 200
  })
}

test "logging out ends the session" {
  with_server(() => {
    admin = signed_in("admin")
    expect admin.post("/logout", "").status() == 204
    expect helpers.add_technician(admin, "tess").status() == 401
  })
}
