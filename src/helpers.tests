// The steps that the scenes share. A scene runs the real server beside an empty database, on a
// simulated network and clock.
//
// Import these by name. x.tests also sees all of x.stet, so none shares a name with a handler.
import json
import sql
import server/db { Schema }
import server/scenarios {
  Checkpoint, Reply, TestClient, anonymous, as_user, becomes_true, checkpoint, last_as_reply,
  mail_relay_address, main_host, send_sigterm, start,
}
import server/test_db
import ./database
import ./main

pub fn with_server(scene: fn()) { with_server_on(database.Migrations.steps, [], scene) }

// Starts the server on a database that has had these migrations, and has these rows.
pub fn with_server_on(migrations: [db.Step], inserts: [Sql], scene: fn()) {
  settings = [
    "ADMIN_NAME=admin",
    "ADMIN_PASSWORD=the password of admin",
    "SMTP={mail_relay_address("smtp")}",
    "MAIL_FROM=support@maker.example",
  ]
  test_db.run(main.main, migrations, settings: settings, inserts: inserts, scene)
}

// Takes README.md's steps for restoring, as if from a backup that was taken just now.
pub fn restore() {
  send_sigterm()
  mark_as_restored()
  start([])
}

pub fn mark_as_restored() {
  with db.Pool = db.new_pool(), db.Db = test_db.of_scene() {
    db.transaction(tx => tx.execute("update st_origin set is_copy = true"))
  }
}

pub fn try_login(name: Str, password: Str) -> Reply {
  anonymous().post("/login", json.object().put("name", name).put("password", password).finish())
}

pub fn signed_in(name: Str) -> TestClient {
  as_user(name).with_login(try_login(name, "the password of {name}"))
}

pub fn post_technician(admin: TestClient, name: Str) -> Reply {
  body = json.object().put("name", name).put("password", "the password of {name}").finish()
  admin.post("/technicians", body)
}

pub fn new_technician(admin: TestClient, name: Str) -> TestClient {
  expect post_technician(admin, name).status() == 201
  signed_in(name)
}

pub fn post_release(admin: TestClient, number: Int, name: Str) -> Reply {
  admin.post("/releases", json.object().put("number", number).put("name", name).finish())
}

pub fn revoke_release(admin: TestClient, number: Int) -> Reply {
  admin.post("/releases/{number}/revocation", "")
}

// The device starts with a floor of 7.
pub fn register_device(admin: TestClient, serial: Str, owner: Str, counter: Int = 40) -> Reply {
  body = json.object().put("serial", serial).put("owner", owner)
  admin.post("/devices", body.put("floor", 7).put("security_counter", counter).finish())
}

pub fn set_owner(admin: TestClient, serial: Str, owner: Str) -> Reply {
  admin.put("/devices/{serial}/owner", json.object().put("owner", owner).finish())
}

pub fn set_counter(admin: TestClient, serial: Str, counter: Int) -> Reply {
  admin.put("/devices/{serial}/counter", json.object().put("security_counter", counter).finish())
}

// The kind of each entry in the device's history, oldest first. A token that was presented is
// "honored", or "refused: " and its verdict, since some verdicts are also kinds.
pub fn history_of(staff: TestClient, serial: Str = "S-1") -> List<Text> {
  page = staff.get("/devices/{serial}/history")
  List.filled_by(page.int_at("items.size"), at => {
    kind = page.text_at("items.{at}.kind")
    if kind != "token_presented" { return kind }
    verdict = page.text_at("items.{at}.verdict")
    if verdict == "honored" { verdict } else { "refused: {verdict}" }
  })
}

pub fn issue_key(admin: TestClient, serial: Str, password: Str = "the password of admin") -> Reply {
  admin.post("/devices/{serial}/key", json.object().put("password", password).finish())
}

pub fn with_key(serial: Str, key: Str) -> TestClient {
  as_user(serial).with_header("authorization", "Bearer {key}")
}

// Registers a device, and returns a client that has its key.
pub fn new_device(admin: TestClient, serial: Str, owner: Str, counter: Int = 40) -> TestClient {
  expect register_device(admin, serial, owner, counter).status() == 201
  with_key(serial, issue_key(admin, serial).text_at("key"))
}

pub fn check_in(device: TestClient, floor: Int = 7, counter: Int = 40) -> Reply {
  body = json.object().put("floor", floor).put("security_counter", counter)
  device.post("/check-ins", body.finish())
}

pub data World { admin: TestClient, tess: TestClient, device: TestClient }

// By number. No release's name could be taken for its number.
pub const release_names: Map<Int, Text> = Map.of_pairs([(3, "2.2.0"), (5, "2.4.1"), (7, "3.0.0")])

// Makes those releases, the technician tess, and ann@example.com's device S-1.
pub fn set_up() -> World {
  admin = signed_in("admin")
  for number, name in release_names { expect post_release(admin, number, name).status() == 201 }

  tess = new_technician(admin, "tess")
  World { admin, tess, device: new_device(admin, "S-1", "ann@example.com") }
}

pub fn request_downgrade(staff: TestClient, release: Int, serial: Str = "S-1") -> Reply {
  staff.post("/devices/{serial}/downgrades", json.object().put("release", release).finish())
}

pub fn cancel_downgrades(staff: TestClient, serial: Str = "S-1") -> Reply {
  staff.delete("/devices/{serial}/downgrades")
}

pub data Mailed { id: Int, code: Text, mail: Reply }

// Asks for a downgrade, and waits for the mail to its owner.
pub fn mailed_code(
  staff: TestClient,
  release: Int,
  serial: Str = "S-1",
  owner: Str = "ann@example.com",
) -> Mailed {
  since = checkpoint()
  id = request_downgrade(staff, release, serial).int_at("id")
  mail = wait_for_mail(since, owner)
  Mailed { id, code: code_in(mail), mail }
}

// Waits until the owner has had a mail since then, and returns the newest.
pub fn wait_for_mail(
  since: Checkpoint,
  owner: Str = "ann@example.com",
  patience: Duration = 20s,
) -> Reply {
  expect becomes_true(patience, () => not since.outgoing_calls("MAIL {owner}").is_empty())
  last_as_reply(since.outgoing_calls("MAIL {owner}"))
}

pub fn code_in(mail: Reply) -> Text {
  rest = mail.body.cut_text("Code: ").1 else panic("the mail has no code")
  rest.cut('\n').0.trim()
}

pub fn enter_code(id: Int, code: Str) -> Reply {
  anonymous().post("/downgrades/{id}/approval", json.object().put("code", code).finish())
}

pub fn Mailed.approve(self) -> Reply { enter_code(@id, @code) }

pub fn post_form(id: Int, code: Str, answer: Str = "approve") -> Reply {
  anonymous().post("/approve/{id}", "code={code.percent_encode()}&answer={answer}", :form)
}

pub fn Mailed.answer(self, answer: Str) -> Reply { post_form(@id, @code, answer) }

// Takes S-1 through a request and its approval.
pub fn World.new_token(self, release: Int) -> Text {
  mailed_code(@tess, release).approve().text_at("token")
}

// Takes S-1 through a request and its approval on the page.
pub fn World.approve_on_page(self, release: Int) {
  expect mailed_code(@tess, release).answer("approve").status() == 200
}

pub fn collect(device: TestClient) -> Reply { device.post("/token-collections", "") }

pub fn present(device: TestClient, token: Str, floor: Int = 7, counter: Int = 40) -> Reply {
  body = json.object().put("floor", floor).put("security_counter", counter).put("token", token)
  device.post("/check-ins", body.finish())
}

// The same client, sending this idempotency key with every call.
pub fn under_key(client: TestClient, key: Str) -> TestClient {
  client.with_header("idempotency-key", key)
}

pub fn World.floor(self) -> Int { @admin.get("/devices/S-1").int_at("floor") }

// Starts a second copy with these settings, and leaves it serving.
pub fn start_copy(variables: Str) { main_host().start_service("PORT=9001 {variables}") }

pub const with_root: Str = "ADMIN_NAME=root ADMIN_PASSWORD='the password of root'"

// A token's usual lifetime.
pub const fortnight = 336h
