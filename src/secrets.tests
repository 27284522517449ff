// Where codes, tokens and keys may go, and what someone without a code can learn.
import codec
import json
import server/scenarios {
  Checkpoint, Reply, anonymous, checkpoint, count_writes_containing, served_routes, set_peer, wait,
}
import server/test_db
import server/two_worlds
import ./helpers {
  check_in, collect, enter_code, issue_key, mailed_code, post_form, present, register_device,
  request_downgrade, revoke_release, set_owner, set_up, under_key, with_key, with_server,
}

with scenarios

// The ways that a secret could be written down without hiding it. Postgres shows bytes in hex.
fn spellings(secret: Str) -> List<Text> {
  bare = secret.trim_prefix("device_").trim_prefix("downgrade_").replace("-", "")
  [copy secret, bare, codec.hex(secret), codec.hex(bare), codec.base64(secret)]
}

// Searches the disk, the log, the database and these replies. `saved` is something that the
// scene has saved and been shown, and that is no secret.
fn expect_no_leaks(since: Checkpoint, secrets: [Text], replies: [Reply], saved: Str) {
  wait(10s)  // Some of the log is written a little later.
  rows = test_db.read_rows().map(row => "{row.key} {row.value}")
  for text in secrets.flat_map(secret => spellings(secret)) {
    expect count_writes_containing(text) == 0 and not since.was_logged(text)
    expect not rows.any(row => row.contains(text))
    expect not replies.any(reply => reply.contains(text))
  }

  // Each search does find what's there.
  expect count_writes_containing(saved) > 0 and rows.any(row => row.contains(saved))
  expect replies.any(reply => reply.contains(saved))
  expect since.places_reached("/check-ins") == [:log]
}

test "a code, a token or a key is never stored, logged or shown to staff" {
  with_server(() => {
    since = checkpoint()
    world = set_up()

    // Every call that has a secret is also retried, since a retry's reply may be kept.
    issuing = under_key(world.admin, "key 1")
    key = issue_key(issuing, "S-1").text_at("key")
    device = with_key("S-1", key)
    var replies: List<Reply> = [issue_key(issuing, "S-1")]

    (used, unused) = (mailed_code(world.tess, 5), mailed_code(world.tess, 3))
    (owner, path) = (under_key(anonymous(), "approval 1"), "/downgrades/{used.id}/approval")
    entered = json.object().put("code", used.code).finish()
    token = owner.post(path, entered).text_at("token")
    replies.push(owner.post(path, entered))

    // Most leaks are in errors, so each secret is also sent where it doesn't belong.
    for secret in [key, token, unused.code] {
      replies.push(enter_code(used.id, secret))
      replies.push(anonymous().post(path, "\{\"code\": \"{secret}\", \"other\": 1}"))
      replies.push(device.post("/check-ins", "\{\"floor\": \"{secret}\", \"token\": \"{secret}\"}"))
      replies.push(device.post("/check-ins", "\{\"token\": \"{secret}\""))
      replies.push(present(world.device, secret))
      replies.push(with_key("S-1", secret).get("/devices/S-1"))
      replies.push(present(device, secret, counter: 39))
    }

    set_peer("sql", :down)
    for reply in [present(device, token), unused.approve()] {
      expect reply.status() >= 500
      replies.push(reply)
    }

    set_peer("sql", :ok)
    wait(10s)
    retrying = under_key(device, "check-in 1")
    for _ in 0..2 {
      expect present(retrying, token).text_at("verdict") == "honored"
    }

    replies += [revoke_release(world.admin, 3), unused.approve(), request_downgrade(world.tess, 3)]
    replies += [set_owner(world.admin, "S-1", "bo@example.com"), present(retrying, token)]

    // This includes any route that's added later.
    for (method, pattern) in served_routes() {
      if method != "GET" { continue }
      filled = pattern.replace(":serial", "S-1").replace(":id", "{used.id}").replace(":number", "5")
      for staff in [world.admin, world.tess] {
        reply = staff.get(filled)
        expect reply.status() == 200
        replies.push(reply)
      }
    }

    expect_no_leaks(since, [key, token, used.code, unused.code], replies, saved: "bo@example.com")
    marked = [("a key", key), ("a token", token), ("a code", used.code), ("a code", unused.code)]
    since.check_places_reached(marked.map(pair => (pair.0, pair.1[..])), """
      a key: nowhere
      a token: nowhere
      a code: mail to ann@example.com
      """)
  })
}

test "a code that's sent to the page, or a collected token, is never stored, logged or shown again" {
  with_server(() => {
    since = checkpoint()
    world = set_up()
    (used, unused) = (mailed_code(world.tess, 5), mailed_code(world.tess, 3))
    (owner, path) = (under_key(anonymous(), "answer 1"), "/approve/{used.id}")
    var replies = List.filled_by(2, _ => owner.post(path, "code={used.code}&answer=approve", :form))
    retrying = under_key(world.device, "collection 1")
    texts = List.filled_by(2, _ => collect(retrying).text_at("token"))

    secrets = texts + [used.code, unused.code]
    for secret in secrets {
      replies.push(post_form(used.id, secret))
      replies.push(post_form(used.id, secret, "look"))
      replies.push(post_form(unused.id, secret, answer: secret))
      replies.push(anonymous().get("{path}?code={secret}"))
      replies.push(present(under_key(world.device, "try {replies.size}"), secret, counter: 39))
    }

    set_peer("sql", :down)
    replies += [unused.answer("look"), unused.answer("decline")]
    set_peer("sql", :ok)
    wait(10s)
    replies += [present(world.device, texts[1]), world.admin.get("/devices/S-1/history")]
    expect world.floor() == 5
    expect_no_leaks(since, secrets, replies, saved: "ann@example.com")
  })
}

type Way = as_json | look | approve | decline

fn send_code(way: Way, id: Int, code: Str) -> Reply {
  if way is :as_json { enter_code(id, code) } else { post_form(id, code, way.name) }
}

test "a wrong code gets one reply, whatever has become of the request" {
  way = each(Way.all)
  with_server(() => {
    world = set_up()
    _ = register_device(world.admin, "S-2", "bo@example.com")
    approved = mailed_code(world.tess, 5)
    expect approved.approve().status() == 201
    (waiting, revoked) = (mailed_code(world.tess, 5), mailed_code(world.tess, 3))
    sold = mailed_code(world.tess, 5, "S-2", "bo@example.com")
    _ = revoke_release(world.admin, 3)
    _ = set_owner(world.admin, "S-2", "cy@example.com")

    for wrong in ["", "k7qm-2x9d-ht4b", approved.code] {
      unknown = send_code(way, 99, wrong)
      expect unknown.status() == 403
      for id in [approved.id, waiting.id, revoked.id, sold.id, 0, -1, Int.max_value()] {
        reply = send_code(way, id, wrong)
        expect (reply.status(), reply.body) == (403, unknown.body)
      }
    }

    expect waiting.approve().status() == 201
  })
}

test "a wrong code gets the same page, whether it's sent to look, approve or decline" {
  with_server(() => {
    id = mailed_code(set_up().tess, 5).id
    looked = post_form(id, "k7qm-2x9d-ht4b", "look")
    for answer in ["approve", "decline"] {
      reply = post_form(id, "k7qm-2x9d-ht4b", answer)
      expect (reply.status(), reply.body) == (looked.status(), looked.body)
    }
  })
}

test "neither a stranger nor a device can tell that a downgrade has been asked for" {
  set_time_limit(120s)
  two_worlds.run(with_server, worlds => {
    world = set_up()
    asked = worlds.secretly(owner: world.tess, outsiders: [anonymous(), world.device], () => {
      reply = request_downgrade(world.tess, 5)
      wait(20s)  // The code is mailed in this time.
      reply
    })

    _ = enter_code(asked.int_at("id"), "k7qm-2x9d-ht4b")
    _ = anonymous().get("/approve/{asked.int_at("id")}")
    _ = post_form(asked.int_at("id"), "k7qm-2x9d-ht4b", "look")
    _ = post_form(asked.int_at("id"), "k7qm-2x9d-ht4b", "decline")
    _ = collect(world.device)
    _ = check_in(world.device)
    _ = present(world.device, "downgrade_made_up")
  })
}
