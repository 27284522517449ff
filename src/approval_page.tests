// The page's form, and its refusals. looking.tests, approving.tests and declining.tests have what
// each answer does.
import server/scenarios { Reply, anonymous, set_peer, start, wait }
import server/test_db
import ./helpers {
  cancel_downgrades, history_of, mailed_code, post_form, post_release, present, revoke_release,
  set_up, with_server,
}

with scenarios

test "anyone gets the same form for any id, and opening it changes nothing" {
  with_server(() => {
    world = set_up()
    mailed = mailed_code(world.tess, 5)
    wait(10s)  // The mail's job has ended by then.
    earlier = test_db.read_rows()
    form = anonymous().get("/approve/{mailed.id}")
    expect form.status() == 200 and form.header("content-type") == "text/html; charset=utf-8"
    for part in [`<form method="post">`, `name="code"`, `name="answer" value="look"`] {
      expect form.body.contains(part)
    }

    for outside in ["<script", "src=", "href=", "url("] { expect not form.body.contains(outside) }

    for path in ["99", "0", "{mailed.id}?code={mailed.code}&answer=approve"] {
      other = anonymous().get("/approve/{path}")
      expect (other.status(), other.body) == (200, form.body)
    }

    expect test_db.read_rows() == earlier
    expect mailed.answer("approve").status() == 200
  })
}

test "any other answer gets 400, and uses no code" {
  with_server(() => {
    world = set_up()
    mailed = mailed_code(world.tess, 5)
    for answer in ["maybe", "", "Approve", "approve&answer=decline"] {
      expect mailed.answer(answer).status() == 400
      expect post_form(99, "wrong", answer).status() == 400
    }

    expect anonymous().post("/approve/{mailed.id}", "code={mailed.code}", :form).status() == 400
    expect history_of(world.tess)[2..] == ["requested"]
    expect mailed.answer("approve").status() == 200
  })
}

fn is_page(reply: Reply, status: Int, words: Str) -> Bool {
  reply.status() == status
    and reply.header("content-type").starts_with("text/html")
    and reply.contains(words)
}

test "a wrong code shows the form again, and not the code" {
  with_server(() => {
    world = set_up()
    mailed = mailed_code(world.tess, 5)
    reply = post_form(mailed.id, "k7qm-2x9d-ht4b")
    expect is_page(reply, 403, "enter it again") and reply.body.contains("<form")
    expect not reply.contains("k7qm")

    // A phone may add a capital or a space.
    expect post_form(mailed.id, "{mailed.code.upper_ascii()} ").status() == 200
  })
}

test "a refused approval gets the JSON route's status, on a page that says why" {
  with_server(() => {
    world = set_up()
    (revoked, reached) = (mailed_code(world.tess, 3), mailed_code(world.tess, 5))
    _ = post_release(world.admin, 4, "4.0")
    _ = present(world.device, world.new_token(4))
    _ = revoke_release(world.admin, 3)
    expect is_page(revoked.answer("approve"), revoked.approve().status(), "withdrawn")
    expect is_page(reached.answer("approve"), reached.approve().status(), "already allowed")
    _ = cancel_downgrades(world.tess)
    expect is_page(reached.answer("approve"), reached.approve().status(), "for a new request")
  })
}

test "the library's refusals are pages too" {
  with_server(() => {
    world = set_up()
    mailed = mailed_code(world.tess, 5)
    expect is_page(mailed.answer("maybe"), 400, "press Approve or Decline")
    expect is_page(anonymous().get("/approve/{mailed.id}x"), 404, "Open the whole link")
    expect is_page(post_form(mailed.id, "x".repeat(70_000)), 413, "try again")

    set_peer("sql", :down)
    expect is_page(mailed.answer("approve"), mailed.approve().status(), "on our side")
    expect anonymous().get("/approve/{mailed.id}").status() == 200
  })
}

test "too many tries get a page that says to wait" {
  with_server(() => {
    last =
      List.filled_by(620, _ => post_form(0, "", "maybe")).last_where(reply => reply.status() != 400)
    expect last is some(reply) and is_page(reply, 429, "Wait a few minutes")
    expect last is some(limited) and limited.header("retry-after").to_int() is not none
    expect anonymous().get("/approve/0").status() == 200
  })
}

// Over plain http, a browser only says which origin a form came from.
test "a form is taken from a name in HOSTS, and not from another site" {
  with_server(() => {
    world = set_up()
    start(["PUBLIC_URL=http://fw.maker.example", "HOSTS=fw.maker.example"])
    mailed = mailed_code(world.tess, 5)
    (path, form) = ("/approve/{mailed.id}", "code={mailed.code}&answer=approve")
    foreign = anonymous().with_header("origin", "http://other.example")
    expect is_page(foreign.post(path, form, :form), 403, "Open the whole link")
    own = anonymous().with_header("origin", "http://fw.maker.example")
    expect own.post(path, form, :form).status() == 200
  })
}
