// Scenes in which the server, its database or a reply fails partway through a step.
import server/scenarios { anonymous, checkpoint, kill, set_peer, start }
import ./helpers {
  check_in, code_in, collect, enter_code, history_of, mailed_code, mark_as_restored, present,
  request_downgrade, set_up, under_key, wait_for_mail, with_server,
}

with scenarios

test "whatever fails, an ask that's repeated opens one request, and its owner gets a code" {
  set_time_limit(120s)
  with_server(() => {
    world = set_up()
    (retrying, since) = (under_key(world.tess, "ask 1"), checkpoint())
    _ = simulate(() => request_downgrade(retrying, 5))
    id = request_downgrade(retrying, 5).int_at("id")
    expect history_of(world.tess)[2..] == ["requested"]
    expect enter_code(id, code_in(wait_for_mail(since, patience: 2m))).status() == 201
  })
}

test "whatever fails, a code gets exactly one token" {
  set_time_limit(120s)
  with_server(() => {
    world = set_up()
    mailed = mailed_code(world.tess, 5)
    replies = [simulate(() => mailed.approve()), mailed.approve()]
    expect replies.count(reply => reply.end is :status(201)) <= 1
    expect history_of(world.admin)[2..] == ["requested", "token_issued"]
  })
}

test "whatever fails, looking leaves the code working, and approving gets exactly one token" {
  set_time_limit(120s)
  with_server(() => {
    world = set_up()
    mailed = mailed_code(world.tess, 5)
    first = simulate(() => {
      _ = mailed.answer("look")
      mailed.answer("approve")
    })

    second = mailed.answer("approve")
    expect [first, second].count(reply => reply.end is :status(200)) <= 1
    expect history_of(world.admin)[2..] == ["requested", "token_issued"]
  })
}

test "whatever fails in a collection, the device can collect again and be honored" {
  set_time_limit(120s)
  with_server(() => {
    world = set_up()
    world.approve_on_page(5)
    _ = simulate(() => collect(world.device))
    expect present(world.device, collect(world.device).text_at("token")).body
      == `{"floor":5,"verdict":"honored"}`
    expect collect(world.device).status() == 204
  })
}

test "whatever fails, a device that retries under one key is honored exactly once" {
  set_time_limit(120s)
  with_server(() => {
    world = set_up()
    token = world.new_token(5)
    retrying = under_key(world.device, "check-in 1")
    _ = simulate(() => present(retrying, token))
    expect present(retrying, token).body == `{"floor":5,"verdict":"honored"}`
    expect present(world.device, token, floor: 5).text_at("verdict") == "already_used"
    expect history_of(world.admin)[4..] == ["honored", "refused: already_used"]
  })
}

test "whatever fails in the first start, nothing from the backup is honored" {
  set_time_limit(120s)
  with_server(() => {
    world = set_up()
    (token, mailed) = (world.new_token(5), mailed_code(world.tess, 3))
    kill()
    mark_as_restored()
    simulate(() => start([]))
    expect present(world.device, token).text_at("verdict") == "cancelled"
    expect mailed.approve().status() == 403
  })
}

test "while the database can't be reached, /healthz says ok and a check-in gets 503" {
  with_server(() => {
    world = set_up()
    set_peer("sql", :down)
    health = anonymous().get("/healthz")
    expect health.status() == 200 and health.body.trim() == "ok"
    expect check_in(world.device).status() == 503
  })
}
