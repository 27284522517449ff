// Scenes in which callers race, or in which the server, its database or a reply fails partway.
import tasks
import server/scenarios { anonymous, set_peer, wait }
import ./helpers {
  check_in, history_of, mailed_code, present, revoke_release, set_counter, set_owner, set_up,
  under_key, with_server,
}

with scenarios

test "a token that's presented three times at once is honored once" {
  with_server(() => {
    world = set_up()
    token = world.new_token(5)
    replies = simulate(only: [], () => tasks.map_index(3, _ => present(world.device, token)))
    expect replies.map(reply => reply.text_at("verdict")).sorted()
      == ["already_used", "already_used", "honored"]
  })
}

test "a token that races a higher counter is honored only if it came first" {
  with_server(() => {
    world = set_up()
    token = world.new_token(5)
    _ = simulate(only: [], () => {
      tasks.all(() => present(world.device, token), () => check_in(world.device, 0, 41))
    })

    ending = (copy history_of(world.admin)[4..], world.floor())
    expect ending == (["honored", "advanced"], 5)
      or ending == (["advanced", "refused: counter_advanced"], 7)
  })
}

test "a report of the old floor that races a token never gets it honored twice" {
  with_server(() => {
    world = set_up()
    (token, retrying) = (world.new_token(5), under_key(world.device, "check-in 1"))
    (presented, reported) = simulate(only: [], () => {
      tasks.all(() => present(retrying, token), () => check_in(world.device, 7, 40))
    })

    expect presented.body == `{"floor":5,"verdict":"honored"}` and reported.body == `{"floor":7}`
    ending = (
      copy history_of(world.admin)[4..],
      world.floor(),
      present(retrying, token).text_at("verdict"),
    )
    expect ending == (["honored"], 5, "honored")
      or ending == (["honored", "advanced"], 7, "already_used")
    expect present(world.device, token).text_at("verdict") == "already_used"
  })
}

test "a token that races a change of owner is honored only if it came first" {
  with_server(() => {
    world = set_up()
    token = world.new_token(5)
    _ = simulate(only: [], () => {
      tasks.all(
        () => present(world.device, token),
        () => set_owner(world.admin, "S-1", "bo@example.com"),
      )
    })

    ending = (copy history_of(world.admin)[4..], world.floor())
    expect ending == (["honored", "owner_changed"], 5)
      or ending == (["owner_changed", "refused: owner_changed"], 7)
  })
}

test "a token that races a correction is honored only if it came first" {
  with_server(() => {
    world = set_up()
    token = world.new_token(5)
    _ = simulate(only: [], () => {
      tasks.all(() => present(world.device, token), () => set_counter(world.admin, "S-1", 39))
    })

    // A check-in that comes second raises the counter again.
    counter = world.admin.get("/devices/S-1").int_at("security_counter")
    ending = (copy history_of(world.admin)[4..], world.floor(), counter)
    expect ending == (["honored", "counter_corrected"], 5, 39)
      or ending == (["counter_corrected", "refused: counter_corrected"], 7, 40)
  })
}

test "a code that races a change of owner never gets a token that works" {
  head_start = each(0ms, 20ms, 100ms)  // An approval takes longer, so it seldom wins without one.
  with_server(() => {
    world = set_up()
    mailed = mailed_code(world.tess, 5)
    (approved, _) = simulate(only: [], () => {
      tasks.all(
        () => mailed.approve(),
        () => {
          wait(head_start)
          set_owner(world.admin, "S-1", "bo@example.com")
        },
      )
    })

    if approved.status() == 201 {
      expect present(world.device, approved.text_at("token")).text_at("verdict") == "owner_changed"
    } else {
      expect approved.text_at("code") == "request_closed"
    }
  })
}

test "once a revocation has been answered, no token is issued or honored" {
  with_server(() => {
    world = set_up()
    (token, mailed) = (world.new_token(3), mailed_code(world.tess, 3))
    (_, _, at_revocation) = simulate(only: [], () => {
      tasks.all(
        () => present(world.device, token),
        () => mailed.approve(),
        () => {
          expect revoke_release(world.admin, 3).status() == 204
          history_of(world.admin)
        },
      )
    })

    for outcome in history_of(world.admin)[at_revocation.size..] {
      expect outcome == "refused: release_revoked"
    }
  })
}

test "a retry that races its first try gets the same answer, and the token is spent once" {
  with_server(() => {
    world = set_up()
    token = world.new_token(5)
    retrying = under_key(world.device, "check-in 1")
    replies = simulate(only: [], () => tasks.map_index(3, _ => present(retrying, token)))
    for reply in replies { expect reply.body == `{"floor":5,"verdict":"honored"}` }
    expect history_of(world.admin)[4..] == ["honored"]
  })
}

test "whatever fails, a device that retries under one key is honored exactly once" {
  set_time_limit(120s)
  with_server(() => {
    world = set_up()
    token = world.new_token(5)
    retrying = under_key(world.device, "check-in 1")
    _ = simulate(() => present(retrying, token))
    expect present(retrying, token).body == `{"floor":5,"verdict":"honored"}`
    expect present(world.device, token, floor: 5).text_at("verdict") == "already_used"
    expect history_of(world.admin)[4..] == ["honored", "refused: already_used"]
  })
}

test "whatever fails, a code gets exactly one token" {
  set_time_limit(120s)
  with_server(() => {
    world = set_up()
    mailed = mailed_code(world.tess, 5)
    replies = [simulate(() => mailed.approve()), mailed.approve()]
    expect replies.count(reply => reply.end is :status(201)) <= 1
    expect history_of(world.admin)[2..] == ["requested", "token_issued"]
  })
}

test "while the database can't be reached, /healthz says ok and a check-in gets 503" {
  with_server(() => {
    world = set_up()
    set_peer("sql", :down)
    health = anonymous().get("/healthz")
    expect health.status() == 200 and health.body.trim() == "ok"
    expect check_in(world.device).status() == 503
  })
}
