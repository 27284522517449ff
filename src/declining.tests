// What a decline does to its request, and to the tokens that the owner approved earlier.
import server/scenarios
import ./helpers {
  cancel_downgrades, check_in, collect, history_of, mailed_code, new_device, post_form,
  post_release, present, revoke_release, set_up, under_key, with_server,
}

with scenarios

test "declining closes one request for good, and ends all of its codes" {
  with_server(() => {
    world = set_up()
    other = mailed_code(world.tess, 3)
    (first, second) = (mailed_code(world.tess, 5), mailed_code(world.tess, 5))
    expect post_form(first.id, other.code, "decline").status() == 403
    shown = first.answer("decline")
    expect shown.status() == 200 and shown.contains("declined") and shown.contains("S-1")

    entry = world.tess.get("/devices/S-1/history")
    expect entry.int_at("items.size") == 6 and entry.text_at("items.5.kind") == "declined"
    expect entry.int_at("items.5.request_id") == first.id and entry.int_at("items.5.release") == 5

    expect mailed_code(world.tess, 5).id != first.id
    for mailed in [first, second] {
      expect mailed.answer("approve").status() == 403 and mailed.answer("decline").status() == 403
      expect mailed.approve().status() == 403
    }

    expect other.approve().status() == 201
  })
}

test "a request that can no longer be approved can still be declined" {
  with_server(() => {
    world = set_up()
    (revoked, reached) = (mailed_code(world.tess, 3), mailed_code(world.tess, 5))
    _ = post_release(world.admin, 4, "4.0")
    expect present(world.device, world.new_token(4)).text_at("verdict") == "honored"
    _ = revoke_release(world.admin, 3)
    for mailed in [revoked, reached] {
      expect mailed.answer("approve").status() == 409 and mailed.answer("decline").status() == 200
    }
  })
}

test "a closed request's code can't decline the one that took its place" {
  with_server(() => {
    world = set_up()
    stale = mailed_code(world.tess, 5)
    _ = cancel_downgrades(world.tess)
    fresh = mailed_code(world.tess, 5)
    expect stale.answer("decline").status() == 409 and stale.answer("approve").status() == 409
    expect fresh.answer("approve").status() == 200
  })
}

test "declining cancels that release's tokens of both kinds, and no others" {
  with_server(() => {
    world = set_up()
    other = new_device(world.admin, "S-2", "ann@example.com")
    others_token = mailed_code(world.tess, 5, "S-2").approve().text_at("token")
    (carried, lower) = (world.new_token(5), world.new_token(3))
    world.approve_on_page(5)
    collected = collect(world.device).text_at("token")
    expect mailed_code(world.tess, 5).answer("decline").status() == 200

    history = history_of(world.tess)
    expect history.last() == "declined" and not history.has("cancelled")
    expect check_in(world.device).body == `{"floor":7}` and collect(world.device).status() == 204
    for token in [carried, collected] {
      expect present(world.device, token).body == `{"floor":7,"verdict":"cancelled"}`
    }

    expect present(world.device, lower).body == `{"floor":3,"verdict":"honored"}`
    expect present(other, others_token).text_at("verdict") == "honored"
  })
}

test "declining leaves another release's request and token, and a spent token's retry" {
  with_server(() => {
    world = set_up()
    world.approve_on_page(5)
    (lower, same) = (mailed_code(world.tess, 3), mailed_code(world.tess, 5))
    expect lower.answer("decline").status() == 200
    expect check_in(world.device).body == `{"floor":7,"token_waiting":true}`

    (token, retrying) =
      (collect(world.device).text_at("token"), under_key(world.device, "check-in 1"))
    expect present(retrying, token).body == `{"floor":5,"verdict":"honored"}`
    expect same.answer("decline").status() == 200
    expect present(retrying, token).body == `{"floor":5,"verdict":"honored"}`
  })
}

test "an owner who has declined a release can still approve it later" {
  with_server(() => {
    world = set_up()
    expect mailed_code(world.tess, 5).answer("decline").status() == 200
    expect present(world.device, world.new_token(5)).text_at("verdict") == "honored"
  })
}
