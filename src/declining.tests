// What a decline does to the tokens that the owner approved earlier.
import server/scenarios
import ./helpers {
  check_in, collect, history_of, mailed_code, new_device, present, set_up, under_key, with_server,
}

with scenarios

test "declining cancels that release's tokens of both kinds, and no others" {
  with_server(() => {
    world = set_up()
    other = new_device(world.admin, "S-2", "ann@example.com")
    others_token = mailed_code(world.tess, 5, "S-2").approve().text_at("token")
    (carried, lower) = (world.new_token(5), world.new_token(3))
    world.approve_on_page(5)
    collected = collect(world.device).text_at("token")
    expect mailed_code(world.tess, 5).answer("decline").status() == 200

    history = history_of(world.tess)
    expect history.last() == "declined" and not history.has("cancelled")
    expect check_in(world.device).body == `{"floor":7}` and collect(world.device).status() == 204
    for token in [carried, collected] {
      expect present(world.device, token).body == `{"floor":7,"verdict":"cancelled"}`
    }

    expect present(world.device, lower).body == `{"floor":3,"verdict":"honored"}`
    expect present(other, others_token).text_at("verdict") == "honored"
  })
}

test "declining leaves another release's request and token, and a spent token's retry" {
  with_server(() => {
    world = set_up()
    world.approve_on_page(5)
    (lower, same) = (mailed_code(world.tess, 3), mailed_code(world.tess, 5))
    expect lower.answer("decline").status() == 200
    expect check_in(world.device).body == `{"floor":7,"token_waiting":true}`

    (token, retrying) =
      (collect(world.device).text_at("token"), under_key(world.device, "check-in 1"))
    expect present(retrying, token).body == `{"floor":5,"verdict":"honored"}`
    expect same.answer("decline").status() == 200
    expect present(retrying, token).body == `{"floor":5,"verdict":"honored"}`
  })
}

test "an owner who has declined a release can still approve it later" {
  with_server(() => {
    world = set_up()
    expect mailed_code(world.tess, 5).answer("decline").status() == 200
    expect present(world.device, world.new_token(5)).text_at("verdict") == "honored"
  })
}
