// How a downgrade is stopped once it has been asked for or approved.
import server/scenarios { anonymous, checkpoint, consistently, set_peer, wait }
import ./helpers {
  cancel_downgrades, check_in, collect, history_of, mailed_code, new_device, present,
  request_downgrade, revoke_release, set_up, under_key, with_server,
}

with scenarios

test "a technician cancels one device's requests and unspent tokens" {
  with_server(() => {
    world = set_up()
    other = new_device(world.admin, "S-2", "ann@example.com")
    (token, mailed) = (world.new_token(5), mailed_code(world.tess, 3))
    others_token = mailed_code(world.tess, 5, "S-2").approve().text_at("token")
    expect cancel_downgrades(world.tess).status() == 204

    expect present(world.device, token).body == `{"floor":7,"verdict":"cancelled"}`
    expect mailed.approve().text_at("code") == "request_closed"
    expect present(other, others_token).text_at("verdict") == "honored"

    // Asking again brings neither back.
    again = mailed_code(world.tess, 3)
    expect again.id != mailed.id and mailed.approve().text_at("code") == "request_closed"
    expect present(world.device, token).text_at("verdict") == "cancelled"
    expect mailed.answer("approve").status() == 409

    world.approve_on_page(5)
    expect present(world.device, collect(world.device).text_at("token")).text_at("verdict")
      == "honored"
    expect again.approve().status() == 201
  })
}

test "cancelling takes staff and a real device, and is in the history even if nothing was open" {
  with_server(() => {
    world = set_up()
    expect cancel_downgrades(anonymous()).status() == 401
    expect cancel_downgrades(world.device).status() == 401
    expect cancel_downgrades(world.tess, "S-2").status() == 404
    expect cancel_downgrades(world.tess).status() == 204
    expect history_of(world.tess)[2..] == ["cancelled"]
    expect world.tess.get("/devices/S-1/history").text_at("items.2.staff_name") == "tess"
  })
}

test "cancelling leaves a spent token and its retry alone" {
  with_server(() => {
    world = set_up()
    (token, retrying) = (world.new_token(5), under_key(world.device, "check-in 1"))
    expect present(retrying, token).text_at("verdict") == "honored"
    expect cancel_downgrades(world.tess).status() == 204
    expect present(retrying, token).body == `{"floor":5,"verdict":"honored"}`
    expect present(world.device, token, floor: 5).body == `{"floor":5,"verdict":"already_used"}`
  })
}

test "a code that's waiting isn't mailed once its request is cancelled" {
  with_server(() => {
    world = set_up()
    set_peer("smtp", :down)
    expect request_downgrade(world.tess, 3).status() == 202
    wait(5s)  // The first try fails in this time.
    _ = cancel_downgrades(world.tess)

    since = checkpoint()
    set_peer("smtp", :ok)
    _ = mailed_code(world.tess, 5)
    expect consistently(1m, () => since.outgoing_calls("MAIL").size == 1)
  })
}

test "a later approval on the page cancels the earlier one's token" {
  with_server(() => {
    world = set_up()
    world.approve_on_page(3)
    earlier = collect(world.device).text_at("token")
    world.approve_on_page(5)
    expect present(world.device, earlier).body
      == `{"floor":7,"verdict":"cancelled","token_waiting":true}`

    later = collect(world.device)
    expect later.int_at("release") == 5
    expect present(world.device, later.text_at("token")).body == `{"floor":5,"verdict":"honored"}`
    expect collect(world.device).status() == 204
    expect not history_of(world.tess).has("cancelled")
  })
}

test "honoring another token cancels the one from the page, but none from the JSON route" {
  with_server(() => {
    world = set_up()
    (higher, lower) = (world.new_token(5), world.new_token(3))
    expect collect(world.device).status() == 204
    world.approve_on_page(3)
    expect present(world.device, higher).body == `{"floor":5,"verdict":"honored"}`
    expect collect(world.device).status() == 204

    expect check_in(world.device, 7).body == `{"floor":7}`
    expect present(world.device, lower).body == `{"floor":3,"verdict":"honored"}`
  })
}

test "nothing else that an owner answers cancels a token from the page" {
  with_server(() => {
    world = set_up()
    world.approve_on_page(5)
    _ = world.new_token(5)
    expect mailed_code(world.tess, 3).answer("decline").status() == 200
    refused = mailed_code(world.tess, 3)
    _ = revoke_release(world.admin, 3)
    expect refused.answer("approve").status() == 409
    expect collect(world.device).int_at("release") == 5
  })
}
