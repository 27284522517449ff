// How a technician stops a downgrade once it has been asked for or approved.
import server/scenarios { anonymous }
import ./helpers {
  cancel_downgrades, collect, history_of, mailed_code, new_device, present, set_up, under_key,
  with_server,
}

with scenarios

test "a technician cancels one device's requests and unspent tokens" {
  with_server(() => {
    world = set_up()
    other = new_device(world.admin, "S-2", "ann@example.com")
    (token, mailed) = (world.new_token(5), mailed_code(world.tess, 3))
    others_token = mailed_code(world.tess, 5, "S-2").approve().text_at("token")
    expect cancel_downgrades(world.tess).status() == 204

    expect present(world.device, token).body == `{"floor":7,"verdict":"cancelled"}`
    expect mailed.approve().text_at("code") == "request_closed"
    expect present(other, others_token).text_at("verdict") == "honored"

    // Asking again brings neither back.
    again = mailed_code(world.tess, 3)
    expect again.id != mailed.id and mailed.approve().text_at("code") == "request_closed"
    expect present(world.device, token).text_at("verdict") == "cancelled"
    expect mailed.answer("approve").status() == 409

    world.approve_on_page(5)
    expect present(world.device, collect(world.device).text_at("token")).text_at("verdict")
      == "honored"
    expect again.approve().status() == 201
  })
}

test "cancelling takes staff and a real device, and is in the history even if nothing was open" {
  with_server(() => {
    world = set_up()
    expect cancel_downgrades(anonymous()).status() == 401
    expect cancel_downgrades(world.device).status() == 401
    expect cancel_downgrades(world.tess, "S-2").status() == 404
    expect cancel_downgrades(world.tess).status() == 204
    expect history_of(world.tess)[2..] == ["cancelled"]
    expect world.tess.get("/devices/S-1/history").text_at("items.2.staff_name") == "tess"
  })
}

test "cancelling leaves a spent token and its retry alone" {
  with_server(() => {
    world = set_up()
    (token, retrying) = (world.new_token(5), under_key(world.device, "check-in 1"))
    expect present(retrying, token).text_at("verdict") == "honored"
    expect cancel_downgrades(world.tess).status() == 204
    expect present(retrying, token).body == `{"floor":5,"verdict":"honored"}`
    expect present(world.device, token, floor: 5).body == `{"floor":5,"verdict":"already_used"}`
  })
}
