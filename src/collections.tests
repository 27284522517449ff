import server/scenarios { anonymous, move_clock, start, wait }
import ./browser { look }
import ./helpers {
  cancel_downgrades, check_in, collect, history_of, issue_key, mailed_code, new_device,
  post_release, present, revoke_release, set_counter, set_owner, set_up, under_key, with_key,
  with_server,
}

with scenarios

test "a device collects its own token as often as it likes, and it's honored once" {
  with_server(() => {
    world = set_up()
    other = new_device(world.admin, "S-2", "ann@example.com")
    mailed = mailed_code(world.tess, 5)
    expect collect(world.device).status() == 204
    approved = mailed.answer("approve")
    expect check_in(world.device).body == `{"floor":7,"token_waiting":true}`
    expect check_in(other).body == `{"floor":7}` and collect(other).status() == 204
    expect collect(world.tess).status() == 401 and collect(anonymous()).status() == 401

    // Even a retry gets new text.
    retrying = under_key(world.device, "collection 1")
    first = collect(retrying)
    move_clock(1h)
    second = collect(retrying)
    for reply in [first, second] {
      expect reply.status() == 200
      expect reply.int_at("release") == 5 and reply.int_at("security_counter") == 40
      expect approved.body.contains("datetime=\"{reply.text_at("expires_at")}\"")
    }

    (stale, token) = (first.text_at("token"), second.text_at("token"))
    expect present(world.device, stale).body
      == `{"floor":7,"verdict":"unknown_token","token_waiting":true}`
    expect present(other, token).body == `{"floor":7,"verdict":"unknown_token"}`
    expect present(world.device, token).body == `{"floor":5,"verdict":"honored"}`
    expect collect(world.device).status() == 204
    expect history_of(world.tess)[3..]
      == ["token_issued", "token_collected", "token_collected", "refused: unknown_token", "honored"]

    entry = world.tess.get("/devices/S-1/history")
    expect entry.int_at("items.4.request_id") == mailed.id and entry.int_at("items.4.release") == 5

    // Upgrading again doesn't make it wait again.
    expect present(world.device, token).body == `{"floor":7,"verdict":"already_used"}`
    expect present(world.device, stale).body == `{"floor":7,"verdict":"unknown_token"}`
    expect collect(world.device).status() == 204
  })
}

type Harm = higher_counter | corrected_and_back | sold_and_back | revocation | cancellation

test "a token that wouldn't be honored isn't collected" {
  harm = each(Harm.all)
  with_server(() => {
    world = set_up()
    world.approve_on_page(5)
    match harm {
      :higher_counter => expect check_in(world.device, 7, 41).body == `{"floor":7}`
      :corrected_and_back => for counter in [39, 40] {
        _ = set_counter(world.admin, "S-1", counter)
      }
      :sold_and_back => for owner in ["bo", "ann"] {
        _ = set_owner(world.admin, "S-1", "{owner}@example.com")
      }
      :revocation => _ = revoke_release(world.admin, 5)
      :cancellation => _ = cancel_downgrades(world.tess)
    }

    expect collect(world.device).status() == 204 and check_in(world.device).body == `{"floor":7}`
    expect not history_of(world.tess).has("token_collected")
  })
}

test "a token from the JSON route is never collected" {
  with_server(() => {
    world = set_up()
    token = world.new_token(5)
    expect collect(world.device).status() == 204 and check_in(world.device).body == `{"floor":7}`
    expect present(world.device, token).text_at("verdict") == "honored"
  })
}

test "a collected token ends TOKEN_SECONDS after its approval" {
  with_server(() => {
    world = set_up()
    _ = post_release(world.admin, 4, "<b>2.0</b> & up")
    start(["TOKEN_SECONDS=5"])
    world.approve_on_page(4)
    token = collect(world.device).text_at("token")
    wait(6s)
    expect collect(world.device).status() == 204
    expect present(world.device, token).body == `{"floor":7,"verdict":"expired"}`
  })
}

test "a token that's not yet collected is announced by the record, and a retry gets its first reply" {
  with_server(() => {
    world = set_up()
    (early, late) = (under_key(world.device, "early"), under_key(world.device, "late"))
    expect check_in(early).body == `{"floor":7}`
    world.approve_on_page(5)
    expect check_in(early).body == `{"floor":7}`
    expect check_in(late, 3, 39).body == `{"floor":7,"token_waiting":true}`

    token = collect(world.device).text_at("token")
    expect present(world.device, token, counter: 39).body
      == `{"floor":7,"verdict":"counter_behind"}`
    expect present(world.device, token, counter: 41).body
      == `{"floor":7,"verdict":"counter_advanced"}`
    expect check_in(late, 3, 39).body == `{"floor":7,"token_waiting":true}`
  })
}

test "only the device's present key collects" {
  with_server(() => {
    world = set_up()
    world.approve_on_page(5)
    rekeyed = with_key("S-1", issue_key(world.admin, "S-1").text_at("key"))
    expect collect(world.device).status() == 401 and collect(rekeyed).status() == 200
  })
}

test "a collection doesn't end the chance to retry a check-in" {
  with_server(() => {
    world = set_up()
    world.approve_on_page(5)
    (token, retrying) =
      (collect(world.device).text_at("token"), under_key(world.device, "check-in 1"))
    expect present(retrying, token).body == `{"floor":5,"verdict":"honored"}`
    expect collect(world.device).status() == 204
    world.approve_on_page(3)
    expect collect(world.device).int_at("release") == 3
    expect present(retrying, token).body == `{"floor":5,"verdict":"honored"}`
    expect collect(world.device).int_at("release") == 3
  })
}

test "a device whose counter is behind is told of its token until it has collected it" {
  with_server(() => {
    world = set_up()
    device = new_device(world.admin, "S-2", "ann@example.com", counter: 400)
    expect mailed_code(world.tess, 5, "S-2").answer("approve").status() == 200
    for _ in 0..2 {
      expect check_in(device).body == `{"floor":7,"token_waiting":true}`
    }

    expect present(device, collect(device).text_at("token")).body
      == `{"floor":7,"verdict":"counter_behind"}`
    expect check_in(device).body == `{"floor":7}`
    expect history_of(world.tess, "S-2")[4..] == ["token_collected", "refused: counter_behind"]

    expect check_in(device, counter: 400).body == `{"floor":7,"token_waiting":true}`
    expect present(device, collect(device).text_at("token"), counter: 400).body
      == `{"floor":5,"verdict":"honored"}`
  })
}

test "a device whose floor is below the release is told of its token until it has collected it" {
  with_server(() => {
    world = set_up()
    world.approve_on_page(5)
    expect check_in(world.device, floor: 3).body == `{"floor":7,"token_waiting":true}`
    expect present(world.device, collect(world.device).text_at("token"), floor: 3).body
      == `{"floor":7,"verdict":"not_below_floor"}`
    expect check_in(world.device, floor: 3).body == `{"floor":7}`
    expect collect(world.device).status() == 200

    expect check_in(world.device, floor: 5).body == `{"floor":7,"token_waiting":true}`
    expect present(world.device, collect(world.device).text_at("token"), floor: 5).body
      == `{"floor":5,"verdict":"honored"}`
  })
}

test "a device that does as it's told comes to rest, whatever it reports" {
  // These are around the token's release, 5, and the record's floor of 7 and counter of 40.
  (floor, counter) = (each(4..9), each(39..42))
  with_server(() => {
    world = set_up()
    world.approve_on_page(5)
    var reply = check_in(world.device, floor, counter)
    if reply.contains("token_waiting") {
      reply = present(world.device, collect(world.device).text_at("token"), floor, counter)
    }

    expect not reply.contains("token_waiting")
    expect not check_in(world.device, floor, counter).contains("token_waiting")

    // Support can see what came of the approval.
    outcome: Text = match counter {
      39 => "refused: counter_behind"
      40 => if floor < 5 { "refused: not_below_floor" } else { "honored" }
      else => "advanced"
    }

    expect history_of(world.admin).has(outcome)
  })
}

test "a floor may drop past a revoked release" {
  with_server(() => {
    world = set_up()
    _ = post_release(world.admin, 4, "4.0")
    expect revoke_release(world.admin, 4).status() == 204
    tab = look(mailed_code(world.tess, 3))
    expect tab.offers().has("Approve") and tab.press("Approve").reply.status() == 200
    expect present(world.device, collect(world.device).text_at("token")).body
      == `{"floor":3,"verdict":"honored"}`
  })
}

test "a device that's sold keeps its key, which collects the new owner's token" {
  with_server(() => {
    world = set_up()
    expect set_owner(world.admin, "S-1", "bo@example.com").status() == 204
    expect mailed_code(world.tess, 5, owner: "bo@example.com").answer("approve").status() == 200
    expect present(world.device, collect(world.device).text_at("token")).body
      == `{"floor":5,"verdict":"honored"}`
  })
}

test "honoring another token cancels the one from the page, but none from the JSON route" {
  with_server(() => {
    world = set_up()
    (higher, lower) = (world.new_token(5), world.new_token(3))
    expect collect(world.device).status() == 204
    world.approve_on_page(3)
    expect present(world.device, higher).body == `{"floor":5,"verdict":"honored"}`
    expect collect(world.device).status() == 204

    expect check_in(world.device, 7).body == `{"floor":7}`
    expect present(world.device, lower).body == `{"floor":3,"verdict":"honored"}`
  })
}
