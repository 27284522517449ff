import codec
import sha256
import server/scenarios { kill, move_clock, start }
import ./helpers {
  World, check_in, history_of, issue_key, mailed_code, new_device, present, revoke_release,
  set_counter, set_owner, set_up, signed_in, under_key, with_key, with_server,
}

with scenarios

test "a check-in can raise the floor and the counter, but can't lower them" {
  with_server(() => {
    admin = signed_in("admin")
    device = new_device(admin, "S-1", "ann@example.com")
    expect check_in(device, 7, 40).body == `{"floor":7}`
    expect check_in(device, 8, 41).body == `{"floor":8}`
    expect check_in(device, 2, 3).body == `{"floor":8}`
    expect check_in(device, 8, -1).status() == 400

    shown = admin.get("/devices/S-1")
    expect shown.int_at("floor") == 8 and shown.int_at("security_counter") == 41
    expect history_of(admin) == ["registered", "key_issued", "advanced"]
  })
}

test "a token lowers the floor to its release, once, and the history says so" {
  with_server(() => {
    world = set_up()
    token = world.new_token(5)
    expect present(world.device, token).body == `{"floor":5,"verdict":"honored"}`
    expect world.admin.get("/devices/S-1").int_at("floor") == 5
    expect present(world.device, token, floor: 5).body == `{"floor":5,"verdict":"already_used"}`
    expect present(world.device, token, floor: 7).body == `{"floor":7,"verdict":"already_used"}`

    page = world.tess.get("/devices/S-1/history")
    expect history_of(world.tess)[2..]
      == ["requested", "token_issued", "honored", "refused: already_used", "refused: already_used"]
    expect page.int_at("items.4.floor") == 5 and page.int_at("items.4.release") == 5
    expect page.int_at("items.4.request_id") == page.int_at("items.2.request_id")
  })
}

test "a higher counter kills every token, whatever the device reports later" {
  with_server(() => {
    world = set_up()
    (first, second) = (world.new_token(5), world.new_token(3))
    expect present(world.device, first, counter: 41).body
      == `{"floor":7,"verdict":"counter_advanced"}`
    for token in [first, second] {
      expect present(world.device, token).body == `{"floor":7,"verdict":"counter_advanced"}`
    }

    third = world.new_token(5)
    _ = check_in(world.device, counter: 42)
    expect present(world.device, third, counter: 41).text_at("verdict") == "counter_advanced"
    expect present(world.device, world.new_token(5), counter: 42).text_at("verdict") == "honored"
  })
}

test "a correction doesn't bring back a token that a higher counter killed" {
  with_server(() => {
    world = set_up()
    token = world.new_token(5)
    _ = check_in(world.device, 7, 41)
    expect set_counter(world.admin, "S-1", 40).status() == 204
    expect present(world.device, token).body == `{"floor":7,"verdict":"counter_corrected"}`
  })
}

test "giving a device the counter that it has ends neither a token nor a retry" {
  with_server(() => {
    world = set_up()
    (token, retrying) = (world.new_token(5), under_key(world.device, "check-in 1"))
    for _ in 0..2 {
      expect set_counter(world.admin, "S-1", 40).status() == 204
      expect present(retrying, token).body == `{"floor":5,"verdict":"honored"}`
    }
  })
}

test "a lower counter is refused, and doesn't spend the token" {
  with_server(() => {
    world = set_up()
    token = world.new_token(5)
    expect present(world.device, token, counter: 39).body
      == `{"floor":7,"verdict":"counter_behind"}`
    expect present(world.device, token).text_at("verdict") == "honored"
  })
}

test "a token dies when the device changes hands, even if it comes back" {
  with_server(() => {
    world = set_up()
    token = world.new_token(5)
    for owner in ["bo@example.com", "ann@example.com"] {
      _ = set_owner(world.admin, "S-1", owner)
      expect present(world.device, token).body == `{"floor":7,"verdict":"owner_changed"}`
    }

    fresh = world.new_token(5)
    _ = set_owner(world.admin, "S-1", "Ann@example.com")  // This is no change.
    expect present(world.device, fresh).text_at("verdict") == "honored"
  })
}

test "a token is refused once its release is revoked" {
  with_server(() => {
    world = set_up()
    (revoked, other) = (world.new_token(3), world.new_token(5))
    _ = revoke_release(world.admin, 3)
    expect present(world.device, revoked).body == `{"floor":7,"verdict":"release_revoked"}`
    expect present(world.device, other).body == `{"floor":5,"verdict":"honored"}`
  })
}

test "a token never raises the floor" {
  with_server(() => {
    world = set_up()
    (higher, lower) = (world.new_token(5), world.new_token(3))
    expect present(world.device, lower).body == `{"floor":3,"verdict":"honored"}`
    expect present(world.device, higher, floor: 3).body == `{"floor":3,"verdict":"not_below_floor"}`
  })
}

test "another device can neither use a token nor spend it" {
  with_server(() => {
    world = set_up()
    other = new_device(world.admin, "S-2", "ann@example.com")
    token = world.new_token(5)
    for sent in [token, "", "downgrade_made_up", codec.hex(sha256.sha256(token))] {
      expect present(other, sent).body == `{"floor":7,"verdict":"unknown_token"}`
    }

    expect history_of(world.admin, "S-2").count(entry => entry == "refused: unknown_token") == 4
    expect present(world.device, token).text_at("verdict") == "honored"
  })
}

test "a token outlasts its device's key, but only the new key can present it" {
  with_server(() => {
    world = set_up()
    token = world.new_token(5)
    rekeyed = with_key("S-1", issue_key(world.admin, "S-1").text_at("key"))
    expect present(world.device, token).status() == 401
    expect present(rekeyed, token).text_at("verdict") == "honored"
  })
}

test "a retry is told `honored` again while nothing has changed, and adds nothing" {
  with_server(() => {
    world = set_up()
    (token, retrying) = (world.new_token(5), under_key(world.device, "check-in 1"))
    expect present(retrying, token).body == `{"floor":5,"verdict":"honored"}`
    _ = revoke_release(world.admin, 3)
    kill()
    start([])
    move_clock(23h)
    expect present(retrying, token).body == `{"floor":5,"verdict":"honored"}`

    world_now = World { ..world, admin: signed_in("admin") }
    expect history_of(world_now.admin)[4..] == ["honored"] and world_now.floor() == 5
  })
}

// What can happen between a token being honored and the retry, and the floor that it leaves.
table Since                        | floor: Int {
  higher_counter                   | 5
  higher_floor                     | 9
  the_old_floor                    | 7
  lower_floor                      | 3
  corrected_and_back               | 5
  new_owner                        | 5
  sold_and_back                    | 5
  revocation                       | 5
  the_device_moved_on_and_was_sold | 9
}

test "a retry is refused once anything has changed, and the history says so" {
  since = each(Since.all)
  with_server(() => {
    world = set_up()
    (token, retrying) = (world.new_token(5), under_key(world.device, "check-in 1"))
    expect present(retrying, token).text_at("verdict") == "honored"
    _ = match since {
      :higher_counter => check_in(world.device, 5, 41)
      :higher_floor | :the_old_floor => check_in(world.device, since.floor, 40)
      :lower_floor => present(world.device, world.new_token(3), floor: 5)
      :corrected_and_back => {
        _ = set_counter(world.admin, "S-1", 41)
        set_counter(world.admin, "S-1", 40)
      }
      :new_owner => set_owner(world.admin, "S-1", "bo@example.com")
      :sold_and_back => {
        _ = set_owner(world.admin, "S-1", "bo@example.com")
        set_owner(world.admin, "S-1", "ann@example.com")
      }
      :revocation => revoke_release(world.admin, 5)
      :the_device_moved_on_and_was_sold => {
        _ = check_in(world.device, 9, 41)
        set_owner(world.admin, "S-1", "bo@example.com")
      }
    }

    earlier = history_of(world.admin)
    reply = present(retrying, token)
    expect reply.text_at("verdict") == "already_used" and reply.int_at("floor") == since.floor
    expect history_of(world.admin) == earlier + ["refused: already_used"]
      and world.floor() == since.floor
  })
}

test "a device that has reported its lowered floor can't have the token honored again" {
  with_server(() => {
    world = set_up()
    (token, retrying) = (world.new_token(5), under_key(world.device, "check-in 1"))
    expect present(retrying, token).text_at("verdict") == "honored"
    expect check_in(world.device, 5, 40).body == `{"floor":5}`

    // It upgrades to 7 again, and then sends the same check-in as before.
    expect present(retrying, token).text_at("verdict") == "already_used"
    expect history_of(world.admin)[4..] == ["honored", "refused: already_used"]
  })
}

test "a second downgrade to the same release doesn't revive the first one's retry" {
  with_server(() => {
    world = set_up()
    (first, retrying) = (world.new_token(5), under_key(world.device, "check-in 1"))
    expect present(retrying, first).text_at("verdict") == "honored"
    _ = check_in(world.device, 7, 40)
    expect present(retrying, first).text_at("verdict") == "already_used"

    (second, retrying_second) = (world.new_token(5), under_key(world.device, "check-in 2"))
    expect present(retrying_second, second).text_at("verdict") == "honored"
    expect present(retrying, first).text_at("verdict") == "already_used"
    expect present(retrying_second, second).text_at("verdict") == "honored"
  })
}

test "a retry counts as a new check-in after a day, under a new key, or from another device" {
  with_server(() => {
    world = set_up()
    other = new_device(world.admin, "S-2", "ann@example.com")
    (token, retrying) = (world.new_token(5), under_key(world.device, "check-in 1"))
    expect present(retrying, token).text_at("verdict") == "honored"
    expect present(under_key(other, "check-in 1"), token).body
      == `{"floor":7,"verdict":"unknown_token"}`

    move_clock(25h)
    expect present(retrying, token).body == `{"floor":7,"verdict":"already_used"}`

    admin = signed_in("admin")
    second = mailed_code(admin, 5).approve().text_at("token")
    retrying_second = under_key(world.device, "check-in 2")
    expect present(retrying_second, second).text_at("verdict") == "honored"
    rekeyed = with_key("S-1", issue_key(admin, "S-1").text_at("key"))
    expect present(retrying_second, second).status() == 401
    expect present(under_key(rekeyed, "check-in 2"), second).body
      == `{"floor":7,"verdict":"already_used"}`
  })
}

test "any other retry gets its first reply and changes nothing, and a key fits only one body" {
  with_server(() => {
    world = set_up()
    token = world.new_token(5)
    (plain, refused) = (under_key(world.device, "plain"), under_key(world.device, "refused"))
    expect check_in(plain).body == `{"floor":7}`
    expect present(refused, token, counter: 39).text_at("verdict") == "counter_behind"
    expect present(refused, token).text_at("code") == "key_reused"
    expect present(world.device, token).text_at("verdict") == "honored"

    expect check_in(plain).body == `{"floor":7}`
    expect present(refused, token, counter: 39).text_at("verdict") == "counter_behind"
    expect history_of(world.admin)[4..] == ["refused: counter_behind", "honored"]
      and world.floor() == 5
  })
}

test "a higher counter under a reused idempotency key isn't taken, and kills no token" {
  with_server(() => {
    world = set_up()
    (token, retrying) = (world.new_token(5), under_key(world.device, "check-in 1"))
    expect check_in(retrying).status() == 200
    reused = check_in(retrying, counter: 41)
    expect reused.status() == 409 and reused.text_at("code") == "key_reused"
    expect world.admin.get("/devices/S-1").int_at("security_counter") == 40
    expect present(world.device, token).text_at("verdict") == "honored"
  })
}

test "a late report of the old floor puts the record back up, until another token lowers it" {
  with_server(() => {
    world = set_up()
    token = world.new_token(5)
    expect present(world.device, token).text_at("verdict") == "honored"
    expect check_in(world.device, 7, 40).body == `{"floor":7}`
    expect check_in(world.device, 5, 40).body == `{"floor":7}`
    expect present(world.device, token, floor: 5).body == `{"floor":7,"verdict":"already_used"}`
    expect history_of(world.admin)[4..] == ["honored", "advanced", "refused: already_used"]
    expect present(world.device, world.new_token(5), floor: 5).body
      == `{"floor":5,"verdict":"honored"}`
  })
}

test "a token isn't honored above the floor that's reported with it, and stays unspent" {
  with_server(() => {
    world = set_up()
    (lower, higher) = (world.new_token(3), world.new_token(5))
    expect present(world.device, lower).body == `{"floor":3,"verdict":"honored"}`
    expect check_in(world.device, 7, 40).body == `{"floor":7}`  // This one was late.
    expect present(world.device, higher, floor: 3).body == `{"floor":7,"verdict":"not_below_floor"}`
    expect present(world.device, higher, floor: 5).body == `{"floor":5,"verdict":"honored"}`
    expect history_of(world.admin)[6..]
      == ["honored", "advanced", "refused: not_below_floor", "honored"]
  })
}
