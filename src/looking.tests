// What an owner is shown before they answer.
import json
import server/scenarios { anonymous, checkpoint, move_clock, wait }
import server/test_db
import ./browser { Tab, follow_link, look }
import ./helpers {
  cancel_downgrades, check_in, collect, history_of, mailed_code, post_release, present,
  register_device, revoke_release, set_owner, set_up, under_key, with_server,
}

with scenarios

fn expect_details(tab: Tab, serial: Str, release: Str, oldest: Str) {
  expected: List<(Text, Text)> = [
    ("Your device's serial", serial),
    ("Firmware that it would go back to", release),
    ("Oldest firmware that it may install now", oldest),
  ]
  expect tab.reply.status() == 200 and tab.details == expected
  expect tab.reply.contains("security flaws")
}

test "an owner sees what they're approving as often as they like, and that changes nothing" {
  with_server(() => {
    world = set_up()
    mailed = mailed_code(world.tess, 5)
    wait(10s)  // The mail's job has ended by then.
    earlier = test_db.read_rows()
    tab = look(mailed)
    expect_details(tab, "S-1", "2.4.1", "3.0.0")
    expect tab.offers() == ["Approve", "Decline"]
    expect look(mailed).reply.body == tab.reply.body
    expect test_db.read_rows() == earlier and history_of(world.admin)[2..] == ["requested"]

    approved = tab.press("Approve").reply
    expect approved.status() == 200 and approved.contains("You've approved")
    expect check_in(world.device).body == `{"floor":7,"token_waiting":true}`
    expect look(mailed).reply.status() == 403
  })
}

test "each of two tabs answers the request that it shows" {
  with_server(() => {
    world = set_up()
    _ = register_device(world.admin, "S-2", "ann@example.com")
    (first, second) = (look(mailed_code(world.tess, 3)), look(mailed_code(world.tess, 5, "S-2")))
    expect_details(first, "S-1", "2.2.0", "3.0.0")
    expect_details(second, "S-2", "2.4.1", "3.0.0")
    expect first.press("Decline").reply.status() == 200
    expect second.press("Approve").reply.status() == 200
    expect history_of(world.tess).last() == "declined"
    expect history_of(world.tess, "S-2").last() == "token_issued"
  })
}

test "a tab that was left open can't answer the request that took its place" {
  with_server(() => {
    world = set_up()
    stale = look(mailed_code(world.tess, 5))
    _ = cancel_downgrades(world.tess)
    fresh = look(mailed_code(world.tess, 5))
    for label in stale.offers() { expect stale.press(label).reply.status() == 409 }
    expect fresh.press("Approve").reply.status() == 200
  })
}

test "names are shown as they're written, and a floor that no release has as its number" {
  with_server(() => {
    world = set_up()
    _ = post_release(world.admin, 4, "<b>2.0</b> & up")
    device = json.object().put("serial", "S-2").put("owner", "ann@example.com")
    _ = world.admin.post("/devices", device.put("floor", 9).put("security_counter", 40).finish())
    mailed = mailed_code(world.tess, 4, "S-2")
    expect_details(look(mailed), "S-2", "<b>2.0</b> & up", "9")

    // A release at the floor gives it a name from then on, even once it's revoked.
    _ = post_release(world.admin, 9, ` "4.0"  &amp; </dd>`)
    _ = revoke_release(world.admin, 9)
    tab = look(mailed)
    expect_details(tab, "S-2", "<b>2.0</b> & up", ` "4.0"  &amp; </dd>`)
    expect tab.offers() == ["Approve", "Decline"]
  })
}

test "a release that's no longer below the floor can only be declined" {
  with_server(() => {
    world = set_up()
    mailed = mailed_code(world.tess, 5)
    world.approve_on_page(3)
    token = collect(world.device).text_at("token")
    expect present(world.device, token).text_at("verdict") == "honored"

    tab = look(mailed)
    expect_details(tab, "S-1", "2.4.1", "2.2.0")
    expect tab.reply.contains("nothing to approve") and tab.offers() == ["Decline"]

    // A device that upgrades again has something to go back from.
    _ = check_in(world.device, floor: 7)
    expect look(mailed).offers() == ["Approve", "Decline"]
    expect tab.press("Decline").reply.status() == 200
  })
}

test "a release that's been revoked is said to be withdrawn, and can only be declined" {
  is_at_floor_too = each(false, true)
  with_server(() => {
    world = set_up()
    token = world.new_token(3)
    mailed = mailed_code(world.tess, 3)
    earlier = look(mailed)
    if is_at_floor_too { _ = present(world.device, token) }
    _ = revoke_release(world.admin, 3)

    tab = look(mailed)
    expect_details(tab, "S-1", "2.2.0", if is_at_floor_too { "2.2.0" } else { "3.0.0" })
    expect tab.reply.contains("withdrawn") and not tab.reply.contains("nothing to approve")
    expect tab.offers() == ["Decline"]
    expect mailed.answer("approve").status() == 409
    expect earlier.press("Approve").reply.status() == 409
    expect tab.press("Decline").reply.status() == 200
      and history_of(world.admin).last() == "declined"
  })
}

test "a request that was cancelled, or whose device was sold, is closed and shows nothing" {
  is_sold = each(false, true)
  with_server(() => {
    world = set_up()
    mailed = mailed_code(world.tess, 5)
    if is_sold {
      _ = set_owner(world.admin, "S-1", "bo@example.com")
    } else {
      _ = cancel_downgrades(world.tess)
    }

    tab = look(mailed)
    expect tab.reply.status() == 409 and tab.reply.contains("This request is closed")
    expect tab.offers().is_empty() and tab.details.is_empty()
  })
}

test "Enter in the code field neither approves nor declines, on any page that has one" {
  with_server(() => {
    world = set_up()
    mailed = mailed_code(world.tess, 5)
    form = follow_link(mailed.id)
    again = form.type_and_enter("k7qm-2x9d-ht4b")
    expect again.reply.status() == 403 and again.details.is_empty()
    for tab in [form, again] {
      expect tab.offers() == ["Continue"]
      expect_details(tab.type_and_enter(mailed.code), "S-1", "2.4.1", "3.0.0")
    }

    expect history_of(world.admin)[2..] == ["requested"]
    expect mailed.answer("approve").status() == 200
    expect history_of(world.admin)[2..] == ["requested", "token_issued"]
  })
}

test "a code only shows its own request, and looking doesn't make it last longer" {
  with_server(() => {
    world = set_up()
    (mailed, other) = (mailed_code(world.tess, 5), mailed_code(world.tess, 3))
    expect follow_link(mailed.id).type_and_enter(other.code).reply.status() == 403

    // A phone may add a capital or a space.
    move_clock(55m)
    tab = follow_link(mailed.id).type_and_enter("{mailed.code.upper_ascii()} ")
    expect_details(tab, "S-1", "2.4.1", "3.0.0")
    move_clock(6m)
    expect look(mailed).reply.status() == 403 and tab.press("Approve").reply.status() == 403
  })
}

// The library ignores punctuation in a code, so a right one may come with markup.
test "a code that's typed with markup is carried to the answer as text" {
  with_server(() => {
    world = set_up()
    mailed = mailed_code(world.tess, 5)
    tab = follow_link(mailed.id).type_and_enter(`"><!--&` + mailed.code)
    expect not tab.reply.body.contains("<!--") and tab.offers() == ["Approve", "Decline"]
    expect tab.press("Approve").reply.status() == 200
  })
}

test "the code that a look sends back isn't logged, or kept by a cache or for a retry" {
  with_server(() => {
    world = set_up()
    mailed = mailed_code(world.tess, 5)
    since = checkpoint()
    (owner, path) = (under_key(anonymous(), "look 1"), "/approve/{mailed.id}")
    reply = owner.post(path, "code={mailed.code}&answer=look", :form)
    expect reply.status() == 200 and reply.header("cache-control") == "no-store"
    expect reply.body.count(mailed.code) == 1
    expect owner.post(path, "code={mailed.code}&answer=approve", :form).status() == 200

    wait(10s)  // Some of the log is written a little later.
    since.check_places_reached([("a code", mailed.code[..])], "a code: nowhere")
  })
}
