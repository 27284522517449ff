// What an owner is mailed, and when. test/slow_relay.py tries a relay that's slow.
import server/scenarios {
  checkpoint, consistently, count_writes_containing, kill, run_command, set_peer, start, wait,
}
import ./helpers {
  cancel_downgrades, mailed_code, register_device, request_downgrade, restore, revoke_release,
  set_owner, set_up, signed_in, wait_for_mail, with_server,
}

with scenarios

test "the code goes to the owner alone, in a mail that names the device and the release" {
  with_server(() => {
    world = set_up()
    since = checkpoint()
    mailed = mailed_code(world.tess, 5)
    expect mailed.mail.contains("your device S-1 go back to firmware 2.4.1.")
    expect mailed.mail.contains("Request: {mailed.id}")
    expect since.places_reached(mailed.code) == [:mail("ann@example.com")]
    expect count_writes_containing(mailed.code) == 0

    entry = world.admin.get("/devices/S-1/history")
    expect entry.text_at("items.2.kind") == "requested" and entry.int_at("items.2.release") == 5
    expect entry.text_at("items.2.staff_name") == "tess"
  })
}

test "an owner at an IPv6 address is mailed their code" {
  with_server(() => {
    world = set_up()
    expect set_owner(world.admin, "S-1", "ann@[IPv6:2001:db8::1]").status() == 204
    expect mailed_code(world.tess, 5, owner: "ann@[IPv6:2001:db8::1]").approve().status() == 201
  })
}

test "with a PUBLIC_URL, the mail links to the page, and not with the code" {
  with_server(() => {
    world = set_up()
    plain = mailed_code(world.tess, 3)
    expect not plain.mail.contains("Link")
    expect plain.mail.body.replace("\r", "").contains("Code: {plain.code}\n\nWhoever has")

    for (setting, base) in [
      ("https://fw.maker.example/", "https://fw.maker.example"),
      ("http://[::1]:8080", "http://[::1]:8080"),
      ("https://maker.example/firmware/", "https://maker.example/firmware"),
    ] {
      start(["PUBLIC_URL={setting}"])
      mailed = mailed_code(world.tess, 5)
      lines = mailed.mail.body.lines()
      expect lines.has("Request: {mailed.id}") and lines.has("Code: {mailed.code}")
      expect lines.has("Link: {base}/approve/{mailed.id}")
      expect mailed.mail.body.count(mailed.code) == 1
    }
  })
}

test "a copy doesn't start unless PUBLIC_URL is an http or https address" {
  with_server(() => {
    for value in [
      "maker",
      "fw.maker.example:8080",
      "//fw.maker.example",
      "https://",
      "https:fw.maker.example",
      "ftp://fw.maker.example",
      "wss://fw.maker.example",
      "https://fw.maker.example:0",
      "https://ann@fw.maker.example",
      "https://fw.maker.example/?a=1",
      "https://fw.maker.example/#top",
    ] {
      ended = run_command("PORT=9001 PUBLIC_URL={value}")
      expect ended.exit_code == 2 and ended.stderr.contains("PUBLIC_URL")
    }
  })
}

test "asking over and over doesn't flood the owner" {
  with_server(() => {
    world = set_up()
    since = checkpoint()
    mails = List.filled_by(5, _ => mailed_code(world.tess, 5))
    sixth = request_downgrade(world.tess, 5)
    expect sixth.status() == 202 and sixth.int_at("id") == mails[0].id
    expect consistently(13m, () => since.outgoing_calls("MAIL").size == 5)

    // One more is allowed every 12 minutes.
    expect mailed_code(world.tess, 5).id == mails[0].id
    expect request_downgrade(world.tess, 5).status() == 202
    expect consistently(20s, () => since.outgoing_calls("MAIL").size == 6)
    expect mails[0].approve().status() == 201
  })
}

test "the limit on mails starts again with each request" {
  with_server(() => {
    world = set_up()
    since = checkpoint()
    ids = List.filled_by(6, _ => {
      mailed = mailed_code(world.tess, 5)
      expect cancel_downgrades(world.tess).status() == 204
      mailed.id
    })

    expect Set.of(ids).size == 6 and since.outgoing_calls("MAIL").size == 6
  })
}

// Takes `during`'s steps while the relay is down, and `afterwards`'s once it's back. Just one mail
// has to go out from then on, which is to Ann about release 5.
fn expect_one_mail_after_outage(during: fn(), afterwards: fn()) {
  set_peer("smtp", :down)
  during()
  since = checkpoint()
  set_peer("smtp", :ok)
  afterwards()
  expect wait_for_mail(since, patience: 1m).contains("firmware 2.4.1")
  expect consistently(1m, () => since.outgoing_calls("MAIL").size == 1)
}

test "a code waits out a mail outage and a restart, unless the device changes hands" {
  with_server(() => {
    world = set_up()
    _ = register_device(world.admin, "S-2", "bo@example.com")
    expect_one_mail_after_outage(
      during: () => {
        for serial in ["S-1", "S-2"] {
          expect request_downgrade(world.tess, 5, serial).status() == 202
        }

        _ = set_owner(world.admin, "S-2", "cy@example.com")
        kill()
      },
      afterwards: () => start([]),
    )
  })
}

test "a code that's waiting isn't mailed once its release is revoked" {
  with_server(() => {
    world = set_up()
    expect_one_mail_after_outage(
      during: () => {
        for release in [3, 5] {
          expect request_downgrade(world.tess, release).status() == 202
        }

        _ = revoke_release(world.admin, 3)
      },
      afterwards: () => {},
    )
  })
}

test "a code that's waiting isn't mailed after a cancellation, or a restore" {
  is_restored = each(false, true)
  with_server(() => {
    world = set_up()
    expect_one_mail_after_outage(
      during: () => {
        expect request_downgrade(world.tess, 3).status() == 202
        wait(5s)  // The first try fails in this time.
        if is_restored { restore() } else { _ = cancel_downgrades(world.tess) }
      },
      afterwards: () => { _ = mailed_code(signed_in("tess"), 5) },
    )
  })
}
