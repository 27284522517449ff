// Every scene in which callers act at the same time.
import tasks
import server/scenarios { start, start_command, wait }
import ./helpers {
  cancel_downgrades, check_in, collect, history_of, issue_key, mailed_code, post_technician,
  present, register_device, request_downgrade, revoke_release, set_counter, set_owner, set_up,
  signed_in, start_copy, try_login, under_key, with_key, with_root, with_server,
}

with scenarios

// --- Asking and answering ---

test "repeats that race their first try and a cancellation ask once" {
  with_server(() => {
    world = set_up()
    retrying = under_key(world.tess, "ask 1")
    (replies, _) = simulate(only: [], () => {
      tasks.all(
        () => tasks.map_index(3, _ => request_downgrade(retrying, 5)),
        () => cancel_downgrades(world.tess),
      )
    })

    for reply in replies {
      expect reply.status() == 202 and reply.body == replies[0].body
    }

    expect history_of(world.tess)[2..].sorted() == ["cancelled", "requested"]
  })
}

test "a look that races an answer, and another look, never gets in its way" {
  with_server(() => {
    world = set_up()
    mailed = mailed_code(world.tess, 5)
    (first, approved, second) = simulate(only: [], () => {
      tasks.all(
        () => mailed.answer("look"),
        () => mailed.answer("approve"),
        () => mailed.answer("look"),
      )
    })

    // It's 409 if the answer comes between checking the code and reading the request.
    for reply in [first, second] { expect reply.status() is 200 | 403 | 409 }
    expect approved.status() == 200
      and history_of(world.admin)[2..] == ["requested", "token_issued"]
  })
}

test "two codes for one request that are entered at once get one token" {
  with_server(() => {
    world = set_up()
    both = [mailed_code(world.tess, 5), mailed_code(world.tess, 5)]
    statuses = simulate(only: [], () => tasks.map_index(2, at => both[at].approve().status()))
    expect statuses.sorted() == [201, 403]
  })
}

test "a code that's entered on the page and as JSON at once gets one token" {
  with_server(() => {
    world = set_up()
    mailed = mailed_code(world.tess, 5)
    statuses = simulate(only: [], () => {
      tasks.all(() => mailed.answer("approve").status(), () => mailed.approve().status())
    })

    expect statuses == (200, 403) or statuses == (403, 201)
    expect history_of(world.admin)[2..] == ["requested", "token_issued"]
  })
}

test "of an approval and a decline that are sent at once, only one counts" {
  with_server(() => {
    world = set_up()
    (first, second) = (mailed_code(world.tess, 5), mailed_code(world.tess, 5))
    statuses = simulate(only: [], () => {
      tasks.all(() => first.answer("approve").status(), () => second.answer("decline").status())
    })

    ending = (statuses, copy history_of(world.admin)[4..])
    expect ending == ((200, 403), ["token_issued"]) or ending == ((403, 200), ["declined"])
  })
}

test "of two approvals on the page at once, only the later one's token is left" {
  with_server(() => {
    world = set_up()
    both = [mailed_code(world.tess, 5), mailed_code(world.tess, 3)]
    statuses =
      simulate(only: [], () => tasks.map_index(2, at => both[at].answer("approve").status()))
    expect statuses == [200, 200]

    later = world.tess.get("/devices/S-1/history").int_at("items.5.release")
    expect present(world.device, collect(world.device).text_at("token")).int_at("floor") == later
    expect check_in(world.device, 7).body == `{"floor":7}`
  })
}

test "a code that races a sale or a cancellation never gets a token that works" {
  is_sold = each(true, false)
  head_start = each(0ms, 20ms, 100ms)  // An approval takes longer, so it seldom wins without one.
  with_server(() => {
    world = set_up()
    mailed = mailed_code(world.tess, 5)
    (approved, _) = simulate(only: [], () => {
      tasks.all(
        () => mailed.approve(),
        () => {
          wait(head_start)
          if is_sold {
            set_owner(world.admin, "S-1", "bo@example.com")
          } else {
            cancel_downgrades(world.tess)
          }
        },
      )
    })

    if approved.status() == 201 {
      verdict = present(world.device, approved.text_at("token")).text_at("verdict")
      expect verdict == if is_sold { "owner_changed" } else { "cancelled" }
    } else {
      expect approved.text_at("code") == "request_closed"
    }
  })
}

test "once a revocation has been answered, no token is issued or honored" {
  with_server(() => {
    world = set_up()
    (token, mailed) = (world.new_token(3), mailed_code(world.tess, 3))
    (_, _, at_revocation) = simulate(only: [], () => {
      tasks.all(
        () => present(world.device, token),
        () => mailed.approve(),
        () => {
          expect revoke_release(world.admin, 3).status() == 204
          history_of(world.admin)
        },
      )
    })

    for outcome in history_of(world.admin)[at_revocation.size..] {
      expect outcome == "refused: release_revoked"
    }
  })
}

// --- Collecting ---

test "of three texts that are collected at once, one is honored" {
  with_server(() => {
    world = set_up()
    world.approve_on_page(5)
    replies = simulate(only: [], () => tasks.map_index(3, _ => collect(world.device)))
    expect replies
        .map(reply => present(world.device, reply.text_at("token")).text_at("verdict"))
        .sorted()
      == ["honored", "unknown_token", "unknown_token"]
  })
}

test "a collection that races a check-in never gets the token honored twice" {
  with_server(() => {
    world = set_up()
    world.approve_on_page(5)
    token = collect(world.device).text_at("token")
    (presented, collected) = simulate(only: [], () => {
      tasks.all(() => present(world.device, token), () => collect(world.device))
    })

    if collected.status() == 204 {
      expect presented.text_at("verdict") == "honored"
    } else {
      expect presented.text_at("verdict") == "unknown_token"
      expect present(world.device, collected.text_at("token")).text_at("verdict") == "honored"
    }
  })
}

test "a collection that races a cancellation never gets a token that works" {
  with_server(() => {
    world = set_up()
    world.approve_on_page(5)
    (collected, _) = simulate(only: [], () => {
      tasks.all(() => collect(world.device), () => cancel_downgrades(world.tess))
    })

    if collected.status() != 204 {
      expect present(world.device, collected.text_at("token")).body
        == `{"floor":7,"verdict":"cancelled"}`
    }

    expect collect(world.device).status() == 204
  })
}

// --- Presenting ---

test "a token that's presented three times at once is honored once" {
  with_server(() => {
    world = set_up()
    token = world.new_token(5)
    replies = simulate(only: [], () => tasks.map_index(3, _ => present(world.device, token)))
    expect replies.map(reply => reply.text_at("verdict")).sorted()
      == ["already_used", "already_used", "honored"]
  })
}

test "a retry that races its first try gets the same answer, and the token is spent once" {
  with_server(() => {
    world = set_up()
    token = world.new_token(5)
    retrying = under_key(world.device, "check-in 1")
    replies = simulate(only: [], () => tasks.map_index(3, _ => present(retrying, token)))
    for reply in replies { expect reply.body == `{"floor":5,"verdict":"honored"}` }
    expect history_of(world.admin)[4..] == ["honored"]
  })
}

test "a report of the old floor that races a token never gets it honored twice" {
  with_server(() => {
    world = set_up()
    (token, retrying) = (world.new_token(5), under_key(world.device, "check-in 1"))
    (presented, reported) = simulate(only: [], () => {
      tasks.all(() => present(retrying, token), () => check_in(world.device, 7, 40))
    })

    expect presented.body == `{"floor":5,"verdict":"honored"}` and reported.body == `{"floor":7}`
    ending = (
      copy history_of(world.admin)[4..],
      world.floor(),
      present(retrying, token).text_at("verdict"),
    )
    expect ending == (["honored"], 5, "honored")
      or ending == (["honored", "advanced"], 7, "already_used")
    expect present(world.device, token).text_at("verdict") == "already_used"
  })
}

test "a token that races a higher counter is honored only if it came first" {
  with_server(() => {
    world = set_up()
    token = world.new_token(5)
    _ = simulate(only: [], () => {
      tasks.all(() => present(world.device, token), () => check_in(world.device, 0, 41))
    })

    ending = (copy history_of(world.admin)[4..], world.floor())
    expect ending == (["honored", "advanced"], 5)
      or ending == (["advanced", "refused: counter_advanced"], 7)
  })
}

test "a token that races a change of owner is honored only if it came first" {
  with_server(() => {
    world = set_up()
    token = world.new_token(5)
    _ = simulate(only: [], () => {
      tasks.all(
        () => present(world.device, token),
        () => set_owner(world.admin, "S-1", "bo@example.com"),
      )
    })

    ending = (copy history_of(world.admin)[4..], world.floor())
    expect ending == (["honored", "owner_changed"], 5)
      or ending == (["owner_changed", "refused: owner_changed"], 7)
  })
}

test "a token that races a correction is honored only if it came first" {
  with_server(() => {
    world = set_up()
    token = world.new_token(5)
    _ = simulate(only: [], () => {
      tasks.all(() => present(world.device, token), () => set_counter(world.admin, "S-1", 39))
    })

    // A check-in that comes second raises the counter again.
    counter = world.admin.get("/devices/S-1").int_at("security_counter")
    ending = (copy history_of(world.admin)[4..], world.floor(), counter)
    expect ending == (["honored", "counter_corrected"], 5, 39)
      or ending == (["counter_corrected", "refused: counter_corrected"], 7, 40)
  })
}

test "a token that races a cancellation is honored only if it came first" {
  with_server(() => {
    world = set_up()
    token = world.new_token(5)
    _ = simulate(only: [], () => {
      tasks.all(() => present(world.device, token), () => cancel_downgrades(world.tess))
    })

    ending = (copy history_of(world.admin)[4..], world.floor())
    expect ending == (["honored", "cancelled"], 5)
      or ending == (["cancelled", "refused: cancelled"], 7)
  })
}

test "a token that races a decline is honored only if it came first" {
  with_server(() => {
    world = set_up()
    (token, mailed) = (world.new_token(5), mailed_code(world.tess, 5))
    _ = simulate(only: [], () => {
      tasks.all(() => present(world.device, token), () => mailed.answer("decline"))
    })

    ending = (copy history_of(world.admin)[5..], world.floor())
    expect ending == (["honored", "declined"], 5)
      or ending == (["declined", "refused: cancelled"], 7)
  })
}

// --- Keys and admins ---

test "of two keys that are issued at once, only one works" {
  with_server(() => {
    admin = signed_in("admin")
    _ = register_device(admin, "S-1", "ann@example.com")
    keys = tasks.map_index(2, _ => issue_key(admin, "S-1").text_at("key"))
    expect keys.map(key => check_in(with_key("S-1", key)).status()).sorted() == [200, 401]
  })
}

type Write = counter | technician | key | request

test "a write that began before its admin was removed isn't saved" {
  write = each(Write.all)
  with_server(() => {
    world = set_up()
    slow = world.admin.with_slow_body(4s)
    (reply, _) = tasks.all(
      () => match write {
        :counter => set_counter(slow, "S-1", 4)
        :technician => post_technician(slow, "tom")
        :key => issue_key(slow, "S-1")
        :request => request_downgrade(slow, 5)
      },
      () => {
        wait(1s)
        start_copy("{with_root} REMOVE_ADMIN=admin")
      },
    )

    // That's how the library drops a request whose caller has gone by the time its body arrives.
    expect reply.status() == 503 and reply.contains("nothing was done")
    expect history_of(world.tess) == ["registered", "key_issued"]
    expect try_login("tom", "the password of tom").status() == 401
  })
}

test "two copies that would remove the last two admins at once leave one" {
  with_server(() => {
    start(["ADMIN_NAME=root", "ADMIN_PASSWORD=the password of root"])
    exit_codes = simulate(only: [], () => {
      copies = [
        start_command("PORT=9001 REMOVE_ADMIN=admin"),
        start_command("PORT=9002 REMOVE_ADMIN=root"),
      ]
      copies.map(started => started.wait_for_exit(10s))
    })

    statuses = ["admin", "root"].map(name => try_login(name, "the password of {name}").status())
    ending = (statuses, exit_codes)
    expect ending == ([401, 200], [none, 2]) or ending == ([200, 401], [2, none])
  })
}
