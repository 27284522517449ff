// How long a token lasts.
import time
import server/scenarios { move_clock, run_command, start, wait }
import ./helpers {
  fortnight, history_of, mailed_code, new_device, present, set_up, signed_in, under_key,
  with_server,
}

with scenarios

test "the approval says that a token ends 14 days after its issue" {
  with_server(() => {
    world = set_up()
    mailed = mailed_code(world.tess, 5)
    move_clock(30m)
    issued = mailed.approve()
    at = world.tess.get("/devices/S-1/history").text_at("items.3.at")
    expect issued.text_at("expires_at")
      == "{(time.parse(at) else panic("it's a time")) + fortnight}"
  })
}

test "a token expires, but the retry of one that was honored in time doesn't" {
  with_server(() => {
    world = set_up()
    (used, unused) = (world.new_token(5), world.new_token(3))
    retrying = under_key(world.device, "check-in 1")
    move_clock(fortnight - 1m)
    expect present(retrying, used).body == `{"floor":5,"verdict":"honored"}`
    move_clock(1m)
    expect present(retrying, used).body == `{"floor":5,"verdict":"honored"}`
    expect present(world.device, unused, floor: 9).body == `{"floor":9,"verdict":"expired"}`

    expect history_of(signed_in("admin"))[6..] == ["honored", "refused: expired"]
  })
}

test "TOKEN_SECONDS sets the lifetime of new tokens, and never moves an old one's end" {
  with_server(() => {
    world = set_up()
    other = new_device(world.admin, "S-2", "ann@example.com")
    earlier = world.new_token(3)
    start(["TOKEN_SECONDS=5"])
    unused = mailed_code(world.tess, 5, "S-2").approve().text_at("token")
    (used, retrying) = (world.new_token(5), under_key(world.device, "check-in 1"))
    expect present(retrying, used).body == `{"floor":5,"verdict":"honored"}`

    wait(6s)
    expect present(retrying, used).body == `{"floor":5,"verdict":"honored"}`
    expect present(other, unused).body == `{"floor":7,"verdict":"expired"}`
    expect present(world.device, earlier, floor: 5).body == `{"floor":3,"verdict":"honored"}`

    start(["TOKEN_SECONDS="])
    expect present(other, unused).body == `{"floor":7,"verdict":"expired"}`
    expect present(other, unused, counter: 41).text_at("verdict") == "counter_advanced"
    expect world.tess.get("/devices/S-2").int_at("security_counter") == 41
  })
}

test "TOKEN_SECONDS is a whole number from 1 to 31536000" {
  with_server(() => {
    world = set_up()
    for value in ["0", "soon", "-1", "1.5", "5s", "31536001", "99999999999999999999"] {
      ended = run_command("PORT=9001 TOKEN_SECONDS={value}")
      expect ended.exit_code == 2 and ended.stderr.contains("TOKEN_SECONDS")
    }

    for seconds in [1, 31_536_000] {
      start(["TOKEN_SECONDS={seconds}"])
      issued = mailed_code(world.tess, 5).approve()
      expect issued.is_time_near("expires_at", Duration.from_seconds(seconds))
    }
  })
}
