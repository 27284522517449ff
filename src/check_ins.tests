import server/scenarios
import ./helpers { history_of, new_device, signed_in, with_server }

with scenarios

test "a check-in can raise the floor and the counter, but can't lower them" {
  with_server(() => {
    admin = signed_in("admin")
    device = new_device(admin, "S-1", "ann@example.com")
    expect helpers.check_in(device, 7, 40).body == `{"floor":7}`
    expect helpers.check_in(device, 8, 41).body == `{"floor":8}`
    expect helpers.check_in(device, 2, 3).body == `{"floor":8}`
    expect helpers.check_in(device, 8, -1).status() == 400

    shown = admin.get("/devices/S-1")
    expect shown.int_at("floor") == 8 and shown.int_at("security_counter") == 41
    expect history_of(admin, "S-1") == ["registered", "key_issued", "advanced"]
  })
}
