import server/scenarios
import ./helpers { try_login, with_server }

with scenarios

test "the first admin logs in with the password from the settings" {
  with_server(() => {
    expect try_login("admin", "the password of admin").int_at("role") == admin_role
    expect try_login("admin", "a wrong password").status() == 401
    expect try_login("nobody", "the password of admin").status() == 401
  })
}
