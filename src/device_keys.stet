// The keys that devices sign in with. A device has at most one, which is shown only once.
import json { Json }
import server/account { Password }
import server/api_keys_sql
import server/auth
import server/db { Tx }
import server/http { Request, Response }
import server/idempotency_sql
import server/members
import server/verbs { Verbs }
import ./database { accounts }
import ./device_state { Device }
import ./device_store
import ./devices { Serial }
import ./history { Event }
import ./staff { Admin }

pub fn add_routes(edit router: http.Router<Text>) {
  router.with(members.slow, group => group.write("POST /devices/:serial/key", replace_key))
  router.change("DELETE /devices/:serial/key", revoke_key)
}

data Confirmation is Json { password: Password }

// A key outlasts the session that makes it, so this asks for the admin's password again.
fn replace_key(admin: Admin, request: Request, serial: Serial, given: Confirmation) -> Response {
  caller = http.caller_of_staff(admin)
  members.confirm_caller(request, caller, given.password, accounts)
  idempotency_sql.write(request, caller, tx => {
    device = end_key(edit tx, serial)

    key = auth.new_prefixed_token("device_")
    options = api_keys_sql.Options { sessions: accounts.sessions() }
    rights = api_keys_sql.device_key_rights(serial)
    _ = api_keys_sql.add(edit tx, caller, serial, key, options, rights)
    history.record(edit tx, serial, device, Event { kind: :key_issued, staff_id: admin.id })
    http.json_with_token(201, "key", key)
  })
}

fn revoke_key(admin: Admin, edit tx: Tx, serial: Serial) {
  device = end_key(edit tx, serial)
  history.record(edit tx, serial, device, Event { kind: :key_revoked, staff_id: admin.id })
}

// Locks the key and then the device, as a check-in does, so that the two can't deadlock. Fails with
// 404 if there's no such device.
fn end_key(edit tx: Tx, serial: Str) -> Device {
  api_keys_sql.revoke_device_keys(edit tx, serial)
  device_store.lock(edit tx, serial).device
}
