// The routes by which staff keep the record of devices and their owners.
import error
import json { Json }
import smtp
import server/db { Page, Tx }
import server/http
import server/owned
import server/verbs { Verbs }
import ./device_state { Counter, Device }
import ./device_store { Facts, given }
import ./history { Event }
import ./releases { ReleaseNumber }
import ./staff { Admin, Technician }

// A serial goes in paths and in mail, so it has no characters that would need escaping.
pub type Serial = Text where 1 <= it.size <= 100 and it.bytes.all(is_serial_byte)

fn is_serial_byte(byte: u8) -> Bool {
  byte.is_letter() or byte.is_digit() or byte is '-' | '_' | ':'
}

pub fn add_routes(edit router: http.Router<Text>) {
  router.change("POST /devices", register)
  router.query("GET /devices/:serial", show_device)
  router.query("GET /devices/:serial/history", show_history)
  router.change("PUT /devices/:serial/owner", change_owner)
  router.change("PUT /devices/:serial/counter", correct_counter)
}

data NewDevice is Json {
  serial: Serial,
  owner: Text,
  floor: ReleaseNumber,
  security_counter: Counter,
}

fn register(admin: Admin, edit tx: Tx, new: NewDevice) -> http.Response {
  device = Device {
    owner: owner_address(new.owner),
    owner_changes: 0,
    floor: new.floor,
    security_counter: new.security_counter,
  }

  device_store.add(edit tx, new.serial, device)
  history.record(edit tx, new.serial, device, Event { kind: :registered, staff_id: admin.id })
  http.empty(201)
}

data DeviceView is Json { serial: Text, owner: Text, floor: Int, security_counter: Int }

fn show_device(_: Technician, edit tx: Tx, serial: Serial) -> DeviceView {
  device = device_store.find(edit tx, serial)
  DeviceView {
    serial,
    owner: device.owner,
    floor: device.floor,
    security_counter: device.security_counter,
  }
}

fn show_history(
  _: Technician,
  edit tx: Tx,
  serial: Serial,
  paging: owned.Wanted<100>,
) -> Page<history.Entry> {
  _ = device_store.find(edit tx, serial)
  history.page(edit tx, serial, paging.page())
}

data NewOwner is Json { owner: Text }

fn change_owner(admin: Admin, edit tx: Tx, serial: Serial, new: NewOwner) {
  owner = owner_address(new.owner)
  (is_changed, saved) =
    device_store.update(edit tx, serial, (state, _) => state.change_owner(owner))
  if is_changed {
    history.record(edit tx, serial, saved.device, Event {
      kind: :owner_changed,
      staff_id: admin.id,
    })
  }
}

data NewCounter is Json { security_counter: Counter }

fn correct_counter(admin: Admin, edit tx: Tx, serial: Serial, new: NewCounter) {
  correction = device_store.correction_by(admin, new.security_counter)
  (is_changed, saved) = device_store.update(
    edit tx,
    serial,
    Facts { correction },
    (state, facts) => state.correct_counter(given(facts.correction).counter),
  )

  if is_changed {
    history.record(edit tx, serial, saved.device, Event {
      kind: :counter_corrected,
      staff_id: admin.id,
    })
  }
}

// Addresses are kept in lower case, so that another spelling doesn't count as another owner.
fn owner_address(text: Str) -> Text {
  // What's saved can be read back as an address, when there's a code to mail.
  claim if succeeds { smtp.Address.parse(result) is not none }

  owner = text.lower_ascii().replace("@[ipv6:", "@[IPv6:")  // That tag has only one spelling.
  _ = error.check_field("owner", smtp.Address.parse(owner), "must be an email address")
  owner
}
