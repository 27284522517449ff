// What's known about one device, and each change that can be made to it. Nothing here reads the
// database: device_store.stet locks, loads and saves a State.
import sql { Row }
import ./releases { ReleaseNumber }

pub type Counter = Int where it >= 0

pub data Device {
  owner: Text,  // the email address of the owner of record
  owner_changes: Int,
  floor: ReleaseNumber,
  security_counter: Counter,  // the highest that it has ever reported
}

pub Device is Row

pub data State { device: Device }

// Returns false if they own it already.
pub fn State.change_owner(edit self, owner: Str) -> Bool {
  claim @device.owner == owner and result == (old @device.owner != owner)

  if @device.owner == owner { return false }
  @device.owner = owner
  @device.owner_changes += 1
  true
}
