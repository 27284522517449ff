// What's known about one device, and each change that can be made to it. Nothing here reads the
// database: device_store.stet locks, loads and saves a State.
import sql { Row }
import ./releases { ReleaseNumber }

pub type Counter = Int where it >= 0

pub data Device {
  owner: Text,  // the email address of the owner of record
  owner_changes: Int,
  floor: ReleaseNumber,
  security_counter: Counter,  // the highest that it has ever reported
}

pub Device is Row

pub data State { device: Device }

// Returns false if they own it already.
pub fn State.change_owner(edit self, owner: Str) -> Bool {
  claim @device.owner == owner and result == (old @device.owner != owner)

  if @device.owner == owner { return false }
  @device.owner = owner
  @device.owner_changes += 1
  true
}

// What a device says of itself when it checks in.
pub data Report { floor: ReleaseNumber, security_counter: Counter }

// A report can only raise the floor or the counter, so a late or replayed one undoes nothing.
// Returns whether it raised either.
pub fn State.take_report(edit self, report: Report) -> Bool {
  claim @device.floor == max(old @device.floor, report.floor)
  claim @device.security_counter == max(old @device.security_counter, report.security_counter)

  is_advance = report.floor > @device.floor or report.security_counter > @device.security_counter
  @device.floor = max(@device.floor, report.floor)
  @device.security_counter = max(@device.security_counter, report.security_counter)
  is_advance
}
