// What has happened to each device. Entries are only ever added, and the database refuses any other
// change to them.
import json { Json }
import sql { Row }
import server/db { Page, Tx }
import server/members_sql
import server/tables
import ./device_state { Device, Verdict }

// `advanced` means that the device reported a higher floor or security counter, with no token.
pub type Kind =
  | registered
  | owner_changed
  | counter_corrected
  | key_issued
  | key_revoked
  | advanced
  | requested
  | declined
  | token_issued
  | token_collected
  | token_presented
  | cancelled

pub Kind is Json
pub Kind is Row

pub data Event {
  kind: Kind,
  staff_id: Text? = none,  // who did it, unless that was the device or its owner
  request_id: Int? = none,
  release: Int? = none,
  verdict: Verdict? = none,
}

// The last three fields are the device's, as the event left them.
pub data Entry is Json, Row {
  id: Int,
  at: Moment,
  kind: Kind,
  staff_name: Text?,
  request_id: Int?,
  release: Int?,
  verdict: Verdict?,
  owner: Text,
  floor: Int,
  security_counter: Int,
}

type Events {}
Events is tables.Shared { name = "event" }

// Call this in the transaction that made the change. It saves the staff member's name and not their
// id, so that the entry still says who they were once their account has been removed.
pub fn record(edit tx: Tx, serial: Str, device: Device, event: Event) {
  staff_name =
    tx.one<Text>("select name from {members_sql.member_names()} where id = {event.staff_id}")

  tx.execute("""
    insert into {Events.rows()}
      (serial, kind, staff_name, request_id, release, verdict, owner, floor, security_counter)
    values (
      {serial}, {event.kind}, {staff_name}, {event.request_id}, {event.release}, {event.verdict},
      {device.owner}, {device.floor}, {device.security_counter})
    """)
}

pub fn page(edit tx: Tx, serial: Str, wanted: db.PageRequest) -> Page<Entry> {
  tx.page<Entry>(Events.rows().where("serial = {serial}"), "id", wanted)
}
