// The steps by which an owner sees a request, and approves or declines it. approval_page.stet and
// approval_json.stet have the routes.
import sql { Row }
import server/db { Tx }
import server/http
import server/rate
import ./codes { Approval, Viewer }
import ./database
import ./device_state { Obstacle }
import ./device_store { Facts, given }
import ./history { Event }
import ./releases { Release }
import ./token_lifetime
import ./token_text { TextHash }

// The page and the JSON route share this limit.
pub type Approvals {}

pub Approvals is http.Limit {
  rate = rate.Rate { name: "approvals", n: 600, per: 1h, burst: 600 }
}

data Target is Row { id: Int, serial: Text, release: Int }

// A request's row never changes, so an answer finds the same device and release that a look did.
fn target_of(edit tx: Tx, request_id: Int) -> Target {
  tx.find<Target>(device_store.requests(), request_id) else fail device_state.request_closed()
}

pub data Preview {
  serial: Text,
  release: Release,
  floor: Int,
  release_at_floor: Release?,
  obstacle: Obstacle?,  // what approving it would be refused for
}

// What an answer to this request would apply to.
pub fn preview(edit tx: Tx, viewer: Viewer) -> Preview {
  target = target_of(edit tx, viewer.request_id)
  release = releases.find(edit tx, target.release) else panic("a release is never removed")
  device = device_store.find(edit tx, target.serial)
  Preview {
    serial: target.serial,
    release,
    floor: device.floor,
    release_at_floor: releases.find(edit tx, device.floor),
    obstacle: device.obstacle_to(release),
  }
}

pub data Granted { serial: Text, release: Release, security_counter: Int, expires_at: Moment }

// Turns the approved request into a token whose text has this hash.
pub fn issue(edit tx: Tx, approval: Approval, text_hash: TextHash, is_from_page: Bool) -> Granted {
  target = target_of(edit tx, approval.request_id)
  release = releases.hold(edit tx, target.release)
  expires_at = token_lifetime.end_after(database.now(edit tx))
  (_, saved) = device_store.update(
    edit tx,
    target.serial,
    Facts { release, approval },
    (state, facts) => state.issue(
      given(facts.approval),
      given(facts.release),
      text_hash,
      expires_at,
      is_from_page,
    ),
  )

  event = Event { kind: :token_issued, request_id: target.id, release: release.number }
  history.record(edit tx, target.serial, saved.device, event)
  Granted {
    serial: target.serial,
    release,
    security_counter: saved.device.security_counter,
    expires_at,
  }
}

// Closes the request whose code was entered, and returns its device's serial.
pub fn decline(edit tx: Tx, approval: Approval) -> Text {
  target = target_of(edit tx, approval.request_id)
  (_, saved) = device_store.update(
    edit tx,
    target.serial,
    (state, _) => state.decline(approval, target.release),
  )

  event = Event { kind: :declined, request_id: target.id, release: target.release }
  history.record(edit tx, target.serial, saved.device, event)
  target.serial
}
