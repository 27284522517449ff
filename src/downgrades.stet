// A technician asks for a downgrade, and the device's owner enters the mailed code to get a token.
import codec
import error
import json { Json }
import settings
import sql { Row }
import client/new_token { NewToken }
import server/auth
import server/db { Tx }
import server/http { Accepted, Anyone }
import server/rate
import server/repeats
import server/verbs { Verbs }
import ./codes { Approval, Viewer }
import ./database
import ./device_state { Obstacle }
import ./device_store { Facts }
import ./devices { Serial }
import ./history { Event }
import ./releases { Release, ReleaseNumber }
import ./staff { Technician }

pub fn add_routes(edit router: http.Router<Text>) {
  router.write("POST /devices/:serial/downgrades", request_downgrade)
  router.change("DELETE /devices/:serial/downgrades", cancel_downgrades)

  // A token is never stored, so a retry can't be sent the same one.
  router.with(http.Options { sensitive: true }, group => {
    group.change("POST /downgrades/:id/approval", approve, key: :ignored)
  })
}

const request_rate = rate.Rate { name: "requests", n: 600, per: 1h, burst: 600 }

data NewRequest is Json { release: ReleaseNumber }
data Requested is Json { id: Int }

// Asking again finds the same request and mails another code. A repeat under the same idempotency
// key only gets the first id, but it queues a code too, since the first try may have failed between
// saving the request and queueing one. No code is sent for a request that has closed.
fn request_downgrade(
  technician: Technician,
  call: http.Request,
  serial: Serial,
  new: NewRequest,
) -> Accepted<Requested> {
  // Whatever failed in an earlier try, a 202 comes only once a code is queued for its request.
  claim if succeeds { codes.queue(_, result.value.id) returned _ }

  rate.enforce(request_rate, "{call.source()}")
  key = key_of_ask(technician, call, new)
  id = db.transaction(tx => {
    match tx.once(key, same => save_request(edit same, technician, serial, new.release)) {
      :first(request_id) | :repeat(request_id) => request_id
      :different => fail error.conflict("That key was for another ask.", code: "key_reused")
      :running => fail repeats.still_running()
    }
  })

  db.beside_the_request(() => codes.queue(call, id))
  Accepted(Requested { id })
}

// These are kept apart from the technician's other keys, so an ask never blocks a cancellation.
fn key_of_ask(technician: Technician, call: http.Request, new: NewRequest) -> repeats.Key? {
  text = try call.header("idempotency-key")
  if text.is_empty() { return none }
  whose: Text = "asks of {technician.id}"
  repeats.key(call, whose, text, compared: new, lifetime: 24h)
}

// Returns the id of the device's request for this release, which is opened unless one is waiting.
fn save_request(edit tx: Tx, technician: Technician, serial: Str, number: Int) -> Int {
  release = releases.hold(edit tx, number)
  new_id = device_store.new_request_id(edit tx)
  (request_id, saved) = device_store.update(
    edit tx,
    serial,
    Facts { release, new_id },
    (state, facts) => {
      Facts { release: some(held), new_id: some(unused), .. } = facts else panic("both were given")
      state.request(held, unused.value)
    },
  )

  event = Event { kind: :requested, staff_id: technician.id, request_id, release: release.number }
  history.record(edit tx, serial, saved.device, event)
  request_id
}

fn cancel_downgrades(technician: Technician, edit tx: Tx, serial: Serial) {
  (_, saved) = device_store.update(edit tx, serial, (state, _) => state.cancel_downgrades())
  history.record(edit tx, serial, saved.device, Event { kind: :cancelled, staff_id: technician.id })
}

// The page's answers count toward this too.
pub type Approvals {}

pub Approvals is http.Limit {
  rate = rate.Rate { name: "approvals", n: 600, per: 1h, burst: 600 }
}

pub data Policy { token_lifetime: Duration }

pub fn policy_from_settings() -> Policy {
  seconds = settings.int("TOKEN_SECONDS", min: 1, max: 31_536_000) else (14 * 86_400)
  Policy { token_lifetime: Duration.from_seconds(seconds) }
}

data Entered is Json { code: Text }

data Issued is Json { serial: Text, release: Int, security_counter: Int, expires_at: Moment }

// The code is checked first, so that nobody without one can learn anything about a request.
fn approve(_: Anyone<Approvals>, edit tx: Tx, id: Int, entered: Entered) -> http.Response {
  // Every call has its code checked, and a wrong one gets that check's refusal and no other reply.
  claim codes.use_up(_, id, entered.code) called
  claim every codes.use_up failed refusal { fails error.Error(sent) and identical(sent, refusal) }

  approval = codes.use_up(edit tx, id, entered.code)
  token = new_token()
  granted = issue(edit tx, approval, codec.hex(token.hash), is_from_page: false)
  issued = Issued {
    serial: granted.serial,
    release: granted.release.number,
    security_counter: granted.security_counter,
    expires_at: granted.expires_at,
  }

  http.json(201, json.encode(issued)).with_token("token", token)
}

pub fn new_token() -> NewToken { auth.new_prefixed_token("downgrade_") }

data Target is Row { id: Int, serial: Text, release: Int }

// A request's row never changes, so an answer finds the same device and release that a look did.
fn target_of(edit tx: Tx, request_id: Int) -> Target {
  tx.find<Target>(device_store.requests(), request_id) else fail device_state.request_closed()
}

pub data Preview {
  serial: Text,
  release: Release,
  floor: Int,
  release_at_floor: Release?,
  obstacle: Obstacle?,  // what approving it would be refused for
}

// What an answer to this request would apply to.
pub fn preview(edit tx: Tx, viewer: Viewer) -> Preview {
  target = target_of(edit tx, viewer.request_id)
  release = releases.find(edit tx, target.release) else panic("a release is never removed")
  device = device_store.find(edit tx, target.serial)
  Preview {
    serial: target.serial,
    release,
    floor: device.floor,
    release_at_floor: releases.find(edit tx, device.floor),
    obstacle: device.obstacle_to(release),
  }
}

pub data Granted { serial: Text, release: Release, security_counter: Int, expires_at: Moment }

// Turns the approved request into a token that has this hash.
pub fn issue(edit tx: Tx, approval: Approval, hash: Str, is_from_page: Bool) -> Granted {
  target = target_of(edit tx, approval.request_id)
  release = releases.hold(edit tx, target.release)
  expires_at = database.now(edit tx) + settings.Given<Policy>.get().token_lifetime
  (_, saved) = device_store.update(
    edit tx,
    target.serial,
    Facts { release, approval },
    (state, facts) => {
      Facts { release: some(held), approval: some(approved), .. } =
        facts else panic("both were given")
      state.issue(approved, held, hash, expires_at, is_from_page)
    },
  )

  event = Event { kind: :token_issued, request_id: target.id, release: release.number }
  history.record(edit tx, target.serial, saved.device, event)
  Granted {
    serial: target.serial,
    release,
    security_counter: saved.device.security_counter,
    expires_at,
  }
}

// Closes the request whose code was entered, and returns its device's serial.
pub fn decline(edit tx: Tx, approval: Approval) -> Text {
  target = target_of(edit tx, approval.request_id)
  (_, saved) = device_store.update(
    edit tx,
    target.serial,
    (state, _) => state.decline(approval, target.release),
  )

  event = Event { kind: :declined, request_id: target.id, release: target.release }
  history.record(edit tx, target.serial, saved.device, event)
  target.serial
}
