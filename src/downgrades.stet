// The routes by which a technician asks for a downgrade, or cancels a device's.
import error
import json { Json }
import server/db { Tx }
import server/http { Accepted }
import server/rate
import server/repeats
import server/verbs { Verbs }
import ./codes
import ./device_store { Facts, given }
import ./devices { Serial }
import ./history { Event }
import ./releases { ReleaseNumber }
import ./staff { Technician }

pub fn add_routes(edit router: http.Router<Text>) {
  router.write("POST /devices/:serial/downgrades", ask)
  router.change("DELETE /devices/:serial/downgrades", cancel)
}

const request_rate = rate.Rate { name: "requests", n: 600, per: 1h, burst: 600 }

data NewRequest is Json { release: ReleaseNumber }
data Requested is Json { id: Int }

// Asking again finds the same request and mails another code. A repeat under the same idempotency
// key only gets the first id, but it queues a code too, since the first try may have failed between
// saving the request and queueing one. No code is sent for a request that has closed.
fn ask(
  technician: Technician,
  call: http.Request,
  serial: Serial,
  new: NewRequest,
) -> Accepted<Requested> {
  // Whatever failed in an earlier try, a 202 comes only once a code is queued for its request.
  claim if succeeds { codes.queue(_, result.value.id) returned _ }

  rate.enforce(request_rate, "{call.source()}")
  key = key_of_ask(technician, call, new)
  id = db.transaction(tx => {
    match tx.once(key, same => save_request(edit same, technician, serial, new.release)) {
      :first(request_id) | :repeat(request_id) => request_id
      :different => fail error.conflict("That key was for another ask.", code: "key_reused")
      :running => fail repeats.still_running()
    }
  })

  db.beside_the_request(() => codes.queue(call, id))
  Accepted(Requested { id })
}

// These are kept apart from the technician's other keys, so an ask never blocks a cancellation.
fn key_of_ask(technician: Technician, call: http.Request, new: NewRequest) -> repeats.Key? {
  text = try call.header("idempotency-key")
  if text.is_empty() { return none }
  whose: Text = "asks of {technician.id}"
  repeats.key(call, whose, text, compared: new, lifetime: 24h)
}

// Returns the id of the device's request for this release, which is opened unless one is waiting.
fn save_request(edit tx: Tx, technician: Technician, serial: Str, number: Int) -> Int {
  release = releases.hold(edit tx, number)
  new_id = device_store.new_request_id(edit tx)
  (request_id, saved) = device_store.update(
    edit tx,
    serial,
    Facts { release, new_id },
    (state, facts) => state.request(given(facts.release), given(facts.new_id).value),
  )

  event = Event { kind: :requested, staff_id: technician.id, request_id, release: release.number }
  history.record(edit tx, serial, saved.device, event)
  request_id
}

fn cancel(technician: Technician, edit tx: Tx, serial: Serial) {
  (_, saved) = device_store.update(edit tx, serial, (state, _) => state.cancel_downgrades())
  history.record(edit tx, serial, saved.device, Event { kind: :cancelled, staff_id: technician.id })
}
