// A technician asks for a downgrade, and the device's owner is mailed a code.
import json { Json }
import server/db
import server/http { Accepted }
import server/verbs { Verbs }
import ./codes
import ./device_store
import ./devices { Serial }
import ./history { Event }
import ./releases { ReleaseNumber }
import ./staff { Technician }

pub fn add_routes(edit router: http.Router<Text>) {
  router.write("POST /devices/:serial/downgrades", request_downgrade)
}

data NewRequest is Json { release: ReleaseNumber }
data Requested is Json { id: Int }

// Asking again finds the same request and mails another code. That's also the cure if this fails
// between saving the request and queueing its code, in which case the technician gets no 202.
fn request_downgrade(
  technician: Technician,
  call: http.Request,
  serial: Serial,
  new: NewRequest,
) -> Accepted<Requested> {
  id = db.transaction(tx => {
    release = releases.hold(edit tx, new.release)
    new_id = device_store.new_request_id(edit tx)
    (request_id, saved) =
      device_store.update(edit tx, serial, state => state.request(release, new_id))
    event = Event { kind: :requested, staff_id: technician.id, request_id, release: release.number }
    history.record(edit tx, serial, saved.device, event)
    request_id
  })

  codes.queue(call, id)
  Accepted(Requested { id })
}
