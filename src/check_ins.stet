// The one route that devices call.
import codec
import json { Json }
import sha256
import server/api_keys_sql
import server/db { Tx }
import server/http { SignedIn }
import server/rate
import server/verbs { Verbs }
import ./device_state { Counter, Report, Verdict }
import ./device_store { Facts }
import ./history { Event }
import ./releases { ReleaseNumber }

pub fn add_routes(edit router: http.Router<Text>) {
  router.with(http.Options { caller_kinds: ["device"] }, group => {
    group.change("POST /check-ins", check_in)
  })
}

// A check-in can add to the history, so this keeps a faulty device from filling the database.
const check_in_rate = rate.Rate { name: "check_ins", n: 600, per: 1h, burst: 600 }

// A caller who is within that rate.
check CallingDevice { by: SignedIn<Text> }

CallingDevice is verbs.Caller<Text> {
  checks = ["rate"]

  fn enter(by: SignedIn<Text>, _request: http.Request) { rate.enforce(check_in_rate, by.id) }

  fn admit(take by: SignedIn<Text>, _given: (), edit _tx: verbs.NoDatabase) -> CallingDevice {
    CallingDevice { by }
  }
}

data CheckIn is Json { floor: ReleaseNumber, security_counter: Counter, token: Text? }
data Answer is Json { floor: Int, verdict: Verdict? = none }

fn check_in(caller: CallingDevice, edit tx: Tx, sent: CheckIn) -> Answer {
  // The serial comes from the key, so a device can only ever speak for itself.
  serial = api_keys_sql.lock_device(edit tx, caller.by)
  report = Report { floor: sent.floor, security_counter: sent.security_counter }
  if sent.token is some(token) { return present_token(edit tx, serial, report, token) }

  (is_advance, saved) =
    device_store.update(edit tx, serial, (state, _) => state.take_report(report))
  if is_advance {
    history.record(edit tx, serial, saved.device, Event { kind: :advanced })
  }

  Answer { floor: saved.device.floor }
}

fn present_token(edit tx: Tx, serial: Str, report: Report, token: Str) -> Answer {
  hash = codec.hex(sha256.sha256(token))
  number = device_store.release_of_token(edit tx, serial, hash)
  release = if number is some(found) { some(releases.hold(edit tx, found)) } else { none }
  (verdict, saved) = device_store.update(edit tx, serial, Facts { release }, (state, facts) => {
    state.redeem(report, hash, facts.release)
  })

  request_id = saved.tokens.get(hash)?.request_id
  event = Event { kind: :token_presented, request_id, release: number, verdict }
  history.record(edit tx, serial, saved.device, event)
  Answer { floor: saved.device.floor, verdict }
}
