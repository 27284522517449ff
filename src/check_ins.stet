// The route by which a device reports its floor and counter, and presents a token.
import json { Json }
import server/api_keys_sql
import server/db { Tx }
import server/http { Response }
import server/idempotency_sql
import server/verbs { Verbs }
import ./calling_device { CallingDevice }
import ./database
import ./device_state { Counter, Device, Report, State, Verdict }
import ./device_store { Facts, given }
import ./history { Event }
import ./releases { ReleaseNumber }
import ./token_search { Presented }

pub fn add_routes(edit router: http.Router<Text>) {
  router.with(http.Options { caller_kinds: ["device"] }, group => {
    group.write("POST /check-ins", receive_check_in)
  })
}

data CheckIn is Json { floor: ReleaseNumber, security_counter: Counter, token: Text? }
data CheckInReply is Json { floor: Int, verdict: Verdict? = none, token_waiting: Bool? = none }

// The reply leaves the field out unless it's true.
fn token_waiting(edit tx: Tx, saved: State, report: Report) -> Bool? {
  waiting = try token_search.find_waiting(edit tx, saved)
  if saved.announces(waiting.id, waiting.release, waiting.now, report) { true } else { none }
}

fn CheckInReply.to_response(self) -> Response { http.json(200, json.encode(self)) }

// A retry under the same idempotency key gets the first reply, unless that was `honored`. That one
// lets the device lower its floor, so it's checked against the record as it is now.
fn receive_check_in(caller: CallingDevice, request: http.Request, sent: CheckIn) -> Response {
  // It sends a first reply, a kept one that doesn't say `honored`, or what `take_retry` decided.
  claim if succeeds {
    (any idempotency_sql.write<Text> returned first {
      identical(result, first)
        and (not first.is_repeat
          or first.status != 200
          or reply_in(first) is some(kept) and kept.verdict != :honored)
    })
      or any take_retry(_, _, token, _) returned reply {
        sent.token == some(token)
          and any CheckInReply.to_response(shown) returned made {
            shown == reply and identical(result, made)
          }
      }
  }

  // A retry never gives a device a floor above the one that it reports.
  claim every take_retry returned reply {
    if reply.verdict == :honored { reply.floor <= sent.floor }
  }

  response = idempotency_sql.write(request, caller.by, tx => {
    take_check_in(edit tx, caller, sent).to_response().any_repeat()
  })

  if not response.is_repeat or not says_honored(response) { return response }
  token = sent.token else panic("only a check-in with a token is honored")
  reply = db.beside_the_request(
    () => db.transaction(tx => take_retry(edit tx, caller, token, sent.floor))
  )
  reply.to_response()
}

fn says_honored(response: Response) -> Bool {
  if response.status != 200 { return false }
  reply = reply_in(response) else panic("a check-in's 200 is a CheckInReply")
  reply.verdict == :honored
}

fn reply_in(response: Response) -> CheckInReply? {
  body = try response.bytes()
  json.try_decode<CheckInReply>(try body.utf8())
}

fn take_check_in(edit tx: Tx, caller: CallingDevice, sent: CheckIn) -> CheckInReply {
  // Any token is judged, as the calling device's and with the floor and counter that it sent.
  // Without one, those are still taken.
  claim if succeeds {
    if sent.token is some(token) {
      any present_token(_, serial, report, judged) returned reply {
        api_keys_sql.lock_device returned serial
          and report == Report { floor: sent.floor, security_counter: sent.security_counter }
          and judged == token
          and result == reply
      }
    } else {
      result.verdict is none
        and any State.take_report(_, report) returned _ {
          report == Report { floor: sent.floor, security_counter: sent.security_counter }
        }
    }
  }

  // The serial comes from the key, so a device can only ever speak for itself.
  serial = api_keys_sql.lock_device(edit tx, caller.by)
  report = Report { floor: sent.floor, security_counter: sent.security_counter }
  if sent.token is some(token) { return present_token(edit tx, serial, report, token) }

  (is_advance, saved) =
    device_store.update(edit tx, serial, (state, _) => state.take_report(report))
  if is_advance {
    history.record(edit tx, serial, saved.device, Event { kind: :advanced })
  }

  CheckInReply { floor: saved.device.floor, token_waiting: token_waiting(edit tx, saved, report) }
}

fn present_token(edit tx: Tx, serial: Str, report: Report, token: Str) -> CheckInReply {
  // The reply is what `judge` decided, and it's in this device's history.
  claim if succeeds { is_in_history(serial, result) }
  claim if succeeds {
    any State.judge(_, judged, id, release, _) returned verdict {
      any token_search.find_presented(_, holder, text) returned found {
        judged == report
          and holder == serial
          and text == token
          and id == found?.id
          and release == found?.release
          and result.verdict == verdict
      }
    }
  }

  claim if succeeds {
    any device_store.update<Verdict>(_, changed, _, _) returned (verdict, saved) {
      changed == serial and result.floor == saved.device.floor and result.verdict == verdict
    }
  }

  found = token_search.find_presented(edit tx, serial, token)
  now = database.now(edit tx)
  (verdict, saved) = device_store.update(
    edit tx,
    serial,
    Facts { release: found?.release, now },
    (state, facts) => state.judge(report, found?.id, facts.release, given(facts.now)),
  )

  record_verdict(edit tx, serial, saved.device, found, verdict)
  CheckInReply {
    floor: saved.device.floor,
    verdict,
    token_waiting: token_waiting(edit tx, saved, report),
  }
}

// The report isn't taken again, since it's from before the downgrade and would undo that in the
// record. The history has the first reply already, so only a refusal is added to it.
fn take_retry(edit tx: Tx, caller: CallingDevice, token: Str, reported_floor: Int) -> CheckInReply {
  // A retry never sends a device below its recorded floor, or past a higher counter, a correction,
  // a new owner, a revocation or a later check-in.
  claim if succeeds and result.verdict == :honored {
    any device_store.lock(_, serial) returned state {
      any token_search.find_presented(_, holder, text) returned some(found) {
        api_keys_sql.lock_device returned serial
          and holder == serial
          and text == token
          and state.spending_stands(found.id, found.release)
          and state.tokens.get(found.id) is some(spent)
          and spent.is_spent
          and result.floor == spent.release
          and result.floor >= state.device.floor
          and state.device.security_counter <= spent.security_counter
          and state.device.counter_corrections == spent.counter_corrections
          and state.device.owner_changes == spent.owner_changes
          and not found.release.is_revoked
      }
    }
  }

  claim if succeeds and result.verdict != :honored {
    any api_keys_sql.lock_device returned serial { is_in_history(serial, result) }
  }

  serial = api_keys_sql.lock_device(edit tx, caller.by)
  found = token_search.find_presented(edit tx, serial, token)
  state = device_store.lock(edit tx, serial)

  // The saved reply may be from an earlier build, which didn't compare these floors.
  if found is some(spent)
      and state.spending_stands(spent.id, spent.release)
      and state.device.floor <= reported_floor {
    return CheckInReply { floor: state.device.floor, verdict: :honored }
  }

  record_verdict(edit tx, serial, state.device, found, :already_used)
  CheckInReply { floor: state.device.floor, verdict: :already_used }
}

fn record_verdict(edit tx: Tx, serial: Str, device: Device, found: Presented?, verdict: Verdict) {
  history.record(edit tx, serial, device, Event {
    kind: :token_presented,
    request_id: found?.request_id,
    release: found?.release.number,
    verdict,
  })
}

spec fn is_in_history(serial: Str, reply: CheckInReply) -> Bool {
  any history.record(_, recorded_for, device, event) returned _ {
    recorded_for == serial
      and event.kind == :token_presented
      and event.verdict == reply.verdict
      and device.floor == reply.floor
  }
}
