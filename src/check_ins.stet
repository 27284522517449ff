// The route by which a device reports its floor and counter, and presents a token.
import json { Json }
import server/api_keys_sql
import server/db { Tx }
import server/http { Response }
import server/idempotency_sql
import server/verbs { Verbs }
import ./calling_device { CallingDevice }
import ./database
import ./device_state { Counter, Report, State, Verdict }
import ./device_store { Facts }
import ./history { Event }
import ./releases { ReleaseNumber }
import ./token_search

pub fn add_routes(edit router: http.Router<Text>) {
  router.with(http.Options { caller_kinds: ["device"] }, group => {
    group.write("POST /check-ins", check_in)
  })
}

data CheckIn is Json { floor: ReleaseNumber, security_counter: Counter, token: Text? }
data Answer is Json { floor: Int, verdict: Verdict? = none, token_waiting: Bool? = none }

// The reply leaves the field out unless it's true.
fn token_waiting(edit tx: Tx, saved: State, report: Report) -> Bool? {
  waiting = try token_search.find_waiting(edit tx, saved)
  if saved.announces(waiting.id, waiting.release, waiting.now, report) { true } else { none }
}

fn Answer.to_response(self) -> Response { http.json(200, json.encode(self)) }

// A retry under the same idempotency key gets the first reply, unless that was `honored`. That one
// lets the device lower its floor, so it's checked against the record as it is now.
fn check_in(caller: CallingDevice, request: http.Request, sent: CheckIn) -> Response {
  // It sends a first reply, a kept one that doesn't say `honored`, or what `take_retry` decided.
  claim if succeeds {
    (any idempotency_sql.write<Text> returned first {
      identical(result, first)
        and (not first.is_repeat
          or first.status != 200
          or answer_in(first) is some(kept) and kept.verdict != :honored)
    })
      or any take_retry(_, _, token, _) returned answer {
        sent.token == some(token)
          and any Answer.to_response(shown) returned made {
            shown == answer and identical(result, made)
          }
      }
  }

  // A retry never gives a device a floor above the one that it reports.
  claim every take_retry returned answer {
    if answer.verdict == :honored { answer.floor <= sent.floor }
  }

  reply = idempotency_sql.write(request, caller.by, tx => {
    take_check_in(edit tx, caller, sent).to_response().any_repeat()
  })

  if not reply.is_repeat or not says_honored(reply) { return reply }
  token = sent.token else panic("only a check-in with a token is honored")
  answer = db.beside_the_request(
    () => db.transaction(tx => take_retry(edit tx, caller, token, sent.floor))
  )
  answer.to_response()
}

fn says_honored(reply: Response) -> Bool {
  if reply.status != 200 { return false }
  answer = answer_in(reply) else panic("a check-in's 200 is an Answer")
  answer.verdict == :honored
}

fn answer_in(reply: Response) -> Answer? {
  body = try reply.bytes()
  json.try_decode<Answer>(try body.utf8())
}

fn take_check_in(edit tx: Tx, caller: CallingDevice, sent: CheckIn) -> Answer {
  // Any token is judged, as the calling device's and with the floor and counter that it sent.
  // Without one, those are still taken.
  claim if succeeds {
    if sent.token is some(token) {
      any present_token(_, serial, report, judged) returned answer {
        api_keys_sql.lock_device returned serial
          and report == Report { floor: sent.floor, security_counter: sent.security_counter }
          and judged == token
          and result == answer
      }
    } else {
      result.verdict is none
        and any State.take_report(_, report) returned _ {
          report == Report { floor: sent.floor, security_counter: sent.security_counter }
        }
    }
  }

  // The serial comes from the key, so a device can only ever speak for itself.
  serial = api_keys_sql.lock_device(edit tx, caller.by)
  report = Report { floor: sent.floor, security_counter: sent.security_counter }
  if sent.token is some(token) { return present_token(edit tx, serial, report, token) }

  (is_advance, saved) =
    device_store.update(edit tx, serial, (state, _) => state.take_report(report))
  if is_advance {
    history.record(edit tx, serial, saved.device, Event { kind: :advanced })
  }

  Answer { floor: saved.device.floor, token_waiting: token_waiting(edit tx, saved, report) }
}

fn present_token(edit tx: Tx, serial: Str, report: Report, token: Str) -> Answer {
  // The answer is what `redeem` decided, and it's in this device's history.
  claim if succeeds { is_in_history(serial, result) }
  claim if succeeds {
    any State.redeem(_, judged, id, release, _) returned verdict {
      any token_search.find_presented(_, holder, text) returned found {
        judged == report
          and holder == serial
          and text == token
          and id == found?.id
          and release == found?.release
          and result.verdict == verdict
      }
    }
  }

  claim if succeeds {
    any device_store.update<Verdict>(_, changed, _, _) returned (verdict, saved) {
      changed == serial and result.floor == saved.device.floor and result.verdict == verdict
    }
  }

  found = token_search.find_presented(edit tx, serial, token)
  now = database.now(edit tx)
  (verdict, saved) = device_store.update(
    edit tx,
    serial,
    Facts { release: found?.release, now },
    (state, facts) => {
      state.redeem(report, found?.id, facts.release, facts.now else panic("it was given"))
    },
  )

  event = Event {
    kind: :token_presented,
    request_id: found?.request_id,
    release: found?.release.number,
    verdict,
  }

  history.record(edit tx, serial, saved.device, event)
  Answer {
    floor: saved.device.floor,
    verdict,
    token_waiting: token_waiting(edit tx, saved, report),
  }
}

// The report isn't taken again, since it's from before the downgrade and would undo that in the
// record. The history has the first answer already, so only a refusal is added to it.
fn take_retry(edit tx: Tx, caller: CallingDevice, token: Str, reported_floor: Int) -> Answer {
  // A retry never sends a device below its recorded floor, or past a higher counter, a correction,
  // a new owner, a revocation or a later check-in.
  claim if succeeds and result.verdict == :honored {
    any device_store.lock(_, serial) returned state {
      any token_search.find_presented(_, holder, text) returned some(found) {
        api_keys_sql.lock_device returned serial
          and holder == serial
          and text == token
          and state.redemption_stands(found.id, found.release)
          and state.tokens.get(found.id) is some(spent)
          and spent.is_spent
          and result.floor == spent.release
          and result.floor >= state.device.floor
          and state.device.security_counter <= spent.security_counter
          and state.device.counter_corrections == spent.counter_corrections
          and state.device.owner_changes == spent.owner_changes
          and not found.release.is_revoked
      }
    }
  }

  claim if succeeds and result.verdict != :honored {
    any api_keys_sql.lock_device returned serial { is_in_history(serial, result) }
  }

  serial = api_keys_sql.lock_device(edit tx, caller.by)
  found = token_search.find_presented(edit tx, serial, token)
  state = device_store.lock(edit tx, serial)

  // The saved reply may be from an earlier build, which didn't compare these floors.
  if found is some(spent)
      and state.redemption_stands(spent.id, spent.release)
      and state.device.floor <= reported_floor {
    return Answer { floor: state.device.floor, verdict: :honored }
  }

  event = Event {
    kind: :token_presented,
    request_id: found?.request_id,
    release: found?.release.number,
    verdict: :already_used,
  }

  history.record(edit tx, serial, state.device, event)
  Answer { floor: state.device.floor, verdict: :already_used }
}

spec fn is_in_history(serial: Str, answer: Answer) -> Bool {
  any history.record(_, recorded_for, device, event) returned _ {
    recorded_for == serial
      and event.kind == :token_presented
      and event.verdict == answer.verdict
      and device.floor == answer.floor
  }
}
