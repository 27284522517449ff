// The route by which a device collects a token that its owner approved on the page.
import json { Json }
import server/api_keys_sql
import server/db { Tx }
import server/http { Response }
import server/verbs { Verbs }
import ./calling_device { CallingDevice }
import ./device_store { Facts, given }
import ./history { Event }
import ./token_search
import ./token_text

pub fn add_routes(edit router: http.Router<Text>) {
  // A token's text is never stored, so a retry gets new text like any other collection.
  router.with(http.Options { caller_kinds: ["device"] }, group => {
    group.change("POST /token-collections", collect_token, key: :ignored)
  })
}

data Collected is Json { release: Int, security_counter: Int, expires_at: Moment }

fn collect_token(caller: CallingDevice, edit tx: Tx) -> Response {
  // The only device whose tokens it reads or changes is the one whose key was sent.
  claim before device_store.update(_, changed, _, _) { api_keys_sql.lock_device returned changed }

  // The serial comes from the key, so a device can only ever collect its own token.
  serial = api_keys_sql.lock_device(edit tx, caller.by)
  state = device_store.lock(edit tx, serial)
  waiting = token_search.find_waiting(edit tx, state) else return http.empty(204)

  text = token_text.new()
  text_hash = token_text.hash_of_new(text)
  (_, saved) = device_store.update(
    edit tx,
    serial,
    Facts { release: waiting.release, now: waiting.now },
    (locked, facts) => locked.collect(
      waiting.id,
      given(facts.release),
      given(facts.now),
      text_hash,
    ),
  )

  token = saved.tokens[waiting.id]
  event = Event { kind: :token_collected, request_id: token.request_id, release: token.release }
  history.record(edit tx, serial, saved.device, event)
  collected = Collected {
    release: token.release,
    security_counter: token.security_counter,
    expires_at: token.expires_at,
  }

  http.json(200, json.encode(collected)).with_token("token", text)
}
