// Every change to a device goes through `update`, so the claims of `keep_rules` cover every route,
// including any that's added later.
import error
import sql
import server/db { Tx }
import server/db_group
import server/tables
import ./codes { Approval }
import ./device_state { Counter, Device, Request, State, Token, TokenId }
import ./releases { Release }
import ./staff { Admin }
import ./token_text { TextHash }

pub type Devices {}

Devices is tables.Shared {
  name = "device"
  fixed = ["serial"]
}

pub type Requests {}
Requests is tables.Shared { name = "request" }

type Tokens {}
Tokens is tables.Shared { name = "token" }

pub data FoundToken { id: TokenId, request_id: Int, release: Int }
FoundToken is sql.Row

// Returns none unless this device has a token whose present text has this hash.
pub fn find_token(edit tx: Tx, serial: Str, text_hash: TextHash) -> FoundToken? {
  tx.one<FoundToken>("""
    select hash as id, request_id, release from {Tokens.rows()}
    where serial = {serial} and coalesce(collected_hash, hash) = {text_hash.hex}
    """)
}

pub fn requests() -> sql.Rows<Requests> { Requests.rows().read_only() }

// An id that no request has ever had. Only `new_request_id` makes one.
pub check NewId { pub readonly value: Int }

pub fn new_request_id(edit tx: Tx) -> NewId {
  NewId { value: db_group.next_id(edit tx, "request (id)") }
}

// A counter that an admin has given. Only `correction_by` makes one.
pub check Correction { pub readonly counter: Counter }

pub fn correction_by(_admin: Admin, counter: Counter) -> Correction { Correction { counter } }

pub fn devices() -> sql.Rows<Devices> { Devices.rows().read_only() }

pub fn find(edit tx: Tx, serial: Str) -> Device {
  error.found(tx.one<Device>("select * from {devices()} where serial = {serial}"))
}

// Devices are never removed, so a serial, and the keys that name it, never pass to another.
pub fn add(edit tx: Tx, serial: Str, device: Device) {
  added = tx.execute_and_count("""
    insert into {Devices.rows()} (serial, owner, owner_changes, floor, security_counter)
    values ({serial}, {device.owner}, {device.owner_changes}, {device.floor}, {device.security_counter})
    on conflict do nothing
    """)
  if added == 0 {
    fail error.conflict("A device already has that serial.", code: "taken")
  }
}

// What a change relies on from elsewhere in its transaction. `keep_rules` states its rules in these
// terms, and main.stet claims that each one came from the function that finds it.
//
// `keep_rules` is proved for any values that a change may have captured, even if it's inlined, so
// it can't tell that a captured release is the one here. That's why a caller passes these to
// `update`, and its change takes them back with `given`.
pub data Facts {
  release: Release? = none,
  approval: Approval? = none,
  new_id: NewId? = none,
  correction: Correction? = none,
  now: Moment? = none,
}

pub fn given<T>(take fact: T?) -> T {
  fact else panic("a change only takes the facts it was passed")
}

// Locks the device until the transaction ends. Returns what `change` returns, and the state as it's
// now saved. Fails with 404 if there's no such device.
pub fn update<T: Owned>(
  edit tx: Tx,
  serial: Str,
  facts: Facts = Facts {},
  change: pure fn(edit State, Facts) -> T fails error.Error,
) -> (T, State) {
  // The library needs a value to load the rows into. No change ever sees this device, since the
  // call fails if there's no row to put in its place.
  unloaded = State { device: Device { owner: "", owner_changes: 0, floor: 0, security_counter: 0 } }
  db_group.update(
    edit tx,
    db_group.key([serial]),
    unloaded,
    tables_of,
    _ => true,  // It needn't test the new state, since `keep_rules` is proved of every change.
    state => keep_rules(edit state, facts, change),
  )
}

// Locks the device as `update` does, and returns it unchanged.
pub fn lock(edit tx: Tx, serial: Str) -> State {
  update(edit tx, serial, (_, _) => {}).1
}

fn tables_of(edit state: State, edit group: db_group.Tables) {
  group.required_row("device (serial)", edit state.device)
  group.rows("request (serial, release)", edit state.requests)
  group.rows_by_text("token (serial, hash)", edit state.tokens)
}

// Makes the change, and claims what no change may break. After the device's own record, the claims
// follow a downgrade from its request to its token's end.
fn keep_rules<T: Owned>(
  edit state: State,
  facts: Facts,
  change: pure fn(edit State, Facts) -> T fails error.Error,
) -> T {
  // --- 1. The device's record ---

  // Every change of owner is counted, and the count never falls.
  claim state.device.owner_changes >= (old state).device.owner_changes
  claim if state.device.owner != (old state).device.owner {
    state.device.owner_changes > (old state).device.owner_changes
  }

  // The counter only falls in a correction. Each of those is counted, and sets it to what an admin
  // gave.
  claim if state.device.counter_corrections == (old state).device.counter_corrections {
    state.device.security_counter >= (old state).device.security_counter
  } else {
    state.device.counter_corrections > (old state).device.counter_corrections
      and facts.correction is some(correction)
      and state.device.security_counter == correction.counter
  }

  // Only spending a token lowers the floor.
  claim if state.device.floor < (old state).device.floor {
    any id: TokenId { is_newly_spent(old state, state, id) }
  }

  // --- 2. Requests ---

  // A request is either as it was, or has a new id. So a closed one never comes back, and a waiting
  // one never moves to another release. A new one is for a release that isn't revoked.
  claim every number: Int {
    if state.requests.get(number) is some(request)
        and (old state).requests.get(number) != some(request) {
      facts.new_id is some(new_id)
        and new_id.value == request.id
        and facts.release is some(release)
        and release.number == number
        and not release.is_revoked
    }
  }

  // No request outlasts a change of owner.
  claim if state.device.owner_changes != (old state).device.owner_changes {
    state.requests.is_empty()
  }

  // --- 3. Issuing a token ---

  // A token is only issued for a request that was waiting and whose code was entered, and never for
  // a revoked release.
  claim every id: TokenId {
    if succeeds and is_newly_issued(old state, state, id) and state.tokens.get(id) is some(token) {
      facts.approval is some(approval)
        and approval.request_id == token.request_id
        and (old state).requests.get(token.release) == some(Request { id: token.request_id })
        and facts.release is some(release)
        and release.number == token.release
        and not release.is_revoked
        and token.security_counter == (old state).device.security_counter
        and token.counter_corrections == (old state).device.counter_corrections
        and token.owner_changes == (old state).device.owner_changes
    }
  }

  // A new token is unspent and closes its request, and no change issues two.
  claim every id: TokenId {
    if succeeds and is_newly_issued(old state, state, id) and state.tokens.get(id) is some(token) {
      not token.is_spent and not state.requests.has(token.release) and every other: TokenId {
        if is_newly_issued(old state, state, other) { other == id }
      }
    }
  }

  // So one approval never comes to two tokens, however many changes follow.
  claim if succeeds and has_one_use_of_each_id(old state) and is_unused(old state, facts.new_id) {
    has_one_use_of_each_id(state)
  }

  // --- 4. What can become of a token ---

  // A token is never removed or changed, except to be collected, spent or cancelled. Once it's
  // spent or cancelled, it stays as it is.
  claim every id: TokenId {
    if (old state).tokens.get(id) is some(token) {
      state.tokens.get(id) == some(token)
        or (not token.is_spent
          and not token.is_cancelled
          and (state.tokens.get(id) == some(Token { ..token, is_spent: true })
            or state.tokens.get(id) == some(Token { ..token, is_cancelled: true })
            or state.tokens.get(id) is some(after)
              and after == Token { ..token, collected_hash: after.collected_hash }))
    }
  }

  // A dead token is never spent, and nothing brings it back.
  claim every id: TokenId {
    if is_dead(old state, id) {
      is_dead(state, id) and not is_newly_spent(old state, state, id)
    }
  }

  // --- 5. Collecting it ---

  // A token only gets new text if it's from the page, and could be honored as things stand.
  claim every id: TokenId {
    if (old state).tokens.get(id) is some(token)
        and state.tokens.get(id) is some(after)
        and after.collected_hash != token.collected_hash {
      facts.release is some(release)
        and facts.now is some(now)
        and (old state).is_waiting(id, release, now)
        and token.is_from_page
        and not is_dead(old state, id)
    }
  }

  // --- 6. Spending it ---

  // A token is only spent if the counter and the owner are as they were at issue, with no
  // correction since, and its release isn't revoked. The floor is then exactly that release.
  claim every id: TokenId {
    if is_newly_spent(old state, state, id) and state.tokens.get(id) is some(token) {
      state.device.security_counter == token.security_counter
        and state.device.counter_corrections == token.counter_corrections
        and state.device.owner_changes == token.owner_changes
        and facts.release is some(release)
        and release.number == token.release
        and not release.is_revoked
        and state.device.floor == token.release
    }
  }

  // Nor is it spent once it has expired.
  claim every id: TokenId {
    if is_newly_spent(old state, state, id) and state.tokens.get(id) is some(token) {
      facts.now is some(now) and now < token.expires_at
    }
  }

  // Only spending a token lets `honored` be repeated for it. Once that has ended, it's over for
  // good.
  claim every id: TokenId, release: Release {
    if state.spending_stands(id, release) {
      (old state).spending_stands(id, release) or is_newly_spent(old state, state, id)
    }
  }

  // --- 7. Cancelling it ---

  // An approval on the page doesn't linger once there's a later one, or a token has been spent.
  claim every id: TokenId, other: TokenId {
    if succeeds
        and other != id
        and state.tokens.get(id) is some(token)
        and (is_newly_spent(old state, state, id)
          or (is_newly_issued(old state, state, id) and token.is_from_page))
        and state.tokens.get(other) is some(overtaken)
        and overtaken.is_from_page {
      overtaken.is_spent or overtaken.is_cancelled
    }
  }

  // If an owner's request closes without a token, as when they decline it, no earlier token for
  // that release can still be spent. A change of owner kills those in its own way.
  claim every id: TokenId {
    if succeeds
        and state.tokens.get(id) is some(token)
        and (old state).requests.has(token.release)
        and not state.requests.has(token.release)
        and state.device.owner_changes == (old state).device.owner_changes
        and every other, issued in state.tokens {
          if issued.release == token.release { (old state).tokens.has(other) }
        } {
      token.is_spent or token.is_cancelled
    }
  }

  // A new table won't compile until it's listed here. Decide what its rules are then.
  State { device: _, requests: _, tokens: _ } = state
  change(edit state, facts)
}

// Each request is waiting for one release, or has become one token, or is gone.
spec fn has_one_use_of_each_id(state: State) -> Bool {
  (every a, first in state.tokens {
    every b, second in state.tokens {
      if first.request_id == second.request_id { a == b }
    }
  })
    and (every a, first in state.requests {
      every b, second in state.requests {
        if first.id == second.id { a == b }
      }
    })
    and every _, token in state.tokens {
      every _, request in state.requests { token.request_id != request.id }
    }
}

spec fn is_unused(state: State, new_id: NewId?) -> Bool {
  if new_id is some(fresh) {
    (every _, token in state.tokens { token.request_id != fresh.value })
      and every _, request in state.requests { request.id != fresh.value }
  } else {
    true
  }
}

// It's spent or cancelled, or since its issue the device has changed hands, had its counter
// corrected or reported a higher one.
spec fn is_dead(state: State, id: TokenId) -> Bool {
  state.tokens.get(id) is some(token)
    and (token.is_spent
      or token.is_cancelled
      or state.device.owner_changes > token.owner_changes
      or (state.device.counter_corrections, state.device.security_counter)
        > (token.counter_corrections, token.security_counter))
}

spec fn is_newly_issued(was: State, now: State, id: TokenId) -> Bool {
  not was.tokens.has(id) and now.tokens.has(id)
}

spec fn is_newly_spent(was: State, now: State, id: TokenId) -> Bool {
  was.tokens.get(id) is some(before)
    and not before.is_spent
    and now.tokens.get(id) is some(after)
    and after.is_spent
}
