// Finds the token that a device's call is about, with what's needed to judge it.
import server/db { Tx }
import ./database
import ./device_state { State, TokenId }
import ./device_store
import ./releases { Release }
import ./token_text

pub data Presented { id: TokenId, request_id: Int, release: Release }

// Returns none unless this is the present text of one of the device's tokens.
pub fn find_presented(edit tx: Tx, serial: Str, text: Str) -> Presented? {
  found = try device_store.find_token(edit tx, serial, token_text.hash_of_presented(text))
  Presented {
    id: found.id,
    request_id: found.request_id,
    release: releases.hold(edit tx, found.release),
  }
}

pub data Waiting { id: TokenId, release: Release, now: Moment }

// `state` has to be locked. This reads nothing more for a device with no open token from the page.
pub fn find_waiting(edit tx: Tx, state: State) -> Waiting? {
  for id, token in state.tokens {
    if not token.is_open_from_page() { continue }
    release = releases.hold(edit tx, token.release)
    now = database.now(edit tx)
    if state.is_waiting(id, release, now) { return Waiting { id, release, now } }
  }

  none
}
