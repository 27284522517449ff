// Finds the token that a device's call is about, with what's needed to judge it.
import server/db { Tx }
import ./database
import ./device_state { State }
import ./releases { Release }

pub data Waiting { hash: Text, release: Release, now: Moment }

// `state` has to be locked. This reads nothing more for a device with no open token from the page.
pub fn find_waiting(edit tx: Tx, state: State) -> Waiting? {
  for hash, token in state.tokens {
    if not token.is_open_from_page() { continue }
    release = releases.hold(edit tx, token.release)
    now = database.now(edit tx)
    if state.is_waiting(hash, release, now) { return Waiting { hash, release, now } }
  }

  none
}
