// The route by which an owner enters a code and is given the token, to carry to their device.
import error
import json { Json }
import server/db { Tx }
import server/http { Anyone }
import server/verbs { Verbs }
import ./answers { Approvals }
import ./codes
import ./token_text

pub fn add_routes(edit router: http.Router<Text>) {
  // A token is never stored, so a retry can't be sent the same one.
  router.with(http.Options { sensitive: true }, group => {
    group.change("POST /downgrades/:id/approval", approve, key: :ignored)
  })
}

data Entered is Json { code: Text }

data Issued is Json { serial: Text, release: Int, security_counter: Int, expires_at: Moment }

// The code is checked first, so that nobody without one can learn anything about a request.
fn approve(_: Anyone<Approvals>, edit tx: Tx, id: Int, entered: Entered) -> http.Response {
  // Every call has its code checked, and a wrong one gets that check's refusal and no other reply.
  claim codes.use_up(_, id, entered.code) called
  claim every codes.use_up failed refusal { fails error.Error(sent) and identical(sent, refusal) }

  approval = codes.use_up(edit tx, id, entered.code)
  text = token_text.new()
  granted = answers.issue(edit tx, approval, token_text.hash_of_new(text), is_from_page: false)
  issued = Issued {
    serial: granted.serial,
    release: granted.release.number,
    security_counter: granted.security_counter,
    expires_at: granted.expires_at,
  }

  http.json(201, json.encode(issued)).with_token("token", text)
}
