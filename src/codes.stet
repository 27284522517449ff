// The codes by which an owner approves a request.
//
// server/email_codes accepts any code that it has sent to an address. If it were given the owner's,
// a code for one request would approve all the others, on any of that owner's devices. So it's
// given a stand-in address for each request, and code_mail.stet finds that request's owner.
import error
import smtp
import system
import server/db { Tx }
import server/email_codes
import server/http
import ./database { accounts }

const stand_in_suffix: Str = "@request.invalid"

fn stand_in(request_id: Int) -> Text { "{request_id}{stand_in_suffix}" }

fn request_id_of(address: smtp.Address) -> Int {
  address.as_str().trim_suffix(stand_in_suffix).to_int() else panic("only `queue` asks for codes")
}

// This saves a job in a transaction of its own, so call it once the request has been committed.
// By then it's too late to refuse the caller for their rate, so the route has to do that first.
pub fn queue(call: http.Request, request_id: Int) {
  email_codes.request(call, stand_in(request_id), accounts, max_hourly_per_ip: system.no_limit)
}

// Shows that someone has entered a code that was mailed for this request. Only `use_up` makes one.
pub check Approval { pub readonly request_id: Int }

// Fails with 403 bad_code unless `code` is one of the request's, and otherwise ends them all.
pub fn use_up(edit tx: Tx, request_id: Int, code: Str) -> Approval {
  claim if succeeds {
    result.request_id == request_id and email_codes.use_up(_, stand_in(request_id), code) returned _
  }

  email_codes.use_up(edit tx, stand_in(request_id), code, accounts)
  Approval { request_id }
}

// Shows that someone has a code for this request, so they may see it. Only `verify` makes one.
pub check Viewer { pub readonly request_id: Int }

// Fails as `use_up` does unless `code` is one of the request's, but ends none of them.
pub fn verify(request_id: Int, code: Str) -> Viewer {
  claim if succeeds {
    result.request_id == request_id
      and email_codes.is_valid(stand_in(request_id), code) returned true
  }

  // The library only gives its own refusal from `use_up`, which needs a transaction that writes. So
  // this is a copy of it, and secrets.tests checks that an owner can't tell the two apart.
  if not email_codes.is_valid(stand_in(request_id), code, accounts) {
    fail error.new(403, "That code is wrong, or has ended.", code: "bad_code")
  }

  Viewer { request_id }
}

// Makes each queued code and passes it to `send`, with its request's id, until the server stops.
pub fn send_queued(send: concurrent fn(Int, Str) fails error.Error) {
  email_codes.send_codes(accounts, (to, code) => send(request_id_of(to), code), lifetime: 1h)
}
