// The codes by which an owner approves a request.
//
// server/email_codes accepts any code that it has sent to an address. If it were given the owner's,
// a code for one request would approve all the others, on any of that owner's devices. So it's
// given a stand-in address for each request, and `send` delivers that address's mail to the owner.
import error
import smtp
import sql { Row }
import system
import server/db { Tx }
import server/email_codes
import server/http
import server/jobs
import server/mail
import ./approval_page
import ./database { accounts }
import ./device_store
import ./releases

const stand_in_suffix: Str = "@request.invalid"

fn stand_in(request_id: Int) -> Text { "{request_id}{stand_in_suffix}" }

// This saves a job in a transaction of its own, so call it once the request has been committed.
// By then it's too late to refuse the caller for their rate, so the route has to do that first.
pub fn queue(call: http.Request, request_id: Int) {
  email_codes.request(call, stand_in(request_id), accounts, max_hourly_per_ip: system.no_limit)
}

// Shows that someone has entered a code that was mailed for this request. Only `use_up` makes one.
pub check Approval { pub readonly request_id: Int }

// Fails with 403 bad_code unless `code` is one of the request's, and otherwise ends them all.
pub fn use_up(edit tx: Tx, request_id: Int, code: Str) -> Approval {
  claim if succeeds {
    result.request_id == request_id and email_codes.use_up(_, stand_in(request_id), code) returned _
  }

  email_codes.use_up(edit tx, stand_in(request_id), code, accounts)
  Approval { request_id }
}

// Shows that someone has a code for this request, so they may see it. Only `verify` makes one.
pub check Viewer { pub readonly request_id: Int }

// Fails as `use_up` does unless `code` is one of the request's, but ends none of them.
pub fn verify(request_id: Int, code: Str) -> Viewer {
  claim if succeeds {
    result.request_id == request_id
      and email_codes.is_valid(stand_in(request_id), code) returned true
  }

  if not email_codes.is_valid(stand_in(request_id), code, accounts) {
    fail error.new(403, "That code is wrong, or has ended.", code: "bad_code")
  }

  Viewer { request_id }
}

// Mails the queued codes until the server stops.
pub fn send_all(relay: mail.Relay, sender: smtp.Address, public_url: Text?) {
  email_codes.send_codes(
    accounts,
    (to, code) => send(relay, sender, public_url, to, code),
    lifetime: 1h,
  )
}

data Wanted is Row { id: Int, serial: Text, owner: Text, release_name: Text }

// Returns none once the request is closed or its release is revoked, and neither can be undone. A
// change of owner removes the request, so this finds the owner whom it was made for, or nobody.
fn find_wanted(request_id: Int) -> Wanted? {
  db.one<Wanted>("""
    select request.id, device.serial, device.owner, release.name as release_name
    from {device_store.requests()}
    join {device_store.devices()} on device.serial = request.serial
    join {releases.all()} on release.number = request.release
    where request.id = {request_id} and not release.is_revoked
    """)
}

fn send(relay: mail.Relay, sender: smtp.Address, public_url: Text?, to: smtp.Address, code: Str) {
  request_id =
    to.as_str().trim_suffix(stand_in_suffix).to_int() else panic("only `queue` asks for codes")
  wanted = find_wanted(request_id) else return

  owner = smtp.Address.parse(wanted.owner) else panic("an owner's address is checked as it's saved")
  message = smtp.Mail {
    sender: smtp.Mailbox { name: "", address: sender },
    to: [smtp.Mailbox { name: "", address: owner }],
    subject: "Approve older firmware for device {wanted.serial}",
    text: wanted.mail_text(code, public_url),
  }

  // The relay may take minutes, so this looks again before the line that completes the mail. Each
  // try has a new code, so no key marks them as the same mail.
  var is_wanted = true
  verdict = mail.try_send_smtp_if(relay, "", message, confirm: () => {
    is_wanted = find_wanted(request_id) is not none
    is_wanted
  })

  // Dropping a mail isn't the relay's failure, which would be retried and slow other mail down.
  if is_wanted { jobs.require_sent(verdict) }
}

fn Wanted.mail_text(self, code: Str, public_url: Text?) -> Text {
  link_lines: Text = if public_url is some(base) {
    "\nYou can enter the code on this page, to approve or to decline:\n\nLink: {approval_page.link(base, @id)}\n"
  } else {
    ""
  }

  """
    Support has asked to let your device {@serial} go back to firmware {@release_name}.
    Older firmware may have security flaws that have since been fixed.

    To approve, enter these within an hour:

    Request: {@id}
    Code: {code}
    {link_lines}
    Whoever has this code can approve the downgrade, so don't give it to anyone,
    even to support. If you don't want this, ignore this mail and nothing will change.
    """
}
