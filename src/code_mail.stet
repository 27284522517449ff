// The mail that takes a request's code to the device's owner.
import smtp
import sql { Row }
import server/db
import server/jobs
import server/mail
import ./approval_page
import ./codes
import ./device_store
import ./releases

// Mails the queued codes until the server stops.
pub fn send_all(relay: mail.Relay, sender: smtp.Address, public_url: Text?) {
  codes.send_queued((request_id, code) => send(relay, sender, public_url, request_id, code))
}

data Wanted is Row { id: Int, serial: Text, owner: Text, release_name: Text }

// Returns none once the request is closed or its release is revoked, and neither can be undone. A
// change of owner removes the request, so this finds the owner whom it was made for, or nobody.
fn find_wanted(request_id: Int) -> Wanted? {
  db.one<Wanted>("""
    select request.id, device.serial, device.owner, release.name as release_name
    from {device_store.requests()}
    join {device_store.devices()} on device.serial = request.serial
    join {releases.all()} on release.number = request.release
    where request.id = {request_id} and not release.is_revoked
    """)
}

fn send(relay: mail.Relay, sender: smtp.Address, public_url: Text?, request_id: Int, code: Str) {
  wanted = find_wanted(request_id) else return

  owner = smtp.Address.parse(wanted.owner) else panic("an owner's address is checked as it's saved")
  message = smtp.Mail {
    sender: smtp.Mailbox { name: "", address: sender },
    to: [smtp.Mailbox { name: "", address: owner }],
    subject: "Approve older firmware for device {wanted.serial}",
    text: wanted.mail_text(code, public_url),
  }

  // The relay may take minutes, so this looks again before the line that completes the mail. Each
  // try has a new code, so no key marks them as the same mail.
  var is_wanted = true
  verdict = mail.try_send_smtp_if(relay, "", message, confirm: () => {
    is_wanted = find_wanted(request_id) is not none
    is_wanted
  })

  // Dropping a mail isn't the relay's failure, which would be retried and slow other mail down.
  if is_wanted { jobs.require_sent(verdict) }
}

fn Wanted.mail_text(self, code: Str, public_url: Text?) -> Text {
  link_lines: Text = if public_url is some(base) {
    "\nYou can enter the code on this page, to approve or to decline:\n\nLink: {approval_page.link(base, @id)}\n"
  } else {
    ""
  }

  """
    Support has asked to let your device {@serial} go back to firmware {@release_name}.
    Older firmware may have security flaws that have since been fixed.

    To approve, enter these within an hour:

    Request: {@id}
    Code: {code}
    {link_lines}
    Whoever has this code can approve the downgrade, so don't give it to anyone,
    even to support. If you don't want this, ignore this mail and nothing will change.
    """
}
