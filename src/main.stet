// A service that lets one device go back to older firmware, once its owner has approved. Any number
// of copies can share the database. NOTES.md lists the rules that must always hold.
//
// Each module imports only those above it, so start at the bottom for a route, or at the top for a
// rule.
//
//   database         the tables, and their migrations
//   staff, releases  the maker's people and firmware, with their routes
//   codes            queues and checks an owner's codes
//   token_text       a token's text, and its hash
//   token_lifetime   the TOKEN_SECONDS setting
//   device_state     one device's record, and each change to it, with no database
//   device_store     locks and saves a device, and claims what no change may break
//   history          what has happened to each device
//
//   devices, device_keys  staff's routes for a device's record and its key
//   downgrades            a technician's routes, to ask and to cancel
//
//   answers                       the steps by which an owner looks, approves or declines
//   approval_page, approval_json  an owner's routes
//   code_mail                     the mail with the code, and the link to that page
//
//   calling_device, token_search  what a device's routes share
//   check_ins, collections        a device's routes
//
// Tests are filed by subject, as in declining.tests, except that every race is in races.tests, and
// every simulated failure in faults.tests.

import cores
import error
import settings
import smtp
import system
import server/account
import server/api_keys_sql
import server/auth
import server/config
import server/db { Db }
import server/http
import server/idempotency_sql
import server/mail
import server/members
import server/members_sql
import server/session
import server/session_sql
import ./approval_json
import ./approval_page
import ./check_ins
import ./code_mail
import ./codes
import ./collections
import ./database { accounts }
import ./device_keys
import ./device_state
import ./device_store
import ./devices
import ./downgrades
import ./history
import ./releases
import ./staff
import ./token_lifetime

// Only these functions write to the app's tables, so no route can go around the rules that
// `device_store.update` keeps.
claim never uses Db.write except [
  device_store.add,
  device_store.update,
  history.record,
  releases.add_release,
  releases.revoke,
]

// Tokens are only judged by the function that's proved to put each verdict in the history.
claim never uses device_state.State.judge except [check_ins.present_token]

// Only a device's own route gives a token new text.
claim never uses device_state.State.collect except [collections.collect_token]

// What a change is told about a release, a code, an id, a correction or the time was found in its
// own transaction.
claim before device_store.update(_, _, facts, _) inside db.change,
    db.transaction,
    idempotency_sql.write {
  were_found(facts)
}

spec fn were_found(facts: device_store.Facts) -> Bool {
  has_release = if facts.release is some(release) { releases.hold returned release }
  has_approval = if facts.approval is some(approval) { codes.use_up returned approval }
  has_id = if facts.new_id is some(id) { device_store.new_request_id returned id }
  has_correction = if facts.correction is some(correction) {
    device_store.correction_by returned correction
  }

  has_time = if facts.now is some(now) { database.now returned now }
  has_release and has_approval and has_id and has_correction and has_time
}

fn add_routes(
  edit router: http.Router<Text>,
  relay: mail.Relay,
  sender: smtp.Address,
  public_url: Text?,
) {
  from relay

  // Nobody but an admin gets another route that writes. A technician who could set an owner could
  // approve their own request.
  claim before http.Router.adds(_, route, _) {
    route.entry is :staff
      or not route.writes
      or route.text is "POST /login" | "POST /password" | "POST /logout"
        | "POST /devices/:serial/downgrades" | "DELETE /devices/:serial/downgrades"
        | "POST /downgrades/:id/approval" | "POST /approve/:id" | "POST /check-ins"
        | "POST /token-collections"
  }

  // Nor does a stranger get another route at all.
  claim before http.Router.adds(_, route, _) {
    route.entry is :staff | :credential
      or route.text is "POST /login" | "POST /downgrades/:id/approval" | "GET /approve/:id"
        | "POST /approve/:id" | "GET /healthz"
  }

  // No route removes an admin, which takes this permission or their own.
  claim never uses members.allowed_by_app
  claim never uses members.as_self

  staff.add_routes(edit router)
  releases.add_routes(edit router)
  devices.add_routes(edit router)
  device_keys.add_routes(edit router)
  check_ins.add_routes(edit router)
  collections.add_routes(edit router)
  downgrades.add_routes(edit router)
  approval_json.add_routes(edit router)
  approval_page.add_routes(edit router)
  router.background(() => code_mail.send_all(relay, sender, public_url))
  router.health("/healthz", () => true)
}

// Staff send a session's token, and devices their key. A key only works on a route that asks for
// one.
fn sign_in(request: http.SignInRequest) -> auth.SignIn<Text> {
  by_session = members_sql.identify_caller(request, accounts)
  if by_session is not :unknown { return by_session }
  api_keys_sql.by_api_key(request.bearer(), members_sql.account_of)
}

// An owner in a browser is refused with a page, and everyone else with JSON.
fn refusal(request: http.Request, failure: error.Error) -> http.Response {
  claim result.status == failure.status

  if approval_page.is_called_by(request) { return approval_page.refusal(failure) }
  http.json_errors(request, failure)
}

fn relay_from_settings() -> mail.Relay {
  relay = mail.relay("SMTP")
  if settings.has("SMTP_LOGIN") { relay.with_login_from_env("SMTP_LOGIN") } else { relay }
}

fn main() {
  system.private_file_modes()
  host = settings.host("HOST") else "127.0.0.1"
  port = settings.port("PORT") else 8080
  http_config = http.Config { max_body: 65_536, staff_role: staff.admin_role }

  // Check the settings first, since a migration can't be undone.
  http_config.validate(host)
  relay = relay_from_settings()
  sender = settings.parsed("MAIL_FROM", text => smtp.Address.parse(text), "an email address")
    else fail settings.invalid("MAIL_FROM", "is required")
  lifetime = token_lifetime.from_settings()
  public_url = approval_page.public_url_from_settings()

  session.bearer_only()
  account.reserve_hash_memory()

  // Transactions behave as if they ran one at a time, across all copies of the server. So what a
  // handler has checked is still true when it commits.
  var opened = db.open_from_settings(db.all_serializable())
  opened.migrate<database.Migrations>()

  with Db = opened,
      session.Sessions = session_sql.in_db(),
      settings.Given = settings.give(lifetime) {
    members.add_admin_from_env("ADMIN_NAME", "ADMIN_PASSWORD", accounts, staff.admin_role)
    staff.remove_admin_from_env()
    cores.each(config.core_count(port), _ => {
      http.serve(
        host,
        port,
        http_config,
        sign_in,
        refusal,
        router => add_routes(edit router, relay, sender, public_url),
      )
    })
  }
}
