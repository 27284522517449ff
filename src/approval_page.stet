// The page on which an owner looks at a request, and answers it.
import error
import markup
import settings
import time
import url
import server/db { Tx }
import server/http { Anyone, Request, Response }
import server/page
import server/verbs { Verbs }
import ./answers { Approvals, Granted, Preview }
import ./codes
import ./device_store
import ./token_text

pub fn add_routes(edit router: http.Router<Text>) {
  router.read("GET /approve/:id", show_form)
  router.with(http.Options { sensitive: true }, group => {
    group.write("POST /approve/:id", take_form)
  })
}

// The service's address as owners reach it, with no final slash.
pub fn public_url_from_settings() -> Text? {
  settings.parsed(
    "PUBLIC_URL",
    parse_public_url,
    "an http or https address, with no user, query or fragment",
  )
}

// A link is made by adding to its path, so nothing may follow that.
fn parse_public_url(text: Str) -> Text? {
  parts = try url.parse(text)
  host = try parts.raw_host
  scheme = try parts.normalized_scheme()
  if scheme is not "http" | "https" or host.is_empty() or parts.port == 0 { return none }
  if parts.userinfo is not none or parts.query is not none or parts.fragment is not none {
    return none
  }

  text.trim_suffix("/")
}

pub fn link(public_url: Str, request_id: Int) -> Text { "{public_url}/approve/{request_id}" }

// Mail scanners open links too. This looks nothing up, so it can't tell them about a request.
fn show_form(_: Anyone, _id: Int) -> Response {
  claim never uses db.Db

  respond(
    200,
    "Go back to older firmware?",
    """
      <p>Enter the code from your mail to see the device, and the firmware that it would go back to.
      Nothing changes until you answer on the next page.</p>
      {warning}
      {code_form}
      """,
  )
}

const warning: Html = "<p>Older firmware may have security flaws that have since been fixed.</p>"

// With no `action`, a form posts to its own address, whatever a proxy has put in front of that.
// Enter in a text field presses its form's first button, so this one has none that answers.
const code_form: Html = """
  <form method="post">
    <input type="hidden" name="answer" value="look">
    <label for="code">Code from the mail</label>
    <input id="code" name="code" type="text" required autocomplete="one-time-code"
      autocapitalize="none" autocorrect="off" spellcheck="false">
    <button type="submit">Continue</button>
  </form>
  """

type Answer = look | approve | decline
data Answered is http.Form { code: Text, answer: Answer }

// Either way the code is checked first, so nobody without one can learn anything about a request.
fn take_form(_: Anyone<Approvals>, id: Int, sent: Answered) -> Response {
  // Only approving issues a token, and it never shows one.
  claim if sent.answer != :approve { answers.issue never called }
  claim Response.with_token never called

  // A look ends no code, and changes no device or request.
  claim if sent.answer == :look {
    codes.use_up never called and device_store.update never called
  }

  // An answer only succeeds by using the code that was sent, for the request in its address.
  claim if succeeds and sent.answer != :look { codes.use_up returned _ }
  claim before codes.use_up(_, request_id, code) { request_id == id and code == sent.code }

  match sent.answer {
    :look => look(id, sent.code)
    :approve => db.transaction(tx => approve(edit tx, id, sent.code))
    :decline => db.transaction(tx => decline(edit tx, id, sent.code))
  }
}

fn look(id: Int, code: Str) -> Response {
  // A request is only read once one of its own codes has been accepted, and nothing is written.
  claim before answers.preview(_, viewer) {
    viewer.request_id == id and codes.verify(id, code) returned viewer
  }

  claim never uses db.Db.execute
  claim never uses db.Db.commit

  viewer = codes.verify(id, code)
  preview = db.snapshot(tx => answers.preview(edit tx, viewer))
  ask_for_answer(preview, code).header("cache-control", "no-store")  // It has the code.
}

fn ask_for_answer(preview: Preview, code: Str) -> Response {
  obstacle = preview.obstacle else {
    form = answer_form(code, [approve_button, decline_button])
    return respond(200, "Go back to older firmware?", "{details(preview)}\n{form}")
  }

  // These are the words that an approval would be refused with.
  (title, advice) = explain(409, obstacle.name)
  form = answer_form(code, [decline_button])
  respond(200, title, "<p>{advice}</p>\n{details(preview)}\n{form}")
}

fn details(preview: Preview) -> Html {
  oldest = preview.release_at_floor?.name else "{preview.floor}"
  """
    <dl>
    <dt>Your device's serial</dt>
    <dd><bdi>{preview.serial}</bdi></dd>
    <dt>Firmware that it would go back to</dt>
    <dd><bdi>{preview.release.name}</bdi></dd>
    <dt>Oldest firmware that it may install now</dt>
    <dd><bdi>{oldest}</bdi></dd>
    </dl>
    {warning}
    """
}

const approve_button: Html = `<button type="submit" name="answer" value="approve">Approve</button>`
const decline_button: Html = `<button type="submit" name="answer" value="decline">Decline</button>`

// The code goes in the form, and not in a cookie, so that each tab answers the request it shows.
fn answer_form(code: Str, buttons: List<Html>) -> Html {
  """
    <form method="post">
      <input type="hidden" name="code" value="{code}">
      {buttons}
    </form>
    """
}

fn approve(edit tx: Tx, id: Int, code: Str) -> Response {
  // Every call has its code checked, and a wrong one gets that check's refusal and no other reply.
  claim codes.use_up(_, id, code) called
  claim every codes.use_up failed refusal { fails error.Error(given) and identical(given, refusal) }

  approval = codes.use_up(edit tx, id, code)

  // This text is thrown away. The device gets other text when it collects the token.
  text_hash = token_text.hash_of_new(token_text.new())
  approved(answers.issue(edit tx, approval, text_hash, is_from_page: true))
}

fn approved(granted: Granted) -> Response {
  end = granted.expires_at
  respond(
    200,
    "You've approved the downgrade",
    """
      <p>Your device <bdi>{granted.serial}</bdi> may now go back to firmware
      <bdi>{granted.release.name}</bdi>.</p>
      <p>It has to check in by <time datetime="{time.format(end)}">{in_words(end)}</time>, so keep
      it switched on and connected. It will do the rest itself.</p>
      <p>If you change your mind before then, ask support to cancel it.</p>
      """,
  )
}

fn decline(edit tx: Tx, id: Int, code: Str) -> Response {
  // It takes a right code, just as approving does.
  claim codes.use_up(_, id, code) called
  claim every codes.use_up failed refusal { fails error.Error(given) and identical(given, refusal) }

  approval = codes.use_up(edit tx, id, code)
  declined(answers.decline(edit tx, approval))
}

fn declined(serial: Str) -> Response {
  respond(
    200,
    "You've declined the downgrade",
    """
      <p>This request for your device <bdi>{serial}</bdi> is closed, and its codes no longer work.</p>
      <p>If you change your mind, ask support to send a new one.</p>
      """,
  )
}

// This drops any part of a second, so the time that's shown is never later than the real one.
fn in_words(moment: Moment) -> Text {
  (date, clock) = (time.date(moment), time.time_of_day(moment))
  day = "{date.day} {time.month_names[date.month - 1]} {date.year}"
  "{clock.hour.zero_pad(2)}:{clock.minute.zero_pad(2)}:{clock.second.zero_pad(2)} UTC on {day}"
}

pub fn is_called_by(request: Request) -> Bool { request.path.starts_with("/approve/") }

// Says what went wrong, and what to do next. It's given the library's refusals too.
pub fn refusal(failure: error.Error) -> Response {
  claim result.status == failure.status

  (title, advice) = explain(failure.status, failure.client_code())
  form: Html = if failure.client_code() == "bad_code" or failure.status == 400 {
    code_form
  } else {
    ""
  }

  respond(failure.status, title, "<p>{advice}</p>\n{form}")
}

table explain(status: u16, code: Str) -> (Str, Str) {
  403       | "bad_code"        => (
    "That code didn't work",
    "Check it against the mail that had this link, and enter it again. A code lasts an hour, so you may need to ask support for a new one. If you've already answered, that answer stands.",
  )
  409       | "request_closed"  => (
    "This request is closed",
    "It was cancelled, or the device has changed hands. If you still want older firmware, ask support for a new request.",
  )
  409       | "release_revoked" => (
    "That firmware has been withdrawn",
    "The maker no longer allows it. Ask support whether your device can go back to another release.",
  )
  409       | "not_below_floor" => (
    "There's nothing to approve",
    "Your device is already allowed to install that firmware. If it won't, ask support for help.",
  )
  400       | _                 => (
    "Your answer couldn't be read",
    "Enter the code from your mail to see the request, and then press Approve or Decline.",
  )
  429       | _                 => (
    "There have been too many tries",
    "Your answer wasn't saved. Wait a few minutes, and then open the link in your mail and try again.",
  )
  500..=599 | _                 => (
    "Something went wrong on our side",
    "Wait a few minutes, and then open the link in your mail and try again. If your code no longer works, your answer may have been saved, so ask support.",
  )
  _         | _                 => (
    "That didn't work",
    "Open the whole link in your mail, and try again. If you still get this page, ask support.",
  )
}

const style: Html = embed "approval_style.html"

fn respond(status: u16, title: Str, content: Html) -> Response {
  whole: Html = """
    <!doctype html>
    <html lang="en">
    <head>
    <meta charset="utf-8">
    <meta name="viewport" content="width=device-width, initial-scale=1">
    <title>{title}</title>
    {style}
    </head>
    <body>
    <main>
    <h1>{title}</h1>
    {content}
    </main>
    </body>
    </html>
    """

  page.html(status, whole)
}
