// Takes generated steps on both the server and a plain model of NOTES.md's rules, which marks codes
// and tokens dead as things happen. It compares every reply, both devices' records and their whole
// histories. The model calls none of the server's code.
import json { Json }
import server/scenarios { TestClient, move_clock, start }
import ./browser { follow_link, look }
import ./helpers {
  cancel_downgrades, collect, enter_code, issue_key, mailed_code, new_device, post_form, present,
  release_names, request_downgrade, restore, revoke_release, set_counter, set_owner, set_up,
  signed_in, under_key, with_key, with_server,
}

with scenarios

table Unit | serial: Str {
  first    | "S-1"
  second   | "S-2"
}

table Target | number: Int {
  oldest     | 3
  older      | 5
}

table Owner | address: Str {
  ann       | "ann@example.com"
  bo        | "bo@example.com"
}

// How a reported or corrected counter compares with the recorded one.
table Drift | change: Int {
  same      | 0
  higher    | 1
  lower     | -1
}

// Counts back from the device's newest ask under a key, code, token's text or check-in.
type Age = Int where 0 <= it <= 2

// Is below, at, between or above the releases that a token can be for.
type Floor = Int where 2 <= it <= 6

// How an owner sends a code. The last two are the page's answers.
type Way = as_json | approve | decline

type Step =
  | ask(Target)
  | ask_under_key(Target)
  | repeat_ask(Age)
  | look(Age)
  | enter(Age, Way)
  | ask_and_enter(Target)
  | ask_and_approve(Target)
  | ask_and_decline(Target)
  | collect
  | collect_and_present
  | present(Age, Drift)
  | present_unchanged(Age)
  | present_upgraded(Age)
  | present_at(Age, Floor)
  | present_the_others_token
  | report(Drift)
  | upgrade
  | retry(Age)
  | retry_the_honored_one
  | repeat_the_others_check_in
  | transfer(Owner)
  | correct(Drift)
  | cancel
  | revoke(Target)
  | replace_key
  | restart
  | restore
  | pass_an_hour
  | pass_a_day
  | pass_a_week

type Steps = List<(Unit, Step)> where it.size <= 20

data Ask { key: Text, release: Int }
data Request { id: Int, mails: Int = 0 }
data Code { id: Int, text: Text, release: Int, is_ended: Bool = false, is_closed: Bool = false }

data Token {
  text: Text?,  // the only one that presents it
  is_from_page: Bool,
  request_id: Int,
  release: Int,
  counter: Int,
  age: Duration = 0s,
  is_used: Bool = false,
  was_sold: Bool = false,
  was_corrected: Bool = false,
  was_overtaken: Bool = false,
  was_cancelled: Bool = false,
}

data CheckIn is Json { floor: Int, security_counter: Int, token: Text? = none }
data Sent { key: Text, body: CheckIn }
data CheckInReply is Json { floor: Int, verdict: Text? = none, token_waiting: Bool? = none }

data Entry is Json {
  kind: Text,
  staff_name: Text? = none,
  request_id: Int? = none,
  release: Int? = none,
  verdict: Text? = none,
  owner: Text = "",
  floor: Int = 0,
  security_counter: Int = 0,
}

data Device {
  serial: Text,
  client: TestClient,
  owner: Owner = :ann,
  floor: Int = 7,
  counter: Int = 40,
  waiting: Map<Int, Request> = Map(),  // by release
  asks: List<Ask> = [],
  asked: Map<Text, Int> = Map(),  // the id that each ask was given, by idempotency key
  codes: List<Code> = [],
  tokens: List<Token> = [],
  texts: List<Text> = [],  // all that it has been given, by its owner or in a collection
  sent: List<Sent> = [],
  last_honored: Sent? = none,
  newest_key: Text = "",                     // of the last check-in that wasn't a retry
  replies: Map<Text, CheckInReply> = Map(),  // by idempotency key
  history: List<Entry> = [],
}

data Maker { admin: TestClient, tess: TestClient, revoked: Set<Int> = Set(), last_id: Int = 0 }

fn by_age<T: Copy>(items: [T], age: Age) -> T? { items.get(items.size - 1 - age) }

fn Device.record(edit self, entry: Entry) {
  @history.push(Entry { ..entry, owner: @owner.address, floor: @floor, security_counter: @counter })
}

fn Device.objection_to(self, maker: Maker, release: Int) -> Text? {
  if maker.revoked.has(release) { return "release_revoked" }
  if release >= @floor { return "not_below_floor" }
  none
}

fn Maker.asker(self, key: Text?) -> TestClient {
  if key is some(text) { under_key(@tess, text) } else { @tess }
}

fn Device.ask(edit self, edit maker: Maker, release: Int, key: Text? = none) {
  if @objection_to(maker, release) is some(why) {
    reply = request_downgrade(maker.asker(key), release, @serial)
    expect reply.status() == 409 and reply.text_at("code") == why
    return
  }

  is_new = not @waiting.has(release)
  id = @ask_for_code(maker.asker(key), release)
  expect if is_new { id > maker.last_id } else { id == @waiting[release].id }
  maker.last_id = max(maker.last_id, id)
  if key is some(text) { @asked[text] = id }
  @record(Entry { kind: "requested", staff_name: "tess", request_id: id, release })
}

// Returns the id in the 202. A request gets five mails at once, and the rest are dropped.
fn Device.ask_for_code(edit self, staff: TestClient, release: Int) -> Int {
  if @waiting.get(release) is some(full) and full.mails == 5 {
    reply = request_downgrade(staff, release, @serial)
    expect reply.status() == 202
    return reply.int_at("id")
  }

  mailed = mailed_code(staff, release, @serial, @owner.address)
  @waiting.get_or_insert(release, Request { id: mailed.id }).mails += 1
  @codes.push(Code { id: mailed.id, text: mailed.code, release })
  mailed.id
}

fn Device.ask_under_new_key(edit self, edit maker: Maker, release: Int) {
  key: Text = "{@serial} ask {@asks.size}"
  @asks.push(Ask { key, release })
  @ask(edit maker, release, key)
}

// An ask that was refused, or is a day old, counts as a new one.
fn Device.repeat_ask(edit self, edit maker: Maker, ask: Ask) {
  id = copy @asked.get(ask.key) else return @ask(edit maker, ask.release, ask.key)
  if @waiting.get(ask.release)?.id == id and not maker.revoked.has(ask.release) {
    expect @ask_for_code(maker.asker(ask.key), ask.release) == id
  } else {
    reply = request_downgrade(maker.asker(ask.key), ask.release, @serial)
    expect reply.status() == 202 and reply.int_at("id") == id
  }
}

// Looking changes nothing in the model, so later steps show if it changed anything on the server.
fn Device.look(self, maker: Maker, age: Age) {
  code = by_age(@codes, age) else return
  tab = follow_link(code.id).type_and_enter(code.text)
  if code.is_ended or code.is_closed {
    expect tab.reply.status() == if code.is_ended { 403 } else { 409 }
    expect tab.details.is_empty() and not tab.offers().any(label => label is "Approve" | "Decline")
    return
  }

  oldest = release_names.get(@floor) else "{@floor}"
  expect tab.details.map(detail => detail.1) == [@serial, release_names[code.release], oldest]
  objection = @objection_to(maker, code.release)
  expect tab.reply.contains("withdrawn") == (objection == "release_revoked")
  expect tab.reply.contains("nothing to approve") == (objection == "not_below_floor")
  expect tab.offers().has("Decline") and tab.offers().has("Approve") == (objection is none)
}

fn Device.enter(edit self, maker: Maker, age: Age, way: Way) {
  code = by_age(@codes, age) else return
  is_on_page = way != :as_json
  reply = if is_on_page {
    post_form(code.id, code.text, way.name)
  } else {
    enter_code(code.id, code.text)
  }

  if code.is_ended {
    expect reply.status() == 403 and (is_on_page or reply.text_at("code") == "bad_code")
    return
  }

  refusal: Text? = if code.is_closed {
    "request_closed"
  } else if way == :decline {
    none
  } else {
    @objection_to(maker, code.release)
  }

  if refusal is some(why) {
    expect reply.status() == 409 and (is_on_page or reply.text_at("code") == why)
    return
  }

  var text: Text? = none
  if is_on_page {
    expect reply.status() == 200 and reply.contains(@serial)
  } else {
    expect reply.status() == 201 and reply.text_at("serial") == @serial
    expect reply.int_at("release") == code.release and reply.int_at("security_counter") == @counter
    text = reply.text_at("token")
    @texts.push(reply.text_at("token"))
  }

  if way == :approve { @cancel_those_from_page() }
  if way == :decline {
    for edit token in @tokens {
      if token.release == code.release { token.was_cancelled = true }
    }
  } else {
    @tokens.push(Token {
      text,
      is_from_page: is_on_page,
      request_id: code.id,
      release: code.release,
      counter: @counter,
    })
  }

  _ = @waiting.swap_remove(code.release)
  for edit other in @codes {
    if other.id == code.id { other.is_ended = true }
  }

  kind: Text = if way == :decline { "declined" } else { "token_issued" }
  @record(Entry { kind, request_id: code.id, release: code.release })
}

// A spent token is `already_used`, however it's marked.
fn Device.cancel_those_from_page(edit self) {
  for edit token in @tokens {
    if token.is_from_page { token.was_cancelled = true }
  }
}

fn Device.find_waiting(self, maker: Maker) -> Int? {
  as_recorded = CheckIn { floor: @floor, security_counter: @counter }
  @tokens.find_where(
    token => token.is_from_page and @verdict(maker, token, as_recorded) == "honored"
  )
}

// A token from the page has no text until it's first collected.
fn Device.tells_of_token(self, maker: Maker, body: CheckIn) -> Bool {
  token = @tokens[@find_waiting(maker) else return false]
  token.text is none or @verdict(maker, token, body) == "honored"
}

fn Device.collect(edit self, maker: Maker) {
  reply = collect(@client)
  at = @find_waiting(maker) else {
    expect reply.status() == 204
    return
  }

  (token, text) = (copy @tokens[at], reply.text_at("token"))
  expect reply.status() == 200 and not @texts.has(text)
  expect reply.int_at("release") == token.release
    and reply.int_at("security_counter") == token.counter
  @tokens[at].text = text
  @texts.push(text)
  @record(Entry { kind: "token_collected", request_id: token.request_id, release: token.release })
}

fn Device.token_in(self, body: CheckIn) -> Token? {
  @tokens.first_where(token => body.token == token.text)
}

fn Device.reply(edit self, body: CheckIn, verdict: Str) -> CheckInReply {
  token = @token_in(body)
  @record(Entry {
    kind: "token_presented",
    request_id: token?.request_id,
    release: token?.release,
    verdict,
  })

  CheckInReply { floor: @floor, verdict }
}

fn Device.verdict(self, maker: Maker, token: Token, body: CheckIn) -> Text {
  if token.is_used { return "already_used" }
  if token.was_sold { return "owner_changed" }
  if token.was_corrected { return "counter_corrected" }
  if token.was_overtaken { return "counter_advanced" }
  if maker.revoked.has(token.release) { return "release_revoked" }
  if token.age >= 336h { return "expired" }
  if token.was_cancelled { return "cancelled" }
  if body.security_counter < token.counter { return "counter_behind" }
  if token.release >= @floor or token.release > body.floor { "not_below_floor" } else { "honored" }
}

fn Device.first_reply(edit self, maker: Maker, body: CheckIn) -> CheckInReply {
  was = (@floor, @counter)
  @floor = max(@floor, body.floor)
  @counter = max(@counter, body.security_counter)
  for edit token in @tokens {
    if body.security_counter > token.counter { token.was_overtaken = true }
  }

  if body.token is none {
    if (@floor, @counter) != was { @record(Entry { kind: "advanced" }) }
    return CheckInReply { floor: @floor }
  }

  verdict = @verdict(maker, @token_in(body) else return @reply(body, "unknown_token"), body)
  if verdict == "honored" { @cancel_those_from_page() }
  for edit token in @tokens {
    if verdict == "honored" and body.token == token.text {
      token.is_used = true
      @floor = token.release
    }
  }

  @reply(body, verdict)
}

// Only the newest check-in can be one whose reply the device is still waiting for.
fn Device.retry_reply(edit self, maker: Maker, sent: Sent, first: CheckInReply) -> CheckInReply {
  if first.verdict != "honored" { return first }
  token = @token_in(sent.body) else panic("it was honored")
  is_dead =
    token.was_sold or token.was_corrected or token.was_overtaken or maker.revoked.has(token.release)
  if is_dead or @newest_key != sent.key { @reply(sent.body, "already_used") } else { first }
}

fn Device.send(edit self, maker: Maker, sent: Sent) {
  first = copy @replies.get(sent.key)
  expected = if first is some(kept) {
    @retry_reply(maker, sent, kept)
  } else {
    @newest_key = sent.key
    reply = @first_reply(maker, sent.body)
    if @tells_of_token(maker, sent.body) {
      CheckInReply { ..reply, token_waiting: true }
    } else {
      reply
    }
  }

  expect under_key(@client, sent.key).post("/check-ins", json.encode(sent.body)).body
    == json.encode(expected)
  if expected.verdict == "honored" { @last_honored = sent }
  _ = @replies.get_or_insert(sent.key, expected)
}

fn Device.check_in(edit self, maker: Maker, floor: Int, counter: Int, token: Text? = none) {
  body = CheckIn { floor, security_counter: counter, token }
  sent = Sent { key: "{@serial} {@sent.size}", body }
  @sent.push(sent)
  @send(maker, sent)
}

// This shows a token that should have died, even if no step presented it.
fn Device.present_every_text(edit self, maker: Maker) {
  for text in copy @texts { @check_in(maker, @floor, @counter, text) }
}

fn Device.transfer(edit self, maker: Maker, owner: Owner) {
  expect set_owner(maker.admin, @serial, owner.address).status() == 204
  if owner == @owner { return }
  @owner = owner
  @waiting.clear()
  for edit code in @codes { code.is_closed = true }
  for edit token in @tokens { token.was_sold = true }
  @record(Entry { kind: "owner_changed", staff_name: "admin" })
}

fn Device.correct(edit self, maker: Maker, counter: Int) {
  expect set_counter(maker.admin, @serial, counter).status() == 204
  if counter == @counter { return }
  @counter = counter
  for edit token in @tokens { token.was_corrected = true }
  @record(Entry { kind: "counter_corrected", staff_name: "admin" })
}

fn Device.cancel(edit self, maker: Maker) {
  expect cancel_downgrades(maker.tess, @serial).status() == 204
  @waiting.clear()
  for edit code in @codes { code.is_closed = true }
  for edit token in @tokens { token.was_cancelled = true }
  @record(Entry { kind: "cancelled", staff_name: "tess" })
}

// A copy only forgets how many mails it has sent.
fn Device.restart(edit self) {
  for _, edit request in @waiting { request.mails = 0 }
}

fn Device.restore(edit self) {
  @waiting.clear()
  for edit code in @codes { code.is_ended = true }
  for edit token in @tokens { token.was_cancelled = true }
  @newest_key = ""
}

fn Maker.sign_in_again(edit self) {
  @admin = signed_in("admin")
  @tess = signed_in("tess")
}

fn take_step(edit maker: Maker, edit device: Device, edit other: Device, step: Step) {
  (floor, counter) = (device.floor, device.counter)
  match step {
    :ask(target) => device.ask(edit maker, target.number)
    :ask_under_key(target) => device.ask_under_new_key(edit maker, target.number)
    :repeat_ask(age) => device.repeat_ask(edit maker, by_age(device.asks, age) else return)
    :look(age) => device.look(maker, age)
    :enter(age, way) => device.enter(maker, age, way)
    :ask_and_enter(target) | :ask_and_approve(target) => {
      device.ask_under_new_key(edit maker, target.number)
      device.enter(maker, 0, if step is :ask_and_approve(_) { :approve } else { :as_json })
    }
    :ask_and_decline(target) => {
      device.ask_under_new_key(edit maker, target.number)
      device.enter(maker, 0, :decline)
    }
    :collect => device.collect(maker)
    :collect_and_present => {
      device.collect(maker)
      device.check_in(maker, floor, counter, by_age(device.texts, 0))
    }
    :present(age, drift) =>
      device.check_in(maker, floor, counter + drift.change, by_age(device.texts, age))
    :present_unchanged(age) => device.check_in(maker, floor, counter, by_age(device.texts, age))
    :present_upgraded(age) => device.check_in(maker, 9, counter, by_age(device.texts, age))
    :present_at(age, reported) =>
      device.check_in(maker, reported, counter, by_age(device.texts, age))
    :present_the_others_token => device.check_in(maker, floor, counter, by_age(other.texts, 0))
    :report(drift) => device.check_in(maker, 0, counter + drift.change)
    :upgrade => device.check_in(maker, 7, counter)
    :retry(age) => device.send(maker, by_age(device.sent, age) else return)
    :retry_the_honored_one => device.send(maker, copy device.last_honored else return)
    :repeat_the_others_check_in => device.send(maker, by_age(other.sent, 0) else return)
    :transfer(owner) => device.transfer(maker, owner)
    :correct(drift) => device.correct(maker, counter + drift.change)
    :cancel => device.cancel(maker)
    :revoke(target) => {
      expect revoke_release(maker.admin, target.number).status() == 204
      maker.revoked.add(target.number)
    }
    :replace_key => {
      device.client = with_key(device.serial, issue_key(maker.admin, device.serial).text_at("key"))
      device.replies.clear()
      device.record(Entry { kind: "key_issued", staff_name: "admin" })
    }
    :restart => {
      start([])
      device.restart()
      other.restart()
    }
    :restore => {
      restore()
      maker.sign_in_again()
      device.restore()
      other.restore()
    }
    :pass_an_hour | :pass_a_day | :pass_a_week => {
      passed = if step is :pass_a_week { 169h } else if step is :pass_a_day { 25h } else { 61m }
      move_clock(passed)
      maker.sign_in_again()
      device.age(passed)
      other.age(passed)
    }
  }
}

// Steps of an hour never add up to a day, and no steps come within an hour of a token's end.
fn Device.age(edit self, passed: Duration) {
  for edit code in @codes { code.is_ended = true }
  for edit token in @tokens { token.age += passed }
  if passed >= 24h {
    @replies.clear()
    @asked.clear()
  }
}

fn just_registered(unit: Unit, client: TestClient) -> Device {
  var device = Device { serial: unit.serial, client }
  for kind in ["registered", "key_issued"] { device.record(Entry { kind, staff_name: "admin" }) }
  device
}

// Both devices start with a token of each kind and a code, and the second has been downgraded once,
// so that every kind of step has something to act on.
const opening: List<(Unit, Step)> = [
  (:first, :ask_and_enter(:older)),
  (:first, :ask_and_approve(:oldest)),
  (:first, :ask(:oldest)),
  (:second, :ask_and_enter(:oldest)),
  (:second, :ask_and_enter(:older)),
  (:second, :present_unchanged(0)),
  (:second, :ask_and_approve(:oldest)),
  (:second, :ask_under_key(:oldest)),
]

fn compare(steps: [(Unit, Step)]) {
  world = set_up()
  var maker = Maker { admin: world.admin, tess: world.tess }
  var first = just_registered(:first, world.device)
  var second = just_registered(:second, new_device(world.admin, "S-2", "ann@example.com"))
  for (unit, step) in opening + steps {
    match unit {
      :first => take_step(edit maker, edit first, edit second, step)
      :second => take_step(edit maker, edit second, edit first, step)
    }

    for device in [first, second] {
      shown = maker.tess.get("/devices/{device.serial}")
      expect shown.int_at("floor") == device.floor
      expect shown.int_at("security_counter") == device.counter
      expect shown.text_at("owner") == device.owner.address
    }
  }

  first.present_every_text(maker)
  second.present_every_text(maker)
  for device in [first, second] {
    page = maker.tess.get("/devices/{device.serial}/history")
    expect json.decode<List<Entry>>(page.json_at("items")) == device.history
  }
}

test "the server agrees with a plain model" (steps: Steps) {
  set_time_limit(120s)
  with_server(() => compare(steps))
}

// Generated steps seldom pile several objections on one token.
test "a token with several things against it gets the first" {
  with_server(() => compare([
    (:first, :ask_and_enter(:oldest)),
    (:first, :present_unchanged(0)),
    (:first, :present_unchanged(1)),  // not_below_floor
    (:first, :present(1, :lower)),    // counter_behind
    (:first, :cancel),
    (:first, :present(1, :lower)),  // cancelled
    (:first, :pass_a_week),
    (:first, :pass_a_week),
    (:first, :present(1, :lower)),  // expired
    (:first, :revoke(:older)),
    (:first, :present(1, :lower)),  // release_revoked
    (:first, :report(:higher)),
    (:first, :present(1, :lower)),  // counter_advanced
    (:first, :correct(:lower)),
    (:first, :present(1, :higher)),  // counter_corrected
    (:first, :transfer(:bo)),
    (:first, :present(1, :lower)),  // owner_changed
    (:first, :present(0, :lower)),  // already_used
  ]))
}

// Nor do they often look at one request as all of this befalls it.
test "a request is shown as it stands" {
  with_server(() => {
    changes: List<Step> = [
      :present_upgraded(2),  // It has no such token, so this just reports floor 9.
      :collect_and_present,
      :upgrade,
      :revoke(:oldest),
      :transfer(:bo),
      :pass_an_hour,
    ]
    compare(changes.flat_map(step => [(Unit.first, step), (Unit.first, Step.look(0))]))
  })
}

// Nor do they often try everything that a device has, just after the server has stopped.
test "a restore ends everything that was open, and a restart ends nothing" {
  stop = each(Step.restore, Step.restart)
  next = each(
    Step.retry_the_honored_one,
    Step.repeat_ask(0),
    Step.look(0),
    Step.enter(0, :as_json),
    Step.collect_and_present,
    Step.ask_and_enter(:oldest),
  )
  with_server(() => compare([(:first, stop), (:second, next), (:second, :restart)]))
}
