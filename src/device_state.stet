// What's known about one device, and each change that can be made to it. Nothing here reads the
// database: device_store.stet locks, loads and saves a State.
//
// A device *presents* a token, which is then *judged*. If the verdict is `honored`, the token is
// *spent*. That happens once, though a retry of the check-in may be told `honored` again.
import error
import json { Json }
import maps
import sql { Row }
import ./codes { Approval }
import ./releases { Release, ReleaseNumber }
import ./token_text { TextHash }

pub type Counter = Int where it >= 0

// What a token is kept by, in the column `hash`. It's made from the text that the token is issued
// with, and stays the same when a collection gives the token other text.
pub type TokenId = Text

pub data Device {
  owner: Text,  // the email address of the owner of record
  owner_changes: Int,
  floor: ReleaseNumber,
  security_counter: Counter,  // the highest since it was registered or last corrected
  counter_corrections: Int = 0,

  // The token that it last spent, until it checks in again, changes hands or has its
  // counter corrected, or the database is restored.
  just_spent: TokenId? = none,
}

pub Device is Row { just_spent as "just_honored" }

// A downgrade that's waiting for the owner's approval. Its codes belong to its id, which is never
// used again, so they die with it.
pub data Request { id: Int }
pub Request is Row

// The counter and the two counts are the device's, at the moment of issue. On the device, the
// counts never fall, and the counter only falls in a correction. So a token that they've left
// behind is dead for good.
pub data Token {
  request_id: Int,
  release: ReleaseNumber,
  security_counter: Counter,
  counter_corrections: Int,
  owner_changes: Int,
  expires_at: Moment,
  is_spent: Bool,
  is_cancelled: Bool = false,
  is_from_page: Bool = false,  // so nobody was shown the text that it was issued with

  // The hash of the text that its device last collected. No other text then presents it.
  collected_hash: Text? = none,
}

pub Token is Row

pub data State {
  device: Device,
  requests: Map<Int, Request> = Map(),  // by the number of the release that each asks for
  tokens: Map<TokenId, Token> = Map(),
}

// Returns false if they own it already.
pub fn State.change_owner(edit self, owner: Str) -> Bool {
  claim @device.owner == owner and result == (old @device.owner != owner)

  if @device.owner == owner { return false }
  @device.owner = owner
  @device.owner_changes += 1
  @device.just_spent = none
  @requests.clear()
  true
}

// Returns false if that's the recorded counter already.
pub fn State.correct_counter(edit self, counter: Counter) -> Bool {
  claim @device.security_counter == counter and result == (old @device.security_counter != counter)
  claim if result {
    @device.counter_corrections > old @device.counter_corrections
  } else {
    identical(self, old self)
  }

  claim @device.floor == old @device.floor and identical(@requests, old @requests)

  if @device.security_counter == counter { return false }
  @device.security_counter = counter
  @device.counter_corrections += 1
  @device.just_spent = none
  true
}

// What a device says of itself when it checks in.
pub data Report { floor: ReleaseNumber, security_counter: Counter }

// A report can only raise the floor or the counter, and this returns whether it raised either. One
// that was sent before a downgrade and arrives after it puts the recorded floor back up, since it
// looks just like a device that has upgraded again. The token stays spent.
pub fn State.take_report(edit self, report: Report) -> Bool {
  claim @device.floor == max(old @device.floor, report.floor)
  claim @device.security_counter == max(old @device.security_counter, report.security_counter)
  claim result == (@device != Device { ..old @device, just_spent: none })
  claim identical(@tokens, old @tokens)

  // A device that has been heard from since can't be told `honored` again.
  claim every id: TokenId, release: Release { not @spending_stands(id, release) }

  is_advance = report.floor > @device.floor or report.security_counter > @device.security_counter
  @device.floor = max(@device.floor, report.floor)
  @device.security_counter = max(@device.security_counter, report.security_counter)
  @device.just_spent = none
  is_advance
}

// Why a release can't be asked for or approved. If both apply, it's the first.
pub type Obstacle = release_revoked | not_below_floor

pub fn Device.obstacle_to(self, release: Release) -> Obstacle? {
  // These are the conditions on the release in `issue`'s first claim.
  claim (result is none) == (not release.is_revoked and release.number < @floor)
  claim (result == :release_revoked) == release.is_revoked

  if release.is_revoked { return :release_revoked }
  if release.number >= @floor { return :not_below_floor }
  none
}

fn State.check_target(self, release: Release) {
  obstacle = @device.obstacle_to(release) else return
  fail match obstacle {
    :release_revoked =>
      error.conflict("The maker has revoked that release.", code: "release_revoked")
    :not_below_floor =>
      error.conflict("The device can already install that release.", code: "not_below_floor")
  }
}

// Returns the request's id, which is `new_id` unless one for this release is already waiting.
pub fn State.request(edit self, release: Release, new_id: Int) -> Int {
  claim succeeds == (not release.is_revoked and release.number < old @device.floor)

  @check_target(release)
  if @requests.get(release.number) is some(waiting) { return waiting.id }
  @requests[release.number] = Request { id: new_id }
  new_id
}

pub fn request_closed() -> error.Error {
  error.conflict("That request is no longer open.", code: "request_closed")
}

// Turns the approved request into a token. The release may have been revoked since it was asked
// for, or the floor lowered by another token, so this checks both again.
pub fn State.issue(
  edit self,
  approval: Approval,
  release: Release,
  text_hash: TextHash,
  expires_at: Moment,
  is_from_page: Bool,
) {
  claim succeeds
    == ((old @requests).get(release.number) == some(Request { id: approval.request_id })
      and not release.is_revoked
      and release.number < old @device.floor
      and not (old @tokens).has(text_hash.hex))
  claim if succeeds {
    @tokens.get(text_hash.hex) is some(token)
      and token.expires_at == expires_at
      and token.is_from_page == is_from_page
  }

  request = @requests.swap_remove(release.number) else fail request_closed()
  if request.id != approval.request_id { fail request_closed() }
  @check_target(release)
  if is_from_page { @cancel_page_tokens() }
  maps.insert(edit @tokens, text_hash.hex, Token {
    request_id: request.id,
    release: release.number,
    security_counter: @device.security_counter,
    counter_corrections: @device.counter_corrections,
    owner_changes: @device.owner_changes,
    expires_at,
    is_spent: false,
    is_from_page,
  })
}

// A device acts on such a token with nobody beside it, so one mustn't linger after it's overtaken.
fn State.cancel_page_tokens(edit self) {
  for _, edit token in @tokens {
    if token.is_open_from_page() { token.is_cancelled = true }
  }
}

// Closes the request whose code was entered, whatever has become of its release, and cancels that
// release's unspent tokens.
pub fn State.decline(edit self, approval: Approval, release: Int) {
  claim succeeds == ((old @requests).get(release) == some(Request { id: approval.request_id }))
  claim if succeeds {
    every number: Int {
      @requests.get(number) == if number == release { none } else { (old @requests).get(number) }
    }
  }

  claim @device == old @device
  claim every id: TokenId {
    @tokens.get(id)
      == if (old @tokens).get(id) is some(token)
          and succeeds
          and token.release == release
          and not token.is_spent {
            some(Token { ..token, is_cancelled: true })
          } else {
            (old @tokens).get(id)
          }
  }

  request = @requests.swap_remove(release) else fail request_closed()
  if request.id != approval.request_id { fail request_closed() }
  for _, edit token in @tokens {
    if token.release == release and not token.is_spent { token.is_cancelled = true }
  }
}

// Closes every waiting request, and cancels every unspent token.
pub fn State.cancel_downgrades(edit self) {
  claim @requests.is_empty() and every _, token in @tokens { token.is_spent or token.is_cancelled }

  // A retry is told what it would have been.
  claim every id: TokenId, release: Release {
    @spending_stands(id, release) == (old self).spending_stands(id, release)
  }

  @requests.clear()
  for _, edit token in @tokens {
    if not token.is_spent { token.is_cancelled = true }
  }
}

// What came of presenting a token. If several refusals apply, it gets the first.
pub type Verdict =
  | honored
  | unknown_token  // including another device's
  | already_used
  | owner_changed
  | counter_corrected
  | counter_advanced
  | release_revoked
  | expired
  | cancelled
  | counter_behind
  | not_below_floor

pub Verdict is Json
pub Verdict is Row

fn Token.verdict(self, device: Device, report: Report, is_revoked: Bool, now: Moment) -> Verdict {
  if @is_spent { return :already_used }
  if device.owner_changes != @owner_changes { return :owner_changed }
  if device.counter_corrections != @counter_corrections { return :counter_corrected }
  if device.security_counter != @security_counter { return :counter_advanced }
  if is_revoked { return :release_revoked }
  if now >= @expires_at { return :expired }
  if @is_cancelled { return :cancelled }
  if report.security_counter < @security_counter { return :counter_behind }
  if @release >= device.floor or @release > report.floor { return :not_below_floor }
  :honored
}

// The only kind of token that can be waiting.
pub fn Token.is_open_from_page(self) -> Bool {
  @is_from_page and not @is_spent and not @is_cancelled
}

// Whether this token is from the page, and would be honored with the recorded floor and counter.
pub fn State.is_waiting(self, id: Str, release: Release, now: Moment) -> Bool {
  // These are the conditions in `judge`'s first claim, for a report of what's recorded.
  claim result
    == (@tokens.get(id) is some(token)
      and token.is_from_page
      and not token.is_spent
      and not token.is_cancelled
      and token.owner_changes == @device.owner_changes
      and token.counter_corrections == @device.counter_corrections
      and token.security_counter == @device.security_counter
      and token.release == release.number
      and not release.is_revoked
      and now < token.expires_at
      and token.release < @device.floor)

  token = @tokens.get(id) else return false
  as_recorded = Report { floor: @device.floor, security_counter: @device.security_counter }
  token.is_from_page
    and token.release == release.number
    and token.verdict(@device, as_recorded, release.is_revoked, now) == :honored
}

// Whether the check-in that reported this is told of the token. Until it's first collected, it's
// enough that it's waiting, so that a device that can't use it leaves one refusal in the history.
// After that it has to work for this report, or the device would collect and present it forever.
pub fn State.announces(self, id: Str, release: Release, now: Moment, report: Report) -> Bool {
  // A report that's been taken is never above the record. The last two conditions are those on the
  // report in `judge`'s first claim.
  claim if report.security_counter <= @device.security_counter {
    result
      == (@is_waiting(id, release, now)
        and @tokens.get(id) is some(token)
        and (token.collected_hash is none
          or (report.security_counter == token.security_counter and token.release <= report.floor)))
  }

  if not @is_waiting(id, release, now) { return false }
  token = @tokens[id]
  token.collected_hash is none
    or token.verdict(@device, report, release.is_revoked, now) == :honored
}

// Gives a waiting token new text, in place of any that it had.
pub fn State.collect(edit self, id: Str, release: Release, now: Moment, text_hash: TextHash) {
  claim @device == old @device and identical(@requests, old @requests)

  if not @is_waiting(id, release, now) { panic("only a waiting token is collected") }
  @tokens[id].collected_hash = text_hash.hex
}

// Takes a check-in that comes with a token. `presented` and `release` are that token's id and
// release, or none if the device has no such token. A refusal isn't a failure, since the report has
// to be saved: a higher counter is what kills tokens.
pub fn State.judge(
  edit self,
  report: Report,
  presented: TokenId?,
  release: Release?,
  now: Moment,
) -> Verdict {
  claim (result == :honored)
    == (presented is some(id)
      and (old @tokens).get(id) is some(token)
      and not token.is_spent
      and not token.is_cancelled
      and token.owner_changes == old @device.owner_changes
      and token.counter_corrections == old @device.counter_corrections
      and old @device.security_counter <= token.security_counter
      and report.security_counter == token.security_counter
      and release is some(target)
      and not target.is_revoked
      and now < token.expires_at
      and token.release < max(old @device.floor, report.floor)
      and token.release <= report.floor)

  // `honored` never gives a device a floor above the one that it has.
  claim if result == :honored { @device.floor <= report.floor }

  // The verdict tells the truth about what was done, and the report counts either way.
  claim if result == :honored {
    presented is some(id)
      and @tokens.get(id) is some(token)
      and token.is_spent
      and @device.floor == token.release
  } else {
    identical(@tokens, old @tokens) and @device.floor == max(old @device.floor, report.floor)
  }

  claim @device.security_counter == max(old @device.security_counter, report.security_counter)

  // `honored` can be repeated for the token that this check-in spent, and for no other.
  claim if result == :honored {
    presented is some(id) and release is some(target) and @spending_stands(id, target)
  }

  claim every other: TokenId, its_release: Release {
    if @spending_stands(other, its_release) { presented == some(other) and result == :honored }
  }

  _ = @take_report(report)
  id = presented else return :unknown_token
  edit token = @tokens.get(id) else return :unknown_token
  target = release else panic("a token's release is looked up with it")
  if target.number != token.release { panic("that's another token's release") }

  verdict = token.verdict(@device, report, target.is_revoked, now)
  if verdict == :honored {
    token.is_spent = true
    @device.floor = token.release
    @device.just_spent = id
    @cancel_page_tokens()
  }

  verdict
}

// Whether the device's latest check-in spent this token, the record is as that left it, and its
// release isn't revoked. Only then may a device that missed the reply be told `honored` again.
// Otherwise it could go back a second time, or past another counter or a new owner.
pub fn State.spending_stands(self, id: Str, release: Release) -> Bool {
  token = @tokens.get(id) else return false
  token.is_spent
    and @device.just_spent is some(latest)
    and latest == id
    and @device.floor == token.release
    and @device.security_counter == token.security_counter
    and @device.counter_corrections == token.counter_corrections
    and @device.owner_changes == token.owner_changes
    and release.number == token.release
    and not release.is_revoked
}
