// Takes generated steps on both the server and a plain model of NOTES.md's rules, which marks codes
// and tokens dead as things happen. The model calls none of the server's code.
import server/scenarios
import ./helpers {
  World, check_in, enter_code, mailed_code, present, request_downgrade, revoke_release, set_owner,
  set_up, with_server,
}

with scenarios

table Target | number: Int {
  oldest     | 3
  older      | 5
}

table Owner | address: Str {
  ann       | "ann@example.com"
  bo        | "bo@example.com"
}

// How a reported counter compares with the highest so far.
table Drift | change: Int {
  same      | 0
  higher    | 1
  lower     | -1
}

// Counts back from the newest code or token.
type Age = Int where 0 <= it <= 2

type Step =
  | ask(Target)
  | enter(Age)
  | ask_and_enter(Target)
  | present(Age, Drift)
  | present_unchanged(Age)
  | report(Drift)
  | upgrade
  | transfer(Owner)
  | revoke(Target)

type Steps = List<Step> where it.size <= 16

data Code { id: Int, text: Text, release: Int, is_dead: Bool = false }
data Token { text: Text, release: Int, counter: Int, is_dead: Bool = false }

data Model {
  owner: Owner = :ann,
  floor: Int = 7,
  counter: Int = 40,
  revoked: Set<Int> = Set(),
  codes: List<Code> = [],
  tokens: List<Token> = [],
}

fn Model.may_go_back_to(self, release: Int) -> Bool {
  release < @floor and not @revoked.has(release)
}

fn Model.ask(edit self, world: World, release: Int) {
  if not @may_go_back_to(release) {
    expect request_downgrade(world.tess, release).status() == 409
    return
  }

  // A request gets five mails at once, and the rest are dropped.
  waiting = @codes.count(code => code.release == release and not code.is_dead)
  if waiting == 5 {
    expect request_downgrade(world.tess, release).status() == 202
    return
  }

  mailed = mailed_code(world.tess, release, owner: @owner.address)
  @codes.push(Code { id: mailed.id, text: mailed.code, release })
}

fn Model.enter(edit self, age: Age) {
  code = copy @codes.get(@codes.size - 1 - age) else return
  reply = enter_code(code.id, code.text)
  if code.is_dead or not @may_go_back_to(code.release) {
    expect reply.status() is 403 | 409
    return
  }

  @tokens.push(Token { text: reply.text_at("token"), release: code.release, counter: @counter })
  for edit other in @codes {
    if other.release == code.release { other.is_dead = true }
  }
}

fn Model.hear(edit self, counter: Int) {
  @counter = max(@counter, counter)
  for edit token in @tokens {
    if counter > token.counter { token.is_dead = true }
  }
}

fn Model.present(edit self, world: World, age: Age, counter: Int) {
  at = @tokens.size - 1 - age
  if at < 0 { return }
  verdict = present(world.device, @tokens[at].text, @floor, counter).text_at("verdict")

  @hear(counter)
  token = copy @tokens[at]
  is_honored = not token.is_dead and counter == token.counter and @may_go_back_to(token.release)
  expect (verdict == "honored") == is_honored
  if is_honored {
    @floor = token.release
    @tokens[at].is_dead = true
  }
}

fn Model.transfer(edit self, world: World, owner: Owner) {
  expect set_owner(world.admin, "S-1", owner.address).status() == 204
  if owner == @owner { return }
  @owner = owner
  for edit code in @codes { code.is_dead = true }
  for edit token in @tokens { token.is_dead = true }
}

fn Model.take_step(edit self, world: World, step: Step) {
  match step {
    :ask(target) => @ask(world, target.number)
    :enter(age) => @enter(age)
    :ask_and_enter(target) => {
      @ask(world, target.number)
      @enter(0)
    }
    :present(age, drift) => @present(world, age, @counter + drift.change)
    :present_unchanged(age) => @present(world, age, @counter)
    :report(drift) => {
      expect check_in(world.device, 0, @counter + drift.change).status() == 200
      @hear(@counter + drift.change)
    }
    :upgrade => {
      expect check_in(world.device, 7, @counter).status() == 200
      @floor = 7
    }
    :transfer(owner) => @transfer(world, owner)
    :revoke(target) => {
      expect revoke_release(world.admin, target.number).status() == 204
      @revoked.add(target.number)
    }
  }
}

test "the server agrees with a plain model" (steps: Steps) {
  set_time_limit(120s)
  with_server(() => {
    world = set_up()
    var model = Model {}

    // It starts with a token and a code, so that every kind of step has something to act on.
    opening: List<Step> = [:ask_and_enter(:older), :ask(:oldest)]
    for step in opening + steps {
      model.take_step(world, step)
      shown = world.tess.get("/devices/S-1")
      expect shown.int_at("floor") == model.floor
      expect shown.int_at("security_counter") == model.counter
      expect shown.text_at("owner") == model.owner.address
    }
  })
}
