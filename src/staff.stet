// The accounts of the maker's people. An admin keeps the records of releases, devices and owners. A
// technician can only look at those and ask for downgrades, so can't approve one by posing as its
// owner.
import error
import json { Json }
import settings
import server/account { Password }
import server/db { Tx }
import server/http { Anyone, NoLimit, Request, Response, SignedIn, Staff }
import server/members
import server/members_sql
import server/verbs { Verbs }
import ./database { accounts }

pub const admin_role = 1

pub type Admin = Staff<Text>
pub type Technician = SignedIn<Text>  // or an admin

pub fn add_routes(edit router: http.Router<Text>) {
  router.with(members.slow, group => {
    group.write("POST /login", log_in)
    group.write("POST /password", change_password)
    group.write("POST /technicians", add_technician)
  })

  router.write("POST /logout", log_out)
  router.write("DELETE /technicians/:name", remove_technician)
}

// The library slows down wrong guesses, so the route needs no limit of its own.
fn log_in(_: Anyone<NoLimit>, request: Request) -> Response {
  members.log_in_by_name(request, accounts)
}

fn log_out(caller: Technician, request: Request) -> Response {
  members.log_out(request, caller, accounts)
}

data PasswordChange is Json { old_password: Password, password: Password }

fn change_password(caller: Technician, request: Request, change: PasswordChange) -> Response {
  members.new_password(request, caller, change.old_password, change.password, accounts, (_, me) => {
    me.to_response()
  })
}

data NewTechnician is Json { name: Text, password: Text }

fn add_technician(_: Admin, new: NewTechnician) -> Response {
  password = members.hash_password(new.password, accounts)
  added = db.transaction(tx => members.add_account(edit tx, new.name, password, accounts))
  added.to_member().to_response(201)
}

// `by_name` would miss a name that's an email address, since nobody here confirms theirs.
fn remove_technician(admin: Admin, name: Str) {
  member = error.found(members_sql.any_by_name(name))
  db.transaction(
    tx => members.remove_account(edit tx, member.id, members.as_staff(admin), accounts)
  )
}

// Removes the admin whom REMOVE_ADMIN names, or fails if they're the last. Call it after this start
// has added its own admin. The library never adds the same name twice, so they can't come back.
pub fn remove_admin_from_env() {
  name = settings.text("REMOVE_ADMIN") else return
  named = members_sql.any_by_name(name)

  // The library can't read roles in a transaction. But a role never changes, so it's enough to read
  // there which of these are left. That keeps two copies from removing the last two admins at once.
  admins = members_sql.list().items.filter(member => member.role >= admin_role)
  was_removed = named is some(member)
    and db.transaction(tx => remove_admin(edit tx, member.id, admins.map(admin => admin.id)))
  if was_removed {
    Log.line("removed the admin {name}")
  } else {
    Log.line("warning: REMOVE_ADMIN is {name}, but no admin has that name, so nobody was removed")
  }
}

// Returns false if `id` is no admin's.
fn remove_admin(edit tx: Tx, id: Text, admin_ids: [Text]) -> Bool {
  // Only an admin is removed, and only if this transaction has found another.
  claim before members.remove_account(_, removed, _, _) {
    any those_left(_, _) returned left {
      removed == id and left.has(id) and any other in left { other != id }
    }
  }

  left = those_left(edit tx, admin_ids)
  if not left.has(id) { return false }
  if left.all(other => other == id) {
    fail settings.invalid("REMOVE_ADMIN", "names the last admin, so add another by ADMIN_NAME")
  }

  members.remove_account(edit tx, id, members.allowed_by_app(), accounts)
  true
}

fn those_left(edit tx: Tx, ids: [Text]) -> List<Text> {
  tx.all<Text>("select id from {members_sql.member_names()} where id = any({ids})")
}
