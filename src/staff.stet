// The accounts of the maker's people. An admin keeps the records of releases, devices and owners. A
// technician can only look at those and ask for downgrades, so can't approve one by posing as its
// owner.
import error
import json { Json }
import server/account { Password }
import server/db
import server/http { Anyone, NoLimit, Request, Response, SignedIn, Staff }
import server/members
import server/members_sql
import server/verbs { Verbs }
import ./database { accounts }

pub const admin_role = 1

pub type Admin = Staff<Text>
pub type Technician = SignedIn<Text>  // or an admin

pub fn add_routes(edit router: http.Router<Text>) {
  router.with(members.slow, group => {
    group.write("POST /login", log_in)
    group.write("POST /password", change_password)
    group.write("POST /technicians", add_technician)
  })

  router.write("POST /logout", log_out)
  router.write("DELETE /technicians/:name", remove_technician)
}

// The library slows down wrong guesses, so the route needs no limit of its own.
fn log_in(_: Anyone<NoLimit>, request: Request) -> Response {
  members.log_in_by_name(request, accounts)
}

fn log_out(caller: Technician, request: Request) -> Response {
  members.log_out(request, caller, accounts)
}

data PasswordChange is Json { old_password: Password, password: Password }

fn change_password(caller: Technician, request: Request, change: PasswordChange) -> Response {
  members.new_password(request, caller, change.old_password, change.password, accounts, (_, me) => {
    me.to_response()
  })
}

data NewTechnician is Json { name: Text, password: Text }

fn add_technician(_: Admin, new: NewTechnician) -> Response {
  password = members.hash_password(new.password, accounts)
  added = db.transaction(tx => members.add_account(edit tx, new.name, password, accounts))
  added.to_member().to_response(201)
}

// `by_name` would miss a name that's an email address, since nobody here confirms theirs.
fn remove_technician(admin: Admin, name: Str) {
  member = error.found(members_sql.any_by_name(name))
  db.transaction(
    tx => members.remove_account(edit tx, member.id, members.as_staff(admin), accounts)
  )
}
