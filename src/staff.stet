// The accounts of the maker's people.
import server/http { Anyone, NoLimit, Request, Response }
import server/members
import server/verbs { Verbs }
import ./database { accounts }

pub const admin_role = 1

pub fn add_routes(edit router: http.Router<Text>) {
  router.with(members.slow, group => { group.write("POST /login", log_in) })
}

// The library slows down wrong guesses, so the route needs no limit of its own.
fn log_in(_: Anyone<NoLimit>, request: Request) -> Response {
  members.log_in_by_name(request, accounts)
}
