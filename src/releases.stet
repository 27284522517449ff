// The maker's firmware releases.
import error
import json { Json }
import sql { Row }
import server/db { Page, Tx }
import server/http { Created }
import server/owned
import server/tables
import server/verbs { Verbs }
import ./staff { Admin, Technician }

// Puts releases in order: an older one has a lower number. A device's floor is such a number too.
pub type ReleaseNumber = Int where it >= 0

// What owners know a release by, such as "2.4.1". It's quoted in their mail.
type Name = Text where 1 <= it.char_count() <= 100 and not it.chars.any(c => c.is_unsafe_to_print())

pub data Release is Json, Row { number: ReleaseNumber, name: Text, is_revoked: Bool }

pub type Releases {}

Releases is tables.Shared {
  name = "release"
  fixed = ["number", "name"]
}

pub fn all() -> sql.Rows<Releases> { Releases.rows().read_only() }

pub fn find(edit tx: Tx, number: Int) -> Release? {
  tx.one<Release>("select * from {all()} where number = {number}")
}

// Returns a release, and makes its revocation wait for this transaction to end. So once the maker
// has been told that it's revoked, nothing commits that went by how it was before.
pub fn hold(edit tx: Tx, number: Int) -> Release {
  tx.one<Release>("select * from {Releases.rows()} where number = {number} for share")
    else fail error.new(404, "There's no such release.", code: "unknown_release")
}

pub fn add_routes(edit router: http.Router<Text>) {
  router.read("GET /releases", list_releases)
  router.change("POST /releases", add_release)
  router.change("POST /releases/:number/revocation", revoke)
}

fn list_releases(_: Technician, paging: owned.Wanted<100>) -> Page<Release> {
  db.page<Release>(Releases.rows(), "number", paging.page())
}

data NewRelease is Json { number: ReleaseNumber, name: Name }
data Added is Json, Row { number: ReleaseNumber }

fn add_release(_: Admin, edit tx: Tx, new: NewRelease) -> Created<Added> {
  Created(
    tx.execute_one<Added>("""
      insert into {Releases.rows()} (number, name) values ({new.number}, {new.name})
      on conflict do nothing returning number
      """)
      else fail error.conflict("A release already has that number or name.", code: "taken")
  )
}

// This can't be undone, so a token that was refused for it never comes back to life.
fn revoke(_: Admin, edit tx: Tx, number: ReleaseNumber) {
  tx.must_change("update {Releases.rows()} set is_revoked = true where number = {number}")
}
