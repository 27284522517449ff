import json
import server/scenarios { Reply, anonymous }
import ./helpers { new_technician, post_release, revoke_release, set_up, signed_in, with_server }

with scenarios

test "releases are listed oldest first, and only an admin adds or revokes one" {
  with_server(() => {
    admin = signed_in("admin")
    tess = new_technician(admin, "tess")
    expect post_release(admin, 10, "2.0").status() == 201
    expect post_release(admin, 9, "1.9").status() == 201
    expect revoke_release(admin, 9).status() == 204
    expect revoke_release(admin, 9).status() == 204
    expect revoke_release(admin, 8).status() == 404

    expect post_release(tess, 11, "2.1").status() == 403
    expect revoke_release(tess, 10).status() == 403
    expect anonymous().get("/releases").status() == 401

    listed = tess.get("/releases")
    expect listed.int_at("items.size") == 2
    expect listed.json_at("items.0") == `{"number":9,"name":"1.9","is_revoked":true}`
    expect listed.json_at("items.1") == `{"number":10,"name":"2.0","is_revoked":false}`
  })
}

test "a revoked release can't be added again, and a bad one is refused" {
  with_server(() => {
    admin = signed_in("admin")
    _ = post_release(admin, 9, "1.9")
    _ = revoke_release(admin, 9)
    expect post_release(admin, 9, "1.9 again").status() == 409
    expect post_release(admin, 10, "1.9").status() == 409
    expect post_release(admin, -1, "0.1").status() == 400
    expect post_release(admin, 10, "").status() == 400
    expect post_release(admin, 10, "two\nlines").status() == 400
  })
}

fn numbers_in(page: Reply) -> List<Int> {
  List.filled_by(page.int_at("items.size"), at => page.int_at("items.{at}.number"))
}

test "releases are listed a page at a time, of 1 to 100" {
  with_server(() => {
    world = set_up()
    _ = post_release(world.admin, 4, "4.0")
    first = world.tess.get("/releases?limit=3")
    expect numbers_in(first) == [3, 4, 5]
    last = world.tess.get("/releases?limit=3&after={first.text_at("next")}")
    expect numbers_in(last) == [7] and json.parse(last.body).at("next").opt_text() is none

    for (limit, status) in [(100, 200), (0, 400), (101, 400)] {
      expect world.tess.get("/releases?limit={limit}").status() == status
    }
  })
}
