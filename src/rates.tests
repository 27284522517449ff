// Each route that has a limit allows what NOTES.md says, and a call past it leaves no trace.
import server/scenarios { Reply, StoredRow, wait }
import server/test_db
import ./helpers {
  Mailed, World, check_in, collect, enter_code, mailed_code, post_form, request_downgrade, set_up,
  with_server,
}

with scenarios

type Limited = request | approval | look | answer | check_in | collection

// Uses up one of the route's calls.
fn spend(world: World, route: Limited) -> Reply {
  match route {
    :request => request_downgrade(world.tess, 5)
    :approval => enter_code(0, "")
    :look => post_form(0, "", "look")
    :answer => post_form(0, "")
    :check_in => check_in(world.device)
    :collection => collect(world.device)
  }
}

// A call that saves something, if it's let through.
fn change(world: World, mailed: Mailed, route: Limited) -> Reply {
  match route {
    :request => request_downgrade(world.tess, 3)
    :approval => mailed.approve()
    :look | :answer => mailed.answer("approve")
    :check_in => check_in(world.device, counter: 41)
    :collection => collect(world.device)
  }
}

// The library's tables are left out, since mail is sent in the background.
fn app_rows() -> List<StoredRow> {
  test_db.read_rows().filter(row => not row.table.starts_with("st_"))
}

test "a call that's refused for its rate saves nothing, and works a little later" {
  set_time_limit(120s)

  // Some routes share a limit, so calls to one use up the other's.
  cases: List<(Limited, Limited)> = [
    (:request, :request),
    (:approval, :approval),
    (:answer, :approval),
    (:approval, :answer),
    (:look, :answer),
    (:check_in, :check_in),
    (:check_in, :collection),
    (:collection, :check_in),
  ]
  (spent, route) = each(cases)
  with_server(() => {
    world = set_up()
    if route is :collection { world.approve_on_page(3) }
    mailed = mailed_code(world.tess, 5)
    wait(10s)  // That request's share of the limit comes back.

    // A few more calls come due while these are sent.
    var allowed = 0
    while allowed < 610 and spend(world, spent).status() != 429 { allowed += 1 }
    expect 600 <= allowed < 610

    earlier = app_rows()
    expect change(world, mailed, route).status() == 429
    expect app_rows() == earlier

    wait(10s)
    expect change(world, mailed, route).status() < 300
    expect app_rows() != earlier
  })
}
