#!/usr/bin/env python3
# Backs up a real database, goes on using it, and then restores the backup as README.md says.
import subprocess
from pathlib import Path

from served import PASSWORD, call, kill_both, mailed_codes, must, post_form, start_both, wait_for

BACK_UP = 'pg_dump -Fc -f backup.dump "$DATABASE_URL"'
RESTORE = 'pg_restore --single-transaction --no-owner -d "$DATABASE_URL" backup.dump'
MARK = 'psql "$DATABASE_URL" -c "update st_origin set is_copy = true"'
SERIALS = ["V-5", "V-6", "V-7", "V-8"]
REPORT = {"floor": 7, "security_counter": 40}


def run(command):
    return subprocess.run(command, shell=True, check=True, stdout=subprocess.PIPE, text=True).stdout


def log_in():
    return must(200, 0, "POST", "/login", {"name": "admin", "password": PASSWORD})["token"]


def ask(serial):
    earlier = len(mailed_codes())
    request = must(202, 0, "POST", f"/devices/{serial}/downgrades", {"release": 5}, admin)["id"]
    [code] = wait_for("the mail", lambda: mailed_codes()[earlier:])
    return request, code


def approve(request, code):
    return call(1, "POST", f"/downgrades/{request}/approval", {"code": code})


def present(serial, token, retry_key=None):
    return must(200, 1, "POST", "/check-ins", {**REPORT, "token": token}, keys[serial], retry_key)["verdict"]


def histories():
    return [must(200, 0, "GET", f"/devices/{serial}/history", None, admin) for serial in SERIALS]


readme = (Path(__file__).parent.parent / "README.md").read_text()
assert all(command in readme for command in [BACK_UP, RESTORE, MARK])

try:
    start_both()
    admin = log_in()
    must(201, 0, "POST", "/releases", {"number": 5, "name": "5.0"}, admin)
    keys = {}
    for serial in SERIALS:
        must(201, 0, "POST", "/devices", {"serial": serial, "owner": "ann@example.com", **REPORT}, admin)
        keys[serial] = must(201, 0, "POST", f"/devices/{serial}/key", {"password": PASSWORD}, admin)["key"]

    unspent = approve(*ask("V-5"))[1]["token"]
    waiting = ask("V-6")
    assert post_form(0, *ask("V-7"), "approve")[0] == 200
    spent = approve(*ask("V-8"))[1]["token"]
    assert present("V-8", spent, "before the backup") == "honored"
    backed_up = histories()
    run(BACK_UP)

    assert present("V-5", unspent, "after the backup") == "honored"
    must(204, 0, "PUT", "/devices/V-6/owner", {"owner": "bo@example.com"}, admin)
    lost = ask("V-6")

    # The script's role can't create a database, so it empties this one.
    kill_both()
    run('psql "$DATABASE_URL" -qc "set client_min_messages = warning; drop schema public cascade; create schema public"')
    run(RESTORE)
    assert run(MARK) == "UPDATE 1\n"
    start_both()

    admin = log_in()
    assert histories() == backed_up
    assert present("V-5", unspent) == present("V-5", unspent, "after the backup") == "cancelled"
    assert approve(*waiting)[0] == 403
    must(204, 0, "POST", "/token-collections", None, keys["V-7"])
    assert present("V-8", spent, "before the backup") == "already_used"

    # The lost request's id is given out again, but its code doesn't come back.
    request, code = ask("V-5")
    assert request == lost[0] and approve(*lost)[0] == 403
    fresh = approve(request, code)[1]["token"]
    assert ask("V-6")[0] != waiting[0]

    kill_both()
    start_both()
    assert present("V-5", fresh) == "honored"
finally:
    kill_both()
