#!/usr/bin/env python3
# Backs up a real database, goes on using it, and then restores the backup as README.md says.
import subprocess
from pathlib import Path

from served import Device, add_release, enter_code, kill_both, log_in, post_form, restart_both, start_both, token_for

BACK_UP = 'pg_dump -Fc -f backup.dump "$DATABASE_URL"'
RESTORE = 'pg_restore --single-transaction --no-owner -d "$DATABASE_URL" backup.dump'
MARK = 'psql "$DATABASE_URL" -c "update st_origin set is_copy = true"'


def run(command):
    return subprocess.run(command, shell=True, check=True, stdout=subprocess.PIPE, text=True).stdout


def verdict(device, token, retry_key=None):
    return device.present(1, token, retry_key)["verdict"]


readme = (Path(__file__).parent.parent / "README.md").read_text()
assert all(command in readme for command in [BACK_UP, RESTORE, MARK])

try:
    start_both()
    admin = log_in()
    add_release(admin, 5, "5.0")
    devices = [Device(admin, f"V-{number}").with_key() for number in range(4)]
    with_token, with_request, approved_on_page, downgraded = devices

    unspent = token_for(1, *with_token.ask_for_code(0, 5))
    waiting = with_request.ask_for_code(0, 5)
    assert post_form(0, *approved_on_page.ask_for_code(0, 5), "approve")[0] == 200
    spent = token_for(1, *downgraded.ask_for_code(0, 5))
    assert verdict(downgraded, spent, "before the backup") == "honored"
    backed_up = [device.history(0) for device in devices]
    run(BACK_UP)

    assert verdict(with_token, unspent, "after the backup") == "honored"
    with_request.sell(0)
    lost = with_request.ask_for_code(0, 5)

    # The script's role can't create a database, so it empties this one.
    kill_both()
    run('psql "$DATABASE_URL" -qc "set client_min_messages = warning; drop schema public cascade; create schema public"')
    run(RESTORE)
    assert run(MARK) == "UPDATE 1\n"
    start_both()

    admin = log_in()  # The restore ended the last session.
    for device in devices:
        device.admin = admin
    assert [device.history(0) for device in devices] == backed_up
    assert verdict(with_token, unspent) == verdict(with_token, unspent, "after the backup") == "cancelled"
    assert enter_code(1, *waiting)[0] == 403
    assert approved_on_page.collect(0)[0] == 204
    assert verdict(downgraded, spent, "before the backup") == "already_used"

    # The lost request's id is given out again, but its code doesn't come back.
    request, code = with_token.ask_for_code(0, 5)
    assert request == lost[0] and enter_code(1, *lost)[0] == 403
    fresh = token_for(1, request, code)
    assert with_request.ask_for_code(0, 5)[0] != waiting[0]

    restart_both()
    assert verdict(with_token, fresh) == "honored"
finally:
    kill_both()
