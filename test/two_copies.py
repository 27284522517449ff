#!/usr/bin/env python3
# Runs two copies of the built server on one database, with the largest values that each route takes.
# Each check has its own device and releases, and starts on two fresh copies.
import itertools
import re
import time
from concurrent.futures import ThreadPoolExecutor
from datetime import datetime, timedelta

from served import (
    PASSWORD, Device, add_release, call, enter_code, is_up, kill_both, log_in, must, post_form, read_log,
    restart_both, start, start_both, token_for, wait_for,
)

LARGEST = 2**63 - 1
ROOT = "r" * 64  # the longest name that an admin can have
serial_numbers = itertools.count()
release_numbers = itertools.count(LARGEST - 1, -1)


def new_device(admin):
    serial = f"{next(serial_numbers):S>100}"
    return Device(admin, serial, "a" * 64 + "@example.com", floor=LARGEST, counter=LARGEST, copy=1).with_key()


def new_release(admin, name=None):
    number = next(release_numbers)
    add_release(admin, number, name or f"{number:é>100}")
    return number


def set_counter(device, copy, counter):
    return call(copy, "PUT", f"{device.path}/counter", {"security_counter": counter}, device.admin)[0]


def at_once(count, send):
    with ThreadPoolExecutor(16) as pool:
        return list(pool.map(lambda at: send(at % 2), range(count)))


def moment(text):
    return datetime.strptime(text, "%Y-%m-%dT%H:%M:%S.%fZ")


def values_past_the_largest_are_refused(admin):
    device = new_device(admin)
    add_release(admin, 1, "é" * 100)
    must(400, 0, "POST", "/releases", {"number": LARGEST + 1, "name": "too high"}, admin)
    assert set_counter(device, 0, LARGEST + 1) == 400

    assert device.present(0, "x" * 65_000)["verdict"] == "unknown_token"
    must(413, 0, "POST", "/check-ins", {**device.report, "token": "x" * 66_000}, device.key)

    request, _ = device.ask_for_code(1, new_release(admin))
    assert post_form(1, LARGEST, "x" * 65_000, "look")[0] == 403
    assert post_form(0, LARGEST, "x" * 65_000, "decline")[0] == 403
    assert post_form(0, request, "x" * 66_000, "decline")[0] == 413
    device.cancel(0)  # If it were left open, a restart could mail it again in the middle of another check.


def one_code_gets_one_token_which_is_spent_once_and_for_good(admin):
    device, release = new_device(admin), new_release(admin)
    request, code = device.ask_for_code(1, release)
    approvals = at_once(16, lambda copy: enter_code(copy, request, code))
    assert sorted(status for status, _ in approvals) == [201] + [403] * 15, approvals
    [token] = [body["token"] for status, body in approvals if status == 201]

    replies = at_once(16, lambda copy: device.present(copy, token))
    assert sorted(reply["verdict"] for reply in replies) == ["already_used"] * 15 + ["honored"], replies
    assert {"floor": release, "verdict": "honored"} in replies

    restart_both()
    assert device.present(0, token)["verdict"] == "already_used"
    history = device.history(1)
    assert [entry["verdict"] for entry in history[4:]] == ["honored"] + ["already_used"] * 16, history
    assert device.key not in read_log() and token not in read_log()


def either_copy_repeats_honored_until_something_changes(admin):
    device, release = new_device(admin), new_release(admin)
    token = token_for(1, *device.ask_for_code(0, release))

    def retry(copy):
        return device.present(copy, token, "one check-in")

    assert at_once(16, retry) == [{"floor": release, "verdict": "honored"}] * 16
    must(204, 0, "POST", f"/releases/{release}/revocation", None, admin)
    assert at_once(16, retry) == [{"floor": release, "verdict": "already_used"}] * 16
    assert device.key not in read_log() and token not in read_log()


def a_device_that_never_pauses_is_held_off_until_a_restart(admin):
    device = new_device(admin)
    statuses = [device.check_in(1)[0] for _ in range(700)]
    assert set(statuses[:600]) == {200} and set(statuses[600:]) <= {200, 429} and 429 in statuses, statuses

    restart_both()
    assert {device.check_in(1)[0] for _ in range(600)} == {200}


def a_token_ends_by_the_databases_clock_on_either_copy(admin):
    kill_both()
    start(0, TOKEN_SECONDS="1")
    start(1, TOKEN_SECONDS="31536000")
    wait_for("both copies", lambda: is_up(0) and is_up(1))
    device, release = new_device(admin), new_release(admin)

    def new_token(copy, seconds):
        status, issued = enter_code(copy, *device.ask_for_code(copy, release))
        assert status == 201, issued
        at = device.history(copy)[-1]["at"]
        assert moment(issued["expires_at"]) - moment(at) == timedelta(seconds=seconds), (issued, at)
        return issued["token"]

    brief, lasting = new_token(0, 1), new_token(1, 31536000)
    time.sleep(1)
    assert device.present(1, brief)["verdict"] == "expired"
    assert device.present(0, lasting)["verdict"] == "honored"


def a_correction_there_and_back_leaves_a_token_dead(admin):
    device = new_device(admin)
    token = token_for(1, *device.ask_for_code(1, new_release(admin)))
    assert set_counter(device, 0, 0) == set_counter(device, 1, LARGEST) == 204
    assert device.present(0, token)["verdict"] == "counter_corrected"


def one_approval_on_the_page_lowers_the_floor_once(admin):
    restart_both(PUBLIC_URL="https://fw.maker.example/")
    device = new_device(admin)
    request, code = device.ask_for_code(0, new_release(admin, "<" * 100))
    wait_for("the link", lambda: f'"Link: https://fw.maker.example/approve/{request}"' in read_log())

    # Looking leaves the code working, however often it's done. Hyphens in a code don't matter.
    [(status, page)] = set(at_once(16, lambda copy: post_form(copy, request, code, "look")))
    assert status == 200 and re.findall("<bdi>(.*)</bdi>", page) == [device.serial, "&lt;" * 100, str(LARGEST)], page
    assert post_form(1, request, code + "-" * 65_000, "look")[0] == 200

    pages = at_once(16, lambda copy: post_form(copy, request, code, "approve"))
    assert sorted(status for status, _ in pages) == [200] + [403] * 15, pages
    assert device.serial in min(pages)[1] and "&lt;" * 100 in min(pages)[1]
    assert device.check_in(1) == (200, {"floor": LARGEST, "token_waiting": True})

    def collect_and_present(copy):
        status, body = device.collect(copy)
        if status == 204:
            return "nothing"
        assert status == 200 and body["security_counter"] == LARGEST, (status, body)
        return device.present(1 - copy, body["token"])["verdict"]

    verdicts = at_once(32, collect_and_present)
    assert verdicts.count("honored") == 1 and set(verdicts) <= {"honored", "unknown_token", "nothing"}, verdicts
    assert device.check_in(0)[0] == 200


def what_one_copy_declines_or_cancels_is_dead_on_the_other(admin):
    device, release = new_device(admin), new_release(admin)
    request, code = device.ask_for_code(1, release)
    assert [post_form(0, request, code, "decline")[0], post_form(1, request, code, "approve")[0]] == [200, 403]

    assert post_form(1, *device.ask_for_code(0, release), "approve")[0] == 200
    token = device.collect(0)[1]["token"]
    device.cancel(1)
    assert device.collect(0)[0] == 204 and device.present(0, token) == {"floor": LARGEST, "verdict": "cancelled"}
    assert token not in read_log()


def repeats_of_an_ask_open_one_request_between_both_copies(admin):
    device, release = new_device(admin), new_release(admin)

    def repeat_ask(copy):
        return device.ask(copy, release, "k" * 30_000)

    [request] = set(at_once(16, repeat_ask))
    device.cancel(1)
    assert at_once(16, repeat_ask) == [request] * 16
    assert [entry["kind"] for entry in device.history(0)[2:]] == ["requested", "cancelled"]


def an_admin_who_keeps_writing_cant_hold_off_their_removal(admin):
    device = new_device(admin)
    token = token_for(0, *device.ask_for_code(0, new_release(admin)))
    assert set_counter(device, 0, 0) == 204
    kill_both()
    start(0)
    wait_for("the first copy", lambda: is_up(0))
    deadline = time.monotonic() + 60

    def write_until_removed(_):
        while time.monotonic() < deadline:
            if set_counter(device, 0, time.monotonic_ns()) == 401:
                return True
        return False

    start(1, ADMIN_NAME=ROOT, REMOVE_ADMIN="admin")
    assert all(at_once(8, write_until_removed))
    wait_for("the second copy", lambda: is_up(1))
    assert device.present(0, token)["verdict"] == "counter_corrected"


def of_two_copies_that_would_remove_the_last_two_admins_one_doesnt_start():
    names = [ROOT, "other"]
    for name in names:
        restart_both(ADMIN_NAME=name, REMOVE_ADMIN="admin")
    kill_both()
    copies = [start(copy, REMOVE_ADMIN=name) for copy, name in enumerate(names)]
    [refused] = wait_for("a refusal", lambda: [copy for copy in (0, 1) if copies[copy].poll() == 2])
    wait_for("the other copy", lambda: is_up(1 - refused))
    for name in ["admin", *names]:
        must(200 if name == names[refused] else 401, 1 - refused, "POST", "/login", {"name": name, "password": PASSWORD})


def main():
    start_both()
    admin = log_in()
    for check in [
        values_past_the_largest_are_refused,
        one_code_gets_one_token_which_is_spent_once_and_for_good,
        either_copy_repeats_honored_until_something_changes,
        a_device_that_never_pauses_is_held_off_until_a_restart,
        a_token_ends_by_the_databases_clock_on_either_copy,
        a_correction_there_and_back_leaves_a_token_dead,
        one_approval_on_the_page_lowers_the_floor_once,
        what_one_copy_declines_or_cancels_is_dead_on_the_other,
        repeats_of_an_ask_open_one_request_between_both_copies,
        an_admin_who_keeps_writing_cant_hold_off_their_removal,  # This removes the admin, so it's the last.
    ]:
        check(admin)
        restart_both()

    of_two_copies_that_would_remove_the_last_two_admins_one_doesnt_start()


try:
    main()
finally:
    kill_both()
