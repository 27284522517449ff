#!/usr/bin/env python3
# Runs two copies of the built server on one database, with the largest values that each route takes.
import re
import time
from concurrent.futures import ThreadPoolExecutor
from datetime import datetime, timedelta

from served import PASSWORD, call, is_up, kill_both, mailed_codes, must, post_form, read_log, start, start_both, wait_for

LARGEST = 2**63 - 1
SERIAL = "S" * 100


def moment(text):
    return datetime.strptime(text, "%Y-%m-%dT%H:%M:%S.%fZ")


def whole_history():
    entries, query = [], ""
    while True:
        page = must(200, 0, "GET", f"/devices/{SERIAL}/history{query}", None, admin)
        entries += page["items"]
        if not page.get("next"):
            return entries
        query = f"?after={page['next']}"


def at_once(count, send):
    with ThreadPoolExecutor(16) as pool:
        return list(pool.map(lambda at: send(at % 2), range(count)))


try:
    start_both()
    admin = must(200, 0, "POST", "/login", {"name": "admin", "password": PASSWORD})["token"]
    target = LARGEST - 1
    must(201, 0, "POST", "/releases", {"number": target, "name": "é" * 100}, admin)
    must(400, 0, "POST", "/releases", {"number": LARGEST + 1, "name": "too high"}, admin)

    report = {"floor": LARGEST, "security_counter": LARGEST}
    must(201, 1, "POST", "/devices", {"serial": SERIAL, "owner": "a" * 64 + "@example.com", **report}, admin)
    key = must(201, 0, "POST", f"/devices/{SERIAL}/key", {"password": PASSWORD}, admin)["key"]
    request = must(202, 1, "POST", f"/devices/{SERIAL}/downgrades", {"release": target}, admin)["id"]

    # One code gets one token.
    [code] = wait_for("the mail", mailed_codes)
    replies = at_once(16, lambda copy: call(copy, "POST", f"/downgrades/{request}/approval", {"code": code}))
    assert sorted(status for status, _ in replies) == [201] + [403] * 15, replies
    [token] = [body["token"] for status, body in replies if status == 201]

    # One token is honored once, and stays spent after a crash.
    def present(copy, sent=token):
        return must(200, copy, "POST", "/check-ins", {**report, "token": sent}, key)

    answers = at_once(16, present)
    assert sorted(answer["verdict"] for answer in answers) == ["already_used"] * 15 + ["honored"], answers
    assert {"floor": target, "verdict": "honored"} in answers
    kill_both()
    start_both()
    assert present(0)["verdict"] == "already_used"
    history = must(200, 1, "GET", f"/devices/{SERIAL}/history", None, admin)["items"]
    assert [entry["verdict"] for entry in history[4:]] == ["honored"] + ["already_used"] * 16, history

    assert present(0, "x" * 65_000)["verdict"] == "unknown_token"
    must(413, 0, "POST", "/check-ins", {**report, "token": "x" * 66_000}, key)

    # Either copy tells a retry `honored` again, but only until something has changed.
    request = must(202, 0, "POST", f"/devices/{SERIAL}/downgrades", {"release": target}, admin)["id"]
    [code] = wait_for("the second mail", lambda: mailed_codes()[1:])
    second = must(201, 1, "POST", f"/downgrades/{request}/approval", {"code": code})["token"]

    def retry(copy):
        return must(200, copy, "POST", "/check-ins", {**report, "token": second}, key, "one check-in")

    assert at_once(16, retry) == [{"floor": target, "verdict": "honored"}] * 16
    must(204, 0, "POST", f"/releases/{target}/revocation", None, admin)
    assert at_once(16, retry) == [{"floor": target, "verdict": "already_used"}] * 16
    assert not any(secret in read_log() for secret in [key, token, second])

    # A device that checks in without pause is held off. A restart gives it a full allowance.
    kill_both()
    start_both()
    statuses = [call(1, "POST", "/check-ins", report, key)[0] for _ in range(700)]
    assert set(statuses[:600]) == {200} and set(statuses[600:]) <= {200, 429} and 429 in statuses, statuses

    # A token ends by the database's clock, on the copy that didn't issue it too.
    kill_both()
    start(0, TOKEN_SECONDS="1")
    start(1, TOKEN_SECONDS="31536000")
    wait_for("both copies", lambda: is_up(0) and is_up(1))
    must(201, 0, "POST", "/releases", {"number": 5, "name": "5.0"}, admin)

    def new_token(copy, seconds):
        earlier = len(mailed_codes())
        request = must(202, copy, "POST", f"/devices/{SERIAL}/downgrades", {"release": 5}, admin)["id"]
        [code] = wait_for("another mail", lambda: mailed_codes()[earlier:])
        issued = must(201, copy, "POST", f"/downgrades/{request}/approval", {"code": code})
        at = must(200, copy, "GET", f"/devices/{SERIAL}/history", None, admin)["items"][-1]["at"]
        assert moment(issued["expires_at"]) - moment(at) == timedelta(seconds=seconds), (issued, at)
        return issued["token"]

    brief, lasting = new_token(0, 1), new_token(1, 31536000)
    time.sleep(1)
    assert present(1, brief)["verdict"] == "expired"

    # A correction there and back leaves a token dead.
    counter = f"/devices/{SERIAL}/counter"
    must(400, 0, "PUT", counter, {"security_counter": LARGEST + 1}, admin)
    must(204, 0, "PUT", counter, {"security_counter": 0}, admin)
    must(204, 1, "PUT", counter, {"security_counter": LARGEST}, admin)
    assert present(0, lasting)["verdict"] == "counter_corrected"

    # One approval on the page lowers the floor once, however many collections race its check-ins.
    kill_both()
    start_both(PUBLIC_URL="https://fw.maker.example/")
    must(201, 0, "POST", "/releases", {"number": target - 1, "name": "<" * 100}, admin)
    downgrades = f"/devices/{SERIAL}/downgrades"

    def ask(copy):
        earlier = len(mailed_codes())
        request = must(202, copy, "POST", downgrades, {"release": target - 1}, admin)["id"]
        wait_for("the link", lambda: f'"Link: https://fw.maker.example/approve/{request}"' in read_log())
        [code] = mailed_codes()[earlier:]
        return request, code

    def collect(copy):
        return call(copy, "POST", "/token-collections", None, key)

    # Looking leaves the code working, however often it's done. Hyphens in a code don't matter.
    request, code = ask(0)
    [(status, page)] = set(at_once(16, lambda copy: post_form(copy, request, code, "look")))
    assert status == 200 and re.findall("<bdi>(.*)</bdi>", page) == [SERIAL, "&lt;" * 100, str(LARGEST)], page
    assert post_form(1, request, code + "-" * 65_000, "look")[0] == 200
    assert post_form(1, LARGEST, "x" * 65_000, "look")[0] == 403

    pages = at_once(16, lambda copy: post_form(copy, request, code, "approve"))
    assert sorted(status for status, _ in pages) == [200] + [403] * 15, pages
    assert SERIAL in min(pages)[1] and "&lt;" * 100 in min(pages)[1]
    assert must(200, 1, "POST", "/check-ins", report, key) == {"floor": LARGEST, "token_waiting": True}

    def collect_and_present(copy):
        status, body = collect(copy)
        if status == 204:
            return "nothing"
        assert status == 200 and body["security_counter"] == LARGEST, (status, body)
        return present(1 - copy, body["token"])["verdict"]

    verdicts = at_once(32, collect_and_present)
    assert verdicts.count("honored") == 1 and set(verdicts) <= {"honored", "unknown_token", "nothing"}, verdicts

    # What one copy has declined or cancelled is dead on the other.
    must(200, 0, "POST", "/check-ins", report, key)
    request, code = ask(1)
    assert post_form(0, LARGEST, "x" * 65_000, "decline")[0] == 403
    assert post_form(0, request, "x" * 66_000, "decline")[0] == 413
    assert [post_form(0, request, code, "decline")[0], post_form(1, request, code, "approve")[0]] == [200, 403]
    assert post_form(1, *ask(0), "approve")[0] == 200
    collected = collect(0)[1]["token"]
    must(204, 1, "DELETE", downgrades, None, admin)
    assert collect(0)[0] == 204 and present(0, collected) == {"floor": LARGEST, "verdict": "cancelled"}
    assert collected not in read_log()

    # Repeats of an ask open one request between both copies, and don't open another once it's closed.
    def repeat_ask(copy):
        return must(202, copy, "POST", downgrades, {"release": target - 1}, admin, "k" * 30_000)["id"]

    [request] = set(at_once(16, repeat_ask))
    must(204, 1, "DELETE", downgrades, None, admin)
    assert at_once(16, repeat_ask) == [request] * 16
    assert [entry["kind"] for entry in whole_history()[-3:]] == ["token_presented", "requested", "cancelled"]

    # An admin who keeps writing on one copy can't hold off their removal by another.
    kill_both()
    start(0)
    wait_for("the first copy", lambda: is_up(0))
    deadline = time.monotonic() + 60

    def write_until_removed(_):
        while time.monotonic() < deadline:
            if call(0, "PUT", counter, {"security_counter": time.monotonic_ns()}, admin)[0] == 401:
                return True
        return False

    root = "r" * 64
    start(1, ADMIN_NAME=root, REMOVE_ADMIN="admin")
    assert all(at_once(8, write_until_removed))
    wait_for("the second copy", lambda: is_up(1))
    assert present(0, lasting)["verdict"] == "counter_corrected"

    # Of two copies that would remove the last two admins, one doesn't start.
    kill_both()
    start_both(ADMIN_NAME="other", REMOVE_ADMIN="admin")
    kill_both()
    names = [root, "other"]
    copies = [start(copy, REMOVE_ADMIN=name) for copy, name in enumerate(names)]
    [refused] = wait_for("a refusal", lambda: [copy for copy in (0, 1) if copies[copy].poll() == 2])
    wait_for("the other copy", lambda: is_up(1 - refused))
    for name in ["admin", *names]:
        must(200 if name == names[refused] else 401, 1 - refused, "POST", "/login", {"name": name, "password": PASSWORD})
finally:
    kill_both()
