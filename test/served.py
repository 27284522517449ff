# Starts and calls copies of the built server, for the scripts beside this file.
# A script is given the program's path in PROGRAM, free ports from PORT, and an empty database in DATABASE_URL.
# `copy` is 0 or 1, and says which copy is started or called.
import http.client
import json
import os
import re
import subprocess
import time
import urllib.error
import urllib.request

PORTS = [int(os.environ["PORT"]), int(os.environ["PORT"]) + 1]
PASSWORD = "the password of admin"
servers = []


def wait_for(what, find):
    deadline = time.monotonic() + 60
    while time.monotonic() < deadline:
        if found := find():
            return found
        time.sleep(0.05)
    raise AssertionError(f"gave up waiting for {what}")


def call(copy, method, path, body=None, bearer=None, retry_key=None):
    """Returns the response's status and its JSON body."""
    headers = {"Content-Type": "application/json"}
    if bearer:
        headers["Authorization"] = f"Bearer {bearer}"
    if retry_key:
        headers["Idempotency-Key"] = retry_key
    connection = http.client.HTTPConnection("127.0.0.1", PORTS[copy], timeout=60)
    connection.request(method, path, None if body is None else json.dumps(body), headers)
    response = connection.getresponse()
    text = response.read()
    connection.close()
    return response.status, json.loads(text) if text.startswith(b"{") else None


def must(status, *request):
    got, body = call(*request)
    assert got == status, (request[:3], got, body)
    return body


def post_form(copy, request, code, answer):
    """Returns the response's status and its page."""
    form = f"code={code}&answer={answer}".encode()
    direct = urllib.request.build_opener(urllib.request.ProxyHandler({}))
    try:
        response = direct.open(f"http://127.0.0.1:{PORTS[copy]}/approve/{request}", form, timeout=60)
    except urllib.error.HTTPError as refusal:
        response = refusal
    with response:
        assert response.headers.get_content_type() == "text/html"
        return response.status, response.read().decode()


def is_up(copy):
    try:
        return call(copy, "GET", "/healthz")[0] == 200
    except ConnectionError:
        return False


def start(copy, **extra):
    # With SMTP=log, mail is printed to the log.
    settings = {"ADMIN_NAME": "admin", "ADMIN_PASSWORD": PASSWORD, "SMTP": "log", "MAIL_FROM": "support@maker.example"}
    environment = {**os.environ, **settings, **extra, "PORT": str(PORTS[copy])}
    with open("log", "a") as log:
        servers.append(subprocess.Popen([os.environ["PROGRAM"]], env=environment, stdout=log, stderr=log))
    return servers[-1]


def start_both(**extra):
    for copy in (0, 1):
        start(copy, **extra)
    wait_for("both copies", lambda: is_up(0) and is_up(1))


def restart_both(**extra):
    kill_both()
    start_both(**extra)


def kill_both():
    while servers:
        server = servers.pop()
        server.kill()
        server.wait()


def read_log():
    with open("log") as log:
        return log.read()


def mailed_codes():
    return re.findall(r"Code: ([a-z0-9-]+)", read_log())


def log_in():
    return must(200, 0, "POST", "/login", {"name": "admin", "password": PASSWORD})["token"]


def add_release(admin, number, name):
    must(201, 0, "POST", "/releases", {"number": number, "name": name}, admin)


def enter_code(copy, request, code):
    return call(copy, "POST", f"/downgrades/{request}/approval", {"code": code})


def token_for(copy, request, code):
    status, body = enter_code(copy, request, code)
    assert status == 201, (status, body)
    return body["token"]


class Device:
    """Registers a device. It always reports the floor and counter that it was registered with."""

    def __init__(self, admin, serial, owner="ann@example.com", floor=7, counter=40, copy=0):
        self.admin, self.serial, self.path = admin, serial, f"/devices/{serial}"
        self.report = {"floor": floor, "security_counter": counter}
        must(201, copy, "POST", "/devices", {"serial": serial, "owner": owner, **self.report}, admin)

    def with_key(self):
        self.key = must(201, 0, "POST", f"{self.path}/key", {"password": PASSWORD}, self.admin)["key"]
        return self

    def ask(self, copy, release, retry_key=None):
        """Returns the request's id."""
        return must(202, copy, "POST", f"{self.path}/downgrades", {"release": release}, self.admin, retry_key)["id"]

    def ask_for_code(self, copy, release):
        """Returns the request's id, and the code from the log."""
        earlier = len(mailed_codes())
        request = self.ask(copy, release)
        [code] = wait_for("the mail", lambda: mailed_codes()[earlier:])
        return request, code

    def cancel(self, copy):
        must(204, copy, "DELETE", f"{self.path}/downgrades", None, self.admin)

    def sell(self, copy):
        must(204, copy, "PUT", f"{self.path}/owner", {"owner": "bo@example.com"}, self.admin)

    def check_in(self, copy):
        return call(copy, "POST", "/check-ins", self.report, self.key)

    def present(self, copy, token, retry_key=None):
        return must(200, copy, "POST", "/check-ins", {**self.report, "token": token}, self.key, retry_key)

    def collect(self, copy):
        return call(copy, "POST", "/token-collections", None, self.key)

    def history(self, copy):
        entries, after = [], ""
        while True:
            page = must(200, copy, "GET", f"{self.path}/history?limit=10{after}", None, self.admin)
            entries += page["items"]
            if not page.get("next"):
                return entries
            after = f"&after={page['next']}"
