# Starts and calls copies of the built server, for the scripts beside this file.
# A script is given the program's path in PROGRAM, free ports from PORT, and an empty database in DATABASE_URL.
import http.client
import json
import os
import re
import subprocess
import time
import urllib.error
import urllib.request

PORTS = [int(os.environ["PORT"]), int(os.environ["PORT"]) + 1]
PASSWORD = "the password of admin"
servers = []


def wait_for(what, find):
    deadline = time.monotonic() + 60
    while time.monotonic() < deadline:
        if found := find():
            return found
        time.sleep(0.05)
    raise AssertionError(f"gave up waiting for {what}")


def call(copy, method, path, body=None, bearer=None, retry_key=None):
    """Returns the response's status and its JSON body."""
    headers = {"Content-Type": "application/json"}
    if bearer:
        headers["Authorization"] = f"Bearer {bearer}"
    if retry_key:
        headers["Idempotency-Key"] = retry_key
    connection = http.client.HTTPConnection("127.0.0.1", PORTS[copy], timeout=60)
    connection.request(method, path, None if body is None else json.dumps(body), headers)
    response = connection.getresponse()
    text = response.read()
    connection.close()
    return response.status, json.loads(text) if text.startswith(b"{") else None


def must(status, *request):
    got, body = call(*request)
    assert got == status, (request[:3], got, body)
    return body


def post_form(copy, request, code, answer):
    """Returns the response's status and its page."""
    form = f"code={code}&answer={answer}".encode()
    direct = urllib.request.build_opener(urllib.request.ProxyHandler({}))
    try:
        response = direct.open(f"http://127.0.0.1:{PORTS[copy]}/approve/{request}", form, timeout=60)
    except urllib.error.HTTPError as refusal:
        response = refusal
    with response:
        assert response.headers.get_content_type() == "text/html"
        return response.status, response.read().decode()


def is_up(copy):
    try:
        return call(copy, "GET", "/healthz")[0] == 200
    except ConnectionError:
        return False


def start(copy, **extra):
    # With SMTP=log, mail is printed to the log.
    settings = {"ADMIN_NAME": "admin", "ADMIN_PASSWORD": PASSWORD, "SMTP": "log", "MAIL_FROM": "support@maker.example"}
    environment = {**os.environ, **settings, **extra, "PORT": str(PORTS[copy])}
    with open("log", "a") as log:
        servers.append(subprocess.Popen([os.environ["PROGRAM"]], env=environment, stdout=log, stderr=log))
    return servers[-1]


def start_both(**extra):
    for copy in (0, 1):
        start(copy, **extra)
    wait_for("both copies", lambda: is_up(0) and is_up(1))


def kill_both():
    while servers:
        server = servers.pop()
        server.kill()
        server.wait()


def read_log():
    with open("log") as log:
        return log.read()


def mailed_codes():
    return re.findall(r"Code: ([a-z0-9-]+)", read_log())
