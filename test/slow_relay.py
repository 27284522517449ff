#!/usr/bin/env python3
# Ends requests while a real mail relay keeps their mail waiting. A scene's relay can't show this, since it's only
# slow once it has the whole mail.
import itertools
import queue
import re
import socketserver
import ssl
import subprocess
import threading
import time

from served import Device, add_release, is_up, kill_both, log_in, must, post_form, start, token_for, wait_for

STAGES = ["greeting", "EHLO", "STARTTLS", "MAIL", "RCPT", "DATA"]
ENDINGS = ["cancellation", "sale", "revocation", "approval", "decline"]

slow_stage = None
held = queue.Queue()  # an event for each connection that's waiting there, which lets it go on
finished = queue.Queue()  # each connection's whole mail, or None if it sent none


class Relay(socketserver.BaseRequestHandler):
    def reply(self, stage, text):
        if stage == self.slow_stage:
            self.slow_stage = None
            go_on = threading.Event()
            held.put(go_on)
            go_on.wait(60)
        self.request.sendall(text.encode() + b"\r\n")

    def handle(self):
        self.slow_stage, self.mail = slow_stage, None
        try:
            self.converse()
        except OSError:
            pass  # The server hung up.
        finished.put(self.mail)

    def converse(self):
        lines = self.request.makefile("rb")
        self.reply("greeting", "220 relay")
        while line := lines.readline():
            verb = line.split()[0].decode().upper()
            if verb == "EHLO":
                self.reply(verb, "250-relay\r\n250-PIPELINING\r\n250 STARTTLS")
            elif verb == "STARTTLS":
                self.reply(verb, "220 go ahead")
                self.request = tls.wrap_socket(self.request, server_side=True)
                lines = self.request.makefile("rb")
            elif verb == "DATA":
                self.reply(verb, "354 go ahead")
                body = b""
                while (line := lines.readline()) != b".\r\n":
                    if not line:
                        return
                    body += line
                self.mail = body.decode()
                self.reply("end", "250 queued")
            elif verb == "QUIT":
                return self.reply(verb, "221 bye")
            else:
                self.reply(verb, "250 ok")


def new_device_and_release():
    number = next(numbers)
    add_release(admin, number, f"{number}.0")
    return Device(admin, f"V-{number}", floor=1000), number


def ask(device, release, stage=None):
    global slow_stage
    slow_stage = stage
    return device.ask(0, release)


def next_code():
    return re.search(r"Code: ([a-z0-9-]+)", finished.get(timeout=60))[1]


subprocess.run(
    "openssl req -x509 -newkey ec -pkeyopt ec_paramgen_curve:P-256 -nodes -keyout relay.key -out relay.pem -days 1"
    " -subj /CN=relay -addext subjectAltName=IP:127.0.0.1 -addext basicConstraints=critical,CA:FALSE",
    shell=True, check=True, capture_output=True,
)
tls = ssl.SSLContext(ssl.PROTOCOL_TLS_SERVER)
tls.load_cert_chain("relay.pem", "relay.key")
relay = socketserver.ThreadingTCPServer(("127.0.0.1", 0), Relay)
relay.daemon_threads = True
threading.Thread(target=relay.serve_forever, daemon=True).start()
numbers = itertools.count(1)

try:
    start(0, SMTP=f"127.0.0.1:{relay.server_address[1]}", SSL_CERT_FILE="relay.pem")
    wait_for("the server", lambda: is_up(0))
    admin = log_in()

    # A request that's left alone is mailed, and its code works.
    request = ask(*new_device_and_release(), "greeting")
    go_on = held.get(timeout=60)
    time.sleep(5)
    go_on.set()
    token_for(0, request, next_code())

    for stage, ending in itertools.product(STAGES, ENDINGS):
        device, release = new_device_and_release()
        if ending in ["approval", "decline"]:
            ask(device, release)
            earlier_code = next_code()

        request = ask(device, release, stage)
        go_on = held.get(timeout=60)
        if ending == "cancellation":
            device.cancel(0)
        elif ending == "sale":
            device.sell(0)
        elif ending == "revocation":
            must(204, 0, "POST", f"/releases/{release}/revocation", None, admin)
        else:
            assert post_form(0, request, earlier_code, "approve" if ending == "approval" else "decline")[0] == 200

        go_on.set()
        assert finished.get(timeout=60) is None, f"a code was mailed after a {ending}, with a slow {stage}"

    # The mails that were dropped aren't tried again, and don't hold up another.
    request = ask(*new_device_and_release())
    token_for(0, request, next_code())
    assert finished.empty()
finally:
    kill_both()
