#!/usr/bin/env python3
"""Checks a draft in Chromium, online, picks a wording, and reads every byte that the browser sends the server.

It also stays on the page when the browser asks, which a scene's tab never does.
"""
import http.cookiejar
import itertools
import json
import os
import re
import select
import shutil
import socket
import socketserver
import subprocess
import tempfile
import threading
import time
import urllib.request
import uuid

URL = os.environ["URL"].rstrip("/")
ADMIN = {"ADMIN_EMAIL": "admin@example.com", "ADMIN_PASSWORD": str(uuid.uuid4())}
SECRET = "zanzibar"
DRAFT = f"We tell {SECRET} Manpower Group {SECRET} needs manpower biweekly."

# The page may ask for these whenever it likes, since none has an argument to carry any text.
ROUTINE = re.compile(
    r"/|/favicon\.ico|/assets/[\w.-]+"
    r"|/_calls/(live|account/me|checking/current_list|proposals/mine|review/counts|rules/list)"
)


class Wiretap(socketserver.BaseRequestHandler):
    """Passes a connection on to the server, and keeps what the browser sent on it."""

    streams = []

    def handle(self):
        sent = bytearray()
        self.streams.append(sent)
        with socket.create_connection(("127.0.0.1", int(os.environ["PORT"]))) as server:
            other = {self.request: server, server: self.request}
            try:
                while True:
                    for source in select.select(list(other), [], [])[0]:
                        if not (data := source.recv(65536)):
                            return
                        if source is self.request:
                            sent.extend(data)
                        other[source].sendall(data)
            except ConnectionError:
                return

    @classmethod
    def requests(cls):
        """Yields each request's target and body, without the tag that Stet adds to a call's target."""
        for rest in map(bytes, cls.streams):
            while rest:
                head, _, rest = rest.partition(b"\r\n\r\n")
                length = re.search(rb"(?im)^content-length: (\d+)", head)
                size = int(length[1]) if length else 0
                target = re.sub(r"\?stet-names=[0-9a-f.]+$", "", head.split()[1].decode())
                yield target, rest[:size].decode()
                rest = rest[size:]


class Tab:
    """A tab in a Chromium of its own, driven by the DevTools protocol on descriptors 3 and 4."""

    def __init__(self, chromium, profile):
        flags = ["--headless", "--remote-debugging-pipe", "--window-size=1280,900", f"--user-data-dir={profile}"]
        flags.append("--enable-features=NetworkServiceInProcess2")  # scripts/chromium.sh says why.
        if os.geteuid() == 0:
            flags.append("--no-sandbox")  # Chromium has no sandbox for root.
        command = ["sh", "-c", 'exec "$@" 3<&0 4>&1 </dev/null >/dev/null 2>&1', "sh", chromium, *flags]
        self.process = subprocess.Popen(command, stdin=subprocess.PIPE, stdout=subprocess.PIPE, bufsize=0)
        self.ids, self.session, self.unread = itertools.count(1), {}, b""
        self.questions, self.agrees = [], False

    def post(self, method, **params):
        sent = {"id": next(self.ids), "method": method, "params": params} | self.session
        self.process.stdin.write(json.dumps(sent).encode() + b"\0")
        return sent["id"]

    def send(self, method, **params):
        sent_id = self.post(method, **params)
        while True:
            while b"\0" not in self.unread:
                assert select.select([self.process.stdout], [], [], 120)[0], "Chromium didn't answer."
                data = self.process.stdout.read(65536)
                assert data, "Chromium has gone."
                self.unread += data
            message, _, self.unread = self.unread.partition(b"\0")
            if (reply := json.loads(message)).get("id") == sent_id:
                return reply.get("result", {})
            if reply.get("method") == "Page.javascriptDialogOpening":
                self.questions.append(reply["params"]["type"])
                self.post("Page.handleJavaScriptDialog", accept=self.agrees)

    def open(self, address):
        target = self.send("Target.createTarget", url=address)
        self.session = self.send("Target.attachToTarget", flatten=True, **target)
        self.send("Page.enable")

    def evaluate(self, script):
        """Runs a script as if the person had, since a browser only asks someone who has used the page."""
        return self.send("Runtime.evaluate", expression=script, userGesture=True).get("result", {}).get("value")

    def on(self, selector, action="isConnected"):
        """Waits for an element, and does something to it."""
        script = f"(it => it != null && (it.{action}, true))(document.querySelector({json.dumps(selector)}))"
        wait_until(selector, lambda: self.evaluate(script))

    def click(self, selector):
        self.on(selector, "click()")

    def type(self, selector, text):
        self.on(selector, "focus()")
        self.send("Input.insertText", text=text)


def wait_until(what, is_ready):
    for _ in range(1200):
        if is_ready():
            return
        time.sleep(0.1)
    raise SystemExit(f"Gave up waiting for {what}.")


def is_serving():
    try:
        return urllib.request.urlopen(f"{URL}/healthz", timeout=5)
    except OSError:
        return False


def set_up():
    """Signs in and adds two rules. Returns the session's cookies, and the id of the one to report."""
    cookies = http.cookiejar.CookieJar()
    client = urllib.request.build_opener(urllib.request.HTTPCookieProcessor(cookies))

    def call(export, **arguments):
        headers = {"Content-Type": "application/json", "Idempotency-Key": str(uuid.uuid4()), "Origin": URL}
        request = urllib.request.Request(f"{URL}/_calls/{export}", json.dumps(arguments).encode(), headers)
        return json.loads(client.open(request, timeout=60).read() or "null")

    call("account/sign_in", email=ADMIN["ADMIN_EMAIL"], password=ADMIN["ADMIN_PASSWORD"])
    call("rules/add", typed={"avoid": "biweekly", "prefer": ["twice a week", "fortnightly"], "reason": "Say which."})
    return cookies, call("rules/add", typed={"avoid": "manpower", "prefer": ["staff"], "reason": "It's plainer."})


def check_and_propose(tab):
    tab.type("[aria-label=Draft]", DRAFT)
    tab.click("[aria-label='Keep as written, match 2']")
    tab.click("[aria-label='fortnightly, match 3']")
    tab.click("[role=tab]:last-of-type")
    tab.on(".corrected ins")
    tab.click("[aria-label='Copy corrected text']")
    tab.click("[aria-label='False alarm, match 1']")
    tab.type("dialog [name=note]", "A company.")
    tab.click("dialog button.primary")
    tab.on(".choices .badge")
    tab.click("nav [href='/rules']")
    tab.on("table")
    assert tab.questions == []
    tab.evaluate("location.reload()")
    tab.on("table")
    assert tab.questions == ["beforeunload"], "The browser didn't ask before a reload."
    tab.click("nav [href='/']")
    tab.on(".choices .badge")
    assert tab.evaluate("document.querySelector('[aria-label=Draft]').value") == DRAFT
    assert tab.evaluate("[...document.querySelectorAll('.note input')].map(it => it.checked).join()") == "false,true,false"
    tab.on("[aria-label='fortnightly, match 3'][aria-pressed=true]")

    # A page might also send something after a pause, or as it goes.
    time.sleep(3)
    tab.agrees = True
    tab.send("Page.navigate", url="about:blank")
    time.sleep(1)


def main():
    if not (chromium := shutil.which(os.environ.get("CHROME", "chromium"))):
        with open(os.environ["SKIP_FILE"], "w") as reason:
            return reason.write("Chromium isn't installed.")

    tap = socketserver.ThreadingTCPServer(("127.0.0.1", 0), Wiretap)
    tap.daemon_threads = True
    threading.Thread(target=tap.serve_forever, daemon=True).start()
    address = f"http://127.0.0.1:{tap.server_address[1]}/"
    with tempfile.TemporaryDirectory(ignore_cleanup_errors=True) as profile:
        server, tab = subprocess.Popen([os.environ["PROGRAM"]], env=os.environ | ADMIN), Tab(chromium, profile)
        try:
            wait_until("the server", is_serving)
            cookies, rule_id = set_up()
            tab.send("Storage.setCookies", cookies=[{"name": it.name, "value": it.value, "url": address} for it in cookies])
            tab.open(address)
            wait_until("the page to start", lambda: any(b"/_calls/live" in sent for sent in Wiretap.streams))
            check_and_propose(tab)
        finally:
            for process in [tab.process, server]:
                process.terminate()
                process.wait()

    assert not any(SECRET.encode() in sent.lower() for sent in Wiretap.streams), "Some of the draft was sent."

    # This would also find a part of the draft that had been encoded.
    others = {(path, body) for path, body in Wiretap.requests() if body.strip("{}") or not ROUTINE.fullmatch(path)}
    proposal = {"rule_id": rule_id, "phrase": "Manpower Group", "note": "A company."}
    assert others == {("/_calls/proposals/propose", json.dumps(proposal, separators=",:"))}, others


main()
