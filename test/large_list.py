#!/usr/bin/env python3
"""Gives the built server a list of 5,000 rules with five wordings each, and reads it back with its conflicts."""
import http.cookiejar
import json
import os
import subprocess
import time
import urllib.error
import urllib.request
import uuid

URL = os.environ["URL"].rstrip("/")
RULE_COUNT = 5_000
browser = urllib.request.build_opener(urllib.request.HTTPCookieProcessor(http.cookiejar.CookieJar()))


def call(export, **arguments):
    headers = {"Content-Type": "application/json", "Idempotency-Key": str(uuid.uuid4()), "Origin": URL}
    request = urllib.request.Request(f"{URL}/_calls/{export}", json.dumps(arguments).encode(), headers)
    began = time.monotonic()
    body = browser.open(request, timeout=60).read()
    print(f"{export}: {time.monotonic() - began:.2f} s")
    return json.loads(body or "null")


def wait_for_server():
    for _ in range(300):
        try:
            return browser.open(f"{URL}/healthz", timeout=5)
        except OSError:
            time.sleep(0.1)
    raise SystemExit("The server didn't start.")


settings = {"ADMIN_EMAIL": "admin@example.com", "ADMIN_PASSWORD": str(uuid.uuid4())}
server = subprocess.Popen([os.environ["PROGRAM"]], env=os.environ | settings)
try:
    wait_for_server()
    call("account/sign_in", email=settings["ADMIN_EMAIL"], password=settings["ADMIN_PASSWORD"])

    # Each rule recommends the next five's wordings, so all but the last are in conflict.
    reason = "The everyday word is quicker to read, and means the same."
    rows = [
        {"avoid": f"word{i}", "prefer": [f"word{i + step}" for step in range(1, 6)], "reason": reason}
        for i in range(RULE_COUNT)
    ]
    assert call("rules/add_many", rows=rows) == RULE_COUNT
    assert len(call("checking/current_list")["rules"]) == RULE_COUNT
    assert call("review/counts")["conflicts"] == RULE_COUNT - 1
    assert len(call("review/rule_conflicts")["trips"]) == 5 * RULE_COUNT - 15

    # Neither the page nor a scene can send a sixth wording.
    try:
        call("rules/add", typed={"avoid": "big", "prefer": list("abcdef"), "reason": reason})
        raise SystemExit("A rule with six wordings was saved.")
    except urllib.error.HTTPError as refusal:
        assert b"Recommend up to five wordings." in refusal.read()
finally:
    server.terminate()
    server.wait()
