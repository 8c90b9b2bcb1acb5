#!/usr/bin/env python3
"""Fills the built server with a hall far larger than a real one, reads it back, and lets work go."""
import json
import os
import subprocess
import time
import urllib.request

TABLES, BUNDLES, INSTRUCTIONS = 30, 1000, 10
URL = os.environ["URL"]
ADMIN = {"email": "admin@example.com", "password": "a-long-test-password"}
browser = urllib.request.build_opener(urllib.request.HTTPCookieProcessor())


def call(name, **arguments):
    headers = {"Content-Type": "application/json", "Origin": URL}
    request = urllib.request.Request(f"{URL}/_calls/{name}", json.dumps(arguments).encode(), headers)
    with browser.open(request, timeout=30) as reply:
        return json.load(reply)


def timed(name, **arguments):
    began = time.monotonic()
    result = call(name, **arguments)
    print(f"{name} took {time.monotonic() - began:.3f} s")
    return result


def wait_for_server():
    for _ in range(300):
        try:
            return browser.open(f"{URL}/healthz", timeout=5).close()
        except OSError:
            time.sleep(0.1)
    raise TimeoutError("The server didn't start.")


def fill_hall():
    for number in range(1, INSTRUCTIONS + 1):
        wording = {"headline": f"Ruling {number}", "details": "x" * 1000, "reach": "work_done"}
        call("instructions/issue", replaces=None, wording=wording, answers=[])

    admin_id = call("people/list")[0]["id"]
    details = {"area": "", "first_bundle": 1, "last_bundle": BUNDLES}
    mistyped = details | {"first_bundle": BUNDLES}
    for table in range(1, TABLES + 1):
        call("tables/add", number=table, details=mistyped)
        call("tables/seat", person_id=admin_id, table=table)
        for number in range(1, INSTRUCTIONS + 1):
            numbers = [{"origin": table, "start": 0, "last_finished": BUNDLES}]
            call("acknowledging/acknowledge", table=table, instruction=number, numbers=numbers)
        assert call("tables/listed_by_lowering", number=table, details=details) == BUNDLES - 1
        call("tables/update", number=table, change={"was": mistyped, "now": details})


def check_screens():
    hall = timed("home/screen")["whole_hall"]
    assert [table["recheck_count"] for table in hall["tables"]] == [BUNDLES] * TABLES

    missed = list(range(1, INSTRUCTIONS + 1))
    expected = [{"origin": TABLES, "bundle": bundle, "instructions": missed} for bundle in range(1, BUNDLES + 1)]
    assert timed("worksheet/of_table", table=TABLES)["rechecks"] == expected
    assert len(timed("hall/outstanding")["bundles"]) == TABLES * BUNDLES


def let_everything_go():
    assert timed("letting_go/at_stake", instruction=1) == {"bundle_count": TABLES * BUNDLES, "waiting_for": []}
    wording = {"headline": "Never mind", "details": "", "reach": "from_now"}
    timed("instructions/issue", replaces=1, wording=wording, answers=[], lets_go=True)
    with browser.open(f"{URL}/record.csv", timeout=30) as reply:
        record = reply.read().decode()
    every_bundle = ", ".join(map(str, range(1, BUNDLES))) + f" and {BUNDLES}"
    assert record.count(f"Let bundles {every_bundle} go") == TABLES


settings = {"ADMIN_EMAIL": ADMIN["email"], "ADMIN_PASSWORD": ADMIN["password"]}
with open("server.log", "w") as log:
    server = subprocess.Popen([os.environ["PROGRAM"]], env=os.environ | settings, stderr=log)
try:
    wait_for_server()
    call("account/sign_in", **ADMIN)
    fill_hall()
    check_screens()
    let_everything_go()
finally:
    server.terminate()
    server.wait()
