#!/usr/bin/env python3
"""Fills the built server with a hall far larger than a real one, reads it back, and moves its work."""
import json
import os
import re
import subprocess
import time
import urllib.request

TABLES, BUNDLES, INSTRUCTIONS, RUNS = 30, 1000, 10, 20
URL = os.environ["URL"]
ADMIN = {"email": "admin@example.com", "password": "a-long-test-password"}
browser = urllib.request.build_opener(urllib.request.HTTPCookieProcessor())


def call(name, **arguments):
    headers = {"Content-Type": "application/json", "Origin": URL}
    request = urllib.request.Request(f"{URL}/_calls/{name}", json.dumps(arguments).encode(), headers)
    with browser.open(request, timeout=30) as reply:
        return json.load(reply)


def timed(name, **arguments):
    began = time.monotonic()
    result = call(name, **arguments)
    print(f"{name} took {time.monotonic() - began:.3f} s")
    return result


def wait_for_server():
    for _ in range(300):
        try:
            return browser.open(f"{URL}/healthz", timeout=5).close()
        except OSError:
            time.sleep(0.1)
    raise TimeoutError("The server didn't start.")


def fill_hall():
    for number in range(1, INSTRUCTIONS + 1):
        wording = {"headline": f"Ruling {number}", "details": "x" * 1000, "reach": "work_done"}
        call("instructions/issue", replaces=None, wording=wording, answers=[])

    admin_id = call("people/list")[0]["id"]
    details = {"area": "", "first_bundle": 1, "last_bundle": BUNDLES}
    mistyped = details | {"first_bundle": BUNDLES}
    for table in range(1, TABLES + 1):
        call("tables/add", number=table, details=mistyped)
        acknowledge_all(admin_id, table, lambda run: BUNDLES)
        assert call("tables/listed_by_lowering", number=table, details=details) == BUNDLES - 1
        call("tables/update", number=table, change={"was": mistyped, "now": details})


def check_screens():
    hall = timed("home/screen")["whole_hall"]
    assert [table["recheck_count"] for table in hall["tables"]] == [BUNDLES] * TABLES

    missed = list(range(1, INSTRUCTIONS + 1))
    expected = [{"origin": TABLES, "bundle": bundle, "instructions": missed} for bundle in range(1, BUNDLES + 1)]
    assert timed("worksheet/of_table", table=TABLES)["rechecks"] == expected
    assert len(timed("hall/outstanding")["bundles"]) == TABLES * BUNDLES


def hand_on(giver, taker, from_bundle=None):
    proposal = {"giver": giver, "origin": giver, "start": 0, "from_bundle": from_bundle, "taker": taker}
    call("handing_on/hand_on", seen=call("handing_on/preview", proposal=proposal))


def gather_at_table_1():
    for giver in range(2, RUNS + 1):
        hand_on(giver, 1)
    listed = timed("worksheet/of_table", table=1)["rechecks"]
    expected = [(origin, bundle) for origin in range(1, RUNS + 1) for bundle in range(1, BUNDLES + 1)]
    assert [(it["origin"], it["bundle"]) for it in listed] == expected


def cut_into_single_bundles():
    """Spreads one more table's bundles over new tables, which then report them all finished."""
    admin_id, giver = call("people/list")[0]["id"], 100
    takers = range(giver + 1, giver + 2 + BUNDLES // (RUNS - 1))
    for table in [giver, *takers]:
        call("tables/add", number=table, details={"area": "", "first_bundle": 1, "last_bundle": BUNDLES})
        acknowledge_all(admin_id, table, lambda run: 0)
    for bundle in range(BUNDLES, 1, -1):
        hand_on(giver, takers[bundle % len(takers)], bundle)

    wording = {"headline": "One more", "details": "", "reach": "work_done"}
    call("instructions/issue", replaces=None, wording=wording, answers=[])
    for table in [giver, *takers]:
        acknowledge_all(admin_id, table, lambda run: run["last_bundle"] if run["origin"] == giver else 0)
    listed = [it["bundle"] for it in timed("hall/outstanding")["bundles"] if it["origin"] == giver]
    assert sorted(listed) == list(range(1, BUNDLES + 1))
    timed("home/screen")


def acknowledge_all(person_id, table, last_finished):
    call("tables/seat", person_id=person_id, table=table)
    sheet = call("worksheet/of_table", table=table)
    runs = [held["run"] for held in sheet["runs"]]
    numbers = [{"origin": it["origin"], "start": it["start"], "last_finished": last_finished(it)} for it in runs]
    for notice in sheet["unheard"]:
        call("acknowledging/acknowledge", table=table, instruction=notice["number"], numbers=numbers)


def tick_off_a_whole_table():
    """Sends the longest stretch that there can be, which has missed over 100 instructions."""
    admin_id, table = call("people/list")[0]["id"], 200
    call("tables/add", number=table, details={"area": "", "first_bundle": 999_000, "last_bundle": 999_999})
    wording = {"headline": "Yet another", "details": "", "reach": "work_done"}
    for _ in range(100):
        call("instructions/issue", replaces=None, wording=wording, answers=[])
    acknowledge_all(admin_id, table, lambda run: run["last_bundle"])

    listed = call("worksheet/of_table", table=table)["rechecks"]
    shown = [[it["bundle"], it["instructions"]] for it in listed]
    stretch = {"origin": table, "first_bundle": 1, "last_bundle": 999_999}
    outcome = timed("stretches/tick_off", table=table, stretch=stretch, shown=shown)
    assert outcome == {"ticked_count": BUNDLES, "left": []}
    sheet = timed("worksheet/of_table", table=table)
    assert sheet["rechecks"] == [] and len(sheet["looks"]) == BUNDLES
    with browser.open(f"{URL}/record.csv", timeout=30) as reply:
        ticked = re.findall(r"Ticked off bundle (\d+) for", reply.read().decode())
    assert list(map(int, ticked)) == list(range(999_000, 1_000_000))


def answer_many_questions():
    """Has one instruction name about as many questions as its request can hold, from all over the hall."""
    admin_id, tables = call("people/list")[0]["id"], range(300, 1000)
    for table in reversed(tables):
        call("tables/add", number=table, details={"area": "", "first_bundle": 1, "last_bundle": 1})
        call("tables/seat", person_id=admin_id, table=table)
        for _ in range(2):
            call("questions/ask", table=table, text="A doubt", bundle=None)

    ids = [it["id"] for it in call("home/screen")["whole_hall"]["open_questions"]]
    wording = {"headline": "One for all", "details": "", "reach": "from_now"}
    number = timed("instructions/issue", replaces=None, wording=wording, answers=ids)
    with browser.open(f"{URL}/record.csv", timeout=30) as reply:
        answered = re.findall(f'"(\\d+)","[^"]*","Answered a question with instruction {number}"', reply.read().decode())
    assert list(map(int, answered)) == sorted([*tables] * 2)


def let_everything_go():
    assert timed("letting_go/at_stake", instruction=1) == {"bundle_count": TABLES * BUNDLES, "waiting_for": []}
    wording = {"headline": "Never mind", "details": "", "reach": "from_now"}
    timed("instructions/issue", replaces=1, wording=wording, answers=[], lets_go=True)
    with browser.open(f"{URL}/record.csv", timeout=30) as reply:
        record = reply.read().decode()
    every_bundle = ", ".join(map(str, range(1, BUNDLES))) + f" and {BUNDLES}"
    assert record.count(f"bundles {every_bundle}") == TABLES
    assert record.count(f"Let bundles {every_bundle} go") == TABLES - RUNS
    for origin in range(2, RUNS + 1):
        assert re.search(f"bundles {every_bundle} from table {origin}[, ]", record)


settings = {"ADMIN_EMAIL": ADMIN["email"], "ADMIN_PASSWORD": ADMIN["password"]}
with open("server.log", "w") as log:
    server = subprocess.Popen([os.environ["PROGRAM"]], env=os.environ | settings, stderr=log)
try:
    wait_for_server()
    call("account/sign_in", **ADMIN)
    fill_hall()
    check_screens()
    gather_at_table_1()
    let_everything_go()
    cut_into_single_bundles()
    tick_off_a_whole_table()
    answer_many_questions()
finally:
    server.terminate()
    server.wait()
