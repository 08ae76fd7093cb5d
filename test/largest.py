#!/usr/bin/env python3
"""Takes the largest petition through the built server, with a city's roll, a crash and real files.

It reads the program's path from PROGRAM and a free port from PORT, and runs in an empty folder.
"""
import datetime
import http.client
import json
import os
import subprocess
import threading
import time
from concurrent.futures import ThreadPoolExecutor

VOTERS = 250_000
SHEETS, LINES = 1_000, 100  # 100,000 lines is the most that a petition takes.
SIGNERS = 10_000
PASSWORD = "a long password"
RECEIVED = (datetime.date.today() - datetime.timedelta(days=5)).isoformat()
LATE = (datetime.date.today() - datetime.timedelta(days=4)).isoformat()
# JSON takes six bytes for each of these characters, which makes a certificate of 300 MB.
SCRAWL = {cell: "\x01" * 200 for cell in ("surname", "given_name", "address")}
LONGEST_NOTE = "\x01" * 1_000

thread = threading.local()


def connect():
    thread.connection = http.client.HTTPConnection("127.0.0.1", int(os.environ["PORT"]), timeout=60)


def start():
    settings = {**os.environ, "OFFICER_NAME": "officer", "OFFICER_PASSWORD": PASSWORD}
    with open("server.log", "a") as log:
        server = subprocess.Popen(
            [os.environ["PROGRAM"]], env=settings, stdout=subprocess.PIPE, stderr=log
        )
    assert server.stdout.readline(), "the server didn't start"
    connect()
    return server


def call(token, method, path, body=None, expect=(200, 201, 204)):
    connection = thread.connection
    headers = {"content-type": "application/json"}
    if token:
        headers["authorization"] = f"Bearer {token}"
    connection.request(method, path, None if body is None else json.dumps(body), headers)
    reply = connection.getresponse()
    text = reply.read()
    assert reply.status in expect, (method, path, reply.status, text[:300])
    return json.loads(text) if text else None


def timed(what, work):
    began = time.monotonic()
    result = work()
    print(f"{what}: {time.monotonic() - began:.2f} s", flush=True)
    return result


def in_parallel(work, items):
    with ThreadPoolExecutor(16, initializer=connect) as pool:
        list(pool.map(work, items))
    connect()  # The server may have closed this thread's idle connection.


def person(number):
    """One voter in fifty is a Müller, which makes for a wide search."""
    born = datetime.date(1930, 1, 1) + datetime.timedelta(days=number % 25_000)
    return {
        "surname": "Müller" if number % 50 == 0 else f"Surname{number % 9_000}",
        "given_name": f"Given{number % 700}",
        "born": born.isoformat(),
        "address": f"Bahnhofstrasse {number // 4}",
    }


def voter(number):
    period = person(number)
    return {"id": number, "born": period.pop("born"), "periods": [{"from": "2000-01-01", **period}]}


def confirm_full_sheet(officer, clerk, terms):
    """Each line is a Müller's and scores just 80, so any of 5,000 others might come too close."""
    dora = call(None, "POST", "/join", {"name": "dora", "password": PASSWORD})
    call(officer, "PUT", f"/clerks/{dora['id']}")
    path = "/petitions/" + call(officer, "POST", "/petitions", terms)["id"]
    call(clerk, "POST", f"{path}/sheets", {"number": 1, "received_on": RECEIVED, "lines": LINES})

    def add_voter(number, born, **cells):
        record = {"born": born, "periods": [{"from": "2000-01-01", **cells}]}
        call(officer, "PUT", f"/voters/{VOTERS + number}", record)

    # Every tenth signer lives with her mother, whose name is just what's written.
    numbers = range(1, LINES + 1)
    for number in numbers:
        born = (datetime.date(2000, 1, 1) + datetime.timedelta(days=number)).isoformat()
        street = "Rosenweg" if number % 10 else "Dorfplatz"
        cells = {"surname": "Müller", "given_name": "Anna", "address": f"{street} {number}"}
        add_voter(number, born, **{**cells, "given_name": "Anna Verena"})
        if number % 10 == 0:
            add_voter(LINES + number, "1970-12-31", **cells)
        call(clerk, "POST", f"{path}/sheets/1/lines/{number}/entry", {**cells, "born": born})

    confirm, sent = f"{path}/sheets/1/confirm", {"note": LONGEST_NOTE}
    reply = timed("confirm a sheet", lambda: call(dora["token"], "POST", confirm, sent))
    counted = [line["line"] for line in reply["confirmed"] if line["standing"] == "counted"]
    assert counted == [number for number in numbers if number % 10], counted
    assert reply["in_review"] == [number for number in numbers if number % 10 == 0]


def run():
    global server
    officer = call(None, "POST", "/login", {"name": "officer", "password": PASSWORD})["token"]
    clerk, organizer = (
        call(None, "POST", "/join", {"name": name, "password": PASSWORD}) for name in ("carl", "olga")
    )
    call(officer, "PUT", f"/clerks/{clerk['id']}")
    clerk = clerk["token"]

    def import_batch(first):
        call(officer, "POST", "/voters", {"voters": [voter(first + i) for i in range(1_000)]})

    timed("import the roll", lambda: [import_batch(first) for first in range(1, VOTERS, 1_000)])
    search = "/voters?surname=Mueller&given_name=Givn50&address=Bahnhofstr.+12"
    assert timed("search", lambda: call(clerk, "GET", search))["matches"][0]["id"] == 50

    terms = {"title": "Keep the school", "threshold": SIGNERS, "organizers": [organizer["id"]]}
    terms |= {"opens_on": RECEIVED, "deadline": RECEIVED}
    confirm_full_sheet(officer, clerk, terms)
    path = "/petitions/" + call(officer, "POST", "/petitions", terms)["id"]

    def register(number, expect=(201,), lines=LINES):
        sheet = {"number": number, "received_on": RECEIVED, "lines": lines}
        return call(clerk, "POST", f"{path}/sheets", sheet, expect)

    def correct(number, expect=(200,), **values):
        sent = {"note": LONGEST_NOTE, **values}
        return call(officer, "POST", f"{path}/sheets/{number}/correction", sent, expect)

    timed("register the sheets", lambda: in_parallel(register, range(1, SHEETS)))

    # A correction can fill the petition, but not take it one line further.
    register(SHEETS, lines=1)
    register(SHEETS + 1, lines=1)
    assert correct(SHEETS, expect=(409,), lines=LINES)["error"] == "too_many_lines"
    call(officer, "DELETE", f"{path}/sheets/{SHEETS + 1}")
    correct(SHEETS, lines=LINES)
    assert register(SHEETS + 1, expect=(409,))["error"] == "too_many_lines"

    # So can a sheet that's found after closing.
    def find(number, lines, expect):
        sent = {"note": LONGEST_NOTE, "received_on": RECEIVED, "lines": lines}
        return call(officer, "POST", f"{path}/sheets/{number}/found", sent, expect)

    call(officer, "DELETE", f"{path}/sheets/{SHEETS}")
    call(officer, "POST", f"{path}/close")
    timed("find a sheet", lambda: find(SHEETS, LINES, expect=(201,)))
    assert find(SHEETS + 1, 1, expect=(409,))["error"] == "too_many_lines"

    # Each signer has a line, voter 1 has as many again, and the rest are as long as can be.
    def enter(at):
        line = f"{path}/sheets/{at // LINES + 1}/lines/{at % LINES + 1}"
        written = person(at + 1) if at < SIGNERS else person(1) if at < 2 * SIGNERS else SCRAWL
        call(clerk, "POST", f"{line}/entry", written)

    enter(0)
    timed("enter the lines", lambda: in_parallel(enter, range(1, SHEETS * LINES)))
    strike = f"{path}/sheets/1/lines/1/strike"
    timed("strike", lambda: call(officer, "POST", strike, {"note": "forged"}))

    def assert_lower_total(expected):
        totals = timed("totals", lambda: call(officer, "GET", f"{path}/totals"))
        assert (totals["lower"], totals["upper"]) == (expected, SHEETS * LINES - 1), totals

    assert_lower_total(SIGNERS)
    left = {"on": RECEIVED, "to": None}
    timed("judge the duplicates again", lambda: call(officer, "POST", "/voters/1/moves", left))
    assert_lower_total(SIGNERS - 1)
    timed("correct the roll", lambda: import_batch(1))
    assert_lower_total(SIGNERS)

    # Voter 1 now counts by the first of their other lines, and twice loses it.
    first = SIGNERS // LINES + 1
    timed("make a sheet late", lambda: correct(first, received_on=LATE))
    timed("put it in time again", lambda: correct(first, received_on=RECEIVED))
    reopen = f"{path}/sheets/{first + 1}/lines/1/reopen"
    timed("reopen", lambda: call(officer, "POST", reopen, {"note": LONGEST_NOTE}))
    assert call(officer, "GET", f"{path}/sheets/{first + 1}/lines/2")["standing"] == "counted"
    assert_lower_total(SIGNERS)

    def rewrite(at):
        sent = {"note": LONGEST_NOTE, "written": {**SCRAWL, "born": RECEIVED}}
        call(officer, "POST", f"{path}/sheets/{SHEETS - at // LINES}/lines/{at % LINES + 1}/reopen", sent)

    timed("correct the longest entries", lambda: in_parallel(rewrite, range(1_000)))
    appeals = timed("list", lambda: call(clerk, "GET", f"{path}/lines?standing=under_appeal"))
    assert appeals["lines"] == []

    result = timed("certify", lambda: call(officer, "POST", f"{path}/certificate"))
    assert result["outcome"] == "succeeded" and result["valid_signatures"] == SIGNERS

    server.kill()
    server.wait()
    server = timed("restart", start)
    saved = timed("certificate", lambda: call(organizer["token"], "GET", f"{path}/certificate"))
    exclusions = saved.pop("exclusions")
    assert saved == result and len(exclusions) == SHEETS * LINES - SIGNERS
    assert all(line["reason"] for line in exclusions)

    def count_corrections(cursor=""):
        page = call(organizer["token"], "GET", f"{path}/corrections?from={cursor}")
        return len(page["corrections"]) + (count_corrections(page["next"]) if "next" in page else 0)

    assert timed("list the corrections", count_corrections) == 1_005

    # One account's downloads can't pile up, or keep anyone else's from starting.
    def begin_download(token):
        connect()
        headers = {"authorization": f"Bearer {token}"}
        thread.connection.request("GET", f"{path}/certificate", None, headers)
        return thread.connection.getresponse()

    stalled = [begin_download(token) for token in [clerk] * 9 + [officer]]
    assert [reply.status for reply in stalled] == [200] * 8 + [429, 200]
    for reply in stalled:
        reply.close()
    thread.connection.close()

    server.terminate()
    assert server.wait(20) == 0, "the server didn't stop cleanly"


if __name__ == "__main__":
    server = start()
    try:
        run()
    finally:
        server.kill()
