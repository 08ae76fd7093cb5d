#!/usr/bin/env python3
"""Times imports beside 100,000 rejected lines, and sends many lines back to review at once.

It takes over a minute, so the gate leaves it out. Run it in an empty folder, with the program's
path in PROGRAM and a free port in PORT. An argument says how many lines to reopen at once.
"""
import pathlib
import statistics
import sys
import time

sys.dont_write_bytecode = True
sys.path.insert(0, str(pathlib.Path(__file__).resolve().parent.parent / "test"))
from largest import LINES, LONGEST_NOTE, PASSWORD, RECEIVED, SHEETS, call, in_parallel, start, timed

TOTAL = SHEETS * LINES
AT_ONCE = int(sys.argv[1]) if len(sys.argv) > 1 else 10_000


def person(number):
    """Everyone has the same name and birthday, so only all four cells can tell them apart."""
    return {"surname": "Meier", "given_name": "Hans", "born": "1950-02-03", "address": f"Au {number}"}


def voter(number, born="1950-02-03"):
    period = person(number)
    del period["born"]
    return {"id": number, "born": born, "periods": [{"from": "2000-01-01", **period}]}


def run():
    officer = call(None, "POST", "/login", {"name": "officer", "password": PASSWORD})["token"]
    accounts = [
        call(None, "POST", "/join", {"name": name, "password": PASSWORD})
        for name in ("carl", "dora", "olga")
    ]
    for clerk in accounts[:2]:
        call(officer, "PUT", f"/clerks/{clerk['id']}")
    carl, dora, olga = (account["token"] for account in accounts)

    def import_voters(voters):
        began = time.monotonic()
        call(officer, "POST", "/voters", {"voters": voters})
        return time.monotonic() - began

    def usual_import_time(first, born):
        firsts = range(first, first + 15_000, 1_000)
        batches = ([voter(at + i, born) for i in range(1_000)] for at in firsts)
        return statistics.median(map(import_voters, batches))

    alone = usual_import_time(2_000_000, born="1970-01-01")
    terms = {"title": "Keep the school", "threshold": 1, "organizers": [accounts[2]["id"]]}
    terms |= {"opens_on": RECEIVED, "deadline": RECEIVED}
    path = "/petitions/" + call(officer, "POST", "/petitions", terms)["id"]
    for number in range(1, SHEETS + 1):
        call(carl, "POST", f"{path}/sheets", {"number": number, "received_on": RECEIVED, "lines": LINES})

    def line(at):
        return f"{path}/sheets/{at // LINES + 1}/lines/{at % LINES + 1}"

    def assert_in_review(expected):
        assert call(officer, "GET", f"{path}/totals")["lines"]["in_review"] == expected

    # The first lines are those of voters 1 to 1,000, who aren't on the roll yet.
    def reject(at):
        number = at % 1_000 + 1 if at < AT_ONCE else 10_000 + at
        call(carl, "POST", f"{line(at)}/entry", person(number))
        call(dora, "POST", f"{line(at)}/review", {"defect": "not_on_roll", "note": LONGEST_NOTE})
        call(olga, "POST", f"{line(at)}/appeal", {"note": LONGEST_NOTE})

    timed("reject the lines", lambda: in_parallel(reject, range(TOTAL)))
    beside = usual_import_time(1_000_000, born="1950-02-03")
    print(f"import 1,000 voters: {alone * 1_000:.0f} ms alone, {beside * 1_000:.0f} ms beside them")
    assert beside < 3 * alone

    timed("import the signers", lambda: import_voters([voter(i + 1) for i in range(1_000)]))
    assert_in_review(AT_ONCE)

    def name_first_voter(at, born=None):
        return call(dora, "POST", f"{line(at)}/review", {"voter": 1, "born": born})

    def dispute(at):
        name_first_voter(at)
        call(olga, "POST", f"{line(at)}/appeal", {"note": "A namesake."})

    name_first_voter(0)
    in_parallel(dispute, range(1, AT_ONCE))
    timed("strike", lambda: call(officer, "POST", f"{line(0)}/strike", {"note": "forged"}))
    assert_in_review(AT_ONCE - 1)

    # Each signer gets a second record, so only the lines that fit voter 1 stay theirs.
    in_parallel(name_first_voter, range(1, AT_ONCE))
    doubles = [{**voter(i + 1), "id": 3_000_000 + i} for i in range(1_000)]
    timed("import better fits", lambda: import_voters(doubles))
    others = [at for at in range(AT_ONCE) if at % 1_000]
    assert_in_review(len(others))

    in_parallel(name_first_voter, others)
    timed("replace the record", lambda: import_voters([voter(1, born="1985-11-30")]))
    assert_in_review(AT_ONCE - 1)

    name_first_voter(1, born="1985-11-30")
    call(officer, "POST", f"{path}/certificate")
    exclusions = timed("certificate", lambda: call(olga, "GET", f"{path}/certificate"))["exclusions"]
    assert len(exclusions) == TOTAL - 1
    assert exclusions[-1]["note"] == exclusions[-1]["appeal_note"] == LONGEST_NOTE


server = start()
try:
    run()
finally:
    server.kill()
