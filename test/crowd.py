#!/usr/bin/env python3
"""Signs up a crowd with the built program, renews it, moves it to months and gives it free days,
and kills the program as it works.

The crowd's size may be given as an argument.
"""
import itertools
import json
import os
import sys
import threading
import time

sys.dont_write_bytecode = True
import collector
from payment_service import PaymentService

size = int(sys.argv[1]) if len(sys.argv) > 1 else 3000
service = PaymentService(0)
threading.Thread(target=service.serve_forever, daemon=True).start()
seqs = itertools.count(1)


def cards_of(number):
    if number % 10 == 0:
        return [f"closed-{number % 70}", f"visa-{number}"]
    if number % 53 == 0:
        return [f"junk-{number}", f"visa-{number}"]
    return [f"silent-{number}"] if number % 97 == 0 else [f"visa-{number // 2}"]


def add_action(number, kind, **fields):
    with open("actions", "a") as actions:
        actions.write(collector.action(next(seqs), f"c{number}", kind, **fields))


def start(date):
    """Every run is sent all the actions, as by a sender that has lost its place."""
    with open("actions") as actions, open("notices", "a") as notices, open("log", "a") as log:
        print(file=notices, flush=True)  # A kill may have left part of a line.
        streams = {"stdin": actions, "stdout": notices, "stderr": log}
        return collector.start(date, "--rate 100000", service.url, **streams)


def collect(date):
    for _ in range(3):
        goal = len(service.charges) + size // 5
        process = start(date)
        while len(service.charges) < goal and process.poll() is None:
            time.sleep(0.001)
        process.kill()
        process.wait()

    assert start(date).wait() == 0, open("log").read()


collector.offer_only({"name": "basic", "cents": 900, "days": 30})
for number in range(size):
    add_action(number, "sign_up", plan="basic", cards=cards_of(number))

collect("2027-03-01")
collect("2027-04-01")

# Every other customer moves to the 25th, and so buys 25 of the 30 days up to May 25.
collector.offer_only({"name": "basic", "cents": 1100, "months": 1})
for number in range(0, size, 2):
    add_action(number, "set_billing_day", day=25)

collect("2027-05-01")

# Everyone is given 10 days from May 25 or 30, and then buys 21 of the 31 up to their billing day.
for number in range(size):
    add_action(number, "give_days", days=10)

assert start("2027-05-02").wait() == 0, open("log").read()
collect("2027-06-11")

paid = [charge for charge in service.charges if charge["status"] == "approved"]
expected = [(f"c{number}", period, 900) for number in range(size) for period in (1, 2)]
expected += [(f"c{number}", 3, 900 if number % 2 else 750) for number in range(size)]
expected += [(f"c{number}", 4, 609) for number in range(size)]
assert sorted((c["customer"], c["period"], c["cents"]) for c in paid) == sorted(expected)

closed = [charge["card"] for charge in service.charges if charge.get("reason") == "closed"]
assert len(closed) == len(set(closed)) == 7, closed

lines, receipt_keys = {}, set()
for line in open("notices"):
    if line.endswith("}\n"):
        notice = json.loads(line)
        assert lines.setdefault(notice["number"], line) == line
        if notice["type"] == "receipt":
            receipt_keys.add(notice["key"])

assert sorted(lines) == list(range(1, len(lines) + 1))
assert receipt_keys == {charge["key"] for charge in paid}
assert os.stat("data").st_mode & 0o077 == 0
