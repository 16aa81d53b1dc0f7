#!/usr/bin/env python3
"""Has the output's file fill up in the middle of a notice, and then adds the next run's to it."""
import json
import resource
import shutil
import signal
import sys

sys.dont_write_bytecode = True
import collector

FILE_LIMIT = 10_000
SIGN_UP = collector.action(1, "ann", "sign_up", plan="free", cards=[])


def limit_files():
    signal.signal(signal.SIGXFSZ, signal.SIG_IGN)
    resource.setrlimit(resource.RLIMIT_FSIZE, (FILE_LIMIT, FILE_LIMIT))


def run(date, actions="", set_up=None):
    with open("notices", "a") as notices:
        return collector.run(date, actions, stdout=notices, preexec_fn=set_up).returncode


def leave_room(size):
    with open("notices", "w") as notices:
        notices.write("\n" * (FILE_LIMIT - size))


def whole_notices():
    """Reads the output as README.md says to."""
    types = {}
    for line in open("notices").read().split():
        try:
            notice = json.loads(line)
        except ValueError:
            continue
        types.setdefault(notice["number"], notice["type"])
    return types


def check_renewal(room):
    shutil.rmtree("data", ignore_errors=True)
    assert run("2027-03-01", SIGN_UP) == 0
    leave_room(room)
    assert run("2027-04-01", set_up=limit_files) == 1
    assert run("2027-04-01") == 0
    assert whole_notices() == {4: "receipt"}, (room, whole_notices())


def check_signup(room, failed_runs):
    """Returns whether there was too little room for its notices."""
    shutil.rmtree("data", ignore_errors=True)
    leave_room(room)
    if run("2027-03-01", SIGN_UP, limit_files) == 0:
        return False

    for _ in range(failed_runs - 1):
        assert run("2027-03-01", set_up=limit_files) == 1
    assert run("2027-03-01") == 0
    assert whole_notices() == {1: "action_accepted", 2: "access_granted", 3: "receipt"}, room
    return True


collector.offer_only(collector.FREE_PLAN)
check_renewal(room=50)

# Cut a batch of notices at every byte.
room = 0
while check_signup(room, failed_runs=1 + room % 2):
    room += 1
assert room > 300, room
