#!/usr/bin/env python3
"""Checks that only the collector's user can read its files, in a folder that anyone can list."""
import os
import sys

sys.dont_write_bytecode = True
import collector

TODAY = "2027-03-01"
SIGN_UP = collector.action(1, "ann", "sign_up", plan="free", cards=["token"])


def modes():
    return {name: os.stat(f"data/{name}").st_mode & 0o777 for name in os.listdir("data")}


collector.offer_only(collector.FREE_PLAN)
os.umask(0o022)
os.mkdir("data", 0o755)
assert "action_accepted" in collector.run(TODAY, SIGN_UP).stdout
assert modes() == {"journal": 0o600}, modes()
assert collector.run(TODAY).returncode == 0 and modes() == {"journal": 0o600}, modes()

# An older version left it like this.
os.chmod("data/journal", 0o644)
assert "action_skipped" in collector.run(TODAY, SIGN_UP).stdout
assert modes() == {"journal": 0o600}, modes()

# A link is followed, and a journal is made private even if it turns out to be damaged.
os.rename("data/journal", "data/linked")
os.symlink("linked", "data/journal")
for damage, exit_code in [("", 0), ("nonsense\n", 1)]:
    whole = open("data/linked").read()
    open("data/linked", "w").write(damage + whole)
    os.chmod("data/linked", 0o644)
    assert collector.run(TODAY).returncode == exit_code and modes()["linked"] == 0o600, modes()

assert os.stat("data").st_mode & 0o777 == 0o755
