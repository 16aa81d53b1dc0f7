#!/usr/bin/env python3
"""Checks that only the collector's user can read its files, in a folder that anyone can list."""
import json
import os
import subprocess

# The plan is free, so the service is never called.
environment = {**os.environ, "PAYMENTS_URL": "http://127.0.0.1:1", "PAYMENTS_TOKEN": "placeholder"}
SIGN_UP = {"seq": 1, "customer": "ann", "type": "sign_up", "plan": "free", "cards": ["token"]}


def run(actions=""):
    command = [os.environ["PROGRAM"], *"--plans plans.json --data data --once".split()]
    return subprocess.run(command, input=actions, text=True, capture_output=True, env=environment)


def modes():
    return {name: os.stat(f"data/{name}").st_mode & 0o777 for name in os.listdir("data")}


with open("plans.json", "w") as plans:
    json.dump({"plans": [{"name": "free", "cents": 0, "days": 30}]}, plans)

os.umask(0o022)
os.mkdir("data", 0o755)
assert "action_accepted" in run(json.dumps(SIGN_UP)).stdout
assert modes() == {"journal": 0o600}, modes()
assert run().returncode == 0 and modes() == {"journal": 0o600}, modes()

# An older version left it like this.
os.chmod("data/journal", 0o644)
assert "action_skipped" in run(json.dumps(SIGN_UP)).stdout
assert modes() == {"journal": 0o600}, modes()

# A link is followed, and a journal is made private even if it turns out to be damaged.
os.rename("data/journal", "data/linked")
os.symlink("linked", "data/journal")
for damage, exit_code in [("", 0), ("nonsense\n", 1)]:
    whole = open("data/linked").read()
    open("data/linked", "w").write(damage + whole)
    os.chmod("data/linked", 0o644)
    assert run().returncode == exit_code and modes()["linked"] == 0o600, modes()

assert os.stat("data").st_mode & 0o777 == 0o755
