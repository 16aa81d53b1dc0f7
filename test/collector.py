"""Runs the built collector for the scripts, on plans.json and the folder data."""
import json
import os
import subprocess

# A script whose only plan is this one never calls the service, so it needs none.
FREE_PLAN = {"name": "free", "cents": 0, "days": 30}
NO_SERVICE = "http://127.0.0.1:1"


def offer_only(plan):
    with open("plans.json", "w") as plans:
        json.dump({"plans": [plan]}, plans)


def action(seq, customer, kind, **fields):
    """Returns a line of input."""
    return json.dumps({"seq": seq, "customer": customer, "type": kind, **fields}) + "\n"


def start(date, options="", service=NO_SERVICE, **process_options):
    """Starts a single run at midnight on this date."""
    arguments = f"--plans plans.json --data data --once --now {date}T00:00:00Z {options}".split()
    environment = {**os.environ, "PAYMENTS_URL": service, "PAYMENTS_TOKEN": "placeholder"}
    return subprocess.Popen([os.environ["PROGRAM"], *arguments], env=environment, **process_options)


def run(date, actions="", stdout=subprocess.PIPE, **process_options):
    """Runs it to its end with this input. Returns its exit code, and any output that was piped."""
    pipes = {"stdin": subprocess.PIPE, "stdout": stdout, "stderr": subprocess.DEVNULL}
    process = start(date, text=True, **pipes, **process_options)
    output, _ = process.communicate(actions)
    return subprocess.CompletedProcess(process.args, process.returncode, output)
