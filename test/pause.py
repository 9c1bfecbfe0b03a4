#!/usr/bin/env python3
# Stops the built program while 50 calls are open, and resumes it after a deadline. Every answer
# was due in time, so every first choice has to win. This tries the real scheduler, whose order of
# waking tasks a simulation doesn't show.
import json
import os
import signal
import subprocess
import time

KEYS = [f"shop-{number}" for number in range(50)]


def slot(service, key):
    lookup = {"name": "record", "service": service, "key": key}
    return {"name": key, "cards": [
        {"name": "first", "lookups": [lookup], "required": {"title": "{record.name}"}},
        {"name": "spare", "required": {"title": "Explore"}},
    ]}


def check_pause(layout):
    with open("layout.json", "w") as file:
        json.dump(layout, file)

    command = [os.environ["PROGRAM"], "layout.json", "services.json"]
    with subprocess.Popen(command, stdout=subprocess.PIPE, bufsize=0) as process:
        try:
            top = process.stdout.readline()  # The top slot's call is the last to be sent.
            process.send_signal(signal.SIGSTOP)
            time.sleep(3)
            process.send_signal(signal.SIGCONT)
            rest, _ = process.communicate(timeout=30)
        finally:
            process.kill()
    assert process.returncode == 0, process.returncode

    lines = [json.loads(line) for line in (top + rest).splitlines()]
    winners = [line["card"] for line in lines if line["type"] == "slot"]
    assert winners == ["first"] * len(layout["slots"]), f"{winners.count('spare')} slots fell back"


with open("services.json", "w") as file:
    shops = {key: {"name": key} for key in KEYS}
    json.dump({
        "profiles": {"latency_ms": 50, "records": {"ann": {"name": "Ann"}}},
        "shops": {"latency_ms": 1000, "max_batch": 1, "records": shops},
    }, file)

slots = [slot("profiles", "ann")] + [slot("shops", key) for key in KEYS]
check_pause({"deadline_ms": 3000, "slots": slots})

# Now only slots' own deadlines pass, and the slot that holds them up has plenty of time.
hurried = [{**lower, "deadline_ms": 3000} for lower in slots[2:]]
check_pause({"deadline_ms": 600_000, "slots": slots[:2] + hurried})
