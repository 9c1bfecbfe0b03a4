#!/usr/bin/env python3
# One call with 20,000 keys fails, and there are retries for half of them. They have to go to the
# top half of the screen, and the rest have to fall back without waiting for the deadline.
import json
import os
import subprocess

KEYS = [f"shop-{number}" for number in range(20_000)]
BUDGET = 10_000


def slot(key):
    lookup = {"name": "shop", "service": "shops", "key": key}
    return {"name": key, "cards": [
        {"name": "first", "lookups": [lookup], "required": {"title": "{shop.name}"}},
        {"name": "spare", "required": {"title": "Explore"}},
    ]}


with open("layout.json", "w") as file:
    json.dump({
        "deadline_ms": 600_000,
        "retry": {"shops": {"after_ms": 300_000, "max_calls": BUDGET}},
        "slots": [slot(key) for key in KEYS],
    }, file)
with open("services.json", "w") as file:
    json.dump({"shops": {
        "latency_ms": 20,
        "tries": {KEYS[-1]: [{"fails": True}]},
        "records": {key: {"name": key} for key in KEYS},
    }}, file)

command = [os.environ["PROGRAM"], "--no-times", "layout.json", "services.json"]
lines = [json.loads(line) for line in subprocess.check_output(command, timeout=50).splitlines()]

winners = [line["card"] for line in lines if line["type"] == "slot"]
assert winners == ["first"] * BUDGET + ["spare"] * (len(KEYS) - BUDGET)
assert [line["keys"] for line in lines if "retry_of" in line] == [[key] for key in KEYS[:BUDGET]]
assert lines[-1]["retries"] == BUDGET, lines[-1]
