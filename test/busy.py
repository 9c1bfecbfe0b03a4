#!/usr/bin/env python3
# Makes 5,000 calls at once, which keeps the program busy for much of the time that they have.
# However long that takes, a slot falls back only if the trace shows that its answer was due too
# late.
import json
import os
import subprocess

KEYS = [f"shop-{number}" for number in range(5000)]
DEADLINE_MS = 100


def slot(key):
    lookup = {"name": "shop", "service": "shops", "key": key}
    return {"name": key, "cards": [
        {"name": "first", "lookups": [lookup], "required": {"title": "{shop.name}"}},
        {"name": "spare", "required": {"title": "Explore"}},
    ]}


with open("layout.json", "w") as file:
    json.dump({"deadline_ms": DEADLINE_MS, "slots": [slot(key) for key in KEYS]}, file)

for latency_ms in range(80, DEADLINE_MS):
    with open("services.json", "w") as file:
        records = {key: {"name": key} for key in KEYS}
        json.dump({"shops": {"latency_ms": latency_ms, "max_batch": 1, "records": records}}, file)

    command = [os.environ["PROGRAM"], "layout.json", "services.json"]
    lines = [json.loads(line) for line in subprocess.check_output(command, timeout=50).splitlines()]
    winners = {line["slot"]: line["card"] for line in lines if line["type"] == "slot"}
    sent_ms = {line["keys"][0]: line["sent_ms"] for line in lines if line["type"] == "call"}

    lost = [
        key for key in KEYS if sent_ms[key] + latency_ms <= DEADLINE_MS and winners[key] != "first"
    ]
    assert not lost, f"{len(lost)} answers that took {latency_ms} ms were lost"
