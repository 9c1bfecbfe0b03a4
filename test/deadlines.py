#!/usr/bin/env python3
# 10,000 slots wait for one slow call, and for a second, some of their deadlines come in every
# millisecond. Each has to fall back, but not early. A last slot has the time to use the answer.
import json
import os
import subprocess

DEADLINES = [number // 10 for number in range(10_000)]
LOOKUP = {"name": "shop", "service": "shops", "key": "deli"}
CARDS = [
    {"name": "first", "lookups": [LOOKUP], "required": {"title": "{shop.name}"}},
    {"name": "spare", "required": {"title": "Explore"}},
]

with open("layout.json", "w") as file:
    slots = [
        {"name": f"slot-{number}", "deadline_ms": deadline, "cards": CARDS}
        for number, deadline in enumerate(DEADLINES)
    ]
    json.dump({"deadline_ms": 600_000, "slots": slots + [{"name": "last", "cards": CARDS}]}, file)
with open("services.json", "w") as file:
    json.dump({"shops": {"latency_ms": 6000, "records": {"deli": {"name": "Deli"}}}}, file)

command = [os.environ["PROGRAM"], "layout.json", "services.json"]
lines = [json.loads(line) for line in subprocess.check_output(command, timeout=50).splitlines()]

for line, deadline in zip(lines, DEADLINES):
    assert line["card"] == "spare" and line["at_ms"] >= deadline, line
assert lines[len(DEADLINES)]["card"] == "first", lines[len(DEADLINES)]
assert lines[-1]["calls"] == 1, lines[-1]
