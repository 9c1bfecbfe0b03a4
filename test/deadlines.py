#!/usr/bin/env python3
# 10,000 slots wait for one slow call, and for a second, some of their deadlines come in every
# millisecond. Each has to fall back, but not early. A last slot has the time to use the answer.
from harness import records, run, slot

DEADLINES = [number // 10 for number in range(10_000)]

slots = [
    {**slot(f"slot-{number}", "deli"), "deadline_ms": deadline}
    for number, deadline in enumerate(DEADLINES)
]
lines = run(
    {"deadline_ms": 600_000, "slots": slots + [slot("last", "deli")]},
    {"shops": {"latency_ms": 6000, "records": records(["deli"])}},
)

for line, deadline in zip(lines, DEADLINES):
    assert line["card"] == "spare" and line["at_ms"] >= deadline, line
assert lines[len(DEADLINES)]["card"] == "first", lines[len(DEADLINES)]
assert lines[-1]["calls"] == 1, lines[-1]
