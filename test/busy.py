#!/usr/bin/env python3
# Makes 5,000 calls at once, which keeps the program busy for much of the time that they have.
# However long that takes, a slot falls back only if the trace shows that its answer arrived too
# late.
from harness import records, run, slot

KEYS = [f"shop-{number}" for number in range(5000)]
DEADLINE_MS = 100

layout = {"deadline_ms": DEADLINE_MS, "slots": [slot(key, key) for key in KEYS]}
for latency_ms in range(80, DEADLINE_MS):
    shops = {"latency_ms": latency_ms, "max_batch": 1, "records": records(KEYS)}
    lines = run(layout, {"shops": shops})
    shown = {line["slot"]: line["card"] for line in lines if line["type"] == "slot"}
    sent_ms = {line["keys"][0]: line["sent_ms"] for line in lines if line["type"] == "call"}

    lost = [
        key for key in KEYS if sent_ms[key] + latency_ms <= DEADLINE_MS and shown[key] != "first"
    ]
    assert not lost, f"{len(lost)} answers that took {latency_ms} ms were lost"
