#!/usr/bin/env python3
# One call with 20,000 keys fails, and there are retries for half of them. They have to go to the
# top half of the screen, and the rest have to fall back without waiting for the deadline.
from harness import records, run, slot, winners

KEYS = [f"shop-{number}" for number in range(20_000)]
BUDGET = 10_000

layout = {
    "deadline_ms": 600_000,
    "retry": {"shops": {"after_ms": 300_000, "max_calls": BUDGET}},
    "slots": [slot(key, key) for key in KEYS],
}
shops = {"latency_ms": 20, "tries": {KEYS[-1]: [{"fails": True}]}, "records": records(KEYS)}
lines = run(layout, {"shops": shops}, "--no-times")

assert winners(lines) == ["first"] * BUDGET + ["spare"] * (len(KEYS) - BUDGET)
assert [line["keys"] for line in lines if "retry_of" in line] == [[key] for key in KEYS[:BUDGET]]
assert lines[-1]["retries"] == BUDGET, lines[-1]
