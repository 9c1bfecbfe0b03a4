#!/usr/bin/env python3
# Assembles 10,000 slots of 5 cards each, for a reader that's slow to start. Every slot ranks the
# same merchant first, so all but the top one have to fall back.
import time

from harness import finish, started

SLOTS = 10_000
CARDS = 5


def card(slot, rank):
    return {
        "name": f"card-{rank}",
        "lookups": [
            {"name": "pick", "service": "picks", "key": f"{slot}-{rank}"},
            {"name": "shop", "service": "shops", "key": "{pick.id}"},
        ],
        "merchant": "{pick.id}",
        "required": {"title": "{shop.name}"},
    }


slots = [
    {"name": f"slot-{slot}", "cards": [card(slot, rank) for rank in range(CARDS)]}
    for slot in range(SLOTS)
]
picks = {
    f"{slot}-{rank}": {"id": f"shop-{slot}-{rank}" if rank else "favorite"}
    for slot in range(SLOTS)
    for rank in range(CARDS)
}
shops = {pick["id"]: {"name": pick["id"].title()} for pick in picks.values()}
services = {
    "picks": {"latency_ms": 20, "max_batch": 50, "records": picks},
    "shops": {"latency_ms": 20, "max_batch": 50, "records": shops},
}

with started({"deadline_ms": 600_000, "slots": slots}, services) as process:
    time.sleep(1)
    lines = finish(process)

expected = ["favorite"] + [f"shop-{slot}-1" for slot in range(1, SLOTS)]
assert [line["merchant"] for line in lines[:SLOTS]] == expected
assert sum(line["type"] == "card" for line in lines) == SLOTS * CARDS

# Each slot asks for its first pick, and all but the top one for a second pick and its shop.
totals = lines[-1]
assert totals["keys"] == SLOTS + 1 + 2 * (SLOTS - 1), totals
assert totals["calls"] < totals["keys"] / 10, totals
