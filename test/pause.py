#!/usr/bin/env python3
# Stops the built program while 50 calls are open, and resumes it after a deadline. Every answer
# arrives in time, so every first choice has to win. This tries the real scheduler, whose order of
# waking tasks a simulation doesn't show.
import signal
import time

from harness import finish, records, slot, started, winners

KEYS = [f"shop-{number}" for number in range(50)]
SERVICES = {
    "profiles": {"latency_ms": 50, "records": records(["ann"])},
    "shops": {"latency_ms": 1000, "max_batch": 1, "records": records(KEYS)},
}


def check_pause(layout):
    with started(layout, SERVICES) as process:
        top = process.stdout.readline()  # The top slot's call is the last to be sent.
        process.send_signal(signal.SIGSTOP)
        time.sleep(3)
        process.send_signal(signal.SIGCONT)
        shown = winners(finish(process, already_read=top, time_limit_s=30))

    assert shown == ["first"] * len(layout["slots"]), f"{shown.count('spare')} slots fell back"


slots = [slot("ann", "ann", service="profiles")] + [slot(key, key) for key in KEYS]
check_pause({"deadline_ms": 3000, "slots": slots})

# Now only slots' own deadlines pass, and the slot that holds them up has plenty of time.
hurried = [{**lower, "deadline_ms": 3000} for lower in slots[2:]]
check_pause({"deadline_ms": 600_000, "slots": slots[:2] + hurried})
