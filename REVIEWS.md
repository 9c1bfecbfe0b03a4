# Reviews

## 2027-01-08, at 46822e5
I found one bug, which needs a pause at one instant or a very large layout. Nothing broke SPEC.md's
own rules.

Tried on the built program:
- The 16 given cases, and 5,000 random screens with chains of lookups, shared merchants, retries and
  slots' deadlines, each checked against its trace by a separate script.
- Times of 0, the largest times and ones out of range, odd text and blank fields, and JSON that's cut
  short, repeated or deeply nested. Input through a pipe and a link.
- A stalled reader on a pipe, a socket and a terminal, and a full disk.
- Up to 100,000 slots, and pauses with up to 10,000 calls open.

### Bug: a pause just as a call is sent loses an answer that was due in time
The layout, and then the services:

    {"deadline_ms": 200, "batch_window_ms": 0, "slots": [
      {"name": "top", "cards": [{"name": "hello", "required": {"title": "Hello"}}]},
      {"name": "food", "cards": [{"name": "pho", "required": {"title": "{shop.name}"},
        "lookups": [{"name": "shop", "service": "shops", "key": "a"}]}]}]}

    {"shops": {"latency_ms": 40, "records": {"a": {"name": "Pho"}}}}

Run the program and its reader on one core. Send SIGSTOP as soon as the first line is read, and
SIGCONT 250 ms later.

**The right answer** is that `food` shows Pho. The call's `sent_ms` is 0, so its answer was due at
40 ms, and NOTES.md says "An answer that's due in time is used, however late a busy or paused machine
settles its slot". If the call wasn't really sent by then, the trace shouldn't say that it was, or
blame the service.

**What it did,** in 33 runs of 50:

    {"type":"slot","slot":"food","at_ms":250}
    {"type":"card","slot":"food","card":"pho","verdict":"out_of_time","why":"no title: shops/a didn't arrive in time","started_ms":0}
    {"type":"call","service":"shops","keys":["a"],"sent_ms":0,"outcome":"abandoned"}

On four cores I saw it once in 190 such pauses, and never if the pause began 15 ms later. Like cases:
- Add `"retry": {"shops": {"after_ms": 60, "max_calls": 1}}`, and pause for 100 ms. In 28 runs of 50,
  the one retry was spent at 100 ms, and both calls ended at 140. NOTES.md says "After a pause,
  overdue calls finish before any retry".
- With no pause, take 100,000 slots that each ask that service for a key of their own, with
  `max_batch` 50 and a deadline of 60 ms. Every slot fell back at 73 ms, though the calls' `sent_ms`
  was 0. With a deadline of 2 s and `after_ms` 60, the healthy service got all 10 of its retries. That
  happened in some runs with 50,000 slots too, but not with 10,000.

### For the owner to decide
NOTES.md names each of these, so they aren't bugs. The layout's deadline is 400 ms in each.

1. **Should a slot that's held up from above be cut off at its own deadline?** Below a hanging slot,
   one with `deadline_ms` 100 was sent at 400 ms. It used data from 255 ms, and so took the merchant
   of a lower slot, which was left empty. In another run, a slot with a deadline of 50 ms got its
   service's only retry at 105 ms, and a lower slot that still had time was left empty.
2. **Should a batch be hurried for a slot's deadline?** With a 50 ms window, a 200 ms slot knew its
   second key at 160 ms. The 10 ms service was never asked, and the slot was empty. The ticket does
   ask for batches to go by the layout's deadline.
3. **Should a batch drop the keys of a slot that's been sent?** With a 50 ms window, a slot was sent
   at 40 ms. Its hanging key still went out at 50 ms, in one call with a lower slot's quick key. So
   that slot waited until 400 ms, and was empty.

These were settled in earlier tickets, and still happen: a hanging lookup that nothing uses costs its
card the slot; `pho` and `Pho` are both shown; and an optional field whose call failed after
`optional_by_ms` "didn't arrive in time".

### What's called proved
In a scratch copy, each of these slips passed all 144 claims, and failed the tests:
- Every first call is recorded as sent at 0 ms, so that retries go early.
- When several slots are settled together, the first one's line is queued in place of each.
- No ordinary key is ever retried.

## 2027-01-08, at 75e3d7a
I found no new bug. The one above is still open, and shows on smaller layouts than it says.

Tried on the built program, where the first review hadn't looked:
- 3,000 random screens, 1,534 of them with retries, against a separate simulator of README.md and
  NOTES.md. It predicts each slot's content and time, each verdict, and each call's keys, time and
  outcome. All matched, with times within 9 ms. I left out screens with unrelated events under 7 ms
  apart, and tried ties separately.
- Calls that fail together, pauses that end before `after_ms`, and six runs each of 500 screens.
- Slots' deadlines 1 ms apart, also on a crowded core, and how soon a settled slot reaches the reader.
  With 200 slots on an idle machine they were at most 1 ms late, and with 10,000, up to 57 ms.
- Answers due 1 ms before the deadline or a retry, and 300,000 calls open at once.
- Swapped files, one file twice, the program's own output as input, a BOM, CRLF, nulls, Unicode
  blanks, and records that look like templates. Closed or read-only output, and signals.

### More on the bug above: it needs neither a pause nor 100,000 slots
Take 5,000 slots that each ask for a key of their own, with a plain fallback. Give the layout a
deadline of 100 ms, and the service `"latency_ms": 80, "max_batch": 1` and a record for every key.

**The right answer** is every slot's first card, since each call has `sent_ms` 0 and is due at 80 ms.

**What it did,** in 13 runs of 20: between 65 and 1,626 slots fell back, as their lookups "didn't
arrive in time". With 1,000 slots and a latency of 95 ms it was 5 runs of 20, and with 500 slots and
97 ms, 3 of 20.

### For the owner to decide
These follow the rules as they're written, so they aren't bugs. Each has a deadline of 400 ms, and a
20 ms service with `max_calls` 1.

1. **Should a retry go to a card that the budget can't save?** The top slot's card requires `a` and
   `b`, and a lower slot's requires `c`. Their shared call fails. The retry went to `a`, `b` failed
   at that same moment, and both slots were empty. Retrying `c` would have filled the lower one.
2. **Should a retry go to a card whose merchant is sure to be taken?** While the top slot waited, the
   second was ready with `deli`, and nothing above could take that. The third slot's `deli` card still
   got the retry, and was then ruled out. The fourth slot needed that retry, and was empty.
3. **Should calls that are due to fail together count as failing together?** With `max_batch` 1, 300
   slots each have an optional key, and a last slot requires one. Every first call fails, and all have
   `sent_ms` 0. But the first ended at 21 ms and the last at 22, so an optional key got the retry, and
   the last slot was empty in 199 runs of 200. With 200 such slots it was 42 of 200, and with 10 it
   never happened in 1,500.

Also, `--no-times` doesn't always make two runs the same, since events that are due together can come
in either order. With round times, about 3% of screens had different traces within six runs. Their
slots never differed, and README.md's two examples gave the same output 500 times each.
