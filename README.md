# Home Screen Assembler

Builds one app home screen from many slow services under a shared deadline. It combines lookups to
the same service, starts fallbacks as time shrinks, and prints each slot as soon as it and those
above it are settled. A closing trace explains every card.

    stet build
    tmp/main examples/layout.json examples/good-day.json
    tmp/main examples/layout.json examples/bad-day.json

On the bad day, the rides service is down and the orders service hangs. The output is one JSON
object to a line. Here is part of it (times vary a little):

    {"type":"slot","slot":"ride","at_ms":65,"card":"where-to","fields":{"title":"Where to?"}}
    {"type":"slot","slot":"food","at_ms":400,"card":"popular","merchant":"green-deli","fields":{"title":"Popular now: Green Deli"}}
    {"type":"card","slot":"food","card":"order-again","verdict":"out_of_time","why":"no merchant: orders/ann didn't arrive in time","started_ms":0}
    {"type":"card","slot":"errand","card":"deal","verdict":"ruled_out","why":"merchant green-deli is already in food","started_ms":0}
    {"type":"call","service":"orders","keys":["ann"],"sent_ms":5,"outcome":"abandoned"}
    {"type":"done","slots":3,"empty_slots":0,"calls":7,"keys":7}

The `slot` lines come first, and a slot with nothing to show has no `card`. The trace follows: a
`card` line for each candidate, a `call` line for each call, and `done`. A verdict is `chosen`,
`failed`, `ruled_out`, `out_of_time`, or `outranked` for a card below the winner.

The exit code is 0 for a finished screen, even with empty slots, 2 for input that can't be used,
and 3 if the output was lost.

## The layout
| Member | Meaning |
|-|-|
| `deadline_ms` | When all waiting ends. Times count from when both files have been read. |
| `optional_by_ms` | When cards stop waiting for optional fields. The default is 3/4 of the deadline. |
| `batch_window_ms` | How long a lookup waits for others to join it. The default is 5. |
| `slots` | From the top down. Each has a `name`, and its `cards` from best to worst. |

| Member of a card | Meaning |
|-|-|
| `name` | What the output calls it. |
| `lookups` | If it needs data: a list, each with a `name`, a `service` and a `key`. |
| `required` | The fields that it can't be shown without, by name. |
| `optional` | Any fields that are left out if they're missing or late. |
| `merchant` | Its merchant's id, if it has one. |
| `start_by_ms` | When its lookups start, even if a higher card is still waiting. By default a slot's cards are spread evenly over the first half of the deadline. |

Keys, fields and merchants are templates. `{shop.name}` is the field `name` of the record that the
lookup `shop` returns, and `{{` and `}}` are plain braces. A key may use earlier lookups of its
card, which is how one answer leads to further lookups.

A fallback starts early if the card above it had its turn and was dropped. It doesn't start at all
below a card that's ready and whose merchant no slot above can take.

## The stand-in services
The second file has an object for each service, by name.

| Member | Meaning |
|-|-|
| `latency_ms` | How long a call takes. |
| `records` | For each key, an object whose values are strings. |
| `max_batch` | The most keys that one call may have. By default there's no limit. |
| `slow_keys` | Longer times for some keys, in ms. A call takes as long as its slowest key. |
| `down` | If it's true, every call fails. |

## What's proved and what's tested
These are proved of the choices that the assembler makes, for every layout and any answers:
- A slot's choice never changes once it's made, and choices are made from the top down.
- No two slots have the same merchant id.
- A chosen card has every one of its required fields.
- A card is passed over only if data that it requires has failed, a slot above shows its merchant,
  or it's still waiting when the deadline has come.
- Once the assembler is told that the deadline has come, it settles every slot, and it never asks
  to sleep past it.

These are only tested: reading the two files, the text that templates make, when fallbacks start,
batching (no key is asked twice, and no call is over its limit), the tasks and their clock, and
printing the choices and the trace. The tests compare generated screens with a plain model, also
with lost and late calls, and run the built program on 50,000 cards.
