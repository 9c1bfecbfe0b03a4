# Home Screen Assembler

Builds one app home screen from many slow services under a shared deadline. It combines lookups to
the same service, starts fallbacks as time shrinks, and prints each slot as soon as it and those
above it are settled. A closing trace explains every card.

    stet build
    tmp/main examples/layout.json examples/good-day.json
    tmp/main examples/layout.json examples/bad-day.json

On the bad day, the rides service is down and the orders service hangs. The output is one JSON
object to a line. Here is part of it (times vary a little):

    {"type":"slot","slot":"ride","at_ms":65,"card":"where-to","fields":{"title":"Where to?"}}
    {"type":"slot","slot":"food","at_ms":400,"card":"popular","merchant":"green-deli","fields":{"title":"Popular now: Green Deli"}}
    {"type":"card","slot":"food","card":"order-again","verdict":"out_of_time","why":"no merchant: orders/ann didn't arrive in time","started_ms":0}
    {"type":"card","slot":"errand","card":"deal","verdict":"ruled_out","why":"merchant green-deli is already in food","started_ms":0}
    {"type":"call","service":"orders","keys":["ann"],"sent_ms":5,"outcome":"abandoned"}
    {"type":"done","slots":3,"empty_slots":0,"calls":7,"keys":7}

The `slot` lines come first, and a slot with nothing to show has no `card`. The trace follows: a
`card` line for each candidate, a `call` line for each call, and `done`. A verdict is `chosen`,
`failed`, `ruled_out`, `out_of_time`, or `outranked` for a card below the winner.

The exit code is 0 for a finished screen, even with empty slots, 2 for input that can't be used,
and 3 if the output was lost.

## The layout
| Member | Meaning |
|-|-|
| `deadline_ms` | When all waiting ends. Times count from when both files have been read. |
| `optional_by_ms` | When cards stop waiting for optional fields. The default is 3/4 of the deadline. |
| `batch_window_ms` | How long a lookup waits for others to join it. The default is 5. |
| `slots` | From the top down. Each has a `name`, and its `cards` from best to worst. |

| Member of a card | Meaning |
|-|-|
| `name` | What the output calls it. |
| `lookups` | If it needs data: a list, each with a `name`, a `service` and a `key`. |
| `required` | The fields that it can't be shown without, by name. |
| `optional` | Any fields that are left out if they're missing or late. |
| `merchant` | Its merchant's id, if it has one. |
| `start_by_ms` | The latest that its lookups start, even if a higher card is still waiting. By default a slot's cards are spread evenly over the first half of the deadline. |

Keys, fields and merchants are templates. `{shop.name}` is the field `name` of the record that the
lookup `shop` returns, and `{{` and `}}` are plain braces. A key may use earlier lookups of its
card, which is how one answer leads to further lookups.

A fallback starts early if the card above it had its turn and was dropped. It doesn't start at all
below a card that's ready and whose merchant no slot above can take.

## The stand-in services
The second file has an object for each service, by name.

| Member | Meaning |
|-|-|
| `latency_ms` | How long a call takes. |
| `records` | For each key, an object whose values are strings. |
| `max_batch` | The most keys that one call may have. By default there's no limit. |
| `slow_keys` | Longer times for some keys, in ms. A call takes as long as its slowest key. |
| `down` | If it's true, every call fails. |

## What's proved and what's tested
The proofs are about the assembler's core, `Assembly`, which is told the time and the replies. They
cover every layout, and any replies in any order. The numbers are those of the rules in NOTES.md.

| Rule | Proved | Only tested |
|-|-|-|
| 1 | Slots are settled from the top down, and no later time or reply changes one. A slot's line has the winner's name and content. Each step of the worker queues each new slot's own line, once. | Writing the lines as JSON, in order, and that the worker keeps to one assembly. |
| 2 | No two slots have the same merchant id, and a slot's id is the one that its card's own lookups give. | |
| 3 | A chosen card has all of its required fields. Each field's text is its template, filled in from the card's own lookups, each with its own service and key. | Parsing templates, and refusing a card with two fields of one name. |
| 4 | A card is passed over only if one of its own lookups can't give data that it requires, a slot above shows its merchant, or it's still waiting at the deadline. The lookups that the card holding up the screen could make have all been sent, or are in a batch. A batch is due within `batch_window_ms`, and within half of the time that was left. | When other cards start, that a batch waits for its whole window, and that the worker passes on the replies that came in time, even if it wakes late. |
| 5 | Once it's told that the deadline has come, it settles every slot. It never asks to sleep past the deadline, `optional_by_ms` or a batch's time. | The clock, the sleeping, and abandoning open calls. |
| 6 | Its calls never ask a service for a key twice, and none is empty or over the limit that it was given. Each step of the worker queues each new call once, with its own service and keys. | Reading the limits, and that the services get just those calls. |
| 7 | The trace has one line for each card and each call, in order, with the verdict or outcome that it really had. `ruled_out` names the slot that shows the merchant, and `outranked` names the winner. | The words of the other reasons, `started_ms` and the totals. |

These are proved too:
- A reply is recorded as it was given, for the keys of its own call, and no answer ever changes.
- The next slot is held back only while its best remaining card is waiting for data.
- An optional field is left out only if it can't come, or hasn't come and `optional_by_ms` has.
- Following a card's lookups and filling in its templates never panics.

The other claims are about calls that return, so it's only tested that the rest of the program
doesn't panic or hang. The proofs assume the standard library's claims, and that memory doesn't run
out. That a reply is for a call that's still open is checked at run time, and so is the input.

Reading the two files, the stand-in services and the tasks are only tested. The tests compare
generated screens with a plain model, which gives each slot's content and each card's verdict and
reason, also with lost and late calls. Without those faults, it checks when slots are settled and
lookups are sent, too. Other tests pause the whole program while calls are open. Scripts run the
built program on 50,000 cards, and through a real pause.
