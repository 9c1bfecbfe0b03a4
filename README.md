# Home Screen Assembler

Builds one app home screen from many slow services under a shared deadline. It combines lookups to
the same service, starts fallbacks as time shrinks, and prints each slot as soon as it and those
above it are settled. A closing trace explains every card.

    stet build
    tmp/main examples/layout.json examples/good-day.json
    tmp/main examples/layout.json examples/bad-day.json

On the bad day, the rides service is down and the orders service hangs. The output is one JSON
object to a line. Here is part of it (times vary a little):

    {"type":"slot","slot":"ride","at_ms":65,"card":"where-to","fields":{"title":"Where to?"}}
    {"type":"slot","slot":"food","at_ms":400,"card":"popular","merchant":"green-deli","fields":{"title":"Popular now: Green Deli"}}
    {"type":"card","slot":"food","card":"order-again","verdict":"out_of_time","why":"no merchant: orders/ann didn't arrive in time","started_ms":0}
    {"type":"card","slot":"errand","card":"deal","verdict":"ruled_out","why":"merchant green-deli is already in food","started_ms":0}
    {"type":"call","service":"orders","keys":["ann"],"sent_ms":5,"outcome":"abandoned"}
    {"type":"done","slots":3,"empty_slots":0,"calls":7,"keys":7}

The `slot` lines come first, and a slot with nothing to show has `"fields":{}` and no `card`. The
trace follows: a `card` line for each candidate, a `call` line for each call, and `done`. A verdict
is `chosen`, `failed`, `ruled_out`, `out_of_time`, or `outranked` for a card below the winner.

So that two runs can be compared, `--no-times` leaves out `at_ms`, `started_ms`, `sent_ms` and
`ended_ms`. Events that are due together may come in either order, so two runs can still differ.

The exit code is 0 for a finished screen, even with empty slots, 2 for input that can't be used,
and 3 if the output was lost.

## The layout
| Member | Meaning |
|-|-|
| `deadline_ms` | When all waiting ends. Times count from when both files have been read. |
| `optional_by_ms` | When cards stop waiting for optional fields. The default is 3/4 of the deadline. |
| `batch_window_ms` | How long a lookup waits for others to join it. The default is 5. See Batches, below. |
| `retry` | By service, when to ask again. See Retries, below. |
| `slots` | From the top down. Each has a `name`, and its `cards` from best to worst. It may have a `deadline_ms` too. See A slot's own deadline, below. |

| Member of a card | Meaning |
|-|-|
| `name` | What the output calls it. |
| `lookups` | If it needs data: a list, each with a `name`, a `service` and a `key`. |
| `required` | The fields that it can't be shown without, by name. |
| `optional` | Any fields that are left out if they're missing or late. |
| `merchant` | Its merchant's id, if it has one. |
| `start_by_ms` | The latest that its lookups start, even if a higher card is still waiting. It can't be after its slot's deadline. By default a slot's cards are spread evenly over the first half of that. |

Keys, fields and merchants are templates. `{shop.name}` is the field `name` of the record that the
lookup `shop` returns, and `{{` and `}}` are plain braces. A key may use earlier lookups of its
card, which is how one answer leads to further lookups.

A fallback starts early if the card above it had its turn and was dropped. It doesn't start at all
below a card that's ready and whose merchant no slot above can take.

## A slot's own deadline
A slot that should be quick rather than best can have its own `deadline_ms`, from 0 to the layout's,
and counted from the same start. A slot without one has the layout's.

    {"name": "ride", "deadline_ms": 200, "cards": [...]}

- When it comes, the slot is sent with its best card that can be shown, or empty. Better cards that
  were still waiting are `out_of_time`. Optional fields are waited for until then or
  `optional_by_ms`, whichever is first.
- Open calls stay open, and other slots may use their answers. Retries and the default for
  `optional_by_ms` go by the layout's deadline, which is what "the deadline" means on this page.
- Slots still arrive from the top down, so for a slot to be quick, those above it have to be too. If
  they hold it past its deadline, it's sent right after them, with its best card as of then.
  Until then, its cards still get lookups and retries.

## Batches
Lookups to one service share a call, which goes when it's full or `batch_window_ms` after its first
key. When a card wants a key that's new or still in a batch, that batch goes no later than halfway
from that moment to the deadline of the card's slot. If that has already come, the layout's counts
instead. A batch keeps the keys of a slot that's been sent.

## Retries
One hanging key holds up every key in its call. The layout can give such keys a second chance:

    "retry": {"shops": {"after_ms": 60, "max_calls": 10}}

Both members are required. `after_ms` is from 1 to the deadline, and `max_calls` is 0 or more. A
service that isn't named gets no retries.

- **When.** A key is due once its first call has failed, or is still open after `after_ms`. As soon
  as it's both due and needed, it's sent in a call of its own, and the first call stays open. No key
  is retried twice, or at or after the deadline.
- **Needed** means that a card is waiting on the key, directly or through later lookups, for its
  merchant or a required field or, before `optional_by_ms`, an optional one. The card must have had
  its turn to start, and still have a chance of being shown. It needs nothing while a slot above is
  sure to use up its merchant: that is, while that slot's best card which hasn't failed or been ruled
  out has the same merchant, and all of its required fields.
- **The budget.** A service gets at most `max_calls` retries for one screen. Keys for a merchant or
  a required field go first, and then it's by higher slot, better card and earlier lookup. Retries
  go key by key, so a budget may run out partway through a card.
- **Answers.** A key's first answer stands, even if it's that there's no record. A lookup has failed
  only when all of its calls have and no retry can be sent. Until then, its card is waiting.
- **The trace.** A retry's `call` line ends with `retry_of`, the place of its key's first call among
  the `call` lines, from 1. In `done`, `calls` and `keys` include retries, and `retries` counts them
  if there were any.

## The stand-in services
The second file has an object for each service, by name.

| Member | Meaning |
|-|-|
| `latency_ms` | How long a call takes. |
| `records` | For each key, an object whose values are strings. |
| `max_batch` | The most keys that one call may have. By default there's no limit. |
| `slow_keys` | Longer times for some keys, in ms. A call takes as long as its slowest key. |
| `tries` | How the first and second calls that hold a key go, as in `{"a": [{"slow_ms": 600}, {"fails": true}]}`. `slow_ms` acts like `slow_keys`, and `fails` fails the whole call after its time. |
| `down` | If it's true, every call fails. |

A call's `sent_ms` is when it really left, which on a busy or paused machine may be well after its
keys were wanted. Its reply is due its time after that, and `after_ms` counts from then too. Nothing
is decided until every reply that's due has been taken in.

## What's proved and what's tested
The proofs are about the assembler's core, which is told the time and the replies, and decides which
slots and calls to send and when to wake. They cover every layout, and any replies in any order.

Every rule also depends on the code around that core, which is only tested. That code:
- reads and checks the two files, with their templates, limits and defaults;
- keeps one core for the whole screen, reads the clock for it, and wakes it on time;
- makes each call once, passes on its reply, and abandons it if the screen is finished;
- prints each line once, in order, as JSON.

The numbers are those of the rules in NOTES.md.

| Rule | Proved | Only tested |
|-|-|-|
| 1 | Slots are settled from the top down, and no later time or reply changes one. The line that's made for a slot has its winner's name and content, or empty `fields` if there's no winner. | |
| 2 | No two slots show the same merchant id. A card's id comes from its own template and lookups. | |
| 3 | A chosen card has all of its required fields. Each is its template, filled in from the card's own lookups. | |
| 4 | A card loses to a lower one only if data that it requires can't come, a slot above shows its merchant, or it's still waiting once its slot's deadline has come. The card that holds up the screen has each lookup sent or batched as soon as its key is known. | When other cards start their lookups. |
| 5 | When the layout's deadline comes, every slot is settled. When a slot's own comes, it's settled as soon as those above it are. | |
| 6 | A service is asked for a key at most twice, or once if it has no `retry`. It gets at most `max_calls` retries. No call is empty or over `max_batch`. | |
| 7 | The trace has one line for each card and each call, in order, with its verdict or outcome. `ruled_out` names the slot that shows the merchant, `outranked` names the winner, and `retry_of` gives the key's first call. | The words of the other reasons, `started_ms`, a first call's `sent_ms`, the totals and `--no-times`. |
| 8 | A lookup fails as soon as all of its calls have failed and it can't be retried, and no sooner. It can't be retried if it has been already, its service has no retries left, or the deadline has come. | |
| 9 | A key's answer is the first that one of its own calls gave. It never changes, and no later call asks for that key. | |
| 10 | No card is `out_of_time` before its slot's deadline. | |
| 11 | A reply is due as long after its call's `sent_ms` as its service said. Each time the core is asked to decide, every call whose reply is due has ended. This is proved of the step that drives the core. | That `sent_ms` is when the call left, that the stand-ins give the right times, and that the core gets each call's own reply. |
| 12 | If the card that holds up the screen wants a key, that key has been sent or its batch is due no later than halfway to the slot's deadline. So it is for every other card that the core has started, if its slot's deadline is still to come. A batch is never put off. | Which other cards have started, and so want their keys. |
| 13 | A key is retried only if a card of an unsent slot looks it up, and that card hasn't failed or been ruled out, and no slot above is sure to use up its merchant. | That this card has had its turn and needs the key for a field or its merchant. |

These are proved too:
- A retry has one key, and is sent before the deadline. Its first call has failed, or is still open
  `after_ms` after its `sent_ms`. It's only tested that needed keys do get retried, at once and in
  order, and no others.
- The next slot is held back only while its best remaining card is waiting for data.
- An optional field is left out only if it can't come, or is still missing once `optional_by_ms` or
  its slot's deadline has come.
- A batch is due within `batch_window_ms`, and within half of the time that was left until the
  deadline. It's only tested that it waits that long for other keys.
- The core never asks to sleep through the deadline, an unsent slot's deadline, `optional_by_ms`, or
  the time when a batch or a retry becomes due.
- Following a card's lookups and filling in its templates never panics. It's only tested that the
  rest of the program doesn't panic or hang.

The proofs assume the standard library's claims, that memory doesn't run out, and that the code they
are about returns. Each reply is checked at run time to be for a call that's still open.

The tests compare generated screens with a plain model, which gives each slot's content and each
card's verdict and reason, also with lost and late calls. Without those faults, it also checks when
each slot is settled, and when each batch and retry is sent. Other tests cover the stand-in services,
and pause or stall the whole program at any point. Scripts run the built program on 50,000 cards,
with 10,000 retries, with 10,000 slots that have their own deadlines, with 5,000 calls that are due
just before the deadline, and through real pauses.
