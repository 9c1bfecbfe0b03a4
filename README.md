# Home Screen Assembler

An app for rides, food and errands has only a moment to put its opening screen together, and the
data for it comes from many services, some of them slow or down. This command builds one such screen
under a deadline, and then explains each choice that it made. The services are stand-ins that you
describe in a file, so you can try a screen against any mix of delays and failures.

A screen is a column of **slots**, such as one for rides and one for food. Each slot has a list of
**cards** that could fill it, from best to worst, and the cards below the first are its
**fallbacks**. A card shows some **fields**, such as a title, and may be about a **merchant**, such
as a shop. It gets its data by **lookups**, each of which asks one service for the record with one
**key**. The **layout** is the file that lists all of this.

The program combines lookups to the same service into one **call**, and starts fallbacks as time
shrinks. Each slot gets its best card whose required fields arrive in time, and whose merchant isn't
already in a slot above. A slot is **settled** once that choice is made, and it's then sent: that
is, printed. The slots are sent from the top down, and are followed by a **trace** of every card and
call.

## A first run
This layout, examples/lunch.json, has two slots and 400 ms to fill them. In a field,
`{order.dish}` stands for the `dish` in the record that the lookup `order` returns.

    {"deadline_ms": 400, "slots": [
      {"name": "food", "cards": [
        {"name": "order-again",
         "lookups": [{"name": "order", "service": "orders", "key": "ann"}],
         "required": {"title": "Order {order.dish} again"}},
        {"name": "popular",
         "lookups": [{"name": "shop", "service": "shops", "key": "deli"}],
         "merchant": "deli",
         "required": {"title": "Popular now: {shop.name}"}}]},
      {"name": "errand", "cards": [
        {"name": "deal",
         "lookups": [{"name": "shop", "service": "shops", "key": "deli"}],
         "merchant": "deli",
         "required": {"title": "20% off at {shop.name}"}},
        {"name": "browse", "required": {"title": "Browse shops"}}]}]}

Its services are in examples/lunch-services.json. The shops service is quick, but the orders service
takes five seconds.

    {"orders": {"latency_ms": 5000, "records": {"ann": {"dish": "beef pho"}}},
     "shops": {"latency_ms": 30, "records": {"deli": {"name": "Green Deli"}}}}

From the top of the project, build the program and give it the two files:

    stet build
    tmp/main --no-times examples/lunch.json examples/lunch-services.json

After 400 ms, it prints:

    {"type":"slot","slot":"food","card":"popular","merchant":"deli","fields":{"title":"Popular now: Green Deli"}}
    {"type":"slot","slot":"errand","card":"browse","fields":{"title":"Browse shops"}}
    {"type":"card","slot":"food","card":"order-again","verdict":"out_of_time","why":"no title: orders/ann didn't arrive in time"}
    {"type":"card","slot":"food","card":"popular","verdict":"chosen","why":"every higher card was dropped"}
    {"type":"card","slot":"errand","card":"deal","verdict":"ruled_out","why":"merchant deli is already in food"}
    {"type":"card","slot":"errand","card":"browse","verdict":"chosen","why":"every higher card was dropped"}
    {"type":"call","service":"orders","keys":["ann"],"outcome":"abandoned"}
    {"type":"call","service":"shops","keys":["deli"],"outcome":"answered"}
    {"type":"done","slots":2,"empty_slots":0,"calls":2,"keys":2}

Ann's order didn't arrive by the deadline, so the food slot fell back to the popular deli. That
ruled out the errand slot's deal at the same deli. Two cards needed the deli's record, but it was
asked for only once.

For a larger screen, in which one answer leads to further lookups, run examples/layout.json with
examples/good-day.json, and then with examples/bad-day.json, where one service is down and another
hangs.

## The output
The output is one JSON object to a line, and its `type` says which kind it is. The `slot` lines come
first, and the other three kinds make up the trace.

| Type | What it says |
|-|-|
| `slot` | It gives one slot's `card`, with its `fields` and any `merchant`. A slot with nothing to show has `"fields":{}` and no `card`. `at_ms` is when the slot was settled. |
| `card` | It gives one card's `verdict`, and `why`. A verdict is `chosen`, `failed`, `ruled_out`, `out_of_time`, or `outranked` for a card below the winner. `started_ms` is when the card first wanted a lookup, if it ever did. |
| `call` | It gives one call's `service` and `keys`. Its `outcome` is `answered`, `failed`, or `abandoned` if it was still open when the last slot was sent. `sent_ms` is when it left, and `ended_ms` is when its reply was taken in. |
| `done` | It counts the `slots`, `empty_slots`, `calls` and `keys`. |

So that two runs can be compared, `--no-times` leaves out `at_ms`, `started_ms`, `sent_ms` and
`ended_ms`. Events that fall at the same moment may come in either order, so two runs can still
differ.

The exit code is 0 for a finished screen, even with empty slots, 2 for input that can't be used,
and 3 if the output was lost.

## The layout
The first file is one JSON object. It needs `deadline_ms` and `slots`, and each card needs `name`
and `required`. The other members in these two tables may be left out.

| Member | Meaning |
|-|-|
| `deadline_ms` | When all waiting ends. Times count from when both files have been read. |
| `optional_by_ms` | When cards stop waiting for optional fields. It can't be after the deadline, and the default is 3/4 of that. |
| `batch_window_ms` | How long a lookup waits for others to join it. The default is 5. See Batches, below. |
| `retry` | By service, when to ask again. See Retries, below. |
| `slots` | From the top down. Each has a `name`, and its `cards` from best to worst. It may have a `deadline_ms` too. See A slot's own deadline, below. |

| Member of a card | Meaning |
|-|-|
| `name` | What the output calls it. |
| `lookups` | If it needs data: a list, each with a `name`, a `service` and a `key`. |
| `required` | The fields that it can't be shown without, by name. |
| `optional` | Any fields that are left out if they're missing or late. |
| `merchant` | Its merchant's id, if it has one. |
| `start_by_ms` | The latest that its lookups start, even if a higher card is still waiting. It can't be after its slot's deadline. By default a slot's cards are spread evenly over the first half of that. |

Keys, fields and merchants are templates. `{shop.name}` is the field `name` of the record that the
lookup `shop` returns, and `{{` and `}}` are plain braces. A key may use earlier lookups of its
card, which is how one answer leads to further lookups.

A card's **turn** is when its lookups may start. A slot's first card has its turn at once. A
fallback has it at its `start_by_ms`, or sooner if the card above it had its turn and was dropped.
It doesn't start at all below a card that's ready and whose merchant no slot above can take.

## A slot's own deadline
A slot that should be quick rather than best can have its own `deadline_ms`, from 0 to the layout's,
and counted from the same start. A slot without one has the layout's.

    {"name": "ride", "deadline_ms": 200, "cards": [...]}

- When it comes, the slot is sent with its best card that can be shown, or empty. Better cards that
  were still waiting are `out_of_time`. Optional fields are waited for until then or
  `optional_by_ms`, whichever is first.
- Open calls stay open, and other slots may use their answers. Retries and the default for
  `optional_by_ms` go by the layout's deadline, which is what "the deadline" means on this page.
- Slots still arrive from the top down, so for a slot to be quick, those above it have to be too. If
  they hold it past its deadline, it's sent right after them, with its best card as of then.
  Until then, its cards still get lookups and retries.

## Batches
Lookups to one service gather in a batch, which goes as one call when it's full or `batch_window_ms`
after its first key. When a card wants a key that's new or still in a batch, that batch is hurried:
it goes no later than halfway from that moment to the deadline of the card's slot. If that has
already come, the layout's counts instead. A batch keeps the keys of a slot that's been sent.

## Retries
One hanging key holds up every key in its call. The layout can give such keys a second chance:

    "retry": {"shops": {"after_ms": 60, "max_calls": 10}}

Both members are required. `after_ms` is from 1 to the deadline, and `max_calls` is 0 or more. A
service that isn't named gets no retries.

- **When.** A key is retryable once its first call has failed, or is still open after `after_ms`. As
  soon as it's both retryable and needed, it's sent in a call of its own, and the first call stays
  open. No key is retried twice, or at or after the deadline.
- **Needed** means that a card is waiting on the key, directly or through later lookups, for its
  merchant or a required field or, before `optional_by_ms`, an optional one. The card must have had
  its turn to start, and still have a chance of being shown. It needs nothing while a slot above is
  sure to use up its merchant: that is, while that slot's best card which hasn't failed or been
  ruled out has the same merchant, and all of its required fields.
- **The budget.** A service gets at most `max_calls` retries for one screen. Keys for a merchant or
  a required field go first, and then it's by higher slot, better card and earlier lookup. Retries
  go key by key, so a budget may run out partway through a card.
- **Answers.** A key's first answer stands, even if it's that there's no record. A lookup has failed
  only when all of its calls have and no retry can be sent. Until then, its card is waiting.
- **The trace.** A retry's `call` line ends with `retry_of`, the place of its key's first call among
  the `call` lines, from 1. In `done`, `calls` and `keys` include retries, and `retries` counts them
  if there were any.

## The stand-in services
The second file has an object for each service, by name. Only `latency_ms` is required.

| Member | Meaning |
|-|-|
| `latency_ms` | How long a call takes. |
| `records` | For each key, an object whose values are strings. |
| `max_batch` | The most keys that one call may have. By default there's no limit. |
| `slow_keys` | Longer times for some keys, in ms. A call takes as long as its slowest key. |
| `tries` | How the first and second calls that hold a key go, as in `{"a": [{"slow_ms": 600}, {"fails": true}]}`. `slow_ms` acts like `slow_keys`, and `fails` fails the whole call after its time. |
| `down` | If it's true, every call fails. |

A call's `sent_ms` is when it really left, which on a busy or paused machine may be well after its
keys were wanted. Its reply arrives the call's time after that, and `after_ms` counts from then too.
Nothing is decided until every reply that has arrived has been taken in.

## What's proved and what's tested
The proofs are about the assembler's core, which is told the time and the replies, and decides which
slots and calls to send and when to wake. They cover every layout, and any replies in any order.

Every rule also depends on the code around that core, which is only tested. That code:
- reads and checks the two files, with their templates, limits and defaults;
- keeps one core for the whole screen, reads the clock for it, and wakes it on time;
- makes each call once, passes on its reply, and abandons it if the screen is finished;
- prints each line once, in order, as JSON.

Here is each rule that must always hold, and how far its proof goes.

- **A slot never changes once it's been sent.** It's proved that slots are settled from the top
  down, and that no later time or reply changes one. The line that's made for a slot has its
  winner's name and content, or empty `fields` if there's no winner.
- **No merchant appears twice.** It's proved that no two slots show the same merchant id, and that a
  card's id comes from its own template and lookups.
- **A card is never shown without its required fields.** It's proved that a chosen card has all of
  them, and that each is its template, filled in from the card's own lookups.
- **A lower card wins only when every higher one is out.** It's proved that a card loses to a lower
  one only if data that it requires can't come, a slot above shows its merchant, or it's still
  waiting once its slot's deadline has come. The card that holds up the screen has each lookup sent
  or batched as soon as its key is known. When other cards start their lookups is only tested.
- **Deadlines end the waiting, and never early.** It's proved that every slot is settled when the
  layout's deadline comes. When a slot's own comes, it's settled as soon as those above it are. No
  card is `out_of_time` before its slot's deadline.
- **No service is asked too much.** It's proved that a service is asked for a key at most twice, or
  once if it has no `retry`, and that it gets at most `max_calls` retries. No call is empty or over
  `max_batch`.
- **The trace explains every card.** It's proved that the trace has one line for each card and each
  call, in order, with its verdict or outcome. `ruled_out` names the slot that shows the merchant,
  `outranked` names the winner, and `retry_of` gives the key's first call. The words of the other
  reasons, `started_ms`, a first call's `sent_ms`, the totals and `--no-times` are only tested.
- **A failed call doesn't drop a card that another call could save.** It's proved that a lookup
  fails as soon as all of its calls have failed and it can't be retried, and no sooner. It can't be
  retried if it has been already, its service has no retries left, or the deadline has come.
- **A key's first answer stands.** It's proved that a key's answer is the first that one of its own
  calls gave, that it never changes, and that no later call asks for that key.
- **An answer that arrives in time is used, however busy the machine is.** It's proved, of the step
  that drives the core, that a reply is expected as long after its call's `sent_ms` as its service
  said. Each time the core is asked to decide, every call whose reply has arrived has ended. It's
  only tested that `sent_ms` is when the call left, that the stand-ins give the right times, and
  that the core gets each call's own reply.
- **No batch waits out the time of a slot that wants one of its keys.** It's proved that if the card
  that holds up the screen wants a key, that key has been sent or its batch is due no later than
  halfway to the slot's deadline. So it is for every other card that the core has started, if its
  slot's deadline is still to come. A batch is never put off. Which other cards have started, and so
  want their keys, is only tested.
- **No retry is spent only for a card whose merchant a slot above is sure to use up.** It's proved
  that a key is retried only if a card of an unsent slot looks it up, that card hasn't failed or
  been ruled out, and no slot above is sure to use up its merchant. It's only tested that this card
  has had its turn, and needs the key for a field or its merchant.

These are proved too:
- A retry has one key, and is sent before the deadline. Its first call has failed, or is still open
  `after_ms` after its `sent_ms`. It's only tested that needed keys do get retried, at once and in
  order, and no others.
- The next slot is held back only while its best remaining card is waiting for data.
- An optional field is left out only if it can't come, or is still missing once `optional_by_ms` or
  its slot's deadline has come.
- A batch is due within `batch_window_ms`, and within half of the time that was left until the
  deadline. It's only tested that it waits that long for other keys.
- The core never asks to sleep through the deadline, an unsent slot's deadline, `optional_by_ms`, or
  the time when a batch is due or a key becomes retryable.
- Following a card's lookups and filling in its templates never panics. It's only tested that the
  rest of the program doesn't panic or hang.

The proofs assume the standard library's claims, that memory doesn't run out, and that the code they
are about returns. Each reply is checked at run time to be for a call that's still open.

The tests compare generated screens with a plain model, which gives each slot's content and each
card's verdict and reason, also with lost and late calls. Without those faults, it also checks when
each slot is settled, and when each batch and retry is sent. Other tests cover the stand-in
services, and pause or stall the whole program at any point. Scripts run the built program on 50,000
cards, with 10,000 retries, with 10,000 slots that have their own deadlines, with 5,000 replies that
arrive just before the deadline, and through real pauses.

To run the proofs and then all of the tests, use `stet prove` and `stet test --scripts`.
