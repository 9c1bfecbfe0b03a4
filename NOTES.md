# Notes

## Open questions
- Should some lookups be kept out of a batch? All of a service's lookups share its calls, and a call
  takes as long as its slowest key. So a first choice can run out of time because of a key that's
  only for an optional field, or for another card. Sending optional lookups apart would prevent the
  first case, and would cost more calls.
- Should a lookup that no field or merchant depends on be refused, or skipped? It's sent like any
  other, so it can hold up a batch in the same way.
- Should a layout be refused if its times leave a lookup no chance, as when `start_by_ms` is the
  deadline, or `batch_window_ms` is past `optional_by_ms`? It's accepted, and the trace says that
  the lookup wasn't asked for in time.
- The spec doesn't say whether a card should wait for a field that it can be shown without. It
  does, but only until `optional_by_ms`.
- Merchants are the same if their ids are the same text. If two services spell one merchant's id
  differently, even by a capital or a trailing space, it counts as two merchants.

## Rules that must always hold
1. A slot never changes once it's been sent, and slots arrive from the top down, each once.
2. No merchant appears twice on a screen.
3. A card is never shown without its required fields.
4. A lower choice wins only when every higher one has failed, been ruled out or run out of time.
5. Nobody waits for a service past the deadline.
6. No service is asked the same thing twice for one screen, or for more at once than it takes.
7. The trace says, for every card, why it was chosen or dropped.

## Other rules
- A field that's blank in a record counts as missing.
- A card that names a merchant isn't shown until that merchant is known.
- When two slots want one merchant, the higher slot gets it, whichever was ready first.
- A failed call isn't tried again. Its cards fall back.
- A full batch is sent at once, and no batch waits for more than half of the time that's left.
- Calls that are still open when the last slot is sent are abandoned.
- An answer that's due in time is used, however late a busy or paused machine settles its slot. So
  is a late one that has arrived by then.
- A slow reader delays the output, but not the lookups or the choices. `at_ms` is when a slot was
  settled.
- The trace says that a lookup "didn't arrive in time" only if its `sent_ms` is before its slot's
  `at_ms`. Otherwise it "wasn't asked for in time".
- `started_ms` is when a card first wanted a lookup. It's absent if the card never did.
- Input is refused before any slot is sent if it has an unknown member or service, a repeated name,
  a blank template, or an `optional_by_ms` or `start_by_ms` that's after the deadline.
