# Notes

## Rules that must always hold
1. A slot never changes once it's been sent, and slots arrive from the top down, each once.
2. No merchant appears twice on a screen.
3. A card is never shown without its required fields.
4. A lower choice wins only when every higher one has failed, been ruled out or run out of time.
5. Nobody waits for a service past the layout's deadline. A slot doesn't wait for its cards' data
   past its own deadline, and none of them runs out of time before it.
6. For one screen, no service is asked for a key more than twice, or gets more retries than its
   `max_calls`. Without `retry`, it's never asked twice. It's never asked for more at once than it
   takes.
7. The trace says, for every card, why it was chosen or dropped.
8. No card is dropped for a failed call while that key's other call is open or could still be sent.
9. Once a key has an answer, no later reply or failure changes it, and it isn't asked for again.
10. An answer that the trace shows arrived in time is used, however busy or paused the machine is.
    Exactly at a deadline is in time, and so is any time up to when its slot is settled. One that
    arrives by `after_ms`, even exactly then, causes no retry.
11. No batch waits out the time of a slot that wants one of its keys.
12. No retry is spent only for a card whose merchant a slot above is sure to use up.

## Other rules
### Cards
- A field that's blank in a record counts as missing.
- A card that names a merchant isn't shown until that merchant is known. Two merchants are the same
  only if their ids are exactly the same text. When two slots want one, the higher slot gets it,
  whichever was ready first.

### Calls
- A card wants all of its lookups whose keys are known, so an optional or unused one joins a batch
  and hurries it like any other. A batch stays hurried if that card is dropped.
- Calls that are decided on together leave together, once the deciding is done, with first calls
  ahead of retries. If the deadline has come by then, first calls still leave, but retries don't. A
  slot whose deadline passed meanwhile is settled as of when they left. The trace says that a lookup
  "didn't arrive in time" only if its first call's `sent_ms` is before its slot's `at_ms`, and
  otherwise that it "wasn't asked for in time".

### Retries
- A key that several cards need takes the best of its places in the order of retries. If a high slot
  could do without it and a low one requires it, that's the low slot's place among required keys.
- An optional field that has lost one of its parts for good makes no key needed.
- Only a slot that's been sent rules a card out. So a slot's best card may itself be sure to lose
  its merchant, and that doesn't make the next card's merchant sure to be used up.
- A failed key stays waiting while it could still be retried, even if no card needs it. So an
  optional field whose call fails after `optional_by_ms` may be said not to have arrived in time.
  When a service's last retry is sent, its other failed keys fail at once, and their cards get no
  more retries from any service, even for keys that became retryable at the same moment.

### Input and output
- Input is refused, before any slot is sent, if it has an unknown member or service, a repeated
  name, a blank template or a time outside the range that README.md gives. Times that leave a lookup
  no chance are accepted, and a deadline of over about 36,000 years doesn't limit `optional_by_ms`
  or `start_by_ms`.
- A slow reader delays the output, but not the lookups or the choices.
