# Notes

## Open questions
- The spec doesn't say whether a card should wait for a field that it can be shown without. It
  does, but only until `optional_by_ms`, so that a slow rating can't cost the whole deadline.
- Merchants are the same if their ids are the same text. If two services spell one merchant's id
  differently, it counts as two merchants.

## Rules that must always hold
1. A slot never changes once it's been sent, and slots arrive from the top down, each once.
2. No merchant appears twice on a screen.
3. A card is never shown without its required fields.
4. A lower choice wins only when every higher one has failed, been ruled out or run out of time.
5. Nobody waits for a service past the deadline.
6. No service is asked the same thing twice for one screen, or for more at once than it takes.
7. The trace says, for every card, why it was chosen or dropped.
