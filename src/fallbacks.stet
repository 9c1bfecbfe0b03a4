// Decides which cards are worth fetching data for. Starting every card at once would waste calls,
// and waiting for each to fail would leave the next no time.
import ./cards { Progress }
import ./layout { Card }
import ./lookups { Answers, Query }
import ./screen { Screen }

pub data CardId { slot: Size, rank: Size }

pub data Plan {
  wanted: List<(CardId, List<Query>)> = [],
  doomed: Set<CardId> = Set(),   // The cards whose merchant a slot above is sure to use up.
  next_start: Duration? = none,  // When the next card that's held back gets its turn.
}

// The merchants that some unsent slots may still take.
type Rivals { merchants: Set<Text> = Set(), has_unknown: Bool = false }

// A card starts at its own time, or sooner if the one above it had its turn and was dropped.
// Nothing starts below a card that's sure to be available.
pub fn plan(screen: Screen, answers: Answers, now: Duration) -> Plan {
  // The card that holds up the screen never has to wait for its turn.
  claim result.covers(screen, answers)
  claim if result.next_start is some(time) { time > now }
  claim result.marks_the_doomed(screen, answers)

  var plan = Plan {}, above = Rivals {}
  var used_up = Set<Text>()  // The merchants of the slots above whose best card is ready.
  for slot in screen.sent.size..screen.layout.slots.size {
    invariant slot == screen.sent.size or plan.covers(screen, answers)
    invariant plan.marks_the_doomed(screen, answers)
    invariant every higher in screen.sent.size..slot {
      every merchant: Text {
        if screen.is_sure_of(higher, merchant, answers) { used_up.has(merchant) }
      }
    }

    var has_turn = true, contenders = Rivals {}, is_best = true, sure: Text? = none
    for rank, card in screen.layout.slots[slot].cards {
      invariant plan.covers(screen, answers)
        or (slot == screen.sent.size and has_turn and every higher in 0..rank {
          screen.is_out(screen.layout.slots[slot].cards[higher], answers)
        })

      invariant plan.marks_the_doomed(screen, answers)
      invariant if is_best {
        every higher in 0..rank {
          screen.is_out(screen.layout.slots[slot].cards[higher], answers)
        }
      } else {
        every merchant: Text {
          if screen.is_sure_of(slot, merchant, answers) { sure == merchant }
        }
      }

      progress = cards.assess(card, answers)
      has_turn = has_turn or now >= card.start_by
      if screen.reason_to_drop(progress) is not none {
        if not has_turn { plan.wake_by(card.start_by) }
        continue
      }

      if not has_turn {
        plan.wake_by(card.start_by)
      } else if not progress.unanswered.is_empty() {
        plan.wanted.push((CardId { slot, rank }, progress.unanswered))
      }

      if progress.merchant is some(merchant) {
        if used_up.has(merchant) { plan.doomed.add(CardId { slot, rank }) }
        if is_best and progress.state is :ready(_) { sure = merchant }
      }

      has_turn = false
      is_best = false
      contenders.add(card, progress)
      if progress.state is :ready(_) and not above.may_take(progress.merchant) { break }
    }

    above.add_all(contenders)
    if sure is some(merchant) { used_up.add(merchant) }
  }

  plan
}

spec fn Plan.covers(self, screen: Screen, answers: Answers) -> Bool {
  every query: Query {
    if screen.is_waiting_for(query, answers) {
      any (card, queries) in @wanted { card.slot == screen.sent.size and queries.has(query) }
    }
  }
}

// Each card that's wanted is still in the running, and is marked if it's doomed.
pub spec fn Plan.marks_the_doomed(self, screen: Screen, answers: Answers) -> Bool {
  every (id, _) in @wanted {
    id.slot >= screen.sent.size
      and screen.layout.slots.get(id.slot) is some(slot)
      and slot.cards.get(id.rank) is some(card)
      and not screen.is_out(card, answers)
      and (@doomed.has(id) or not screen.is_doomed(id.slot, card, answers))
  }
}

fn Plan.wake_by(edit self, time: Duration) { @next_start = min(@next_start else time, time) }

fn Rivals.add(edit self, card: Card, progress: Progress) {
  if progress.merchant is some(merchant) {
    @merchants.add(merchant)
  } else if card.merchant is not none {
    @has_unknown = true
  }
}

fn Rivals.add_all(edit self, other: Rivals) {
  @merchants.add_all(other.merchants)
  @has_unknown = @has_unknown or other.has_unknown
}

fn Rivals.may_take(self, merchant: Text?) -> Bool {
  merchant is some(id) and (@has_unknown or @merchants.has(id))
}
