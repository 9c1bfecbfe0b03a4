// Decides which cards are worth fetching data for. Starting every card at once would waste calls,
// and waiting for each to fail would leave the next no time.
import ./cards
import ./layout { Card }
import ./lookups { Answers, Query }
import ./screen { Screen }

pub data CardId { slot: Size, rank: Size }

// A card of an unsent slot that hasn't failed or been ruled out.
pub data Contender {
  id: CardId,
  is_best: Bool,  // It's the first contender of its slot.
  is_ready: Bool,
  merchant: Text?,  // None if it has no merchant, or that isn't known yet.
  unanswered: List<Query>,
}

pub data Plan {
  // The contenders that have had their turn, by slot and then by rank.
  active: List<Contender> = [],
  next_turn: Duration? = none,  // When the next of the others gets its turn.
}

// The merchants that the contenders of some slots may still take.
type Rivals { merchants: Set<Text> = Set(), has_unknown: Bool = false }

pub fn plan(screen: Screen, answers: Answers, now: Duration) -> Plan {
  claim result.is_true_to(screen, answers)
  claim if result.next_turn is some(time) { time > now }

  var plan = Plan {}, above = Rivals {}
  for slot in screen.sent.size..screen.layout.slots.size {
    invariant every contender in plan.active { contender.describes_its_card(screen, answers) }
    invariant every higher in screen.sent.size..slot {
      has_best_of(plan.active, higher, screen, answers)
    }

    candidates = screen.layout.slots[slot].cards
    contenders = contenders_in(screen, slot, above, answers)
    for contender in contenders { above.add(contender, candidates[contender.id.rank]) }
    plan.give_turns(contenders, candidates, now)
  }

  plan
}

// Returns the slot's contenders from best to worst, down to the first that's safe: it's ready, and
// no slot above may take its merchant. The cards below that one will never be shown.
fn contenders_in(screen: Screen, slot: Size, above: Rivals, answers: Answers) -> List<Contender> {
  require screen.sent.size <= slot < screen.layout.slots.size
  claim every contender in result { contender.describes_its_card(screen, answers) }
  claim has_best_of(result, slot, screen, answers)

  var contenders = List<Contender>()
  for rank, card in screen.layout.slots[slot].cards {
    invariant if contenders.is_empty() {
      every higher in 0..rank {
        screen.is_out(screen.layout.slots[slot].cards[higher], answers)
      }
    } else {
      has_best_of(contenders, slot, screen, answers)
    }

    progress = cards.assess(card, answers)
    if screen.reason_to_drop(progress) is not none { continue }

    // A slot that has nothing to ask for and takes no merchant is left out, which saves time.
    is_best = contenders.is_empty()
    if is_best and card.merchant is none and progress.unanswered.is_empty() { break }

    is_ready = progress.state is :ready(_)
    is_safe = is_ready and not above.may_take(progress.merchant)
    contenders.push(Contender {
      id: CardId { slot, rank },
      is_best,
      is_ready,
      merchant: take progress.merchant,
      unanswered: take progress.unanswered,
    })

    if is_safe { break }
  }

  contenders
}

// A slot's best contender has its turn at once. Any other gets it at its own `start_by`, or
// inherits it sooner from one of the dropped cards just above it.
fn Plan.give_turns(edit self, take contenders: List<Contender>, candidates: [Card], now: Duration) {
  claim every contender in old @active { @active.has(contender) }
  claim every contender in old contenders {
    if contender.is_best { @active.has(contender) }
  }

  var after_previous: Size = 0  // The cards from this rank to the next contender were dropped.
  for contender in take contenders {
    rank = contender.id.rank
    var turn = candidates[rank].start_by
    for dropped in candidates[after_previous..rank] { turn = min(turn, dropped.start_by) }
    after_previous = rank + 1

    if contender.is_best or now >= turn {
      @active.push(contender)
    } else {
      @next_turn = min(@next_turn else turn, turn)
    }
  }
}

fn Rivals.add(edit self, contender: Contender, card: Card) {
  if contender.merchant is some(merchant) {
    @merchants.add(merchant)
  } else if card.merchant is not none {
    @has_unknown = true
  }
}

fn Rivals.may_take(self, merchant: Text?) -> Bool {
  merchant is some(id) and (@has_unknown or @merchants.has(id))
}

// The plan tells the truth about each active card, and no unsent slot's best remaining card has to
// wait for its turn.
pub spec fn Plan.is_true_to(self, screen: Screen, answers: Answers) -> Bool {
  (every contender in @active { contender.describes_its_card(screen, answers) })
    and every slot in screen.sent.size..screen.layout.slots.size {
      has_best_of(@active, slot, screen, answers)
    }
}

spec fn Contender.describes_its_card(self, screen: Screen, answers: Answers) -> Bool {
  slot = screen.layout.slots.get(@id.slot) else return false
  card = slot.cards.get(@id.rank) else return false
  progress = cards.assess(card, answers)
  @id.slot >= screen.sent.size
    and not screen.is_out(card, answers)
    and @is_ready == (progress.state is :ready(_))
    and @merchant == progress.merchant
    and @unanswered == progress.unanswered
}

// The best remaining card of the slot at this position is here, and is marked as that, if it has a
// merchant or a query.
spec fn has_best_of(
  contenders: [Contender],
  position: Int,
  screen: Screen,
  answers: Answers,
) -> Bool {
  screen.layout.slots.get(position) is some(slot) and every rank in 0..slot.cards.size {
    progress = cards.assess(slot.cards[rank], answers)
    asks_nothing = progress.merchant is none and progress.unanswered.is_empty()
    if screen.is_best_left(slot, rank, answers) and not asks_nothing {
      any contender in contenders {
        contender.is_best and contender.id.slot == position and contender.id.rank == rank
      }
    }
  }
}
