// Chooses each slot's card, from the top down. A choice is final, and only this module can make
// one.
import ./cards { Content, Lack, Progress }
import ./layout { Layout, Slot }
import ./lookups { Answers }

// Why a card lost to a lower one.
pub type Drop = failed(Lack) | ruled_out(Clash) | out_of_time(Lack)

// The merchant is already shown, by the slot at this position.
pub data Clash { merchant: Text, slot: Size }

// The first cards were dropped, and the one after them is shown, unless there are no more.
pub data Choice { at: Duration, dropped: List<Drop>, shown: Content? }

pub type Screen {
  pub readonly layout: Layout,
  pub readonly sent: List<Choice>,
  merchants: Map<Text, Size>,  // The slot that shows each merchant.
}
  claim @sent.size <= @layout.slots.size

  // A slot never changes once it's been sent.
  claim every method {
    identical(@layout, old @layout) and begins_with(@sent, old @sent)
  }

  // No merchant appears twice.
  claim every i, upper in @sent {
    every j, lower in @sent {
      if i != j and merchant_of(upper) is some(merchant) { merchant_of(lower) != merchant }
    }
  }

  // A card is never shown without its required fields, and a slot is empty only if every card was
  // dropped.
  claim every position, choice in @sent { fits(choice, @layout.slots[position]) }

  // `merchants` says exactly what the sent slots show.
  claim every position, choice in @sent {
    if merchant_of(choice) is some(merchant) { @merchants.get(merchant) == position }
  }
  claim every merchant, position in @merchants {
    position < @sent.size and merchant_of(@sent[position]) == merchant
  }

pub fn Screen.new(take layout: Layout) -> Screen { Screen { layout, sent: [], merchants: Map() } }

pub fn Screen.is_finished(self) -> Bool { @sent.size == @layout.slots.size }

// Chooses for every slot that's settled, and stops at the first that has to wait.
pub fn Screen.send_settled(edit self, answers: Answers, now: Duration) {
  // Nobody waits past the deadline.
  claim if now >= @layout.deadline { @is_finished() }

  while not @is_finished() {
    if not @send_next(answers, now) { return }
  }
}

// Returns false if the next slot has to wait. This is the only place where a choice is added.
fn Screen.send_next(edit self, answers: Answers, now: Duration) -> Bool {
  require not @is_finished()

  spec position = old @sent.size
  spec candidates = old @layout.slots[@sent.size].cards
  claim @sent.size == if result { position + 1 } else { position }
  claim if now >= @layout.deadline { result }

  // A lower choice wins only when every higher one has failed, been ruled out or run out of time.
  claim if result {
    every rank, drop in @sent[position].dropped {
      is_deserved(drop, cards.assess(candidates[rank], answers), old @sent, now >= @layout.deadline)
    }
  }

  // What's shown is the winner's own content.
  claim if result and @sent[position].shown is some(content) {
    cards.assess(candidates[@sent[position].dropped.size], answers).state == :ready(content)
  }

  choice = @choose(@layout.slots[@sent.size], answers, now) else return false
  if choice.shown?.merchant is some(merchant) { @merchants[merchant] = @sent.size }
  @sent.push(choice)
  true
}

// Says why a card of an unsent slot can never be shown, however much time is left.
pub fn Screen.reason_to_drop(self, progress: Progress) -> Drop? {
  if progress.state is :failed(lack) { return :failed(lack) }
  merchant = try progress.merchant
  :ruled_out(Clash { merchant, slot: try @merchants.get(merchant) })
}

// Returns none if the slot has to wait.
fn Screen.choose(self, slot: Slot, answers: Answers, now: Duration) -> Choice? {
  spec is_late = now >= @layout.deadline
  claim if result is some(choice) {
    every rank, drop in choice.dropped {
      is_deserved(drop, cards.assess(slot.cards[rank], answers), @sent, is_late)
    }
  }

  var dropped = List<Drop>()
  for done, card in slot.cards {
    invariant dropped.size == done
    invariant every rank, drop in dropped {
      is_deserved(drop, cards.assess(slot.cards[rank], answers), @sent, is_late)
    }

    progress = cards.assess(card, answers)
    if @reason_to_drop(progress) is some(drop) {
      dropped.push(drop)
    } else if progress.state is :ready(content) {
      if content.may_gain_fields() and now < @layout.optional_by { return none }
      return Choice { at: now, dropped, shown: content }
    } else if progress.state is :waiting(lack) and now >= @layout.deadline {
      dropped.push(:out_of_time(lack))
    } else {
      return none
    }
  }

  Choice { at: now, dropped, shown: none }
}

spec fn begins_with(sent: [Choice], earlier: [Choice]) -> Bool {
  earlier.size <= sent.size
    and every position, choice in earlier { identical(sent[position], choice) }
}

spec fn merchant_of(choice: Choice) -> Text? { choice.shown?.merchant }

spec fn fits(choice: Choice, slot: Slot) -> Bool {
  content = choice.shown else return choice.dropped.size == slot.cards.size
  slot.cards.get(choice.dropped.size) is some(card) and cards.is_complete(card, content)
}

spec fn is_deserved(drop: Drop, progress: Progress, above: [Choice], is_late: Bool) -> Bool {
  match drop {
    :failed(lack) => progress.state == :failed(lack)
    :out_of_time(lack) => progress.state == :waiting(lack) and is_late
    :ruled_out(clash) => progress.merchant == clash.merchant
      and above.get(clash.slot) is some(choice)
      and merchant_of(choice) == clash.merchant
  }
}
