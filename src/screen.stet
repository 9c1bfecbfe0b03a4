// Chooses each slot's card, from the top down. A choice is final, and only this module can make
// one.
import ./cards { Content, Lack, Progress }
import ./layout { Card, Layout, Slot }
import ./lookups { Answers, Query }

// Why a card lost to a lower one.
pub type Drop = failed(Lack) | ruled_out(Clash) | out_of_time(Lack)

// The merchant is already shown, by the slot at this position.
pub data Clash { merchant: Text, slot: Size }

// The first cards were dropped, and the one after them is shown, unless there are no more.
pub data Choice { at: Duration, dropped: List<Drop>, shown: Content? }

pub type Screen {
  pub readonly layout: Layout,
  pub readonly sent: List<Choice>,
  merchants: Map<Text, Size>,  // The slot that shows each merchant.
}
  claim @sent.size <= @layout.slots.size

  // A slot never changes once it's been sent.
  claim every method {
    identical(@layout, old @layout) and begins_with(@sent, old @sent)
  }

  // No merchant appears twice.
  claim every i, upper in @sent {
    every j, lower in @sent {
      if i != j and merchant_of(upper) is some(merchant) { merchant_of(lower) != merchant }
    }
  }

  // A card is never shown without its required fields, and a slot is empty only if every card was
  // dropped.
  claim every position, choice in @sent { fits(choice, @layout.slots[position]) }

  // A card is ruled out only by a higher slot that does show the merchant.
  claim every position, choice in @sent {
    every drop in choice.dropped {
      if drop is :ruled_out(clash) {
        clash.slot < position and merchant_of(@sent[clash.slot]) == clash.merchant
      }
    }
  }

  // No card runs out of time before its own slot's deadline.
  claim every position, choice in @sent {
    every drop in choice.dropped {
      if drop is :out_of_time(_) { choice.at >= @layout.slots[position].deadline }
    }
  }

  // `merchants` says exactly what the sent slots show.
  claim every position, choice in @sent {
    if merchant_of(choice) is some(merchant) { @merchants.get(merchant) == position }
  }
  claim every merchant, position in @merchants {
    position < @sent.size and merchant_of(@sent[position]) == merchant
  }

pub fn Screen.new(take layout: Layout) -> Screen { Screen { layout, sent: [], merchants: Map() } }

pub fn Screen.is_finished(self) -> Bool { @sent.size == @layout.slots.size }

// The times at which some waiting ends, in no order. Some of them may have passed.
pub fn Screen.cutoffs(self) -> List<Duration> {
  var times = @layout.slots[@sent.size..].map(slot => slot.deadline)
  times.push(@layout.optional_by)
  times.push(@layout.deadline)
  times
}

// Chooses for every slot that's settled, and stops at the first that has to wait.
pub fn Screen.send_settled(edit self, answers: Answers, now: Duration) {
  // Nobody waits past the deadline.
  claim if now >= @layout.deadline { @is_finished() }

  claim every position in old @sent.size..@sent.size { @is_fair_at(position, answers, now) }
  claim @is_finished() or @must_wait(@layout.slots[@sent.size], answers, now)

  while not @is_finished() {
    if not @send_next(answers, now) { return }
  }
}

// Returns false if the next slot has to wait. This is the only place where a choice is added.
fn Screen.send_next(edit self, answers: Answers, now: Duration) -> Bool {
  require not @is_finished()

  spec position = old @sent.size
  claim @sent.size == if result { position + 1 } else { position }
  claim if now >= @layout.deadline { result }
  claim if result {
    @is_fair_at(position, answers, now)
  } else {
    @must_wait(@layout.slots[position], answers, now)
  }

  choice = @choose(@layout.slots[@sent.size], answers, now) else return false
  if choice.shown?.merchant is some(merchant) { @merchants[merchant] = @sent.size }
  @sent.push(choice)
  true
}

// Says why a card of an unsent slot can never be shown, however much time is left.
pub fn Screen.reason_to_drop(self, progress: Progress) -> Drop? {
  if progress.state is :failed(lack) { return :failed(lack) }
  merchant = try progress.merchant
  :ruled_out(Clash { merchant, slot: try @merchants.get(merchant) })
}

// Returns none if the slot has to wait.
fn Screen.choose(self, slot: Slot, answers: Answers, now: Duration) -> Choice? {
  spec is_late = now >= slot.deadline
  claim if result is some(choice) {
    is_fair(choice, slot, @sent, @layout, answers, now)
  } else {
    @must_wait(slot, answers, now)
  }

  var dropped = List<Drop>()
  for done, card in slot.cards {
    invariant dropped.size == done
    invariant every rank, drop in dropped {
      is_deserved(drop, slot.cards[rank], @sent, answers, is_late)
    }

    invariant is_late or every rank in 0..done { @is_out(slot.cards[rank], answers) }

    progress = cards.assess(card, answers)
    if @reason_to_drop(progress) is some(drop) {
      dropped.push(drop)
    } else if progress.state is :ready(content) {
      if content.may_gain_fields() and now < min(@layout.optional_by, slot.deadline) { return none }
      return Choice { at: now, dropped, shown: content }
    } else if progress.state is :waiting(lack) and now >= slot.deadline {
      dropped.push(:out_of_time(lack))
    } else {
      return none
    }
  }

  Choice { at: now, dropped, shown: none }
}

pub spec fn begins_with(sent: [Choice], earlier: [Choice]) -> Bool {
  earlier.size <= sent.size
    and every position, choice in earlier { identical(sent[position], choice) }
}

spec fn merchant_of(choice: Choice) -> Text? { choice.shown?.merchant }

spec fn fits(choice: Choice, slot: Slot) -> Bool {
  content = choice.shown else return choice.dropped.size == slot.cards.size
  slot.cards.get(choice.dropped.size) is some(card) and cards.is_complete(card, content)
}

// The slot at this position got the choice that these answers called for at this time.
pub spec fn Screen.is_fair_at(self, position: Int, answers: Answers, now: Duration) -> Bool {
  @sent.get(position) is some(choice)
    and @layout.slots.get(position) is some(slot)
    and is_fair(choice, slot, @sent[..position], @layout, answers, now)
}

// A lower choice wins only when every higher one has failed, been ruled out or run out of time.
spec fn is_fair(
  choice: Choice,
  slot: Slot,
  above: [Choice],
  layout: Layout,
  answers: Answers,
  now: Duration,
) -> Bool {
  choice.at == now
    and (every rank, drop in choice.dropped {
      slot.cards.get(rank) is some(card)
        and is_deserved(drop, card, above, answers, now >= slot.deadline)
    })
    and if choice.shown is some(content) {
      slot.cards.get(choice.dropped.size) is some(card)
        and cards.assess(card, answers).state == :ready(content)
        and cards.is_content_of(card, content, answers)
        and (now >= layout.optional_by or now >= slot.deadline or not awaits_a_field(content))
    }
}

spec fn is_deserved(
  drop: Drop,
  card: Card,
  above: [Choice],
  answers: Answers,
  is_late: Bool,
) -> Bool {
  progress = cards.assess(card, answers)
  match drop {
    :failed(lack) => progress.state == :failed(lack) and cards.truly_lacks(card, lack, answers)
    :out_of_time(lack) =>
      progress.state == :waiting(lack) and cards.truly_lacks(card, lack, answers) and is_late
    :ruled_out(clash) => progress.merchant == clash.merchant
      and cards.is_merchant_of(card, clash.merchant, answers)
      and above.get(clash.slot) is some(choice)
      and merchant_of(choice) == clash.merchant
  }
}

// The slot's best remaining card is waiting for data, and still has time.
pub spec fn Screen.must_wait(self, slot: Slot, answers: Answers, now: Duration) -> Bool {
  now < slot.deadline and any rank, card in slot.cards {
    @is_best_left(slot, rank, answers) and match cards.assess(card, answers).state {
      :waiting(_) => true
      :ready(content) => now < @layout.optional_by and awaits_a_field(content)
      :failed(_) => false
    }
  }
}

// No waiting ends between these two times, and the layout's deadline isn't before the second.
pub spec fn Screen.has_no_cutoff_between(self, now: Duration, until: Duration) -> Bool {
  until <= @layout.deadline
    and not (now < @layout.optional_by < until)
    and every position, slot in @layout.slots {
      position < @sent.size or not (now < slot.deadline < until)
    }
}

// The next slot's best remaining card could make this query now, and has no answer to it.
pub spec fn Screen.is_waiting_for(self, query: Query, answers: Answers) -> Bool {
  @layout.slots.get(@sent.size) is some(slot) and any rank, card in slot.cards {
    @is_best_left(slot, rank, answers) and cards.assess(card, answers).unanswered.has(query)
  }
}

pub spec fn Screen.is_best_left(self, slot: Slot, rank: Int, answers: Answers) -> Bool {
  slot.cards.get(rank) is some(card)
    and not @is_out(card, answers)
    and every higher in 0..rank { @is_out(slot.cards[higher], answers) }
}

// The card has failed, or a slot that's been sent shows its merchant.
pub spec fn Screen.is_out(self, card: Card, answers: Answers) -> Bool {
  progress = cards.assess(card, answers)
  progress.state is :failed(_) or (progress.merchant is some(merchant) and @merchants.has(merchant))
}

spec fn awaits_a_field(content: Content) -> Bool {
  any lack in content.left_out { lack.gap is :awaiting(_) }
}
