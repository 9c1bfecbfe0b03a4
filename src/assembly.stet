// The whole state of one screen's assembly. It's told the time and the replies, and says what to do
// next, so it never waits itself.
import ./batches { BatchLimit, Batcher, Call }
import ./fallbacks { CardId, Contender, Plan }
import ./layout { Layout }
import ./ledger { Ledger, Reply }
import ./lookups { Query }
import ./retries
import ./screen { Screen, begins_with }

pub type Assembly {
  pub readonly screen: Screen,
  pub readonly ledger: Ledger,
  pub readonly started: Map<CardId, Duration> = Map(),  // When each card first wanted a lookup.
  batcher: Batcher,
}
  // A slot never changes once it's been sent.
  claim every method {
    identical(@screen.layout, old @screen.layout) and begins_with(@screen.sent, old @screen.sent)
  }

  // No service is asked for more at once than it takes.
  claim every record in @ledger.calls { record.call.is_proper(@batcher.limits) }

  // The calls are just what the batcher has sent.
  claim every query: Query { @batcher.has_sent(query) == @ledger.has_asked(query) }
  claim every method { identical(@batcher.limits, old @batcher.limits) }
  claim @batcher.window == @screen.layout.batch_window
    and @batcher.deadline == @screen.layout.deadline

  // The ledger's rules for retries are the layout's.
  claim identical(@ledger.policies, @screen.layout.retry)
    and @ledger.deadline == @screen.layout.deadline

  // An answer never changes, and its key isn't asked for again.
  claim every method { @ledger.follows(old @ledger) }

pub fn Assembly.new(take layout: Layout, take limits: Map<Text, BatchLimit>) -> Assembly {
  claim identical(result.screen.layout, layout) and identical(result.batcher.limits, limits)
  claim result.screen.sent.is_empty() and result.ledger.calls.is_empty()

  batcher = Batcher(layout.batch_window, layout.deadline, limits)
  ledger = Ledger(layout.retry, layout.deadline)
  Assembly { screen: Screen(layout), ledger, batcher }
}

// Adds the slots that are settled to `screen.sent`, and the calls that leave to `ledger.calls`.
// Returns when to advance again if no reply comes first, or none once the screen is finished. That
// time is `now` if a service's last retry has just left other keys hopeless.
//
// Deciding takes time, so once the calls are ready to leave, it reads their `sent_at` from `clock`.
pub fn Assembly.advance(edit self, now: Duration, clock: fn() -> Duration) -> Duration? {
  spec first_slot = old @screen.sent.size
  spec first_call = old @ledger.calls.size

  // A lower choice wins only when every higher one has failed, been ruled out or run out of time.
  claim every position in first_slot..@screen.sent.size {
    @screen.is_fair_at(position, @ledger.answers, now)
  }

  // A slot waits only for its cards' data, and never past its own deadline or the layout's.
  claim (result is none) == @screen.is_finished()
  claim @screen.is_finished() or @has_reason_to_wait(now)

  // No card is dropped for a failed call while another call could answer its key.
  claim @ledger.has_given_up(old @ledger, now)

  // No batch waits out the time of a slot that wants one of its keys, or longer than its window.
  claim @is_in_time_for_next_slot(now)
  claim @screen.is_finished()
    or @is_in_time_for(fallbacks.plan(@screen, @ledger.answers, now).active, now)
  claim @batcher.keeps_time(old @batcher, now)

  // No retry is spent only for cards that can't be shown.
  claim @has_useful_retries(first_call)

  // No call is recorded as sent before it was decided on, and no retry is early.
  claim @ledger.has_sent_from(first_call, now)
  claim has_timely_retries(@ledger, first_call, now)

  // It never sleeps through a deadline, a batch or a retry, or on a key that's hopeless.
  claim if result is some(wake_at) { @screen.has_no_cutoff_between(now, wake_at) }
  claim if result is some(wake_at) { @batcher.has_none_due(wake_at - 1us) }
  claim if result is some(wake_at) { @ledger.has_no_retry_time_between(now, wake_at) }
  claim if result is some(wake_at) and wake_at > now { @ledger.has_none_to_give_up(now) }

  // It asks to decide again at once only if it has sent a call.
  claim if result is some(wake_at) {
    wake_at > now or (wake_at == now and @ledger.calls.size > first_call)
  }

  @ledger.give_up(now)
  @screen.send_settled(@ledger.answers, now)
  if @screen.is_finished() { return none }

  plan = fallbacks.plan(@screen, @ledger.answers, now)
  needed: List<Query> = if @ledger.has_retryable_call(now) {
    retries.needed(@screen, plan, @ledger.answers, now)
  } else {
    []
  }

  sent_at = @send_first_calls(plan, now, clock)
  if send_retries(edit @ledger, needed, now, sent_at) is :must_decide_again { return now }

  var wake_at = @screen.cutoffs().filter(time => time > now).min()
    else panic("the screen is finished once the layout's deadline has come")
  if plan.next_turn is some(time) { wake_at = min(wake_at, time) }
  if @batcher.next_due() is some(time) { wake_at = min(wake_at, time) }
  if @ledger.next_retry_time(now) is some(time) { wake_at = min(wake_at, time) }
  wake_at
}

// Batches the lookups that the plan wants, and sends the batches that are full or due. They leave
// together, and it returns when that is.
fn Assembly.send_first_calls(
  edit self,
  plan: Plan,
  now: Duration,
  clock: fn() -> Duration,
) -> Duration {
  claim result >= now
  claim @ledger.has_sent_from(old @ledger.calls.size, now)
  claim identical(@screen, old @screen) and @ledger.adds_first_calls_to(old @ledger)
  claim @is_in_time_for(plan.active, now)
  claim @batcher.has_none_due(now) and @batcher.keeps_time(old @batcher, now)

  var ready = List<Call>()
  for done, card in plan.active {
    invariant @batcher.has_released(ready, old @batcher)
    invariant are_in_time(@batcher, plan.active[..done], @screen.layout, now)
    invariant @batcher.keeps_time(old @batcher, now)
    invariant every query: Query {
      if (old @batcher).has_taken(query) { @batcher.has_taken(query) }
    }

    if card.unanswered.is_empty() { continue }
    if not @started.has(card.id) { @started[card.id] = now }
    deadline = @screen.layout.slots[card.id.slot].deadline
    for query in card.unanswered {
      if @batcher.add(query, now, deadline) is some(call) { ready.push(call) }
    }
  }

  ready.append(@batcher.take_due(now))

  sent_at = clock()
  if sent_at < now { panic("the clock never goes back") }
  @ledger.send_all(ready, sent_at)
  sent_at
}

// A service's last retry can leave other keys hopeless, which changes the cards that are worth a
// retry. The round then stops early.
type RetryRound = complete | must_decide_again

// Retries those of the needed keys that are retryable, in order.
fn send_retries(
  edit ledger: Ledger,
  needed: [Query],
  now: Duration,
  sent_at: Duration,
) -> RetryRound {
  require now <= sent_at
  claim ledger.follows(old ledger) and ledger.only_adds_to(old ledger)
  claim every number in (old ledger).calls.size..ledger.calls.size {
    ledger.calls[number].retry_of is not none and every query: Query {
      if ledger.calls[number].call.asks(query) { needed.has(query) }
    }
  }

  claim every query: Query { ledger.has_asked(query) == (old ledger).has_asked(query) }
  claim has_timely_retries(ledger, (old ledger).calls.size, now)
  claim if result is :must_decide_again { ledger.calls.size > (old ledger).calls.size }
  claim if result is :complete {
    every query: Query {
      if ledger.is_hopeless(query, now) {
        ledger.answers.has(query) or (old ledger).is_hopeless(query, now)
      }
    }
  }

  for query in needed {
    if not ledger.retry(query, now, sent_at) { continue }
    was_last = ledger.usable_policy(query.service, now) is none
    if was_last and not ledger.hopeless_keys(now).is_empty() { return :must_decide_again }
  }

  :complete
}

pub fn Assembly.receive(edit self, call_number: Size, reply: Reply, now: Duration) {
  require call_number < @ledger.calls.size and @ledger.calls[call_number].outcome is :unanswered
  claim @ledger.has_received(old @ledger, call_number, reply, now)
  claim identical(@screen, old @screen)
    and identical(@batcher, old @batcher)
    and identical(@started, old @started)

  @ledger.receive(call_number, reply, now)
}

// The next slot's best remaining card is waiting for data, and neither deadline has come.
spec fn Assembly.has_reason_to_wait(self, now: Duration) -> Bool {
  @screen.layout.slots.get(@screen.sent.size) is some(slot)
    and now < slot.deadline
    and now < @screen.layout.deadline
    and @screen.must_wait(slot, @ledger.answers, now)
}

// What the card that holds up the screen lacks has been sent, or is batched in time for its slot.
spec fn Assembly.is_in_time_for_next_slot(self, now: Duration) -> Bool {
  slot = @screen.layout.slots.get(@screen.sent.size) else return true
  every query: Query {
    if @screen.is_waiting_for(query, @ledger.answers) {
      @batcher.is_in_time(query, now, slot.deadline)
    }
  }
}

// What each of these cards lacks has been sent, or is batched in time for its slot.
spec fn Assembly.is_in_time_for(self, active: [Contender], now: Duration) -> Bool {
  are_in_time(@batcher, active, @screen.layout, now)
}

spec fn are_in_time(batcher: Batcher, active: [Contender], layout: Layout, now: Duration) -> Bool {
  every card in active {
    every query in card.unanswered {
      layout.slots.get(card.id.slot) is some(slot) and batcher.is_in_time(query, now, slot.deadline)
    }
  }
}

// Each retry from this number on is for a key of a card that could still be shown.
spec fn Assembly.has_useful_retries(self, from: Int) -> Bool {
  every number, record in @ledger.calls {
    if number >= from and record.retry_of is not none {
      every query: Query {
        if record.call.asks(query) { retries.has_use_for(@screen, query, @ledger.answers) }
      }
    }
  }
}

// Each retry from this number on is for a key whose first call had failed or was slow by `now`.
spec fn has_timely_retries(ledger: Ledger, from: Int, now: Duration) -> Bool {
  every number, record in ledger.calls {
    if number >= from and record.retry_of is not none {
      record.sent_at >= now and every query: Query {
        if record.call.asks(query) { ledger.is_failed_or_slow(query, now) }
      }
    }
  }
}
