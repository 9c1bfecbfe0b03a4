// The whole state of one screen's assembly. It's told the time and the replies, and says what to do
// next, so it never waits itself.
import ./batches { BatchLimit, Batcher }
import ./fallbacks { CardId, Plan }
import ./layout { Layout }
import ./ledger { Ledger, Reply }
import ./lookups { Query }
import ./retries
import ./screen { Screen, begins_with }

pub type Assembly {
  pub readonly screen: Screen,
  pub readonly ledger: Ledger,
  pub readonly started: Map<CardId, Duration> = Map(),  // When each card first wanted a lookup.
  batcher: Batcher,
}
  // A slot never changes once it's been sent.
  claim every method {
    identical(@screen.layout, old @screen.layout) and begins_with(@screen.sent, old @screen.sent)
  }

  // No service is asked for more at once than it takes.
  claim every record in @ledger.calls { record.call.is_proper(@batcher.limits) }

  // The calls are just what the batcher has sent.
  claim every query: Query { @batcher.has_sent(query) == @ledger.has_asked(query) }
  claim every method { identical(@batcher.limits, old @batcher.limits) }
  claim @batcher.window == @screen.layout.batch_window
    and @batcher.deadline == @screen.layout.deadline

  // An answer never changes, and nor does a call, except that it ends once.
  claim every method { @ledger.follows(old @ledger) }

pub fn Assembly.new(take layout: Layout, take limits: Map<Text, BatchLimit>) -> Assembly {
  claim identical(result.screen.layout, layout) and identical(result.batcher.limits, limits)
  claim result.screen.sent.is_empty() and result.ledger.calls.is_empty()

  batcher = Batcher(layout.batch_window, layout.deadline, limits)
  ledger = Ledger(layout.retry, layout.deadline)
  Assembly { screen: Screen(layout), ledger, batcher }
}

// Adds the slots that are settled to `screen.sent`, and the calls that are due to `ledger.calls`.
// Returns when to advance again if no reply comes first, or none once the screen is finished. That
// time is `now` if a service's last retry has just left other keys without hope.
pub fn Assembly.advance(edit self, now: Duration) -> Duration? {
  // Nobody waits past the deadline.
  claim (result is none) == @screen.is_finished()
  claim if result is some(wake_at) {
    now < @screen.layout.deadline and wake_at <= @screen.layout.deadline
  }

  // Each new slot is settled fairly, by the answers so far and the time that was given, and the
  // next one is held back only for a card that may still get its data.
  claim every query, answer in @ledger.answers {
    (old @ledger).answers.has(query) or answer is :call_failed
  }

  claim every position in old @screen.sent.size..@screen.sent.size {
    @screen.is_fair_at(position, @ledger.answers, now)
  }

  claim if @screen.layout.slots.get(@screen.sent.size) is some(slot) {
    @screen.must_wait(slot, @ledger.answers, now)
  }

  // What that card lacks has been asked for, or is in a batch that won't be slept through.
  claim every query: Query {
    if @screen.is_waiting_for(query, @ledger.answers) { @batcher.has_taken(query) }
  }

  claim if result is some(wake_at) {
    (wake_at > now or (wake_at == now and @ledger.calls.size > (old @ledger).calls.size))
      and @batcher.has_none_due(wake_at - 1us)
      and (now >= @screen.layout.optional_by or wake_at <= @screen.layout.optional_by)
  }

  // No lookup waits in a batch for more than the window, or for over half of its time.
  claim @batcher.keeps_time(old @batcher, now)

  @ledger.give_up(now)
  @screen.send_settled(@ledger.answers, now)
  if @screen.is_finished() { return none }

  plan = fallbacks.plan(@screen, @ledger.answers, now)
  for done, (card, queries) in plan.wanted {
    invariant every (_, earlier) in plan.wanted[..done] {
      every query in earlier { @batcher.has_taken(query) }
    }

    invariant @batcher.keeps_time(old @batcher, now)
    invariant every query: Query {
      if (old @batcher).has_taken(query) { @batcher.has_taken(query) }
    }

    if not @started.has(card) { @started[card] = now }
    for query in queries {
      if @batcher.add(query, now) is some(call) { @ledger.send(call, now) }
    }
  }

  for call in @batcher.take_due(now) { @ledger.send(call, now) }
  if not send_retries(edit @ledger, @screen.layout, plan, now) { return now }

  var wake_at = @screen.layout.deadline
  if now < @screen.layout.optional_by { wake_at = min(wake_at, @screen.layout.optional_by) }
  if plan.next_start is some(time) { wake_at = min(wake_at, time) }
  if @batcher.next_due() is some(time) { wake_at = min(wake_at, time) }
  if @ledger.next_due(now) is some(time) { wake_at = min(wake_at, time) }
  wake_at
}

// Retries the keys that are both due and needed. Returns false if it stopped because some keys have
// lost their last chance, since that changes which cards are worth a retry.
fn send_retries(edit ledger: Ledger, layout: Layout, plan: Plan, now: Duration) -> Bool {
  if not ledger.has_due_call(now) { return true }

  needed = retries.needed(layout, plan, ledger.answers, now)
  for query in needed {
    if not ledger.retry(query, now) { continue }
    was_last = ledger.usable_policy(query.service, now) is none
    if was_last and not ledger.hopeless(now).is_empty() { return false }
  }

  true
}

pub fn Assembly.receive(edit self, call_number: Size, reply: Reply, now: Duration) {
  require call_number < @ledger.calls.size and @ledger.calls[call_number].outcome is :unanswered
  claim @ledger.has_received(old @ledger, call_number, reply, now)
  claim identical(@screen, old @screen)
    and identical(@batcher, old @batcher)
    and identical(@started, old @started)

  @ledger.receive(call_number, reply, now)
}
