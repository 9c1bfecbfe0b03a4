// The whole state of one screen's assembly. It's told the time and the replies, and says what to do
// next, so it never waits itself.
import ./batches { BatchLimit, Batcher, Call }
import ./fallbacks { CardId }
import ./layout { Layout }
import ./lookups { Answer, Answers, Query, Record }
import ./screen { Screen, begins_with }

// A service leaves out the keys that it has no record for.
pub type Reply = answered(Map<Text, Record>) | failed

pub type Outcome = answered(Duration) | failed(Duration) | unanswered
pub data CallRecord { call: Call, sent_at: Duration, outcome: Outcome = :unanswered }

pub type Assembly {
  pub readonly screen: Screen,
  pub readonly calls: List<CallRecord> = [],            // A call's number is its position here.
  pub readonly started: Map<CardId, Duration> = Map(),  // When each card first wanted a lookup.
  answers: Answers = Map(),
  batcher: Batcher,
}
  // A slot never changes once it's been sent.
  claim every method {
    identical(@screen.layout, old @screen.layout) and begins_with(@screen.sent, old @screen.sent)
  }

  // No service is asked the same thing twice, or for more at once than it takes.
  claim every record in @calls { record.call.is_proper(@batcher.limits) }
  claim never_overlap(@calls)

  // The calls are just what the batcher has sent.
  claim every query: Query {
    @batcher.has_sent(query) == any record in @calls { record.call.asks(query) }
  }
  claim every method { identical(@batcher.limits, old @batcher.limits) }
  claim @batcher.window == @screen.layout.batch_window
    and @batcher.deadline == @screen.layout.deadline

  // There's an answer for just the keys of the calls that have ended.
  claim every query: Query {
    @answers.has(query) == any record in @calls {
      record.outcome is not :unanswered and record.call.asks(query)
    }
  }

  // An answer never changes, and nor does a call, except that it ends once.
  claim every method {
    every query, answer in old @answers {
      @answers.get(query) is some(kept) and identical(kept, answer)
    }
  }
  claim every method { carries_on(@calls, old @calls) }

pub fn Assembly.new(take layout: Layout, take limits: Map<Text, BatchLimit>) -> Assembly {
  claim identical(result.screen.layout, layout) and identical(result.batcher.limits, limits)
  claim result.screen.sent.is_empty() and result.calls.is_empty()

  batcher = Batcher(layout.batch_window, layout.deadline, limits)
  Assembly { screen: Screen(layout), batcher }
}

// Adds the slots that are settled to `screen.sent`, and the calls that are due to `calls`. Returns
// when to advance again if no reply comes first, or none once the screen is finished.
pub fn Assembly.advance(edit self, now: Duration) -> Duration? {
  // Nobody waits past the deadline.
  claim (result is none) == @screen.is_finished()
  claim if result is some(wake_at) {
    now < @screen.layout.deadline and wake_at <= @screen.layout.deadline
  }

  // Each new slot is settled fairly, by the answers so far and the time that was given, and the
  // next one is held back only for a card that may still get its data.
  claim identical(@answers, old @answers)
  claim every position in old @screen.sent.size..@screen.sent.size {
    @screen.is_fair_at(position, @answers, now)
  }

  claim if @screen.layout.slots.get(@screen.sent.size) is some(slot) {
    @screen.must_wait(slot, @answers, now)
  }

  // What that card lacks has been asked for, or is in a batch that won't be slept through.
  claim every query: Query {
    if @screen.is_waiting_for(query, @answers) { @batcher.has_taken(query) }
  }

  claim if result is some(wake_at) {
    wake_at > now
      and @batcher.has_none_due(wake_at - 1us)
      and (now >= @screen.layout.optional_by or wake_at <= @screen.layout.optional_by)
  }

  // No lookup waits in a batch for more than the window, or for over half of its time.
  claim @batcher.keeps_time(old @batcher, now)

  @screen.send_settled(@answers, now)
  if @screen.is_finished() { return none }

  plan = fallbacks.plan(@screen, @answers, now)
  for done, (card, queries) in plan.wanted {
    invariant every (_, earlier) in plan.wanted[..done] {
      every query in earlier { @batcher.has_taken(query) }
    }

    invariant @batcher.keeps_time(old @batcher, now)
    invariant every query: Query {
      if (old @batcher).has_taken(query) { @batcher.has_taken(query) }
    }

    if not @started.has(card) { @started[card] = now }
    for query in queries {
      if @batcher.add(query, now) is some(call) { @calls.push(CallRecord { call, sent_at: now }) }
    }
  }

  for call in @batcher.take_due(now) { @calls.push(CallRecord { call, sent_at: now }) }

  var wake_at = @screen.layout.deadline
  if now < @screen.layout.optional_by { wake_at = min(wake_at, @screen.layout.optional_by) }
  if plan.next_start is some(time) { wake_at = min(wake_at, time) }
  if @batcher.next_due() is some(time) { wake_at = min(wake_at, time) }
  wake_at
}

pub fn Assembly.receive(edit self, call_number: Size, reply: Reply, now: Duration) {
  require call_number < @calls.size and @calls[call_number].outcome is :unanswered

  // It records just what the reply says about the keys of this call.
  spec before = old @calls[call_number]
  claim every query, answer in @answers {
    if before.call.asks(query) { reply.says(query.key, answer) } else { (old @answers).has(query) }
  }

  claim @calls == (old @calls).with_item_at(call_number, CallRecord {
    ..before,
    outcome: if reply is :answered(_) { :answered(now) } else { :failed(now) },
  })

  claim identical(@screen, old @screen)
    and identical(@batcher, old @batcher)
    and identical(@started, old @started)

  edit record = @calls[call_number]
  record.outcome = if reply is :failed { :failed(now) } else { :answered(now) }
  for key in record.call.keys {
    @answers[Query { service: record.call.service, key }] = reply.answer_for(key)
  }
}

fn Reply.answer_for(self, key: Str) -> Answer {
  match self {
    :answered(records) => :found(records.get(key) else return :no_record)
    :failed => :call_failed
  }
}

spec fn Reply.says(self, key: Str, answer: Answer) -> Bool {
  match answer {
    :found(record) =>
      self is :answered(records) and records.get(key) is some(given) and identical(record, given)
    :no_record => self is :answered(records) and not records.has(key)
    :call_failed => self is :failed
  }
}

spec fn carries_on(calls: [CallRecord], earlier: [CallRecord]) -> Bool {
  every number, was in earlier {
    calls.get(number) is some(record)
      and record.call == was.call
      and record.sent_at == was.sent_at
      and (was.outcome is :unanswered or record.outcome == was.outcome)
  }
}

spec fn never_overlap(calls: [CallRecord]) -> Bool {
  every j in 0..calls.size {
    every i in 0..j {
      calls[i].call.service != calls[j].call.service
        or every key in calls[j].call.keys { not calls[i].call.keys.has(key) }
    }
  }
}
