// The calls that have been made for one screen, and the answers that they've brought. It knows
// which keys may be asked for again, and so when a lookup has failed for good.
import ./batches { Call }
import ./layout { RetryPolicy }
import ./lookups { Answer, Answers, Query, Record }

// A service leaves out the keys that it has no record for.
pub type Reply = answered(Map<Text, Record>) | failed

pub type Outcome = answered(Duration) | failed(Duration) | unanswered

pub data CallRecord {
  call: Call,
  sent_at: Duration,
  outcome: Outcome = :unanswered,
  retry_of: Size? = none,  // For a retry, the number of its key's first call.
}

pub type Ledger {
  pub readonly policies: Map<Text, RetryPolicy>,
  pub readonly deadline: Duration,
  pub readonly calls: List<CallRecord> = [],  // A call's number is its position here.
  pub readonly answers: Answers = Map(),
  first_calls: Map<Query, Size> = Map(),  // Only for the services that have a policy.
  second_calls: Map<Query, Size> = Map(),
  spent: Map<Text, Int> = Map(),  // How many retries each service has had.
  in_doubt: Set<Query> = Set(),  // The keys whose first call has failed, until they have an answer.
}
  // A key is in two calls only if the second is a retry of the first.
  claim overlap_only_as_retries(@calls)

  // A key has an answer just if one of its calls brought one, and has failed only if they all have.
  claim every query: Query {
    (@answers.get(query) is some(:found(_) | :no_record))
      == any record in @calls { record.outcome is :answered(_) and record.call.asks(query) }
  }
  claim every query, answer in @answers {
    if answer is :call_failed { @has_only_failures(query) }
  }

  claim every method { @follows(old self) }

pub fn Ledger.new(take policies: Map<Text, RetryPolicy>, deadline: Duration) -> Ledger {
  Ledger { policies, deadline }
}

// Records a first call.
pub fn Ledger.send(edit self, take call: Call, now: Duration) {
  proved require every query: Query { not (call.asks(query) and @has_asked(query)) }
  claim @calls == old @calls + [CallRecord { call: old call, sent_at: now }]
  claim identical(@answers, old @answers)

  if @policies.has(call.service) {
    for key in call.keys {
      @first_calls[Query { service: call.service, key }] = @calls.size
    }
  }

  @calls.push(CallRecord { call, sent_at: now })
}

// Records a second call for the key, if it's due for one and may have one. Returns whether it did.
pub fn Ledger.retry(edit self, query: Query, now: Duration) -> Bool {
  first = @first_calls.get(query) else return false
  if @answers.has(query) or @second_calls.has(query) or not @is_due(@calls[first], now) {
    return false
  }

  @second_calls[query] = @calls.size
  @spent.increment(query.service)
  call = Call { service: query.service, keys: [query.key] }
  @calls.push(CallRecord { call, sent_at: now, retry_of: first })
  true
}

// A failed call only puts its keys in doubt. `give_up` decides when they've failed for good.
pub fn Ledger.receive(edit self, call_number: Size, reply: Reply, now: Duration) {
  require call_number < @calls.size and @calls[call_number].outcome is :unanswered

  claim @has_received(old self, call_number, reply, now)

  edit record = @calls[call_number]
  record.outcome = if reply is :failed { :failed(now) } else { :answered(now) }
  for key in record.call.keys {
    query = Query { service: record.call.service, key }
    if @answers.has(query) { continue }
    match reply {
      :answered(records) => {
        @answers[query] = answer_for(key, records)
        @in_doubt.swap_remove(query)
      }
      :failed => if record.retry_of is none { @in_doubt.add(query) }
    }
  }
}

// Fails each key that no call can answer any more.
pub fn Ledger.give_up(edit self, now: Duration) {
  for query in @hopeless(now) {
    @answers[query] = :call_failed
    @in_doubt.swap_remove(query)
  }
}

// The keys that `give_up` would fail.
pub fn Ledger.hopeless(self, now: Duration) -> List<Query> {
  @in_doubt.keys().filter(query => match @second_calls.get(query) {
    some(number) => @calls[number].outcome is :failed(_)
    none => @usable_policy(query.service, now) is none
  })
}

pub fn Ledger.has_due_call(self, now: Duration) -> Bool {
  not @policies.is_empty() and @calls.any(record => @is_due(record, now))
}

// When the keys of another open call will be due for a retry.
pub fn Ledger.next_due(self, now: Duration) -> Duration? {
  if @policies.is_empty() { return none }  // This saves reading every call at each wake.
  @calls.filter_map(record => @due_at(record, now)).filter(time => time > now).min()
}

fn Ledger.is_due(self, record: CallRecord, now: Duration) -> Bool {
  @due_at(record, now) is some(time) and time <= now
}

// When the call's keys are due for a retry, or none if they can't have one.
fn Ledger.due_at(self, record: CallRecord, now: Duration) -> Duration? {
  if record.retry_of is not none or record.outcome is :answered(_) { return none }
  policy = try @usable_policy(record.call.service, now)
  if record.outcome is :failed(_) { now } else { record.sent_at + policy.after }
}

// The service's policy, as long as it can be sent a retry.
pub fn Ledger.usable_policy(self, service: Str, now: Duration) -> RetryPolicy? {
  policy = try @policies.get(service)
  if now < @deadline and (@spent.get(service) else 0) < policy.max_calls { policy } else { none }
}

fn answer_for(key: Str, records: Map<Text, Record>) -> Answer {
  :found(records.get(key) else return :no_record)
}

pub spec fn Ledger.has_asked(self, query: Query) -> Bool {
  any record in @calls { record.call.asks(query) }
}

spec fn Ledger.has_only_failures(self, query: Query) -> Bool {
  @has_asked(query) and every record in @calls {
    if record.call.asks(query) { record.outcome is :failed(_) }
  }
}

// It has recorded just what the reply says about those keys of this call that had no answer.
pub spec fn Ledger.has_received(
  self,
  earlier: Ledger,
  number: Int,
  reply: Reply,
  now: Duration,
) -> Bool {
  before = earlier.calls.get(number) else return false
  outcome: Outcome = if reply is :answered(_) { :answered(now) } else { :failed(now) }
  @calls == earlier.calls.with_item_at(number, CallRecord { ..before, outcome })
    and every query: Query {
      if before.call.asks(query) and reply is :answered(_) and not earlier.answers.has(query) {
        @answers.get(query) is some(answer) and reply.says(query.key, answer)
      } else {
        @answers.has(query) == earlier.answers.has(query)
      }
    }
}

// An answer never changes, and nor does a call, except that it ends once.
pub spec fn Ledger.follows(self, earlier: Ledger) -> Bool {
  carries_on(@calls, earlier.calls) and every query, answer in earlier.answers {
    @answers.get(query) is some(kept) and identical(kept, answer)
  }
}

spec fn Reply.says(self, key: Str, answer: Answer) -> Bool {
  match answer {
    :found(record) =>
      self is :answered(records) and records.get(key) is some(given) and identical(record, given)
    :no_record => self is :answered(records) and not records.has(key)
    :call_failed => self is :failed
  }
}

spec fn carries_on(calls: [CallRecord], earlier: [CallRecord]) -> Bool {
  every number, was in earlier {
    calls.get(number) is some(record)
      and record.call == was.call
      and record.sent_at == was.sent_at
      and record.retry_of == was.retry_of
      and (was.outcome is :unanswered or record.outcome == was.outcome)
  }
}

spec fn overlap_only_as_retries(calls: [CallRecord]) -> Bool {
  every j in 0..calls.size {
    every i in 0..j {
      every query: Query {
        if calls[i].call.asks(query) and calls[j].call.asks(query) {
          calls[i].retry_of is none and calls[j].retry_of == i
        }
      }
    }
  }
}
