// The calls that have been made for one screen, and the answers that they've brought. It knows
// which keys may be asked for again, and so when a lookup has failed for good.
import ./batches { Call }
import ./layout { RetryPolicy }
import ./lookups { Answer, Answers, Query, Record }

// A service leaves out the keys that it has no record for.
pub type Reply = answered(Map<Text, Record>) | failed

pub type Outcome = answered(Duration) | failed(Duration) | unanswered

pub data CallRecord {
  call: Call,
  sent_at: Duration,  // When it left, which may be some time after it was decided on.
  outcome: Outcome = :unanswered,
  retry_of: Size? = none,  // For a retry, the number of its key's first call.
}

pub type Ledger {
  pub readonly policies: Map<Text, RetryPolicy>,
  pub readonly deadline: Duration,
  pub readonly calls: List<CallRecord> = [],  // A call's number is its position here.
  pub readonly answers: Answers = Map(),
  first_calls: Map<Query, Size> = Map(),  // Only for the services that have a policy.
  second_calls: Map<Query, Size> = Map(),
  spent: Map<Text, Int> = Map(),  // How many retries each service has had.
  in_doubt: Set<Query> = Set(),  // The keys whose first call has failed, until they have an answer.
}
  // A key is in two calls only if the second is a retry of the first.
  claim overlap_only_as_retries(@calls)

  // A retry is for one key of an earlier call, to a service that has a policy, before the deadline.
  claim every number, record in @calls {
    if record.retry_of is some(first) {
      first < number
        and record.call.keys is [key]
        and @calls[first].call.asks(Query { service: record.call.service, key })
        and @policies.has(record.call.service)
        and record.sent_at < @deadline
    }
  }

  // No service gets more retries than its budget.
  claim every service: Text { (@spent.get(service) else 0) == retry_count(@calls, service) }
  claim every service, policy in @policies { retry_count(@calls, service) <= policy.max_calls }

  // A key has an answer just if one of its calls brought one, and has failed only if they all have.
  claim every query: Query {
    (@answers.get(query) is some(:found(_) | :no_record))
      == any record in @calls { record.outcome is :answered(_) and record.call.asks(query) }
  }
  claim every query, answer in @answers {
    if answer is :call_failed { @has_only_failures(query) }
  }

  claim every method { @follows(old self) }

  // The indexes agree with the calls.
  claim every query, number in @first_calls {
    @calls.get(number) is some(record) and record.call.asks(query) and record.retry_of is none
  }
  claim every query, number in @second_calls {
    @calls.get(number) is some(record) and record.call.asks(query) and record.retry_of is not none
  }
  claim every number, record in @calls {
    every query: Query {
      if record.call.asks(query) and @policies.has(query.service) {
        if record.retry_of is none {
          @first_calls.get(query) == number
        } else {
          @second_calls.get(query) == number
        }
      }
    }
  }
  claim every query: Query {
    @in_doubt.has(query)
      == (not @answers.has(query) and any record in @calls {
        record.call.asks(query) and record.retry_of is none and record.outcome is :failed(_)
      })
  }

// No service is asked for a key three times, or even twice if it has no policy.
pub proof fn asks_at_most_twice(ledger: Ledger, query: Query, i: Size, j: Size, k: Size) {
  require i < j <= k < ledger.calls.size
  require ledger.calls[i].call.asks(query) and ledger.calls[j].call.asks(query)
  claim ledger.policies.has(query.service)
  claim k == j or not ledger.calls[k].call.asks(query)
}

pub fn Ledger.new(take policies: Map<Text, RetryPolicy>, deadline: Duration) -> Ledger {
  claim identical(result.policies, policies)
    and result.deadline == deadline
    and result.calls.is_empty()

  Ledger { policies, deadline }
}

// Records a first call.
pub fn Ledger.send(edit self, take call: Call, sent_at: Duration) {
  proved require every query: Query { not (call.asks(query) and @has_asked(query)) }
  claim @calls == old @calls + [CallRecord { call: old call, sent_at }]
  claim identical(@answers, old @answers)
  claim every query: Query {
    @has_asked(query) == ((old self).has_asked(query) or (old call).asks(query))
  }

  if @policies.has(call.service) {
    for done, key in call.keys {
      invariant every query: Query {
        if query.service == call.service and call.keys[..done].has(query.key) {
          @first_calls.get(query) == @calls.size
        } else {
          @first_calls.get(query) == (old @first_calls).get(query)
        }
      }

      @first_calls[Query { service: call.service, key }] = @calls.size
    }
  }

  @calls.push(CallRecord { call, sent_at })
}

// Records first calls that leave together.
pub fn Ledger.send_all(edit self, calls: [Call], sent_at: Duration) {
  proved require batches.are_disjoint(calls) and every call in calls {
    every query: Query { not (call.asks(query) and @has_asked(query)) }
  }

  claim @adds_first_calls_to(old self) and @calls.size == old @calls.size + calls.size
  claim every number in old @calls.size..@calls.size {
    @calls[number].call == calls[number - old @calls.size] and @calls[number].sent_at == sent_at
  }

  claim every query: Query {
    @has_asked(query) == ((old self).has_asked(query) or any call in calls { call.asks(query) })
  }

  for done, call in calls {
    invariant every query: Query {
      @has_asked(query)
        == ((old self).has_asked(query) or any earlier in 0..done { calls[earlier].asks(query) })
    }

    @send(call, sent_at)
  }
}

// Records a second call for the key, if it's retryable at `now` and may still have a retry at
// `sent_at`. Returns whether it did.
pub fn Ledger.retry(edit self, query: Query, now: Duration, sent_at: Duration) -> Bool {
  require now <= sent_at
  claim result
    == ((old self).is_failed_or_slow(query, now)
      and (old self).may_retry(query, sent_at)
      and not @answers.has(query))
  claim if result {
    @calls.size == old @calls.size + 1
      and @calls.last() is some(record)
      and record.call.asks(query)
      and record.retry_of is not none
      and record.sent_at == sent_at
  } else {
    identical(self, old self)
  }

  claim @only_adds_to(old self)

  first = @first_calls.get(query) else return false
  if @answers.has(query) or @second_calls.has(query) or not @is_retryable(@calls[first], now) {
    return false
  }

  if sent_at >= @deadline { return false }

  @second_calls[query] = @calls.size
  @spent.increment(query.service)
  call = Call { service: query.service, keys: [query.key] }
  @calls.push(CallRecord { call, sent_at, retry_of: first })
  true
}

// A failed call only puts its keys in doubt. `give_up` decides when they've failed for good.
pub fn Ledger.receive(edit self, call_number: Size, reply: Reply, now: Duration) {
  require call_number < @calls.size and @calls[call_number].outcome is :unanswered

  claim @has_received(old self, call_number, reply, now)

  edit record = @calls[call_number]
  record.outcome = if reply is :failed { :failed(now) } else { :answered(now) }
  for done, key in record.call.keys {
    invariant every other: Query {
      is_new = other.service == record.call.service
        and record.call.keys[..done].has(other.key)
        and not (old @answers).has(other)
      if is_new and reply is :answered(_) {
        @answers.get(other) is some(answer)
          and reply.says(other.key, answer)
          and not @in_doubt.has(other)
      } else {
        identical(@answers.get(other), (old @answers).get(other))
          and @in_doubt.has(other)
            == ((old @in_doubt).has(other) or (is_new and record.retry_of is none))
      }
    }

    query = Query { service: record.call.service, key }
    if @answers.has(query) { continue }
    match reply {
      :answered(records) => {
        @answers[query] = answer_for(key, records)
        @in_doubt.swap_remove(query)
      }
      :failed => if record.retry_of is none { @in_doubt.add(query) }
    }
  }
}

// Fails each key that no call can answer any more.
pub fn Ledger.give_up(edit self, now: Duration) {
  claim @has_given_up(old self, now) and identical(@calls, old @calls)

  hopeless = @hopeless_keys(now)
  for done, query in hopeless {
    invariant every other: Query {
      if hopeless[..done].has(other) {
        @answers.get(other) is some(:call_failed) and not @in_doubt.has(other)
      } else {
        identical(@answers.get(other), (old @answers).get(other))
          and @in_doubt.has(other) == (old @in_doubt).has(other)
      }
    }

    @answers[query] = :call_failed
    @in_doubt.swap_remove(query)
  }
}

// The keys that `give_up` would fail.
pub fn Ledger.hopeless_keys(self, now: Duration) -> List<Query> {
  claim every query: Query {
    result.has(query) == (@is_hopeless(query, now) and not @answers.has(query))
  }

  @in_doubt.keys().filter(query => match @second_calls.get(query) {
    some(number) => @calls[number].outcome is :failed(_)
    none => @usable_policy(query.service, now) is none
  })
}

// Whether some first call has failed or is slow, and its service can still be sent a retry.
pub fn Ledger.has_retryable_call(self, now: Duration) -> Bool {
  not @policies.is_empty() and @calls.any(record => @is_retryable(record, now))
}

// When the keys of another open call will become retryable.
pub fn Ledger.next_retry_time(self, now: Duration) -> Duration? {
  claim if result is some(time) { time > now }
  claim every time: Duration {
    if time <= (result else time) { @has_no_retry_time_between(now, time) }
  }

  if @policies.is_empty() { return none }  // This saves reading every call at each wake.
  @calls.filter_map(record => @retry_time(record, now)).filter(time => time > now).min()
}

fn Ledger.is_retryable(self, record: CallRecord, now: Duration) -> Bool {
  @retry_time(record, now) is some(time) and time <= now
}

// When the call's keys become retryable, or none if they can't have a retry.
fn Ledger.retry_time(self, record: CallRecord, now: Duration) -> Duration? {
  if record.retry_of is not none or record.outcome is :answered(_) { return none }
  policy = try @usable_policy(record.call.service, now)
  if record.outcome is :failed(_) { now } else { record.sent_at + policy.after }
}

// The service's policy, as long as it can be sent a retry.
pub fn Ledger.usable_policy(self, service: Str, now: Duration) -> RetryPolicy? {
  policy = try @policies.get(service)
  if now < @deadline and (@spent.get(service) else 0) < policy.max_calls { policy } else { none }
}

fn answer_for(key: Str, records: Map<Text, Record>) -> Answer {
  :found(records.get(key) else return :no_record)
}

pub spec fn Ledger.has_asked(self, query: Query) -> Bool {
  any record in @calls { record.call.asks(query) }
}

spec fn Ledger.has_only_failures(self, query: Query) -> Bool {
  @has_asked(query) and every record in @calls {
    if record.call.asks(query) { record.outcome is :failed(_) }
  }
}

spec fn retry_count(calls: [CallRecord], service: Str) -> Int {
  calls.count(record => record.retry_of is not none and record.call.service == service)
}

spec fn Ledger.has_retry_left(self, service: Str, now: Duration) -> Bool {
  now < @deadline
    and @policies.get(service) is some(policy)
    and retry_count(@calls, service) < policy.max_calls
}

spec fn Ledger.may_retry(self, query: Query, now: Duration) -> Bool {
  @has_retry_left(query.service, now)
    and every record in @calls { record.retry_of is none or not record.call.asks(query) }
}

// The key's first call has failed, or has been open for too long.
pub spec fn Ledger.is_failed_or_slow(self, query: Query, now: Duration) -> Bool {
  @policies.get(query.service) is some(policy) and any record in @calls {
    record.call.asks(query) and record.retry_of is none and match record.outcome {
      :failed(_) => true
      :unanswered => now >= record.sent_at + policy.after
      :answered(_) => false
    }
  }
}

// All of the key's calls have failed, and no other can be sent.
pub spec fn Ledger.is_hopeless(self, query: Query, now: Duration) -> Bool {
  @has_only_failures(query) and not @may_retry(query, now)
}

// Every key that's hopeless has been failed.
pub spec fn Ledger.has_none_to_give_up(self, now: Duration) -> Bool {
  every query: Query { @answers.has(query) or not @is_hopeless(query, now) }
}

// The only new answers are failures, and they're for just the keys that were hopeless.
pub spec fn Ledger.has_given_up(self, earlier: Ledger, now: Duration) -> Bool {
  every query: Query {
    earlier.answers.has(query)
      or if earlier.is_hopeless(query, now) {
        @answers.get(query) is some(:call_failed)
      } else {
        not @answers.has(query)
      }
  }
}

// No open call that could be retried becomes slow between these two times.
pub spec fn Ledger.has_no_retry_time_between(self, now: Duration, until: Duration) -> Bool {
  every record in @calls {
    if record.outcome is :unanswered
        and record.retry_of is none
        and @has_retry_left(record.call.service, now) {
      @policies.get(record.call.service) is some(policy)
        and not (now < record.sent_at + policy.after < until)
    }
  }
}

// Nothing has changed, except that it may have more calls.
pub spec fn Ledger.only_adds_to(self, earlier: Ledger) -> Bool {
  identical(@answers, earlier.answers)
    and earlier.calls.size <= @calls.size
    and every number, was in earlier.calls { @calls.get(number) == was }
}

// The calls from this number on were sent no earlier than `now`.
pub spec fn Ledger.has_sent_from(self, from: Int, now: Duration) -> Bool {
  every number, record in @calls { number < from or record.sent_at >= now }
}

pub spec fn Ledger.adds_first_calls_to(self, earlier: Ledger) -> Bool {
  @only_adds_to(earlier) and every number in earlier.calls.size..@calls.size {
    @calls[number].retry_of is none and @calls[number].outcome is :unanswered
  }
}

// It has recorded just what the reply says about those keys of this call that had no answer.
pub spec fn Ledger.has_received(
  self,
  earlier: Ledger,
  number: Int,
  reply: Reply,
  now: Duration,
) -> Bool {
  before = earlier.calls.get(number) else return false
  outcome: Outcome = if reply is :answered(_) { :answered(now) } else { :failed(now) }
  @calls == earlier.calls.with_item_at(number, CallRecord { ..before, outcome })
    and every query: Query {
      if before.call.asks(query) and reply is :answered(_) and not earlier.answers.has(query) {
        @answers.get(query) is some(answer) and reply.says(query.key, answer)
      } else {
        @answers.has(query) == earlier.answers.has(query)
      }
    }
}

// An answer never changes, and its key isn't asked for again. Nor does a call change, except that
// it ends once.
pub spec fn Ledger.follows(self, earlier: Ledger) -> Bool {
  identical(@policies, earlier.policies)
    and @deadline == earlier.deadline
    and (every number in earlier.calls.size..@calls.size {
      every query, _ in earlier.answers { not @calls[number].call.asks(query) }
    })
    and carries_on(@calls, earlier.calls)
    and every query, answer in earlier.answers {
      @answers.get(query) is some(kept) and identical(kept, answer)
    }
}

spec fn Reply.says(self, key: Str, answer: Answer) -> Bool {
  match answer {
    :found(record) =>
      self is :answered(records) and records.get(key) is some(given) and identical(record, given)
    :no_record => self is :answered(records) and not records.has(key)
    :call_failed => self is :failed
  }
}

spec fn carries_on(calls: [CallRecord], earlier: [CallRecord]) -> Bool {
  every number, was in earlier {
    calls.get(number) is some(record)
      and record.call == was.call
      and record.sent_at == was.sent_at
      and record.retry_of == was.retry_of
      and (was.outcome is :unanswered or record.outcome == was.outcome)
  }
}

spec fn overlap_only_as_retries(calls: [CallRecord]) -> Bool {
  every j in 0..calls.size {
    every i in 0..j {
      every query: Query {
        if calls[i].call.asks(query) and calls[j].call.asks(query) {
          calls[i].retry_of is none and calls[j].retry_of == i
        }
      }
    }
  }
}
