// The calls that have been made for one screen, and the answers that they've brought.
import ./batches { Call }
import ./lookups { Answer, Answers, Query, Record }

// A service leaves out the keys that it has no record for.
pub type Reply = answered(Map<Text, Record>) | failed

pub type Outcome = answered(Duration) | failed(Duration) | unanswered
pub data CallRecord { call: Call, sent_at: Duration, outcome: Outcome = :unanswered }

pub type Ledger {
  pub readonly calls: List<CallRecord> = [],  // A call's number is its position here.
  pub readonly answers: Answers = Map(),
}
  // No service is asked the same thing twice.
  claim never_overlap(@calls)

  // There's an answer for just the keys of the calls that have ended.
  claim every query: Query {
    @answers.has(query) == any record in @calls {
      record.outcome is not :unanswered and record.call.asks(query)
    }
  }

  claim every method { @follows(old self) }

pub fn Ledger.new() -> Ledger { Ledger {} }

pub fn Ledger.send(edit self, take call: Call, now: Duration) {
  proved require every query: Query { not (call.asks(query) and @has_asked(query)) }
  claim @calls == old @calls + [CallRecord { call: old call, sent_at: now }]
  claim identical(@answers, old @answers)

  @calls.push(CallRecord { call, sent_at: now })
}

pub fn Ledger.receive(edit self, call_number: Size, reply: Reply, now: Duration) {
  require call_number < @calls.size and @calls[call_number].outcome is :unanswered

  claim @has_received(old self, call_number, reply, now)

  edit record = @calls[call_number]
  record.outcome = if reply is :failed { :failed(now) } else { :answered(now) }
  for key in record.call.keys {
    @answers[Query { service: record.call.service, key }] = reply.answer_for(key)
  }
}

fn Reply.answer_for(self, key: Str) -> Answer {
  match self {
    :answered(records) => :found(records.get(key) else return :no_record)
    :failed => :call_failed
  }
}

pub spec fn Ledger.has_asked(self, query: Query) -> Bool {
  any record in @calls { record.call.asks(query) }
}

// It has recorded just what the reply says about the keys of this call.
pub spec fn Ledger.has_received(
  self,
  earlier: Ledger,
  number: Int,
  reply: Reply,
  now: Duration,
) -> Bool {
  before = earlier.calls.get(number) else return false
  outcome: Outcome = if reply is :answered(_) { :answered(now) } else { :failed(now) }
  @calls == earlier.calls.with_item_at(number, CallRecord { ..before, outcome })
    and every query, answer in @answers {
      if before.call.asks(query) {
        reply.says(query.key, answer)
      } else {
        earlier.answers.has(query)
      }
    }
}

// An answer never changes, and nor does a call, except that it ends once.
pub spec fn Ledger.follows(self, earlier: Ledger) -> Bool {
  carries_on(@calls, earlier.calls) and every query, answer in earlier.answers {
    @answers.get(query) is some(kept) and identical(kept, answer)
  }
}

spec fn Reply.says(self, key: Str, answer: Answer) -> Bool {
  match answer {
    :found(record) =>
      self is :answered(records) and records.get(key) is some(given) and identical(record, given)
    :no_record => self is :answered(records) and not records.has(key)
    :call_failed => self is :failed
  }
}

spec fn carries_on(calls: [CallRecord], earlier: [CallRecord]) -> Bool {
  every number, was in earlier {
    calls.get(number) is some(record)
      and record.call == was.call
      and record.sent_at == was.sent_at
      and (was.outcome is :unanswered or record.outcome == was.outcome)
  }
}

spec fn never_overlap(calls: [CallRecord]) -> Bool {
  every j in 0..calls.size {
    every i in 0..j {
      calls[i].call.service != calls[j].call.service
        or every key in calls[j].call.keys { not calls[i].call.keys.has(key) }
    }
  }
}
