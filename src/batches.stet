// Combines queries to the same service into calls.
import ./lookups { Query }

pub type BatchLimit = Int where it >= 1

pub data Call { service: Text, keys: List<Text> }

pub type Batcher {
  pub readonly window: Duration,
  pub readonly deadline: Duration,
  pub readonly limits: Map<Text, BatchLimit>,  // A service that isn't here has no limit.
  asked: Set<Query> = Set(),
  open: Map<Text, Batch> = Map(),
}
  // An open batch has room for another key, and none of its keys can be added again.
  claim every service, batch in @open {
    batch.keys.size >= 1
      and (if @limits.get(service) is some(limit) { batch.keys.size < limit })
      and every key in batch.keys { @asked.has(Query { service, key }) }
  }
  claim every method {
    identical(@limits, old @limits) and @window == old @window and @deadline == old @deadline
  }

type Batch { due: Duration, keys: Set<Text> }

pub fn Batcher.new(
  window: Duration,
  deadline: Duration,
  take limits: Map<Text, BatchLimit>,
) -> Batcher {
  claim identical(result.limits, limits) and result.window == window and result.deadline == deadline
  claim every query: Query { not result.has_taken(query) }

  Batcher { window, deadline, limits }
}

// Adds a query unless it was added before, and hurries its batch for the slot that wants it. If it
// fills a batch, returns the call to make now.
pub fn Batcher.add(edit self, query: Query, now: Duration, slot_deadline: Duration) -> Call? {
  require slot_deadline <= @deadline
  claim if result is some(call) { (old self).may_send(call) }
  claim every other: Query {
    @has_sent(other) == ((old self).has_sent(other) or (result is some(call) and call.asks(other)))
  }

  claim every other: Query {
    @has_taken(other) == ((old self).has_taken(other) or other == query)
  }

  claim @keeps_time(old self, now) and @is_in_time(query, now, slot_deadline)

  // Near a deadline, a whole window would leave the service no time to answer.
  deadline = if now < slot_deadline { slot_deadline } else { @deadline }
  due = now + min(@window, (deadline - now) / 2)
  if @asked.add(query) {
    @open.get_or_insert(query.service, Batch { due, keys: Set() }).keys.add(query.key)
  }

  edit batch = @open.get(query.service) else return none
  if not batch.keys.has(query.key) { return none }  // It has been sent.

  batch.due = min(batch.due, due)
  is_full = @limits.get(query.service) is some(limit) and batch.keys.size >= limit
  if not is_full { return none }

  full = @open.swap_remove(query.service) else panic("the batch was just added to")
  Call { service: query.service, keys: full.keys.keys() }
}

// Closes the batches that have waited long enough, and returns their calls.
pub fn Batcher.take_due(edit self, now: Duration) -> List<Call> {
  claim @has_released(result, old self)
  claim every j in 0..result.size {
    every i in 0..j { result[i].service != result[j].service }
  }

  claim every query: Query { @has_taken(query) == (old self).has_taken(query) }
  claim @has_none_due(now) and @keeps_time(old self, now)

  var calls = List<Call>()
  for service, batch in @open {
    invariant every call in calls {
      @open.get(call.service) is some(closed)
        and closed.due <= now
        and call.keys == closed.keys.keys()
    }

    invariant every name, other in @open {
      _rest.has(name) or other.due > now or any call in calls { call.service == name }
    }

    if batch.due <= now { calls.push(Call { service, keys: batch.keys.keys() }) }
  }

  @open.retain((_, batch) => batch.due > now)
  calls
}

pub fn Batcher.next_due(self) -> Duration? { @open.map((_, batch) => batch.due).min() }

// No open batch has to be sent by this time.
pub spec fn Batcher.has_none_due(self, time: Duration) -> Bool {
  every _, batch in @open { batch.due > time }
}

// No key has been put off, and one that was added now waits for at most the window, and for at most
// half of the time that's left.
pub spec fn Batcher.keeps_time(self, earlier: Batcher, now: Duration) -> Bool {
  every query: Query {
    if @due_time(query) is some(due) {
      if earlier.has_taken(query) {
        earlier.due_time(query) is some(was) and due <= was
      } else {
        due <= now + @window and due <= now + (@deadline - now) / 2
      }
    }
  }
}

// The query has been taken. If it's still in a batch, and this deadline hasn't come, it's due
// before then, and no later than halfway there.
pub spec fn Batcher.is_in_time(self, query: Query, now: Duration, deadline: Duration) -> Bool {
  @has_taken(query)
    and if now < deadline and @due_time(query) is some(due) {
      due < deadline and due <= now + (deadline - now) / 2
    }
}

// When the query will be sent, if it's in an open batch.
pub spec fn Batcher.due_time(self, query: Query) -> Duration? {
  batch = try @open.get(query.service)
  if batch.keys.has(query.key) { batch.due } else { none }
}

// These calls are just what it has sent since then, and no two of them share a key.
pub spec fn Batcher.has_released(self, calls: [Call], earlier: Batcher) -> Bool {
  (every call in calls { earlier.may_send(call) }) and are_disjoint(calls) and every query: Query {
    @has_sent(query) == (earlier.has_sent(query) or any call in calls { call.asks(query) })
  }
}

pub spec fn are_disjoint(calls: [Call]) -> Bool {
  every j in 0..calls.size {
    every i in 0..j {
      every query: Query { not (calls[i].asks(query) and calls[j].asks(query)) }
    }
  }
}

pub spec fn Call.asks(self, query: Query) -> Bool {
  query.service == @service and @keys.has(query.key)
}

// The call asks for something, for nothing twice, and for no more than its service takes.
pub spec fn Call.is_proper(self, limits: Map<Text, BatchLimit>) -> Bool {
  @keys.size >= 1
    and has_no_repeat(@keys)
    and if limits.get(@service) is some(limit) { @keys.size <= limit }
}

// The query has been sent, or is in an open batch.
pub spec fn Batcher.has_taken(self, query: Query) -> Bool { @asked.has(query) }

pub spec fn Batcher.has_sent(self, query: Query) -> Bool {
  @asked.has(query) and not (@open.get(query.service) is some(batch) and batch.keys.has(query.key))
}

pub spec fn Batcher.may_send(self, call: Call) -> Bool {
  call.is_proper(@limits)
    and every key in call.keys { not @has_sent(Query { service: call.service, key }) }
}

spec fn has_no_repeat(keys: [Text]) -> Bool {
  every j in 0..keys.size {
    every i in 0..j { keys[i] != keys[j] }
  }
}
