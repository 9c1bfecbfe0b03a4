import ./samples { found, order, shop }

// The shops a and b were asked for together at 5 ms, and become retryable at 65 ms.
fn new_ledger(max_calls: Size = 10) -> Ledger {
  var ledger = Ledger(Map.of_pairs([("shops", RetryPolicy { after: 60ms, max_calls })]), 400ms)
  ledger.send(Call { service: "shops", keys: ["a", "b"] }, 5ms)
  ledger
}

fn Ledger.answer_at(edit self, query: Query, now: Duration) -> Answer? {
  @give_up(now)
  @answers.get(query)
}

fn Ledger.retry_at(edit self, query: Query, now: Duration) -> Bool { @retry(query, now, now) }

fn named(name: Str) -> Reply {
  :answered(Map.of_pairs([("a", Map.of_pairs([("name", Text(name))]))]))
}

test "a late key is retried once, in a call of its own" {
  var ledger = new_ledger()
  expect ledger.next_retry_time(5ms) == 65ms and not ledger.retry_at(shop("a"), 65ms - 1us)
  expect ledger.retry_at(shop("a"), 65ms) and not ledger.retry_at(shop("a"), 200ms)
  expect ledger.calls[1..]
    == [CallRecord { call: Call { service: "shops", keys: ["a"] }, sent_at: 65ms, retry_of: 0 }]
  expect ledger.next_retry_time(65ms) is none
}

test "a failed key is retryable at once, and waits for a retry until the deadline" {
  var ledger = new_ledger()
  ledger.receive(0, :failed, 20ms)
  expect ledger.retry_at(shop("a"), 20ms)
  expect ledger.answer_at(shop("b"), 400ms - 1us) is none
  expect not ledger.retry_at(shop("b"), 400ms)
  expect ledger.answer_at(shop("b"), 400ms) == :call_failed
  expect ledger.answer_at(shop("a"), 400ms) is none
}

test "the last retry fails the keys that didn't get one" {
  var ledger = new_ledger(max_calls: 1)
  ledger.receive(0, :failed, 20ms)
  expect ledger.retry_at(shop("a"), 20ms) and not ledger.retry_at(shop("b"), 20ms)
  expect ledger.answer_at(shop("b"), 20ms) == :call_failed
  expect ledger.answer_at(shop("a"), 20ms) is none
}

test "with no policy or no budget, a key fails with its first call" {
  var ledger = new_ledger(max_calls: 0)
  ledger.send(Call { service: "orders", keys: ["ann"] }, 5ms)
  expect ledger.next_retry_time(5ms) is none

  (number, query) = each((0, shop("a")), (1, order))
  ledger.receive(number, :failed, 20ms)
  expect not ledger.retry_at(query, 20ms) and ledger.answer_at(query, 20ms) == :call_failed
}

test "a key fails only when both of its calls have" {
  var ledger = new_ledger()
  expect ledger.retry_at(shop("a"), 65ms)
  (sooner, later) = each((0, 1), (1, 0))
  ledger.receive(sooner, :failed, 70ms)
  expect ledger.answer_at(shop("a"), 70ms) is none

  (reply, answer) =
    each((Reply.failed, Answer.call_failed), (named("Pho"), found([("name", "Pho")])))
  ledger.receive(later, reply, 80ms)
  expect ledger.answer_at(shop("a"), 80ms) == answer
}

test "the first answer stands, even if it's that there's no record" {
  var ledger = new_ledger()
  expect ledger.retry_at(shop("a"), 65ms)
  (sooner, later) = each((0, 1), (1, 0))
  (reply, answer) =
    each((Reply.answered(Map()), Answer.no_record), (named("Pho"), found([("name", "Pho")])))
  ledger.receive(sooner, reply, 70ms)
  ledger.receive(later, each(named("Deli"), :answered(Map()), :failed), 80ms)
  expect ledger.answer_at(shop("a"), 400ms) == answer
}

test "a key that has an answer isn't retried" {
  var ledger = new_ledger()
  ledger.receive(0, named("Pho"), 100ms)
  expect not ledger.retry_at(shop(each("a", "b")), 100ms)
}
