import ./samples { order, shop }

fn new_batcher() -> Batcher { Batcher(5ms, 400ms, Map.of_pairs([("shops", 3)])) }

test "queries within a window share a call for each service" {
  var batcher = new_batcher()
  expect batcher.add(shop("a"), 0ms, 400ms) is none
  expect batcher.add(order, 2ms, 400ms) is none
  expect batcher.add(shop("b"), 4ms, 400ms) is none
  expect batcher.take_due(4ms).is_empty() and batcher.next_due() == 5ms
  expect batcher.take_due(5ms) == [Call { service: "shops", keys: ["a", "b"] }]
  expect batcher.take_due(7ms) == [Call { service: "orders", keys: ["ann"] }]
  expect batcher.next_due() is none
}

test "a full batch doesn't wait" {
  var batcher = new_batcher()
  for key in ["a", "b"] { expect batcher.add(shop(key), 0ms, 400ms) is none }
  expect batcher.add(shop("c"), 0ms, 400ms) == Call { service: "shops", keys: ["a", "b", "c"] }
  expect batcher.next_due() is none
}

test "the window shrinks near the deadline" {
  var batcher = new_batcher()
  _ = batcher.add(shop("a"), 396ms, 400ms)
  expect batcher.next_due() == 398ms
}

test "a slot hurries the batch that has its key, and no other" {
  var batcher = new_batcher()
  _ = batcher.add(shop("a"), 0ms, 400ms)
  _ = batcher.add(shop(each("a", "b")), 1ms, 7ms)
  expect batcher.next_due() == 4ms
  _ = batcher.add(shop("a"), 3ms, 7ms)
  expect batcher.take_due(4ms).size == 1

  _ = batcher.add(shop("c"), 5ms, 400ms)
  _ = batcher.add(shop("a"), 5ms, 7ms)
  expect batcher.next_due() == 10ms
}

test "once a slot's deadline has come, only the layout's counts" {
  var batcher = new_batcher()
  _ = batcher.add(shop("a"), 396ms, each(0ms, 396ms))
  expect batcher.next_due() == 398ms
}

type Key = Int where 0 <= it < 8
type Step = ask_shop(Key) | ask_order(Key) | wait

test "each query is sent exactly once, in a call that its service takes" (steps: List<Step>) {
  var batcher = new_batcher(), now = 0ms, wanted = Set<Query>(), calls = List<Call>()
  for step in steps {
    query = match step {
      :ask_shop(key) => shop("{key}")
      :ask_order(key) => Query { service: "orders", key: "{key}" }
      :wait => {
        now += 3ms
        calls.append(batcher.take_due(now))
        continue
      }
    }

    wanted.add(query)
    if batcher.add(query, now, 400ms) is some(call) { calls.push(call) }
  }

  calls.append(batcher.take_due(now + 5ms))
  sent = calls.flat_map(call => call.keys.map(key => Query { service: call.service, key }))
  expect sent.size == wanted.size and Set.of(sent) == wanted
  expect calls.all(call => call.keys.size > 0 and (call.service != "shops" or call.keys.size <= 3))
}
