import ./samples { order, shop }

fn new_batcher() -> Batcher { Batcher(5ms, 400ms, Map.of_pairs([("shops", 3)])) }

test "queries within a window share a call for each service" {
  var batcher = new_batcher()
  expect batcher.add(shop("a"), 0ms) is none
  expect batcher.add(order, 2ms) is none
  expect batcher.add(shop("b"), 4ms) is none
  expect batcher.take_due(4ms).is_empty() and batcher.next_due() == 5ms
  expect batcher.take_due(5ms) == [Call { service: "shops", keys: ["a", "b"] }]
  expect batcher.take_due(7ms) == [Call { service: "orders", keys: ["ann"] }]
  expect batcher.next_due() is none
}

test "a full batch doesn't wait" {
  var batcher = new_batcher()
  for key in ["a", "b"] { expect batcher.add(shop(key), 0ms) is none }
  expect batcher.add(shop("c"), 0ms) == Call { service: "shops", keys: ["a", "b", "c"] }
  expect batcher.next_due() is none
}

test "the window shrinks near the deadline" {
  var batcher = new_batcher()
  _ = batcher.add(shop("a"), 396ms)
  expect batcher.next_due() == 398ms
}

type Key = Int where 0 <= it < 8
type Step = ask_shop(Key) | ask_order(Key) | wait

test "each query is sent exactly once, in a call that its service takes" (steps: List<Step>) {
  var batcher = new_batcher(), now = 0ms, wanted = Set<Query>(), calls = List<Call>()
  for step in steps {
    query = match step {
      :ask_shop(key) => shop("{key}")
      :ask_order(key) => Query { service: "orders", key: "{key}" }
      :wait => {
        now += 3ms
        calls.append(batcher.take_due(now))
        continue
      }
    }

    wanted.add(query)
    if batcher.add(query, now) is some(call) { calls.push(call) }
  }

  calls.append(batcher.take_due(now + 5ms))
  sent = calls.flat_map(call => call.keys.map(key => Query { service: call.service, key }))
  expect sent.size == wanted.size and Set.of(sent) == wanted
  expect calls.all(call => call.keys.size > 0 and (call.service != "shops" or call.keys.size <= 3))
}
