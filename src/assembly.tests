import ./batches { Call }
import ./layout { RetryPolicy }
import ./samples { advance_at, assemble_without_replies, layout_of, plain_card, shop_card }

fn shops(keys: [Str]) -> Reply {
  :answered(Map.of(keys, key => (Text(key), Map.of_pairs([("id", Text(key)), ("name", "Shop")]))))
}

test "slots share a call, and a key that two of them want is asked once" {
  layout = layout_of([[shop_card("a")], [shop_card("b")], [shop_card("a"), plain_card]])
  var assembly = Assembly(layout, Map())
  expect advance_at(edit assembly, 0ms) == 5ms and assembly.ledger.calls.is_empty()
  expect advance_at(edit assembly, 5ms) == 200ms
  expect assembly.ledger.calls.map(record => record.call)
    == [Call { service: "shops", keys: ["a", "b"] }]

  assembly.receive(0, shops(["a", "b"]), 30ms)
  expect advance_at(edit assembly, 30ms) is none
  expect assembly.screen.sent.map(choice => choice.dropped.size) == [0, 0, 1]
}

test "a batch waits for the whole of the layout's window" {
  window = each(2ms, 60ms)
  var assembly = Assembly(Layout { ..layout_of([[shop_card("a")]]), batch_window: window }, Map())
  expect advance_at(edit assembly, 0ms) == window
  expect advance_at(edit assembly, window - 1us) == window and assembly.ledger.calls.is_empty()
  _ = advance_at(edit assembly, window)
  expect assembly.ledger.calls.size == 1
}

test "with no replies, it wakes for each fallback and finishes at the deadline" {
  var assembly = Assembly(layout_of([[shop_card("a"), shop_card("b")]]), Map())
  var wakes: List<Duration> = [], now = 0ms
  while advance_at(edit assembly, now) is some(time) {
    wakes.push(time)
    now = time
  }

  expect wakes == [5ms, 200ms, 205ms, 300ms, 400ms]
  expect assembly.started.values() == [0ms, 200ms]
  expect assembly.screen.sent[0].dropped is [:out_of_time(_), :out_of_time(_)]
}

test "it wakes for a slot's deadline, and sends its batch halfway there" {
  slots: List<List<Text>> = [[shop_card("a")], [shop_card("b"), shop_card("c")]]
  assembly = assemble_without_replies(layout_of(slots, deadlines_ms: [4, 120]))
  expect assembly.screen.sent.map(choice => choice.at) == [4ms, 120ms]
  expect assembly.ledger.calls.map(record => record.sent_at) == [2ms, 65ms]
  expect assembly.ledger.calls[0].call.keys == ["a", "b"]
}

test "a failed call or a missing record starts the fallback at once" {
  var assembly = Assembly(layout_of([[shop_card("a"), shop_card("b")]]), Map())
  _ = advance_at(edit assembly, 0ms)
  _ = advance_at(edit assembly, 5ms)
  assembly.receive(0, each(Reply.failed, shops([])), 20ms)
  expect advance_at(edit assembly, 20ms) == 25ms and assembly.started.values() == [0ms, 20ms]
}

test "a record that wasn't asked for is ignored" {
  var assembly = Assembly(layout_of([[shop_card("a"), shop_card("b")]]), Map())
  _ = advance_at(edit assembly, 0ms)
  _ = advance_at(edit assembly, 5ms)
  assembly.receive(0, shops(["b"]), 20ms)
  expect advance_at(edit assembly, 20ms) is not none and assembly.screen.sent.is_empty()
}

// Each service's calls are late after 60 ms. The first ones have just been sent, at 5 ms.
fn retrying(slots: List<List<Text>>, max_calls: Size) -> Assembly {
  policy = RetryPolicy { after: 60ms, max_calls }
  retry: Map<Text, RetryPolicy> = Map.of_pairs([("shops", policy), ("orders", policy)])
  var assembly = Assembly(Layout { ..layout_of(slots), retry }, Map())
  _ = advance_at(edit assembly, 0ms)
  expect advance_at(edit assembly, 5ms) == 65ms
  assembly
}

fn Assembly.retried(self) -> List<Text> {
  @ledger.calls.filter(record => record.retry_of is not none).flat_map(record => record.call.keys)
}

test "a late call's keys are retried from the top down, as far as the budget goes" {
  var assembly = retrying([[shop_card("a")], [shop_card("b")], [shop_card("c")]], max_calls: 2)
  expect advance_at(edit assembly, 65ms - 1us) == 65ms and assembly.retried().is_empty()
  expect advance_at(edit assembly, 65ms) == 300ms and assembly.retried() == ["a", "b"]
}

test "a card keeps its turn while its retry is open" {
  var assembly = retrying([[shop_card("a"), shop_card("b")]], max_calls: 1)
  assembly.receive(0, :failed, 20ms)
  expect advance_at(edit assembly, 20ms) == 200ms and assembly.retried() == ["a"]
  expect assembly.started.size == 1

  assembly.receive(1, shops(["a"]), 30ms)
  expect advance_at(edit assembly, 30ms) is none and assembly.screen.sent[0].dropped.is_empty()
}

test "a call that fails at the deadline isn't retried, and its card has failed" {
  var assembly = retrying([[shop_card("a")]], max_calls: 1)
  assembly.receive(0, :failed, 400ms)
  expect advance_at(edit assembly, 400ms) is none and assembly.retried().is_empty()
  expect assembly.screen.sent[0].dropped is [:failed(_)]
}

test "a card that misses a service's last retry falls back at once, and gets no other" {
  both = `
    {"name": "both", "required": {"title": "{order.dish} from {shop.name}"},
     "lookups": [{"name": "shop", "service": "shops", "key": "b"},
                 {"name": "order", "service": "orders", "key": "bob"}]}
    `
  var assembly =
    retrying([[shop_card("a")], [both, shop_card("c")], [samples.reorder_card]], max_calls: 1)
  assembly.receive(0, :failed, 65ms)
  expect advance_at(edit assembly, 65ms) == 65ms
  expect advance_at(edit assembly, 65ms) == 70ms and assembly.retried() == ["a", "ann"]
  expect assembly.started.get(CardId { slot: 1, rank: 1 }) == 65ms
}

test "a slot that's held past its deadline by one above still gets retries" {
  var layout = layout_of([[shop_card("a")], [shop_card("b")]], deadlines_ms: [400, 30])
  layout.retry["shops"] = RetryPolicy { after: 60ms, max_calls: 2 }
  assembly = assemble_without_replies(layout)
  expect assembly.retried() == ["a", "b"]
}

test "the time for a retry counts from when the first call left" {
  var layout = layout_of([[shop_card("a")]])
  layout.retry["shops"] = RetryPolicy { after: 60ms, max_calls: 1 }
  var assembly = Assembly(layout, Map())
  _ = advance_at(edit assembly, 0ms)
  expect assembly.advance(5ms, () => 105ms) == 165ms
  expect advance_at(edit assembly, 165ms - 1us) == 165ms and assembly.retried().is_empty()
  _ = assembly.advance(165ms, () => 175ms)
  expect assembly.ledger.calls.map(record => record.sent_at) == [105ms, 175ms]
}

test "a retry that couldn't leave before the deadline isn't sent" {
  var assembly = retrying([[shop_card("a")]], max_calls: 1)
  assembly.receive(0, :failed, 20ms)
  _ = assembly.advance(20ms, () => 400ms)
  expect advance_at(edit assembly, 400ms) is none and assembly.retried().is_empty()
  expect assembly.screen.sent[0].dropped is [:failed(_)]
}
