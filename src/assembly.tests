import ./batches { Call }
import ./samples { layout_of, plain_card, shop_card }

fn shops(keys: [Str]) -> Reply {
  :answered(Map.of(keys, key => (Text(key), Map.of_pairs([("id", Text(key)), ("name", "Shop")]))))
}

test "slots share a call, and a key that two of them want is asked once" {
  layout = layout_of([[shop_card("a")], [shop_card("b")], [shop_card("a"), plain_card]])
  var assembly = Assembly(layout, Map())
  expect assembly.advance(0ms) == 5ms and assembly.ledger.calls.is_empty()
  expect assembly.advance(5ms) == 200ms
  expect assembly.ledger.calls.map(record => record.call)
    == [Call { service: "shops", keys: ["a", "b"] }]

  assembly.receive(0, shops(["a", "b"]), 30ms)
  expect assembly.advance(30ms) is none
  expect assembly.screen.sent.map(choice => choice.dropped.size) == [0, 0, 1]
}

test "a batch waits for the whole of the layout's window" {
  window = each(2ms, 60ms)
  var assembly = Assembly(Layout { ..layout_of([[shop_card("a")]]), batch_window: window }, Map())
  expect assembly.advance(0ms) == window
  expect assembly.advance(window - 1us) == window and assembly.ledger.calls.is_empty()
  _ = assembly.advance(window)
  expect assembly.ledger.calls.size == 1
}

test "with no replies, it wakes for each fallback and finishes at the deadline" {
  var assembly = Assembly(layout_of([[shop_card("a"), shop_card("b")]]), Map())
  var wakes: List<Duration> = [], now = 0ms
  while assembly.advance(now) is some(time) {
    wakes.push(time)
    now = time
  }

  expect wakes == [5ms, 200ms, 205ms, 300ms, 400ms]
  expect assembly.started.values() == [0ms, 200ms]
  expect assembly.screen.sent[0].dropped is [:out_of_time(_), :out_of_time(_)]
}

test "a failed call or a missing record starts the fallback at once" {
  var assembly = Assembly(layout_of([[shop_card("a"), shop_card("b")]]), Map())
  _ = assembly.advance(0ms)
  _ = assembly.advance(5ms)
  assembly.receive(0, each(Reply.failed, shops([])), 20ms)
  expect assembly.advance(20ms) == 25ms and assembly.started.values() == [0ms, 20ms]
}

test "a record that wasn't asked for is ignored" {
  var assembly = Assembly(layout_of([[shop_card("a"), shop_card("b")]]), Map())
  _ = assembly.advance(0ms)
  _ = assembly.advance(5ms)
  assembly.receive(0, shops(["b"]), 20ms)
  expect assembly.advance(20ms) is not none and assembly.screen.sent.is_empty()
}
