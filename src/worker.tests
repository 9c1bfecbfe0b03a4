import json
import sim
import ./layout { Layout, RetryPolicy }
import ./report { Line, SlotLine }
import ./samples { layout_of, plain_card, shop_card }

const stand_ins = `
  {"orders": {"latency_ms": 30, "records": {"ann": {"shop": "m1", "dish": "Soup"}}},
   "ratings": {"latency_ms": 20, "records": {"m1": {"stars": "4"}}},
   "shops": {"latency_ms": 40, "max_batch": 1, "slow_keys": {"slow": 60000},
             "records": {"m1": {"id": "m1", "name": "Pho 9"}, "m2": {"id": "m2", "name": "Deli"}}}}
  `

fn slot_lines(text: Str) -> List<SlotLine> {
  text.lines().filter_map(line => if json.decode<Line>(line) is :slot(slot) { slot } else { none })
}

// Runs the worker with a reader that takes this long over each write. Returns each slot's line, and
// when the reader was handed it.
fn assemble(slots: List<List<Text>>, write_time: Duration = 0ms) -> List<(SlotLine, Duration)> {
  sim.set_max_delay(0ms)
  provider = services.read_stand_ins(stand_ins)
  assembly = Assembly(layout_of(slots), provider.batch_limits())
  start = Clock.monotonic()
  var written = List<(SlotLine, Duration)>()
  with Services = provider {
    run(assembly, text => {
      for line in slot_lines(text) { written.push((line, Clock.monotonic() - start)) }
      _ = tasks.sleep(write_time)
    })
  }

  written
}

test "a slot is written as soon as it's settled, and calls overlap" {
  written = assemble([[plain_card], [shop_card("m2")], [samples.reorder_card]])
  expect written.map(((_, time)) => time) == [0ms, 40ms, 75ms]
  expect written[2].0.fields == Map.of_pairs([("title", "Soup from Pho 9"), ("stars", "4")])
}

test "the deadline ends the wait for a slow service, and the fallback is ready by then" {
  start = Clock.monotonic()
  written = assemble([[shop_card("slow"), shop_card("m2")]])
  expect written[0].0.card == "m2" and written[0].1 == 400ms
  expect Clock.monotonic() - start == 400ms
}

test "a slow reader doesn't cost a card its time" {
  written = assemble([[plain_card], [samples.reorder_card, plain_card]], write_time: 10s)
  expect written[1].0.card == "reorder" and written[1].0.at_ms == 75
}

// The generated screens never make more than 18 calls.
test "with hundreds of calls that end in any order, each slot is written once" {
  sim.set_max_delay(0ms)
  is_down = each(true, false)
  keys = List.filled_by(200, number => "k{number}")
  var latencies = Map<Text, Int>(), records = Map<Text, Map<Text, Text>>()
  for number, key in keys {
    latencies[key] = number + number * 7 % 10
    records[key] = Map.of_pairs([("id", key), ("name", "Shop")])
  }

  provider = services.read_stand_ins("""
    \{"shops": \{"latency_ms": 0, "max_batch": 1, "down": {is_down},
               "slow_keys": {json.encode(latencies)}, "records": {json.encode(records)}}}
    """)
  layout = layout_of(keys.map(key => [shop_card(key), plain_card]))
  var written = List<(Text, Text?)>()
  with Services = provider {
    run(Assembly(layout, provider.batch_limits()), text => {
      for line in slot_lines(text) { written.push((line.slot, line.card)) }
    })

    expect Services.send.calls.flat_map(sent => sent.args.call.keys).sorted() == keys.sorted()
  }

  expect written.size == keys.size
  for position, (slot, card) in written {
    expect slot == "s{position}" and card == if is_down { "plain" } else { keys[position] }
  }
}

// Returns what's printed if the program is paused from 20 ms to 120 ms.
fn assemble_with_pause(layout: Layout) -> Text {
  sim.set_max_delay(0ms)
  var printed = ""
  with Services = services.read_stand_ins(stand_ins) {
    _ = simulate(
      only: [],
      () => tasks.all(
        () => run(Assembly(layout, Map.of_pairs([("shops", 1)])), text => printed.add(text)),
        () => {
          _ = tasks.sleep(20ms)  // The calls to shops have been sent, and they end at 40 ms.
          sim.block_core(100ms)
        },
      ),
    )
  }

  printed
}

test "a pause wastes no retry on a call that ended in time" {
  var layout = layout_of([[shop_card("m1")], [shop_card("m2")]])
  layout.retry["shops"] = RetryPolicy { after: 60ms, max_calls: 2 }
  expect assemble_with_pause(layout).lines().last()
    == `{"type":"done","slots":2,"empty_slots":0,"calls":2,"keys":2}`
}

test "a pause over a slot's deadline loses no answer, even if a slot above has more time" {
  layout = layout_of([[shop_card("m1")], [shop_card("m2")]], deadlines_ms: [each(50, 400), 60])
  expect assemble_with_pause(layout).lines().last()
    == `{"type":"done","slots":2,"empty_slots":0,"calls":2,"keys":2}`
}

test "a pause just as the first line is read loses no answer, and wastes no retry" {
  sim.set_max_delay(0ms)
  var layout = layout_of([[plain_card], [shop_card("m1")]], deadlines_ms: [200, 200])
  layout.retry["shops"] = RetryPolicy { after: 60ms, max_calls: 1 }
  pause = each(100ms, 250ms)
  var printed = ""
  with Services = services.read_stand_ins(stand_ins) {
    simulate(only: [], () => run(Assembly(layout, Map.of_pairs([("shops", 1)])), text => {
      if printed.is_empty() { sim.block_core(pause) }
      printed.add(text)
    }))
  }

  expect printed.lines().last() == `{"type":"done","slots":2,"empty_slots":0,"calls":1,"keys":1}`
}

// The machine stalls for this long before each reading of the clock but the first.
shared type SlowClock { stall: Duration, has_started: Bool = false }

SlowClock is Clock {
  forward now, monotonic_micros

  fn monotonic(edit self) -> MonotonicTime {
    if @has_started { sim.block_core(@stall) }
    @has_started = true
    Clock.monotonic()
  }
}

// The trace of one slot that needs a key from shops, if deciding on its call takes this long.
fn trace_when_slow(stall: Duration) -> List<Text> {
  sim.set_max_delay(0ms)
  layout = layout_of([[shop_card("slow")]], deadlines_ms: [200])
  var printed = ""
  with Services = services.read_stand_ins(stand_ins), Clock = SlowClock { stall } {
    run(Assembly(layout, Map.of_pairs([("shops", 1)])), text => printed.add(text))
  }

  printed.lines().filter_map(text => match json.decode<Line>(text) {
    :card(line) => line.why
    :call(line) => "sent at {line.sent_ms}"
    else => none
  })
}

test "a call that leaves late says so, and if that's too late, its service isn't blamed" {
  expect trace_when_slow(30ms) == ["no merchant: shops/slow didn't arrive in time", "sent at 30"]
  expect trace_when_slow(250ms)
    == ["no merchant: shops/slow wasn't asked for in time", "sent at 250"]
}

type Lost {}

test "the work stops as soon as the output is lost" {
  sim.set_max_delay(0ms)
  start = Clock.monotonic()
  with Services = services.read_stand_ins(stand_ins) {
    assembly = Assembly(layout_of([[plain_card], [shop_card("slow")]]), Map())
    expect run(assembly, _ => fail Lost {}) fails Lost {}
  }

  expect Clock.monotonic() == start
}
