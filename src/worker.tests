import json
import sim
import ./layout { Layout, RetryPolicy }
import ./runs { Pause, Run, Stall, StallingClock, run_worker }
import ./samples { layout_of, plain_card, shop_card }
import ./timed_lines { Line, SlotLine }

const stand_ins = `
  {"orders": {"latency_ms": 30, "records": {"ann": {"shop": "m1", "dish": "Soup"}}},
   "ratings": {"latency_ms": 20, "records": {"m1": {"stars": "4"}}},
   "shops": {"latency_ms": 40, "max_batch": 1, "slow_keys": {"slow": 60000},
             "records": {"m1": {"id": "m1", "name": "Pho 9"}, "m2": {"id": "m2", "name": "Deli"}}}}
  `

fn slot_lines(text: Str) -> List<SlotLine> {
  text.lines().filter_map(line => if json.decode<Line>(line) is :slot(slot) { slot } else { none })
}

// Runs the worker with no task ever late, so that every time is exact.
fn assemble<E>(
  layout: Layout,
  services_json: Str = stand_ins,
  pause: Pause? = none,
  on_write: fn(Str) fails E = ignore,
) -> Run {
  sim.set_max_delay(0ms)
  run_worker(layout, services.read_stand_ins(services_json), pause, on_write)
}

fn ignore(_text: Str) {}

// Returns each slot's line, and when it was handed to a reader that takes this long over each
// write.
fn timed_slots(slots: List<List<Text>>, write_time: Duration = 0ms) -> List<(SlotLine, Duration)> {
  start = Clock.monotonic()
  var written = List<(SlotLine, Duration)>()
  _ = assemble(layout_of(slots), on_write: text => {
    for line in slot_lines(text) { written.push((line, Clock.monotonic() - start)) }
    _ = tasks.sleep(write_time)
  })

  written
}

test "a slot is written as soon as it's settled, and calls overlap" {
  written = timed_slots([[plain_card], [shop_card("m2")], [samples.reorder_card]])
  expect written.map(((_, time)) => time) == [0ms, 40ms, 75ms]
  expect written[2].0.fields == Map.of_pairs([("title", "Soup from Pho 9"), ("stars", "4")])
}

test "the deadline ends the wait for a slow service, and the fallback is ready by then" {
  start = Clock.monotonic()
  written = timed_slots([[shop_card("slow"), shop_card("m2")]])
  expect written[0].0.card == "m2" and written[0].1 == 400ms
  expect Clock.monotonic() - start == 400ms
}

test "a slow reader doesn't cost a card its time" {
  written = timed_slots([[plain_card], [samples.reorder_card, plain_card]], write_time: 10s)
  expect written[1].0.card == "reorder" and written[1].0.at_ms == 75
}

// The generated screens never make more than 18 calls.
test "with hundreds of calls that end in any order, each slot is written once" {
  is_down = each(true, false)
  keys = List.filled_by(200, number => "k{number}")
  var latencies = Map<Text, Int>(), records = Map<Text, Map<Text, Text>>()
  for number, key in keys {
    latencies[key] = number + number * 7 % 10
    records[key] = Map.of_pairs([("id", key), ("name", "Shop")])
  }

  services_json = """
    \{"shops": \{"latency_ms": 0, "max_batch": 1, "down": {is_down},
               "slow_keys": {json.encode(latencies)}, "records": {json.encode(records)}}}
    """
  finished = assemble(layout_of(keys.map(key => [shop_card(key), plain_card])), services_json)
  expect finished.calls_received.flat_map(call => call.keys).sorted() == keys.sorted()

  written = slot_lines(finished.printed)
  expect written.size == keys.size
  for position, line in written {
    expect line.slot == "s{position}"
      and line.card == if is_down { "plain" } else { keys[position] }
  }
}

// By then the calls to shops have been sent, and they end at 40 ms.
const pause_over_replies = Pause { from_ms: 20, length_ms: 100 }

test "a pause wastes no retry on a call that ended in time" {
  var layout = layout_of([[shop_card("m1")], [shop_card("m2")]])
  layout.retry["shops"] = RetryPolicy { after: 60ms, max_calls: 2 }
  finished = simulate(only: [], () => assemble(layout, pause: pause_over_replies))
  expect finished.printed.lines().last()
    == `{"type":"done","slots":2,"empty_slots":0,"calls":2,"keys":2}`
}

test "a pause over a slot's deadline loses no answer, even if a slot above has more time" {
  layout = layout_of([[shop_card("m1")], [shop_card("m2")]], deadlines_ms: [each(50, 400), 60])
  finished = simulate(only: [], () => assemble(layout, pause: pause_over_replies))
  expect finished.printed.lines().last()
    == `{"type":"done","slots":2,"empty_slots":0,"calls":2,"keys":2}`
}

test "a pause just as the first line is read loses no answer, and wastes no retry" {
  var layout = layout_of([[plain_card], [shop_card("m1")]], deadlines_ms: [200, 200])
  layout.retry["shops"] = RetryPolicy { after: 60ms, max_calls: 1 }
  length = each(100ms, 250ms)
  var is_first = true
  finished = simulate(only: [], () => assemble(layout, on_write: _ => {
    if is_first { sim.block_core(length) }
    is_first = false
  }))

  expect finished.printed.lines().last()
    == `{"type":"done","slots":2,"empty_slots":0,"calls":1,"keys":1}`
}

// The trace of one slot that needs a key from shops, if the machine stalls for this long before
// each reading of the clock but the first.
fn trace_when_slow(stall: Duration) -> List<Text> {
  layout = layout_of([[shop_card("slow")]], deadlines_ms: [200])
  stalls = [Stall {}] + List.filled(20, Stall { before: stall })
  finished = with Clock = StallingClock(stalls) { assemble(layout) }
  finished.printed.lines().filter_map(text => match json.decode<Line>(text) {
    :card(line) => line.why
    :call(line) => "sent at {line.sent_ms}"
    else => none
  })
}

test "a call that leaves late says so, and if that's too late, its service isn't blamed" {
  expect trace_when_slow(30ms) == ["no merchant: shops/slow didn't arrive in time", "sent at 30"]
  expect trace_when_slow(250ms)
    == ["no merchant: shops/slow wasn't asked for in time", "sent at 250"]
}

type Lost {}

test "the work stops as soon as the output is lost" {
  start = Clock.monotonic()
  layout = layout_of([[plain_card], [shop_card("slow")]])
  expect assemble(layout, on_write: _ => fail Lost {}) fails Lost {}
  expect Clock.monotonic() == start
}
