const stand_ins = `
  {"shops": {"latency_ms": 40, "max_batch": 2, "slow_keys": {"b": 90},
             "records": {"a": {"name": "Pho 9"}}},
   "orders": {"latency_ms": 10, "down": true, "tries": {"b": [{"fails": false}]}},
   "picks": {"latency_ms": 40, "slow_keys": {"b": 90},
             "tries": {"a": [{"slow_ms": 60}, {"fails": true}], "b": [{}, {"slow_ms": 10}],
                       "c": [{"slow_ms": 600, "fails": true}], "d": []}}}
  `

fn reply_and_latency(
  service: Str,
  keys: List<Text>,
  attempt: Attempt = :first,
) -> (Reply, Duration) {
  call = Call { service, keys }
  with Services = read_stand_ins(stand_ins) {
    latency = Services.send(call, attempt)
    (Services.reply(call, attempt), latency)
  }
}

test "a stand-in returns the records that it has, after its latency" {
  record: Record = Map.of_pairs([("name", "Pho 9")])
  expect reply_and_latency("shops", ["a", "z"]) == (:answered(Map.of_pairs([("a", record)])), 40ms)
}

test "a slow key holds up its whole call" {
  expect reply_and_latency("shops", ["a", "b"]).1 == 90ms
}

test "a call fails if the service is down, or is given too many keys" {
  expect reply_and_latency("orders", ["a"]) == (:failed, 10ms)
  expect reply_and_latency("shops", ["a", "y", "z"]) == (:failed, 40ms)
  expect read_stand_ins(stand_ins).batch_limits() == Map.of_pairs([("shops", 2)])
}

test "a batch limit of 0 is refused" {
  expect read_stand_ins(`{"s": {"latency_ms": 1, "max_batch": 0}}`) fails json.Error { .. }
}

fn try_picks(keys: List<Text>, attempt: Attempt) -> Text {
  (reply, time) = reply_and_latency("picks", keys, attempt)
  if reply is :failed { "fails in {time}" } else { "answers in {time}" }
}

test try_picks {
  ["a"], :first           => "answers in 60ms"
  ["a"], :second          => "fails in 40ms"
  ["a", "b"], :first      => "answers in 90ms"
  ["b"], :second          => "answers in 90ms"
  ["a", "c", "b"], :first => "fails in 600ms"
  ["c"], :second          => "answers in 40ms"
  ["d"], :first           => "answers in 40ms"
}

test "a service that's down fails every try" {
  expect reply_and_latency("orders", ["b"], each(Attempt.all)) == (:failed, 10ms)
}

test "a third try, a negative time or an unknown member is refused" {
  tries = each(`[{}, {}, {}]`, `[{"slow_ms": -1}]`, `[{"is_failure": true}]`)
  expect read_stand_ins(
    `{"s": {"latency_ms": 1, "tries": {"a": ` + tries + `}}}`
  ) fails json.Error { .. }
}
