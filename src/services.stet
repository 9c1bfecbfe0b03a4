// The services that cards get their data from, and stand-ins for them.
import json { Json }
import ./batches { BatchLimit, Call }
import ./layout { Milliseconds }
import ./ledger { Reply }
import ./lookups { Record }

// Whether a call is the first or the second to hold its keys. No call mixes the two.
pub type Attempt = first | second

// Neither operation waits, so a reply arrives on time however late the caller runs.
pub port Services {
  // Makes a call, and says how long it will take.
  send(call: Call, attempt: Attempt) -> Duration

  // The reply to a call that has taken that long.
  reply(call: Call, attempt: Attempt) readonly -> Reply
}

data StandIn is Json {
  latency_ms: Milliseconds,
  max_batch: BatchLimit? = none,
  down: Bool = false,                          // Every call fails, after its usual time.
  slow_keys: Map<Text, Milliseconds> = Map(),  // A call takes as long as its slowest key.
  tries: Map<Text, Tries> = Map(),             // How the first and second calls that hold a key go.
  records: Map<Text, Record> = Map(),
}

type Tries = List<Try> where it.size <= 2, "can't have more than two entries"
data Try { slow_ms: Milliseconds = 0, is_failure: Bool = false }

Try is Json { is_failure as "fails" }

pub type StandIns { by_name: Map<Text, StandIn> }

pub fn read_stand_ins(source: [u8]) -> StandIns {
  StandIns { by_name: json.decode_strict<Map<Text, StandIn>>(source) }
}

pub fn StandIns.names(self) -> Set<Text> { Set.of(@by_name.keys()) }

pub fn StandIns.batch_limits(self) -> Map<Text, BatchLimit> {
  Map.of_pairs(@by_name.filter_map((name, stand_in) => (name, try stand_in.max_batch)))
}

pub StandIns is Services {
  fn send(self, call: Call, attempt: Attempt) -> Duration {
    stand_in = @named(call.service)
    stand_in.latency(call.keys, stand_in.tries_for(call.keys, attempt))
  }

  fn reply(self, call: Call, attempt: Attempt) -> Reply {
    stand_in = @named(call.service)
    stand_in.reply(call.keys, stand_in.tries_for(call.keys, attempt))
  }
}

fn StandIns.named(self, service: Str) -> read StandIn {
  @by_name.get(service) else panic("a layout names only the services that exist")
}

fn StandIn.tries_for(self, keys: [Text], attempt: Attempt) -> List<Try> {
  keys.filter_map(key => (try @tries.get(key)).get(Int(attempt)))
}

fn StandIn.latency(self, keys: [Text], tries: [Try]) -> Duration {
  var slowest = @latency_ms
  for key in keys {
    if @slow_keys.get(key) is some(latency) { slowest = max(slowest, latency) }
  }

  for entry in tries { slowest = max(slowest, entry.slow_ms) }
  Duration.from_ms(slowest)
}

fn StandIn.reply(self, keys: [Text], tries: [Try]) -> Reply {
  is_too_large = @max_batch is some(limit) and keys.size > limit
  if @down or is_too_large or tries.any(entry => entry.is_failure) { return :failed }
  :answered(Map.of_pairs(keys.filter_map(key => (key, try @records.get(key)))))
}
