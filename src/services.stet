// The services that cards get their data from, and stand-ins for them.
import json { Json }
import tasks
import ./batches { BatchLimit }
import ./layout { Milliseconds }
import ./ledger { Reply }
import ./lookups { Record }

pub port Services {
  // Only the caller's deadline limits the wait.
  fetch(service: Str, keys: [Text]) readonly within forever -> Reply
}

data StandIn is Json {
  latency_ms: Milliseconds,
  max_batch: BatchLimit? = none,
  down: Bool = false,                          // Every call fails, after its usual time.
  slow_keys: Map<Text, Milliseconds> = Map(),  // A call takes as long as its slowest key.
  records: Map<Text, Record> = Map(),
}

pub type StandIns { by_name: Map<Text, StandIn> }

pub fn read_stand_ins(source: [u8]) -> StandIns {
  StandIns { by_name: json.decode_strict<Map<Text, StandIn>>(source) }
}

pub fn StandIns.names(self) -> Set<Text> { Set.of(@by_name.keys()) }

pub fn StandIns.batch_limits(self) -> Map<Text, BatchLimit> {
  Map.of_pairs(@by_name.filter_map((name, stand_in) => (name, try stand_in.max_batch)))
}

pub StandIns is Services {
  fn fetch(self, service: Str, keys: [Text]) -> Services.fetch {
    stand_in = @by_name.get(service) else panic("a layout names only the services that exist")
    if tasks.sleep(stand_in.latency(keys)) is not :woke { return :canceled }
    :ok(stand_in.reply(keys))
  }
}

fn StandIn.latency(self, keys: [Text]) -> Duration {
  var slowest = @latency_ms
  for key in keys {
    if @slow_keys.get(key) is some(latency) { slowest = max(slowest, latency) }
  }

  Duration.from_ms(slowest)
}

fn StandIn.reply(self, keys: [Text]) -> Reply {
  is_too_large = @max_batch is some(limit) and keys.size > limit
  if @down or is_too_large { return :failed }
  :answered(Map.of_pairs(keys.filter_map(key => (key, try @records.get(key)))))
}
