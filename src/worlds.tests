// Generated layouts and services, and what the program prints for them. model.tests judges it.
import json { Json }
import random
import ./assembly { Assembly }
import ./batches { BatchLimit, Call }
import ./layout
import ./ledger { Reply }
import ./report { CallOutcome, CardLine, DoneLine }
import ./runs { Pause, Run, Stall, StallingClock, Time, deadline_ms, run_worker }
import ./samples { advance_at }
import ./services
import ./timed_lines { CallLine, Line, SlotLine }

// There are few services and keys, so that cards often share lookups and merchants.
pub type Key = Int where 0 <= it < 3
pub type Source = a | b | c
pub type Health = quick | steady | down | stuck | slow(u8)

// A service has a record for every key but `absent`. Its field "next" is the key plus `shift`.
pub data Service {
  health: Health,
  max_batch: Key,
  shift: Key,
  absent: Key?,
  nameless: Key?,
  slow_key: (Key, Time)?,
  tries: [Tries; 3] = [[], [], []],  // By key.
  retry: Retry? = none,
}

pub data Try { slow_ms: Time, is_failure: Bool }
pub type Tries = List<Try> where it.size <= 2

Try is Json { is_failure as "fails" }

pub data Retry is Json { after_ms: Delay, max_calls: Budget }
pub type Delay = Int where 1 <= it <= deadline_ms
pub type Budget = Int where 0 <= it <= 4

// Each lookup's key is the "next" of the one before, and the last record gives the title. The
// merchant is the first record's "next", and each further field has a lookup of its own.
pub data Candidate {
  key: Key,
  chain: Chain,
  has_merchant: Bool,
  extras: Extras,
  start_by_ms: Time?,  // In a slot with an earlier deadline, this shrinks in proportion.
}

// With no key of its own, it's looked up by the card's merchant. If it quotes the title, its text
// needs two records.
pub data Extra { source: Source, key: Key?, is_required: Bool, quotes_title: Bool }

pub type Chain = List<Source> where it.size <= 3
pub type Extras = List<Extra> where it.size <= 4
pub type Candidates = List<Candidate> where it.size <= 4
pub type Slots = List<Candidates> where it.size <= 5

pub data World {
  services: [Service; 3],
  slots: Slots,
  optional_by_ms: Time?,
  batch_window_ms: Time?,
  own_deadlines_ms: [Time?; 5] = [none; 5],  // By slot.
}

pub fn World.slot_deadline_ms(self, position: Int) -> Int {
  @own_deadlines_ms[position] else deadline_ms
}

pub fn World.optional_cutoff_ms(self) -> Int { @optional_by_ms else deadline_ms * 3 / 4 }

fn World.own_start_ms(self, position: Int, rank: Int) -> Int? {
  (try @slots[position][rank].start_by_ms) * @slot_deadline_ms(position) / deadline_ms
}

// The default is README.md's. It's rounded up, as timers count whole milliseconds.
pub fn World.start_by_ms(self, position: Int, rank: Int) -> Int {
  if @own_start_ms(position, rank) is some(ms) { return ms }
  if rank == 0 { return 0 }
  (@slot_deadline_ms(position) * rank).ceil_div(2 * (@slots[position].size - 1))
}

pub fn Service.next(self, key: Int) -> Int { (key + @shift) % 3 }

// How long a call takes, and how it ends.
pub fn Service.fate(self, keys: [Text], is_retry: Bool) -> (Int, CallOutcome) {
  var ms = @latency_ms(keys), has_failed = @health is :down
  for key, tries in @tries {
    if keys.has("{key}") and tries.get(if is_retry { 1 } else { 0 }) is some(entry) {
      ms = max(ms, entry.slow_ms)
      has_failed = has_failed or entry.is_failure
    }
  }

  (ms, if has_failed { :failed } else { :answered })
}

fn Service.latency_ms(self, keys: [Text]) -> Int {
  usual_ms = match @health {
    :quick => 0
    :steady | :down => 20
    :stuck => 60_000
    :slow(ms) => Int(ms) * 2
  }

  if @slow_key is some((key, more_ms)) and keys.has("{key}") {
    usual_ms + more_ms
  } else {
    usual_ms
  }
}

fn Service.records(self, source: Source) -> Map<Text, Map<Text, Text>> {
  var records = Map<Text, Map<Text, Text>>()
  for key in 0..3 {
    if @absent == key { continue }
    edit record = records.get_or_insert("{key}", Map.of_pairs([("next", "{@next(key)}")]))
    if @nameless != key { record["name"] = "name {source.name}{key}" }
  }

  records
}

fn Service.json(self, source: Source) -> Text {
  var slow_keys = Map<Text, Int>()
  if @slow_key is some((key, _)) { slow_keys["{key}"] = @latency_ms(["{key}"]) }

  var tries = Map<Text, Tries>()
  for key, entries in @tries { tries["{key}"] = entries }

  """
    \{"latency_ms": {@latency_ms([])}, "down": {@health is :down}, "max_batch": {@max_batch + 1},
     "slow_keys": {json.encode(slow_keys)}, "records": {json.encode(@records(source))},
     "tries": {json.encode(tries)}}
    """
}

fn lookup_json(name: Str, source: Source, key: Str) -> Text {
  json.object().put("name", name).put("service", source.name).put("key", key).finish()
}

fn Candidate.json(self, rank: Int, start_by_ms: Int?) -> Text {
  var lookups = List<Text>(), key = "{@key}", title = "plain", merchant = "{@key}"
  for hop, source in @chain {
    lookups.push(lookup_json("l{hop}", source, key))
    key = "\{l{hop}.next}"
    title = "\{l{hop}.name}"
    if hop == 0 { merchant = key }
  }

  var required = Map<Text, Text>(), optional = Map<Text, Text>()
  required["title"] = title
  for number, extra in @extras {
    name = "extra{number}"
    lookups.push(lookup_json(name, extra.source, extra.key.map(own => "{own}") else merchant))
    edit fields = if extra.is_required { required } else { optional }
    fields[name] = if extra.quotes_title { "\{{name}.name} for {title}" } else { "\{{name}.name}" }
  }

  """
    \{"name": "{rank}", "lookups": [{lookups.join(",")}], "required": {json.encode(required)},
     "optional": {json.encode(optional)}, "start_by_ms": {json.encode(start_by_ms)},
     "merchant": {if @has_merchant { json.quote(merchant) } else { "null" }}}
    """
}

fn World.layout_json(self) -> Text {
  var slots = List<Text>()
  for position, cards in @slots {
    members =
      List.filled_by(cards.size, rank => cards[rank].json(rank, @own_start_ms(position, rank)))
    deadline = @own_deadlines_ms[position].map(ms => "\"deadline_ms\": {ms}, ") else ""
    slots.push("\{\"name\": \"{position}\", {deadline}\"cards\": [{members.join(",")}]}")
  }

  var times = "\"deadline_ms\": {deadline_ms}"
  if @optional_by_ms is some(ms) { times.add(", \"optional_by_ms\": {ms}") }
  if @batch_window_ms is some(ms) { times.add(", \"batch_window_ms\": {ms}") }

  retry = Map.of_pairs(
    Source.all.filter_map(source => (Text(source.name), try @services[Int(source)].retry))
  )
  "\{{times}, \"retry\": {json.encode(retry)}, \"slots\": [{slots.join(",")}]}"
}

pub data Output {
  slots: List<SlotLine> = [],
  cards: List<CardLine> = [],
  calls: List<CallLine> = [],
  totals: List<DoneLine> = [],
  calls_received: List<Call>,
}

pub fn World.assemble(self, pause: Pause? = none) -> Output {
  members = Source.all.map(source => "\"{source.name}\": {@services[Int(source)].json(source)}")
  stand_ins = services.read_stand_ins("\{{members.join(",")}}")
  wanted = layout.read(@layout_json(), stand_ins.names())
  read_output(run_worker(wanted, stand_ins, pause, _ => {}))
}

// The machine often stalls just before or after the clock is read.
pub fn World.assemble_with_stalls(self, seed: Int) -> Output {
  var rng = random.new(seed)
  stalls =
    List.filled_by(500, _ => Stall { before: any_stall(edit rng), after: any_stall(edit rng) })
  with Clock = StallingClock(stalls) { @assemble() }
}

fn any_stall(edit rng: random.Rng) -> Duration {
  if rng.below(8) == 0 { Duration.from_ms(1 + rng.below(150)) } else { 0s }
}

// Runs the assembly without the worker, so that a millisecond's replies all come before its
// decisions, and the trace shows just what was known at each. Every call takes at least 1 ms.
pub fn World.assemble_in_turns(self) -> Output {
  limits = Map.of(
    Source.all,
    source => (Text(source.name), BatchLimit(@services[Int(source)].max_batch + 1)),
  )
  var assembly = Assembly(layout.read(@layout_json(), Set.of(limits.keys())), limits)
  var wake_at: Duration? = 0s, replies = List<(Int, Reply)>()
  for now_ms in 0..=deadline_ms {
    now = Duration.from_ms(now_ms)
    for number, (arrival_ms, reply) in replies {
      if arrival_ms != now_ms { continue }
      assembly.receive(number, reply, now)
      wake_at = now
    }

    while wake_at is some(time) and time <= now { wake_at = advance_at(edit assembly, now) }
    if wake_at is none { break }

    for record in assembly.ledger.calls[replies.size..] {
      source = Source.from_name(record.call.service) else panic("there's no such service")
      service = @services[Int(source)]
      (latency_ms, outcome) = service.fate(record.call.keys, record.retry_of is not none)
      reply: Reply = if outcome is :failed { :failed } else { :answered(service.records(source)) }
      replies.push((now_ms + max(latency_ms, 1), reply))
    }
  }

  screen = assembly.screen
  slots = List.filled_by(
    @slots.size,
    at => report.slot_line(screen.layout.slots[at], screen.sent[at], :shown),
  )
  printed = (slots + report.closing_trace(assembly, :shown)).map(line => line.printed()).join("")
  read_output(Run { printed, calls_received: assembly.ledger.calls.map(record => record.call) })
}

fn read_output(run: Run) -> Output {
  var output = Output { calls_received: run.calls_received }
  for text in run.printed.lines() {
    match json.decode<Line>(text) {
      :slot(line) => {
        expect output.cards.is_empty()      // The trace comes last.
        expect text.contains(`"fields":{`)  // An app may read this on every slot.
        output.slots.push(line)
      }
      :card(line) => output.cards.push(line)
      :call(line) => output.calls.push(line)
      :done(line) => output.totals.push(line)
    }
  }

  output
}

// Generated worlds are mostly sparse, and seldom have two slots that want one merchant.
pub fn crowded_world(seed: Int) -> World {
  var rng = random.new(seed)
  services = [any_service(edit rng), any_service(edit rng), any_service(edit rng)]
  var slots = List<Candidates>()
  for _ in 0..3 {
    slots.push(List.filled_by(1 + rng.below(4), _ => any_candidate(edit rng)))
  }

  World {
    services,
    slots,
    optional_by_ms: any_time(edit rng),
    batch_window_ms: any_time(edit rng).map(ms => ms / 5),
  }
}

// A crowded world in which most services have retries, and single calls are often slow or fail.
pub fn retrying_world(seed: Int) -> World {
  var world = crowded_world(seed), rng = random.new(seed + 1_000_000)
  for edit service in world.services {
    if rng.below(5) > 0 {
      service.retry = Retry { after_ms: 20 + 25 * rng.below(5), max_calls: rng.below(4) }
    }

    for edit tries in service.tries {
      tries = List.filled_by(rng.below(3), _ => Try {
        slow_ms: any_time(edit rng) else 0,
        is_failure: rng.below(3) == 0,
      })
    }
  }

  world
}

// A crowded world, with retries or without, in which most slots have deadlines of their own.
pub fn hurried_world(seed: Int) -> World {
  var world = if seed % 2 == 0 { crowded_world(seed) } else { retrying_world(seed) }
  var rng = random.new(seed + 2_000_000)
  for edit own in world.own_deadlines_ms { own = Time.of(25 * rng.below(22)) }
  world
}

// A world with retries and five slots, in which many cards know their merchant without a lookup.
pub fn contested_world(seed: Int) -> World {
  var world = retrying_world(seed), rng = random.new(seed + 3_000_000)
  for _ in 0..2 {
    world.slots.push(List.filled_by(2, _ => any_candidate(edit rng)))
  }

  for edit cards in world.slots {
    for edit card in cards {
      if rng.below(3) > 0 { card.chain = [] }
      for edit extra in card.extras { extra.is_required = rng.below(3) == 0 }
    }
  }

  world
}

// It's often none. Otherwise it's a round number, so that things happen at the same moment.
fn any_time(edit rng: random.Rng) -> Time? { Time.of(25 * rng.below(40)) }

fn any_service(edit rng: random.Rng) -> Service {
  healths: List<Health> = [:quick, :steady, :down, :stuck, :slow(u8(rng.below(256)))]
  Service {
    health: healths[rng.below(healths.size)],
    max_batch: rng.below(3),
    shift: rng.below(3),
    absent: Key.of(rng.below(8)),
    nameless: Key.of(rng.below(8)),
    slow_key: if any_time(edit rng) is some(ms) { (rng.below(3), ms) } else { none },
  }
}

fn any_candidate(edit rng: random.Rng) -> Candidate {
  Candidate {
    key: rng.below(3),
    chain: List.filled_by(rng.below(4), _ => Source.all[rng.below(3)]),
    has_merchant: rng.below(5) > 0,
    extras: List.filled_by(rng.below(5), _ => any_extra(edit rng)),
    start_by_ms: any_time(edit rng),
  }
}

fn any_extra(edit rng: random.Rng) -> Extra {
  Extra {
    source: Source.all[rng.below(3)],
    key: Key.of(rng.below(4)),
    is_required: rng.below(5) == 0,
    quotes_title: rng.below(3) == 0,
  }
}
