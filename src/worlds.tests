// Generated layouts and services, and what the program prints for them. model.tests judges it.
import json
import random
import ./assembly { Assembly }
import ./layout
import ./report { CallLine, CardLine, Line, SlotLine }
import ./services { Services }
import ./worker

pub const deadline_ms = 400

// There are few services and keys, so that cards often share lookups and merchants.
pub type Key = Int where 0 <= it < 3
pub type Source = a | b | c
pub type Health = quick | steady | down | stuck | slow(u8)

// A service has a record for every key but `absent`. Its field "next" is the key plus `shift`.
pub data Service { health: Health, max_batch: Key, shift: Key, absent: Key?, nameless: Key? }

// Each lookup's key is the "next" of the one before, and the last record gives the title. The
// merchant is the first record's "next", and the optional field has a lookup of its own.
pub data Candidate { key: Key, chain: Chain, has_merchant: Bool, extra: Source? }
pub type Chain = List<Source> where it.size <= 3
pub type Candidates = List<Candidate> where it.size <= 4
pub type Slots = List<Candidates> where it.size <= 5

pub data World { services: [Service; 3], slots: Slots }

pub fn Service.next(self, key: Int) -> Int { (key + @shift) % 3 }

fn Service.json(self) -> Text {
  latency_ms = match @health {
    :quick => 0
    :steady | :down => 20
    :stuck => 60_000
    :slow(ms) => Int(ms) * 2
  }

  var records = Map<Text, Map<Text, Text>>()
  for key in 0..3 {
    if @absent == key { continue }
    edit record = records.get_or_insert("{key}", Map.of_pairs([("next", "{@next(key)}")]))
    if @nameless != key { record["name"] = "name {key}" }
  }

  """
    \{"latency_ms": {latency_ms}, "down": {@health is :down}, "max_batch": {@max_batch + 1},
     "records": {json.encode(records)}}
    """
}

fn lookup_json(name: Str, source: Source, key: Str) -> Text {
  json.object().put("name", name).put("service", source.name).put("key", key).finish()
}

fn Candidate.json(self, rank: Int) -> Text {
  var lookups = List<Text>(), key = "{@key}", title = "plain", merchant = "{@key}", optional = ""
  for hop, source in @chain {
    lookups.push(lookup_json("l{hop}", source, key))
    key = "\{l{hop}.next}"
    title = "\{l{hop}.name}"
    if hop == 0 { merchant = key }
  }

  if @extra is some(source) {
    lookups.push(lookup_json("extra", source, "{@key}"))
    optional = `"extra": "{extra.name}"`
  }

  """
    \{"name": "{rank}", "lookups": [{lookups.join(",")}], "required": \{"title": "{title}"},
     "optional": \{{optional}}, "merchant": {if @has_merchant { json.quote(merchant) } else { "null" }}}
    """
}

fn World.layout_json(self) -> Text {
  var slots = List<Text>()
  for position, cards in @slots {
    members = List.filled_by(cards.size, rank => cards[rank].json(rank))
    slots.push("\{\"name\": \"{position}\", \"cards\": [{members.join(",")}]}")
  }

  "\{\"deadline_ms\": {deadline_ms}, \"slots\": [{slots.join(",")}]}"
}

pub data Output {
  slots: List<SlotLine> = [],
  cards: List<CardLine> = [],
  calls: List<CallLine> = [],
}

pub fn World.assemble(self) -> Output {
  members = Source.all.map(source => "\"{source.name}\": {@services[Int(source)].json()}")
  stand_ins = services.read_stand_ins("\{{members.join(",")}}")
  assembly = Assembly(layout.read(@layout_json(), stand_ins.names()), stand_ins.batch_limits())
  var printed = ""
  with Services = stand_ins { worker.run(assembly, text => printed.add(text)) }

  var output = Output {}
  for text in printed.lines() {
    match json.decode<Line>(text) {
      :slot(line) => {
        expect output.cards.is_empty()  // The trace comes last.
        output.slots.push(line)
      }
      :card(line) => output.cards.push(line)
      :call(line) => output.calls.push(line)
      :done(_) => {}
    }
  }

  output
}

// Generated worlds are mostly sparse, and seldom have two slots that want one merchant.
pub fn crowded_world(seed: Int) -> World {
  var rng = random.new(seed)
  services = [any_service(edit rng), any_service(edit rng), any_service(edit rng)]
  var slots = List<Candidates>()
  for _ in 0..3 {
    slots.push(List.filled_by(1 + rng.below(4), _ => any_candidate(edit rng)))
  }

  World { services, slots }
}

fn any_service(edit rng: random.Rng) -> Service {
  healths: List<Health> = [:quick, :steady, :down, :stuck, :slow(u8(rng.below(256)))]
  Service {
    health: healths[rng.below(healths.size)],
    max_batch: rng.below(3),
    shift: rng.below(3),
    absent: Key.of(rng.below(8)),
    nameless: Key.of(rng.below(8)),
  }
}

fn any_candidate(edit rng: random.Rng) -> Candidate {
  Candidate {
    key: rng.below(3),
    chain: List.filled_by(rng.below(4), _ => Source.all[rng.below(3)]),
    has_merchant: rng.below(5) > 0,
    extra: Source.all.get(rng.below(6)),
  }
}
