// Assembles generated screens, and compares them with a plain model. The model fills one slot at a
// time, follows each chain of lookups by hand, and calls none of the program's code.
import json
import random
import sim
import ./assembly { Assembly }
import ./layout
import ./report { CallLine, CardLine, Line, SlotLine }
import ./services { Services }
import ./worker

const deadline_ms = 400

// There are few services and keys, so that cards often share lookups and merchants.
type Key = Int where 0 <= it < 3
type Source = a | b | c
type Health = quick | steady | down | stuck | slow(u8)

// A service has a record for every key but `absent`. Its field "next" is the key plus `shift`.
data Service { health: Health, max_batch: Key, shift: Key, absent: Key?, nameless: Key? }

// Each lookup's key is the "next" of the one before, and the last record gives the title. The
// merchant is the first record's "next", and the optional field has a lookup of its own.
data Candidate { key: Key, chain: Chain, has_merchant: Bool, extra: Source? }
type Chain = List<Source> where it.size <= 3
type Candidates = List<Candidate> where it.size <= 4
type Slots = List<Candidates> where it.size <= 5

data World { services: [Service; 3], slots: Slots }

fn Service.next(self, key: Int) -> Int { (key + @shift) % 3 }

fn Service.json(self) -> Text {
  latency_ms = match @health {
    :quick => 0
    :steady | :down => 20
    :stuck => 60_000
    :slow(ms) => Int(ms) * 2
  }

  var records = Map<Text, Map<Text, Text>>()
  for key in 0..3 {
    if @absent == key { continue }
    edit record = records.get_or_insert("{key}", Map.of_pairs([("next", "{@next(key)}")]))
    if @nameless != key { record["name"] = "name {key}" }
  }

  """
    \{"latency_ms": {latency_ms}, "down": {@health is :down}, "max_batch": {@max_batch + 1},
     "records": {json.encode(records)}}
    """
}

fn lookup_json(name: Str, source: Source, key: Str) -> Text {
  json.object().put("name", name).put("service", source.name).put("key", key).finish()
}

fn Candidate.json(self, rank: Int) -> Text {
  var lookups = List<Text>(), key = "{@key}", title = "plain", merchant = "{@key}", optional = ""
  for hop, source in @chain {
    lookups.push(lookup_json("l{hop}", source, key))
    key = "\{l{hop}.next}"
    title = "\{l{hop}.name}"
    if hop == 0 { merchant = key }
  }

  if @extra is some(source) {
    lookups.push(lookup_json("extra", source, "{@key}"))
    optional = `"extra": "{extra.name}"`
  }

  """
    \{"name": "{rank}", "lookups": [{lookups.join(",")}], "required": \{"title": "{title}"},
     "optional": \{{optional}}, "merchant": {if @has_merchant { json.quote(merchant) } else { "null" }}}
    """
}

fn World.layout_json(self) -> Text {
  var slots = List<Text>()
  for position, cards in @slots {
    members = List.filled_by(cards.size, rank => cards[rank].json(rank))
    slots.push("\{\"name\": \"{position}\", \"cards\": [{members.join(",")}]}")
  }

  "\{\"deadline_ms\": {deadline_ms}, \"slots\": [{slots.join(",")}]}"
}

data Output { slots: List<SlotLine> = [], cards: List<CardLine> = [], calls: List<CallLine> = [] }

fn World.assemble(self) -> Output {
  members = Source.all.map(source => "\"{source.name}\": {@services[Int(source)].json()}")
  stand_ins = services.read_stand_ins("\{{members.join(",")}}")
  assembly = Assembly(layout.read(@layout_json(), stand_ins.names()), stand_ins.batch_limits())
  var printed = ""
  with Services = stand_ins { worker.run(assembly, text => printed.add(text)) }

  var output = Output {}
  for text in printed.lines() {
    match json.decode<Line>(text) {
      :slot(line) => {
        expect output.cards.is_empty()  // The trace comes last.
        output.slots.push(line)
      }
      :card(line) => output.cards.push(line)
      :call(line) => output.calls.push(line)
      :done(_) => {}
    }
  }

  output
}

data Pick { rank: Int, merchant: Text?, title: Text }

// The model. `arrived` has each service and key that was answered in time.
fn World.expected_picks(self, arrived: Set<(Text, Text)>) -> List<Pick?> {
  var picks = List<Pick?>()
  for cards in @slots {
    var best: Pick? = none
    for rank, card in cards {
      pick = @complete(card, rank, arrived) else continue
      if card.has_merchant and picks.any(above => above?.merchant == pick.merchant) { continue }
      best = pick
      break
    }

    picks.push(best)
  }

  picks
}

fn World.complete(self, card: Candidate, rank: Int, arrived: Set<(Text, Text)>) -> Pick? {
  var key: Int = card.key, title: Text? = "plain", merchant: Int = card.key
  for hop, source in card.chain {
    service = @services[Int(source)]
    if not arrived.has((source.name, "{key}")) or service.absent == key { return none }
    title = if service.nameless == key { none } else { "name {key}" }
    key = service.next(key)
    if hop == 0 { merchant = key }
  }

  Pick { rank, merchant: if card.has_merchant { "{merchant}" } else { none }, title: try title }
}

fn Output.picks(self) -> List<Pick?> {
  @slots.map(line => Pick {
    rank: (try line.card).to_int() else panic("a card is named by its rank"),
    merchant: line.merchant,
    title: line.fields.get("title") else panic("a card was shown without its title"),
  })
}

// The rules that hold however slow or unreliable the services are.
fn World.check(self, output: Output) {
  expect output.slots.map(line => line.slot) == List.filled_by(@slots.size, slot => "{slot}")

  var asked = Set<(Text, Text)>(), arrived = Set<(Text, Text)>()
  for call in output.calls {
    source = Source.from_name(call.service) else panic("there's no such service")
    expect 1 <= call.keys.size <= @services[Int(source)].max_batch + 1
    for key in call.keys {
      expect asked.add((call.service, key))
      if call.outcome is :answered { arrived.add((call.service, key)) }
    }
  }

  picks = output.picks()
  expect picks == @expected_picks(arrived)

  for position, pick in picks {
    lines = output.cards.filter(line => line.slot == "{position}")
    expect lines.map(line => line.card) == List.filled_by(@slots[position].size, rank => "{rank}")
    winner = pick?.rank else lines.size
    for rank, line in lines {
      expect (line.verdict is :chosen) == (rank == winner)
      expect (line.verdict is :outranked) == (rank > winner)
      if line.verdict is :out_of_time { expect output.slots[position].at_ms >= deadline_ms }
    }
  }
}

// At any speed, the screen is the best that the answers allow.
fn check_at_any_speed(world: World) {
  sim.set_max_delay(0ms)
  output = world.assemble()
  world.check(output)
  expect output.slots.all(line => line.at_ms <= deadline_ms)

  // A card that ran out of time had at least half of it.
  for line in output.cards {
    if line.verdict is :out_of_time { expect line.started_ms is some(ms) and ms <= deadline_ms / 2 }
  }
}

// If each service is quick or useless, the screen is the best possible. This doesn't go by the
// trace's calls, so it notices a fallback that was never started.
fn check_best_possible(given: World) {
  sim.set_max_delay(0ms)
  var world = given, working = Set<(Text, Text)>()
  for source in Source.all {
    edit service = world.services[Int(source)]
    if service.health is :slow(_) { service.health = :steady }
    if service.health is :down | :stuck { continue }
    for key in 0..3 { working.add((source.name, "{key}")) }
  }

  output = world.assemble()
  expect output.picks() == world.expected_picks(working)

  for position, pick in output.picks() {
    card = world.slots[position][pick?.rank else continue]
    source = card.extra else continue
    service = world.services[Int(source)]
    has_extra = working.has((source.name, "{card.key}"))
      and service.absent != card.key
      and service.nameless != card.key
    expect output.slots[position].fields.has("extra") == has_extra
  }
}

test "a generated screen matches the model" (world: World) {
  check_at_any_speed(world)
  check_best_possible(world)
}

// Generated worlds are mostly sparse, and seldom have two slots that want one merchant.
fn crowded_world(seed: Int) -> World {
  var rng = random.new(seed)
  services = [any_service(edit rng), any_service(edit rng), any_service(edit rng)]
  var slots = List<Candidates>()
  for _ in 0..3 {
    slots.push(List.filled_by(1 + rng.below(4), _ => any_candidate(edit rng)))
  }

  World { services, slots }
}

fn any_service(edit rng: random.Rng) -> Service {
  healths: List<Health> = [:quick, :steady, :down, :stuck, :slow(u8(rng.below(256)))]
  Service {
    health: healths[rng.below(healths.size)],
    max_batch: rng.below(3),
    shift: rng.below(3),
    absent: Key.of(rng.below(8)),
    nameless: Key.of(rng.below(8)),
  }
}

fn any_candidate(edit rng: random.Rng) -> Candidate {
  Candidate {
    key: rng.below(3),
    chain: List.filled_by(rng.below(4), _ => Source.all[rng.below(3)]),
    has_merchant: rng.below(5) > 0,
    extra: Source.all.get(rng.below(6)),
  }
}

test "a crowded screen matches the model" {
  world = crowded_world(each(0..1000))
  check_at_any_speed(world)
  check_best_possible(world)
}

test "the rules hold when calls are lost or late, and tasks run in any order" (seed: u16) {
  world = crowded_world(seed)
  world.check(simulate(() => world.assemble()))
}
